// A figure has to read the same to a Dane as to anyone else, wherever it's shown.
import random
import test_tabs { BrowserTab, css }
import server/scenarios { checkpoint, day, move_clock, wait }
import ../share/values { Thousandths }
import ./mailboxes { mails_to }
import ./main { play }
import ./measures
import ./screens { bos_tab, dots }
import ./team { above, against, disputed, new_team, page_of, record, shutdowns, vote, watching }

with scenarios, test_tabs

test "a card doesn't show 1500 as 1,500, or one and an eighth as 1.125" {
  play(() => {
    team = watching(above(1500))
    _ = record(team.ann, 1.125, day: 2)
    expect team.bo.open_tab("/").texts(css(".watch hgroup p, .summary"))
      == ["Bo's condition: more than 1500 a week", "Holding: 1.1250 a week on Mar 2, 2027"]
  })
}

test "a mail gives three decimals a fourth" {
  play(() => {
    team = watching()
    since = checkpoint()
    _ = record(team.ann, 7.125, day: 2)
    expect mails_to("Bo", since)[0].contains("came to 7.1250 a week")
  })
}

// ## Any figure, anywhere

fn number_in(figure: Str) -> Thousandths {
  Thousandths.read(figure.without_trailing_zeros()) else panic("{figure} isn't a plain number")
}

fn type_in(tab: BrowserTab, measure_id: Int, figure: Str) {
  tab.visit("/measures/{measure_id}")
  tab.click("Record a measurement")
  tab.type("Value", figure)
  tab.click("Save measurement")
  expect tab.texts(css(".field-error")) == []
}

// Each word that comes before the unit, so that a figure is found wherever a screen puts it.
fn figures_in(text: Str) -> Set<Text> {
  parts = text.split_text(" a week").list()
  words = parts[..parts.size - 1].filter_map(part => part.words().list().last().map(it => Text(it)))
  Set.of(words.filter(word => word.bytes.last()?.is_digit() == true))
}

fn figures_on(tab: BrowserTab) -> Set<Text> {
  figures_in((tab.texts(css("main")) + dots(tab)).join(" "))
}

// Bo types in a limit, and a higher measurement. All that follows has to show them as he typed
// them.
fn expect_shown_as_typed(language: Str, limit: Text, measured: Text) {
  team = new_team()
  id = disputed(team)
  tab = bos_tab("/decisions/{id}", language)
  tab.click("Change my vote")
  tab.type("Limit", limit)
  tab.click("Cast my vote")
  expect page_of(team.bo, id).my_choice?.condition?.threshold == number_in(limit)
  tab.click("Change my vote")
  expect tab.value("Limit") == limit
  tab.click("Cast my vote")

  lea = team.lea.open_tab("/decisions/{id}")
  lea.click("Adopt")
  expect figures_in(lea.texts(css("dialog"))[0]) == Set.of([limit])
  lea.click("Adopt and lock the limits")
  lea.close()
  move_clock(day)  // Waiting a day is slow while a tab is open.

  (since, both) = (checkpoint(), Set.of([limit, measured]))
  type_in(tab, shutdowns, measured)
  expect team.bo.send(Server.measures.one(shutdowns)).points[0].value == number_in(measured)
  expect tab.texts(css("tbody tr")) == ["Mar 2, 2027 {measured} Bo Withdraw"]
  tab.click("Withdraw {measured} on Mar 2, 2027")
  expect figures_on(tab) == both
  expect figures_in(mails_to("Bo", since)[0]) == both

  tab.visit("/measures")
  tab.type(css("input[type=search]"), measured)
  wait(1s)
  expect figures_on(tab) == Set.of([measured])
  tab.visit("/")
  tab.click("Reopen")
  expect figures_on(tab) == both
  tab.click("Start a new vote")
  expect tab.is_visible("Should we keep this decision?") and figures_on(tab) == both

  // A field takes each figure on the axis, and the log then writes it in the same way.
  ticks = tab.texts(css(".value-tick"))
  other_measure = team.bo.send(Server.measures.add("Ticks", "a week"))
  for tick in ticks { type_in(tab, other_measure, tick) }
  expect team.bo.send(Server.measures.one(other_measure)).points.map(it => it.value.units)
    == ticks.map(tick => number_in(tick).units)
  expect ticks.size >= 2 and figures_on(tab) == Set.of(ticks)
}

test "these figures are shown everywhere as they were typed, in Danish and English browsers" {
  set_time_limit(3m)
  play(() => {
    (limit, measured) = each(
      ("1500", "1000000"),
      ("0.125", "1.1250"),
      ("-1.1250", "1234.5670"),
      ("1.0010", "1.0040"),
      ("-0.001", "0"),
      ("-1000000000", "1000000000"),
    )
    expect_shown_as_typed(each("da", "en"), limit, measured)
  })
}

// Spells a figure digit by digit, in the way that NOTES.md gives.
fn drawn_figure(edit rng: random.Rng) -> Text {
  whole = rng.below(10.pow(rng.below(10)))
  places = rng.below(4)
  var decimals = ""
  for place in 1..=places {
    decimals.add("{if place < places { rng.below(10) } else { 1 + rng.below(9) }}")
  }

  if places == 3 and whole > 0 { decimals.add("0") }
  size: Text = if places == 0 { "{whole}" } else { "{whole}.{decimals}" }
  if size != "0" and rng.below(2) == 0 { "-{size}" } else { size }
}

test "so are figures of any size and sign, with any number of decimals" {
  set_time_limit(3m)
  play(() => {
    var rng = random.new(each(1..=12)), drawn = List<Text>()
    while drawn.size < 2 {
      figure = drawn_figure(edit rng)
      if not drawn.has(figure) { drawn.push(figure) }
    }

    drawn.sort_by(figure => number_in(figure))
    expect_shown_as_typed(each("da", "en"), drawn[0], drawn[1])
  })
}

test "a figure that's typed with a Danish comma is shown with a point" {
  play(() => {
    _ = new_team()
    tab = bos_tab("/", "da")
    type_in(tab, shutdowns, "12,50")
    expect tab.texts(css("tbody tr")) == ["Mar 1, 2027 12.5 Bo Withdraw"]
  })
}

test "a limit that its dissenter changes in another tab doesn't come back as 8.000" {
  play(() => {
    team = new_team()
    id = disputed(team)
    tab = bos_tab("/decisions/{id}", "da")
    tab.click("Change my vote")
    tab.type("Limit", "3")
    vote(team.bo, id, against(above(8)))
    wait(3s)
    tab.click("Cast my vote")
    expect not tab.screen().contains("8.000")
    (answer, kept) = each(("Use theirs", "8"), ("Keep mine", "3"))
    tab.click(answer)
    expect tab.value("Limit") == kept
    tab.click("Cast my vote")
    expect page_of(team.bo, id).my_choice?.condition?.threshold == number_in(kept)
  })
}

test "a limit isn't respelled while it's being typed" {
  play(() => {
    tab = bos_tab("/decisions/{disputed(new_team())}", "da")
    tab.click("Change my vote")
    for typed in ["1.0", "1,05", "1234.567"] {
      tab.type("Limit", typed)
      expect tab.value("Limit") == typed
    }
  })
}
