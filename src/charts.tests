// Charts whose dots lie close together. A test can't read a picture, so test/charts.mjs plays these
// scenes too, and looks at their pixels.
import random
import test_tabs { BoundingBox, BrowserTab, css, role }
import time { Date }
import server/scenarios { day, move_clock, wait }
import ../share/conditions { Condition }
import ../share/points { Days }
import ../share/values { Value }
import ./account { signed_in }
import ./main { play }
import ./measures
import ./screens { dot_at, read_dots }
import ./team { adopt_with_limit, march, new_team }

with scenarios, test_tabs

const measure_id = 2

fn date_of(days_since: Int) -> Date { march(1).plus_days(days_since) else panic("that's a date") }

// Lea adopts decision 1 on Monday 1 March 2027, and accepts Bo's condition. Ann types in each
// figure, dated that many days later. Bo then opens a tab, on 28 February 2028.
fn a_year_later(condition: Condition, unit: Str, figures: [(Int, Value)]) -> BrowserTab {
  team = new_team()
  _ = team.ann.send(Server.measures.add("Row C", unit))
  adopt_with_limit(team, condition)
  move_clock(364 * day)
  ann = signed_in("Ann")
  for (days_since, value) in figures {
    _ = ann.send(Server.measures.record(measure_id, date_of(days_since), value, ""))
  }

  signed_in("Bo").open_tab("/decisions/1")
}

fn daily(figure_for: fn(Int) -> Value) -> List<(Int, Value)> {
  List.filled_by(364, i => (i + 1, figure_for(i + 1)))
}

// The three low days are 29 June, 30 June and 1 July.
fn three_low_days() -> BrowserTab {
  condition = Condition { measure_id, direction: :below, threshold: 8900, kind: :total(90) }
  a_year_later(condition, "MWh", daily(at => if 120 <= at <= 122 { 50 } else { 100 }))
}

fn two_stops_each_monday() -> BrowserTab {
  condition = Condition { measure_id, direction: :above, threshold: 5, kind: :total(7) }
  tab = a_year_later(condition, "stops", daily(at => if at % 7 == 0 { 2 } else { 0 }))
  tab.visit("/")
  tab
}

fn always_at_the_limit() -> BrowserTab {
  a_year_later(Condition { measure_id, direction: :above, threshold: 0 }, "stops", daily(_ => 0))
}

// Draws a limit and up to a year of figures, which come in steady spells on, near or far from it.
// Some days are missing, and some have two figures.
fn any_year(seed: Int) -> BrowserTab {
  var rng = random.new(seed)
  days = Days([1, 3, 7][rng.below(3)])
  condition = Condition {
    measure_id,
    direction: if seed % 2 == 0 { :above } else { :below },
    threshold: Value(100 * if seed % 4 < 2 { 1 } else { days }),
    kind: if seed % 4 < 2 { :single } else { :total(days) },
  }

  var figures = List<(Int, Value)>(), level = 100, at = -8
  last = [30, 120, 364, 364][rng.below(4)]
  while at <= last {
    if rng.below(12) == 0 { level = [0, 60, 99, 100, 101, 140][rng.below(6)] }
    figures.push((at, Value(level)))
    if rng.below(40) == 0 { figures.push((at, Value(level + 3))) }
    at += if rng.below(30) == 0 { 2 + rng.below(8) } else { 1 }
  }

  a_year_later(condition, "MWh", figures)
}

// For each stretch of dots of one kind, how many it has, and the first one's tooltip.
fn stretches(tab: BrowserTab) -> List<(Int, Text)> {
  var found = List<(Int, Text)>()
  kinds = read_dots(tab, "class")
  for i, kind in kinds {
    if i == 0 or kind != kinds[i - 1] {
      found.push((0, tab.attribute(dot_at(i), "data-tip") else ""))
    }

    found[found.size - 1].0 += 1
  }

  found
}

test "each of a year's totals has a dot and a tooltip" {
  set_time_limit(2m)
  play(() => {
    expect stretches(three_low_days()) == [
      (89, "100 MWh on Mar 2, 2027, 1 of 90 days measured, too few to judge"),
      (31, "9000 MWh from Mar 2, 2027 to May 30, 2027, 90 of 90 days measured"),
      (1, "8900 MWh from Apr 2, 2027 to Jun 30, 2027, 90 of 90 days measured, at the limit"),
      (88, "8850 MWh from Apr 3, 2027 to Jul 1, 2027, 90 of 90 days measured, past the limit"),
      (1, "8900 MWh from Jun 30, 2027 to Sep 27, 2027, 90 of 90 days measured, at the limit"),
      (154, "8950 MWh from Jul 1, 2027 to Sep 28, 2027, 90 of 90 days measured"),
    ]
  })
}

test "a card has the latest 26 of a year's totals" {
  set_time_limit(2m)
  play(() => {
    expect stretches(two_stops_each_monday())
      == [(26, "2 stops from Jan 28, 2028 to Feb 3, 2028, 7 of 7 days measured")]
  })
}

test "pointing at a dot on the limit's line shows its tooltip" {
  set_time_limit(2m)
  play(() => {
    condition = Condition { measure_id, direction: :above, threshold: 5 }
    tab = a_year_later(condition, "stops", [(0, 7), (1, 5), (2, 6), (4, 3)])
    (dot, line) = (tab.bounding_box(dot_at(1)), tab.bounding_box(css(".limit")))
    expect dot.y < line.y < dot.y + dot.height
    tab.hover(dot_at(1))
    wait(2s)
    expect tab.texts(role(:tooltip)) == ["5 stops on Mar 2, 2027, at the limit"]
  })
}

// ## Pictures

// Takes a picture on a phone and on a desktop, in light and in dark. Returns each one's name, and
// where its limit's line and each of its dots are, in the form that test/charts.mjs reads.
fn photograph(name: Str, open: fn() -> BrowserTab) -> Text {
  var pictures = List<Text>()
  play(() => {
    tab = open()
    kinds = read_dots(tab, "class")
    for (width, mode) in [(390, "light"), (390, "dark"), (1280, "light"), (1280, "dark")] {
      tab.resize(width, 1200, pixel_ratio: 2.0)
      tab.set_dark_mode(mode == "dark")
      picture = "chart-{name}-{width}-{mode}"
      tab.screenshot(picture)
      line = tab.bounding_box(css(".chart .limit"))
      var parts: List<Text> = [picture, "{line.x} {line.x + line.width} {middle(line).1}"]
      for i, dot in tab.bounding_boxes(css(".chart circle")) {
        parts.push("{kinds[i]} {middle(dot).0} {middle(dot).1}")
      }

      pictures.push(parts.join(","))
    }
  })

  pictures.join(";")
}

fn middle(box: BoundingBox) -> (F64, F64) { (box.x + box.width / 2.0, box.y + box.height / 2.0) }
