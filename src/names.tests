// Spells names in ways that look alike on a screen. The claims compare names as the code does, so
// only this says which ones count as the same.
import ./records { Measure }
import ./state { empty_state }

type Word = row | c | rowc | gear

table Word.spelled(self, is_shouted: Bool) -> Str {
  :row  | false => "række"
  :row  | true  => "RÆKKE"
  :c    | false => "c"
  :c    | true  => "C"
  :rowc | false => "rækkec"
  :rowc | true  => "RÆKKEC"
  :gear | false => "gear\u{e5}"
  :gear | true  => "GEARA\u{30a}"
}

table Gap    | drawn: Str {
  space      | " "
  two_spaces | "  "
  no_break   | "\u{a0}"
  tab        | "\t"
  line_break | "\r\n"
  split      | " \u{200b} "
}

table Unseen  | mark: Str {
  nothing     | ""
  zero_width  | "\u{200b}"
  soft_hyphen | "\u{ad}"
  joiner      | "\u{2060}"
  direction   | "\u{200e}"
}

data Style { is_shouted: Bool, gap: Gap, unseen: Unseen, is_padded: Bool }

// The unseen mark goes after every character.
fn spell(words: [Word], style: Style) -> Text {
  joined = words.map(word => word.spelled(style.is_shouted)).join(style.gap.drawn)
  var name = ""
  for char in joined.chars { name.add("{char}{style.unseen.mark}") }
  if style.is_padded { "{style.gap.drawn}{name}{style.gap.drawn}" } else { name }
}

const phrases: List<List<Word>> = [[:row], [:row, :c], [:c, :row], [:rowc], [:gear, :c]]

test "two names clash exactly when they have the same words" (first: Style, second: Style) {
  for (saved, typed) in phrases.flat_map(a => phrases.map(b => (a, b))) {
    var db = empty_state()
    db.names.put("ann", spell(saved, first))
    _ = db.add_measure(Measure { name: spell(saved, first), unit: "a week" })

    name = spell(typed, second)
    expect db.is_name_taken(name, other_than: "bo") == (saved == typed)
    expect (db.add_measure(Measure { name, unit: "a week" }) fails _) == (saved == typed)
  }
}
