// How the names of people and of measures are compared.
import unicode

// Two names have the same key if they differ only in case, in spacing, or in characters that
// aren't drawn. Nobody could tell those apart on a screen.
pub fn key_of(name: Str) -> Text {
  var drawn = ""
  for char in name.chars {
    if not unicode.is_default_ignorable(char) { drawn.push_char(char) }
  }

  unicode.name_key(unicode.words(drawn).join(" "))
}
