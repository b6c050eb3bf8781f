// What the scenes share for working the page, and for reading it back.
import test_tabs { BrowserTab, css, open_blank_tab }
import ./account { sign_in_by_form }
import ./team { shutdowns }

// Bo signs in at this address, in a browser that's set to this language.
pub fn bos_tab(address: Str, language: Str = "en") -> BrowserTab {
  tab = open_blank_tab()
  tab.set_language(language)
  tab.visit(address)
  sign_in_by_form(tab, "bo", "a-password")
  tab
}

// Opens the form for a number of shutdowns, from whichever screen the tab is on.
pub fn open_record_form(tab: BrowserTab) {
  is_own_screen = tab.address() == "/measures/{shutdowns}"
  tab.click(if is_own_screen { "Record a measurement" } else { "Record Shutdowns on row C" })
}

// ## Charts
// These read the one chart that a tab shows.

pub fn dot_at(index: Int) -> Text { css(".chart circle:nth-of-type({index + 1})") }

// One attribute of every dot. Its "data-tip" is its tooltip, and its "class" is how it was judged.
pub fn read_dots(tab: BrowserTab, attribute: Str) -> List<Text> {
  List.filled_by(tab.count(css(".chart circle")), i => tab.attribute(dot_at(i), attribute) else "")
}

// Each dot's tooltip, and then where it's drawn.
pub fn dots(tab: BrowserTab) -> List<Text> {
  (tips, xs, ys) = (read_dots(tab, "data-tip"), read_dots(tab, "cx"), read_dots(tab, "cy"))
  List.filled_by(tips.size, i => "{tips[i]} at {xs[i]}, {ys[i]}")
}
