// Helpers for page tests, which read what's said about a side in a seam.
import test_tabs { BrowserTab, css }

// Goes to a join, and reads the guide's line for each side.
pub fn cuts_at(tab: BrowserTab, number: Int) -> List<Text> {
  tab.type("Place on the seam", "{number}")
  tab.texts(css(".side-cuts"))
}

pub fn notes(tab: BrowserTab) -> List<Text> { tab.texts(css(".side-note")) }

pub fn cut_lists(tab: BrowserTab) -> List<Text> { tab.texts(css(".side-note + .cut-list")) }

// The note that every side gets.
pub fn counting_note(title: Str) -> Text {
  "Count {title} down from the top. A point is one mesh, and two bars are one."
    + " A cut goes with the mesh in which it starts."
}
