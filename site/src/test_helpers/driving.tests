// Helpers for page tests, which type and click as a user would.
import test_tabs { BrowserTab, css, open_tab }

pub fn type_panel(tab: BrowserTab, top: Str, depth: Str, left: Str, right: Str) {
  tab.type("Top width", top)
  tab.type("Depth", depth)
  tab.type("Left edge cut", left)
  tab.type("Right edge cut", right)
}

pub fn open_tile(tab: BrowserTab, title: Str) { tab.click(css(".tile strong", text: title)) }

// Opens the page with this panel on the bench, and ticked as a pair.
pub fn open_pair(title: Str) -> BrowserTab {
  tab = open_tab("/")
  open_tile(tab, title)
  tab.click("Cut a mirror pair")
  tab
}

// Gives the open seam these two edges. Each is a piece, and its border or its count.
pub fn join_edges(tab: BrowserTab, first: (Str, Str), second: (Str, Str)) {
  tab.click("Seams")
  for (which, (piece, edge)) in [("First", first), ("Second", second)] {
    tab.type("{which} piece", piece)
    tab.type(if piece == "Old net" { "{which} edge, in meshes" } else { "{which} edge" }, edge)
  }
}

// Opens the page at a seam between two edges that were counted by hand.
pub fn open_seam_of(first: Str, second: Str) -> BrowserTab {
  tab = open_tab("/")
  join_edges(tab, ("Old net", first), ("Old net", second))
  tab
}

// The page's three guides. `tile` is a panel or a seam of the example net that has the guide.
pub table Guide | screen: Str | tile: Str              | area: Str       | slider: Str               | step: Str {
  left          | "Panels"    | "Belly"                | ".guide-left"   | "Place on the left edge"  | "cut on the left"
  right         | "Panels"    | "Belly"                | ".guide-right"  | "Place on the right edge" | "cut on the right"
  seam          | "Seams"     | "Old net to Belly top" | ".sewing-guide" | "Place on the seam"       | "join"
}

pub fn Guide.open(self, tab: BrowserTab, tile: Str? = none) {
  tab.click(@screen)
  open_tile(tab, tile else @tile)
}

pub fn Guide.heading(self, tab: BrowserTab) -> Text { tab.texts(css("{@area} h3"))[0] }
