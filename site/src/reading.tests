// Helpers for page tests, which read the drawings back from their paths.
import test_tabs { BrowserTab, css, open_tab }

pub fn type_panel(tab: BrowserTab, top: Str, depth: Str, left: Str, right: Str) {
  tab.type("Top width", top)
  tab.type("Depth", depth)
  tab.type("Left edge cut", left)
  tab.type("Right edge cut", right)
}

// The numbers in each piece of a path, so "M8 0L16 10" is [8, 0, 16, 10].
pub fn strokes(tab: BrowserTab, selector: Str) -> List<List<Int>> {
  path = tab.attribute(css(selector), "d") else panic("that isn't a path")
  spaced =
    path.replace("L", " ").replace("l", " ").replace("H", " ").replace("h", " ").replace("Z", "")
  pieces = spaced.split('M').list().filter(piece => not piece.is_empty())
  pieces.map(piece => piece.words().list().map(word => word.to_int() else panic("not a number")))
}

pub fn open_tile(tab: BrowserTab, title: Str) { tab.click(css(".tile strong", text: title)) }

// Opens the page with this panel on the bench, and ticked as a pair.
pub fn open_pair(title: Str) -> BrowserTab {
  tab = open_tab("/")
  open_tile(tab, title)
  tab.click("Cut a mirror pair")
  tab
}

// Opens the page at a seam between two edges that were counted by hand.
pub fn open_seam_of(first: Str, second: Str) -> BrowserTab {
  tab = open_tab("/")
  tab.click("Seams")
  for (which, meshes) in [("First", first), ("Second", second)] {
    tab.type("{which} piece", "Old net")
    tab.type("{which} edge, in meshes", meshes)
  }

  tab
}

// Gives the open seam these two edges. Each is a piece, and its border or its count.
pub fn join_edges(tab: BrowserTab, first: (Str, Str), second: (Str, Str)) {
  tab.click("Seams")
  for (which, (piece, edge)) in [("First", first), ("Second", second)] {
    tab.type("{which} piece", piece)
    tab.type(if piece == "Old net" { "{which} edge, in meshes" } else { "{which} edge" }, edge)
  }
}

// The strokes of every path in a group.
pub fn group_strokes(tab: BrowserTab, selector: Str) -> List<List<Int>> {
  var found = List<List<Int>>()
  for number in 1..=tab.count(css("{selector} path")) {
    found.append(strokes(tab, "{selector} path:nth-child({number})"))
  }

  found
}
