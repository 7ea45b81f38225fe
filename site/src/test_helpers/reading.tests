// Helpers for page tests, which read the drawings back from their paths.
import test_tabs { BrowserTab, css }

// The numbers in each piece of a path, so "M8 0L16 10" is [8, 0, 16, 10].
pub fn strokes(tab: BrowserTab, selector: Str) -> List<List<Int>> {
  path = tab.attribute(css(selector), "d") else panic("that isn't a path")
  spaced =
    path.replace("L", " ").replace("l", " ").replace("H", " ").replace("h", " ").replace("Z", "")
  pieces = spaced.split('M').list().filter(piece => not piece.is_empty())
  pieces.map(piece => piece.words().list().map(word => word.to_int() else panic("not a number")))
}

// The strokes of every path in a group.
pub fn group_strokes(tab: BrowserTab, selector: Str) -> List<List<Int>> {
  var found = List<List<Int>>()
  for number in 1..=tab.count(css("{selector} path")) {
    found.append(strokes(tab, "{selector} path:nth-child({number})"))
  }

  found
}
