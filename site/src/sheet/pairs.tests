// The mirror rows of the cutting sheet.
import test_tabs { BrowserTab, css, open_tab }
import ../test_helpers/driving { open_pair, open_tile, type_panel }
import ../test_helpers/reading { strokes }

with test_tabs

fn names(tab: BrowserTab) -> List<Text> { tab.texts(css("tbody .named-shape")) }

// The first panel's row is number 1. The table has an empty one above it, as a spacer.
fn row_selector(number: Int) -> Text { "tbody tr:nth-child({number + 1})" }

// All that a row says, from left to right.
fn row(tab: BrowserTab, number: Int) -> List<Text> {
  tab.texts(css("{row_selector(number)} :is(strong, small, .problem)"))
}

// Where a row's thumbnail has its top left, bottom left, bottom right and top right corners.
fn corners(tab: BrowserTab, number: Int) -> List<Int> {
  outline = strokes(tab, "{row_selector(number)} .silhouette path")[0]
  [0, outline.size / 2 - 2, outline.size / 2, outline.size - 2].map(at => outline[at] / 16)
}

test "a pair has a second row, with its edges and its thumbnail turned left for right" {
  tab = open_pair("Wing")
  tab.click("Cutting sheet")
  expect names(tab) == ["Belly", "Throat", "Wing", "Wing, mirror"]
  left = "1P1B|Loses 4: 8 points, 8 bars"
  right = "AB|Gains 12: 0 points, 24 bars"
  expect row(tab, 3).join("|") == "Wing|6|12|{left}|{right}|14"
  expect row(tab, 4).join("|") == "Wing, mirror|6|12|{right}|{left}|14"
  expect corners(tab, 3) == [0, 4, 18, 6]
  expect corners(tab, 4) == [0, -12, 2, 6]
}

test "a mirror row follows its panel's name and counts, even as another tab changes them" {
  tab = open_pair("Wing")
  sheet = open_tab("/")
  sheet.click("Cutting sheet")
  tab.type("Name", "Top wing")
  tab.type("Depth", "9½")
  expect row(sheet, 3).last() == "12½"
  expect row(sheet, 4) == [
    "Top wing, mirror", "6", "9½", "AB", "Gains 9½: 0 points, 19 bars", "1P1B",
    "Loses 3: 6½ points, 6 bars", "12½",
  ]
}

test "a mirror row is directly below its panel's, and a note goes with its edge" {
  tab = open_pair("Belly")
  type_panel(tab, "80", "14", "1T2B", "2b1m")
  tab.click("Cutting sheet")
  expect names(tab) == ["Belly", "Belly, mirror", "Throat", "Wing"]
  expect row(tab, 2) == [
    "Belly, mirror",
    "80",
    "14",
    "2b1m",
    "Loses 27: 13 sideways, 28 bars",
    "1T2B",
    "Loses 28: 14 sideways, 28 bars",
    "Cut the first bar before the opening T.",
    "25",
  ]
}

test "neither row of a pair has counts until its panel can be cut" {
  tab = open_pair("Wing")
  tab.type("Right edge slant", "Narrows")
  tab.click("Cutting sheet")
  expect row(tab, 3) == ["Wing", "Can't be cut yet"]
  expect row(tab, 4) == ["Wing, mirror", "Can't be cut yet"]
  for button in ["Panels", "Stop at 4 deep", "Cutting sheet"] { tab.click(button) }
  expect row(tab, 3).last() == "1" and row(tab, 4).last() == "1"
  expect row(tab, 4)[3..5] == ["AB", "Loses 4: 0 points, 8 bars"]
}

test "a removed pair has neither row, until it's brought back" {
  tab = open_pair("Wing")
  for button in ["Remove Wing", "Cutting sheet"] { tab.click(button) }
  expect names(tab) == ["Belly", "Throat"]
  tab.click("Undo")
  expect names(tab) == ["Belly", "Throat", "Wing", "Wing, mirror"]
}

// The Seams screen, with the pieces that it offers, for each of the example's seams.
fn seams_of(tab: BrowserTab) -> List<Text> {
  tab.click("Seams")
  var read_back = List<Text>()
  for title in ["Belly bottom to Throat top", "Old net to Belly top"] {
    open_tile(tab, title)
    read_back.push(tab.screen())
    read_back.append(tab.texts(css("option")))
  }

  read_back
}

test "ticking and clearing the box changes no other row, no seam and no place" {
  set_time_limit(120s)
  tab = open_tab("/")
  tab.type("Place on the left edge", "5")
  tab.click("Seams")
  tab.click("Next join")
  seams = seams_of(tab)
  expect seams.has("Belly")
  tab.click("Cutting sheet")
  (sheet, notes) = (tab.screen(), tab.texts(css(".seam-note")))
  rows = [1, 2, 3].map(number => row(tab, number))

  for button in ["Panels", "Cut a mirror pair"] { tab.click(button) }
  expect tab.texts(css(".cutting-guide h3"))[0] == "Left edge, cut 5 of 21"
  expect seams_of(tab) == seams
  tab.click("Cutting sheet")
  edge = "1P2B|Loses 7: 7 points, 14 bars"
  expect row(tab, 2).join("|") == "Belly, mirror|36|14|{edge}|{edge}|22"
  expect [1, 3, 4].map(number => row(tab, number)) == rows
  expect tab.texts(css(".seam-note")) == notes

  for button in ["Panels", "Cut a mirror pair"] { tab.click(button) }
  expect tab.texts(css(".cutting-guide h3"))[0] == "Left edge, cut 5 of 21"
  expect seams_of(tab) == seams
  tab.click("Cutting sheet")
  expect tab.screen() == sheet
}

// With its cuts swapped, this panel would finish at 13.
test "a top with an odd half gets a second copy if it has points, and otherwise its mirror" {
  tab = open_pair("Wing")
  type_panel(tab, "6½", "10", "1P1B", "AB")
  tab.click("Cutting sheet")
  expect row(tab, 3).last() == "13½"
  expect row(tab, 4) == ["Wing, mirror", "Cut a second copy of Wing, and turn it over."]
  expect tab.count(css("tbody svg.silhouette")) == 3

  tab.click("Panels")
  type_panel(tab, "6½", "10", "AB", "4B1T")
  tab.click("Cutting sheet")
  expect row(tab, 3).last() == "10½"
  expect row(tab, 4) == [
    "Wing, mirror", "6½", "10", "4B1T", "Gains 14: 4 sideways, 20 bars", "AB",
    "Loses 10: 0 points, 20 bars", "10½",
  ]
}

test "the row for a second copy has no counts, and follows its panel's name" {
  tab = open_pair("Belly")
  type_panel(tab, "18½", "15", "AP", "AP")
  expect tab.is_visible("18½ to 18½, 15 deep, pair")
  sheet = open_tab("/")
  sheet.click("Cutting sheet")
  expect row(sheet, 2) == ["Belly, mirror", "Cut a second copy of Belly, and turn it over."]
  tab.type("Name", "Square")
  expect row(sheet, 2) == ["Square, mirror", "Cut a second copy of Square, and turn it over."]
  tab.type("Top width", "18")
  edge = "AP|Straight: 15 points, 0 bars"
  expect row(sheet, 2).join("|") == "Square, mirror|18|15|{edge}|{edge}|18"
}

test "whenever a pair's panel can be cut, its mirror row says how to cut the other" {
  set_time_limit(120s)
  tab = open_pair("Wing")
  cuts = ["AP", "2B1P", "AB", "1T4B"]
  type_panel(tab, each("2", "2½", "20", "20½"), "4", cuts[each(0..4)], cuts[each(0..4)])
  tab.click("Cutting sheet")
  (own, mirror) = (row(tab, 3), row(tab, 4))
  if own.has("Can't be cut yet") {
    expect mirror == ["Wing, mirror", "Can't be cut yet"]
  } else if mirror.size == 2 {
    expect mirror[1] == "Cut a second copy of Wing, and turn it over."
  } else {
    expect mirror[1..].sorted() == own[1..].sorted()
  }
}

// A cell cuts off what doesn't fit, and a name without its ", mirror" would be the panel's own.
test "a mirror row's name and reason show in full" {
  tab = open_pair("Wing")
  tab.type("Name", each("Upper wing, port side, at the headline", "W".repeat(40)))
  tab.type("Top width", "6½")
  tab.click("Cutting sheet")
  for width in [1280, 800, 340] {
    tab.resize(width, 1000)
    for column in [1, 2] {
      expect not tab.overflows_horizontally(css("{row_selector(4)} > :nth-child({column})"))
    }
  }
}

test "a long word in a name, which a second copy's row repeats, leaves every column on the paper" {
  tab = open_pair("Wing")
  tab.type("Name", "Thiruvananthapuram")
  tab.type("Top width", "6½")
  tab.click("Cutting sheet")
  tab.resize(720, 1000)
  tab.set_printing(true)
  expect tab.bounding_boxes(css("th, tbody strong")).all(box => box.x + box.width <= 720.0)
}

test "a panel with no name is called the same in its row, its second copy's and its seams" {
  tab = open_pair("Belly")
  tab.type("Name", "")
  tab.type("Top width", "36½")
  tab.click("Cutting sheet")
  expect row(tab, 1).first() == "Unnamed panel" and row(tab, 1).last() == "22½"
  expect row(tab, 2)
    == ["Unnamed panel, mirror", "Cut a second copy of Unnamed panel, and turn it over."]
  expect tab.texts(css(".seam-note h3")) == [
    "Unnamed panel bottom to Throat top, 22½ onto 18",
    "Old net to Unnamed panel top, 45 onto 36½",
  ]
}
