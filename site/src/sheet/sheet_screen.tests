import test_tabs { css, open_tab }
import ../test_helpers/driving { open_tile, type_panel }

with test_tabs

test "the sheet has every panel's counts and cuts, and every seam's pattern" {
  tab = open_tab("/")
  open_tile(tab, "Wing")
  type_panel(tab, "6.5", "12", "pb", "1n2b")
  tab.click("Cutting sheet")
  expect tab.texts(css("tbody strong")).chunks(6).map(row => row.join(" "))
    == ["Belly 36 14 1P2B 1P2B 22", "Throat 18 15 2P1B 2P1B 12", "Wing 6½ 12 pb 1n2b 8½"]
  expect tab.texts(css("tbody small"))[4..] == [
    "Loses 4: 8 points, 8 bars",
    "Gains 6: 6 points, 12 bars",
    "Start halfway through the first point.",
  ]
  expect tab.texts(css(".seam-note h3"))
    == ["Belly bottom to Throat top, 22 onto 18", "Old net to Belly top, 45 onto 36"]
  expect tab.texts(css(".doubled"))[0]
    == "Belly bottom: take up together meshes 3+4, 8+9, 14+15, 19+20."
}

test "the sheet prints each cut as it was typed, less the spaces at its ends" {
  set_time_limit(120s)
  tab = open_tab("/")
  type_panel(tab, "120", "80", "1p2b", each("(1N2B 1N1B)x20 1N3B", "  (1N2B 1N1B)x20 1N3B "))
  tab.click("Cutting sheet")
  expect tab.texts(css("tbody .notation"))[..2] == ["1p2b", "(1N2B 1N1B)x20 1N3B"]
  expect tab.texts(css("tbody small"))[1] == "Loses 34½: 45½ points, 69 bars"
}

// A test reads a run of spaces as one, so this gives the cut enough of them to need a second line.
test "a cut keeps the spaces inside it" {
  tab = open_tab("/")
  tab.paste("Right edge cut", " ".repeat(200) + "1P2B")
  tab.click("Cutting sheet")
  [left, right, ..] = tab.bounding_boxes(css("tbody .notation")) else panic("there are no cuts")
  expect right.height > 1.5 * left.height
}

test "long cuts with no spaces stay in their columns, and on the paper" {
  tab = open_tab("/")
  tab.paste("Left edge cut", "PPB".repeat(60))
  tab.paste("Right edge cut", "1N1B,".repeat(40))
  tab.click("Cutting sheet")
  tab.resize(800, 1000)
  [left, right, ..] = tab.bounding_boxes(css("tbody .notation")) else panic("there are no cuts")
  expect left.x + left.width + 8.0 <= right.x

  tab.resize(700, 1000)
  tab.set_printing(true)
  expect tab.bounding_boxes(css("tbody strong")).count(box => box.x + box.width <= 700.0) == 18
}

test "the sheet says how to start a cut of bars first from an odd half mesh" {
  tab = open_tab("/")
  type_panel(tab, "30½", "12", "AP", "20B10P")
  tab.click("Cutting sheet")
  expect tab.texts(css("tbody small"))[1..3]
    == ["Loses 10: 2 points, 20 bars", "Cut half a point before the first bar."]
}

test "the sheet gives no figures for what can't be cut or joined" {
  tab = open_tab("/")
  tab.type("Depth", "90")
  tab.click("Cutting sheet")
  expect tab.texts(css(".problem"))
    == ["Can't be cut yet", "Can't be joined yet", "Can't be joined yet"]
  expect tab.texts(css("tbody strong"))[..2] == ["Belly", "Throat"]
}

test "the sheet prints sideways cuts as typed, and says when an opening T is made" {
  tab = open_tab("/")
  type_panel(tab, "80", "14", "1T2B", "2b1m")
  tab.click("Cutting sheet")
  expect tab.texts(css("tbody .notation, tbody small"))[..6] == [
    "1T2B",
    "Loses 28: 14 sideways, 28 bars",
    "Cut the first bar before the opening T.",
    "2b1m",
    "Loses 27: 13 sideways, 28 bars",
    "2P1B",
  ]
}

test "the sheet says when there are no panels, and when there are no seams" {
  tab = open_tab("/")
  for name in ["Belly", "Throat", "Wing"] { tab.click("Remove {name}") }
  tab.click("Cutting sheet")
  expect tab.is_visible("There are no panels.")
  seams: List<Text> = [
    "Removed panel to Removed panel",
    "Can't be joined yet",
    "Old net to Removed panel",
    "Can't be joined yet",
  ]
  expect tab.texts(css(".seam-note h3, .seam-note p")) == seams

  tab.click("Seams")
  expect tab.texts(css(".tile strong, .tile small")) == seams
  for button in ["Remove this seam", "Remove this seam", "Cutting sheet"] { tab.click(button) }
  expect tab.is_visible("There are no seams.")
}
