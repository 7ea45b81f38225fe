import test_tabs { BrowserTab, css, open_tab }
import ../test_helpers/driving { open_tile, type_panel }
import ../test_helpers/reading { strokes }

with test_tabs

fn guide(tab: BrowserTab, side: Str) -> Text {
  tab.texts(css(".guide-{side} h3, .guide-{side} p")).join(" | ")
}

test "the guide goes down an edge a cut at a time" {
  tab = open_tab("/")
  type_panel(tab, "10", "2½", "1P2B", "AP")
  expect tab.texts(css(".guide-left text")) == ["P", "B", "B", "P"]
  expect guide(tab, "left")
    == "Left edge, cut 1 of 4 | Point: cut two legs | ½ down, 10 meshes across"
  expect tab.is_disabled("Previous cut on the left")

  tab.click("Next cut on the left")
  tab.click("Next cut on the left")
  expect guide(tab, "left")
    == "Left edge, cut 3 of 4 | Bar: cut one leg | 1½ down, 9½ meshes across"
  expect ["cx", "cy"].map(name => tab.attribute(css(".guide-left .knife"), name) else "")
    == ["16", "30"]

  tab.click("Next cut on the left")
  expect guide(tab, "left")
    == "Left edge, cut 4 of 4 | Half point: cut one leg | 2½ down, 9 meshes across"
  expect tab.is_disabled("Next cut on the left")
  expect guide(tab, "right").starts_with("Right edge, cut 1 of 3")
}

test "the cutter's place is still there after a look at the seams" {
  tab = open_tab("/")
  tab.type("Place on the left edge", "9")
  tab.click("Seams")
  tab.click("Panels")
  expect tab.texts(css(".guide-left h3")) == ["Left edge, cut 9 of 21"]
}

test "a changed panel is cut from the top again" {
  tab = open_tab("/")
  type_panel(tab, "30", "10", "1P2B", "AP")
  tab.type("Place on the left edge", "15")
  expect guide(tab, "left").starts_with("Left edge, cut 15 of 15")
  tab.type("Depth", "2")
  expect guide(tab, "left").starts_with("Left edge, cut 1 of 3")
}

test "a top that ends in a half mesh starts its right edge with half a point" {
  tab = open_tab("/")
  type_panel(tab, "10½", "2", "1P2B", "1P2B")
  expect guide(tab, "right")
    == "Right edge, cut 1 of 4 | Half point: cut one leg | Top row, 10½ meshes across"
  expect tab.has_text(css(".key"), "odd half mesh")
  tab.type("Top width", "10")
  expect not tab.has_text(css(".key"), "odd half mesh")
}

// At the largest scale this panel is 544 by 170, and its center is at 450, 270.
test "the whole panel and the close-up both follow the knife" {
  tab = open_tab("/")
  type_panel(tab, "10", "2½", "1P2B", "AP")
  tab.click("Next cut on the right")
  expect tab.count(css(".panel-drawing .knife[cx='178'][cy='219']")) == 1
  expect tab.count(css(".panel-drawing .knife[cx='722'][cy='287']")) == 1
  expect tab.count(css(".guide-right .carriage[style*='-144px -30px']")) == 1
}

// The letters in a close-up, which shows the cuts that are near the knife.
fn letters(tab: BrowserTab, side: Str) -> Text { tab.texts(css(".guide-{side} text")).join("") }

test "each sideways cut has a number, and one that opens an edge follows the first bar" {
  tab = open_tab("/")
  type_panel(tab, "80", "14", "1T2B", "2b1m")
  expect letters(tab, "left").starts_with("BTBTBBT") and letters(tab, "right").starts_with("BBT")
  expect guide(tab, "right").starts_with("Right edge, cut 1 of 41 | Bar")
  tab.click("Next cut on the left")
  expect guide(tab, "left")
    == "Left edge, cut 2 of 42 | Sideways: cut two legs | ½ down, 79 meshes across"
  expect tab.count(css(".guide-left .instruction.snip-sideways")) == 1
  expect tab.has_text(css(".key"), "A sideways cut goes one mesh across and none down.")
}

test "a widening edge has its T's upper legs cut" {
  tab = open_tab("/")
  open_tile(tab, "Wing")
  tab.type("Right edge cut", "1T1B")
  expect guide(tab, "right").starts_with("Right edge, cut 1 of 48")
  expect letters(tab, "right").starts_with("BTTBT")
  expect strokes(tab, "#netting .snip-sideways .loose-ends").map(end => end[3])
    == List.filled(48, -5)
}

test "a cut with a T has no half point below an odd half mesh" {
  tab = open_tab("/")
  type_panel(tab, "10½", "2", "AP", "1T2B")
  expect letters(tab, "right") == "BTBTBB"
  expect guide(tab, "right")
    == "Right edge, cut 1 of 6 | Bar: cut one leg | Top row, 10½ meshes across"
}

test "the cutter starts again if only an edge's T's change" {
  tab = open_tab("/")
  type_panel(tab, "80", "14", "1T2B", "AP")
  tab.type("Place on the left edge", "9")
  tab.reload()
  expect guide(tab, "left").starts_with("Left edge, cut 9 of 42")
  tab.type("Left edge cut", each("AB", "1T4B"))
  expect guide(tab, "left").starts_with("Left edge, cut 1 of")
}
