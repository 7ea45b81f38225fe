import test_tabs { css, open_tab }
import ../test_helpers/driving { join_edges, open_seam_of, open_tile, type_panel }
import ../test_helpers/reading { strokes }
import ../test_helpers/side_words { counting_note, cuts_at, notes }

with test_tabs

fn numbers_to(last: Size) -> List<Text> { List.filled_by(last, at => "{at + 1}") }

test "the drawing has every mesh of both edges once, with the doubles in their places" {
  tab = open_seam_of("18", "15")
  expect tab.texts(css(".longer-edge text")) == numbers_to(18)
  expect tab.texts(css(".shorter-edge text")) == numbers_to(15)
  expect tab.texts(css(".double .longer-edge text")) == ["3", "4", "9", "10", "15", "16"]
  expect tab.texts(css(".double .shorter-edge text")) == ["3", "8", "13"]
}

test "the twine ties both meshes of a double to one mesh below" {
  tab = open_seam_of("4", "3")
  expect strokes(tab, ".double .joining-twine") == [[40, 88, 60, 64, 80, 88]]
  expect tab.count(css(".double .longer-edge .mesh[d^='M60 64L']")) == 2
  expect strokes(tab, ".double .shorter-edge .mesh")[0][..2] == [80, 88]
}

test "the guide goes along a seam a join at a time, and starts again if the seam changes" {
  tab = open_seam_of("18", "15")
  tab.type("Place on the seam", "8")
  expect tab.is_visible("Double: take up 9 and 10 together")
  tab.click("Next join")
  expect tab.is_visible("Join 9 of 15") and tab.is_visible("Single: take up mesh 11")
  expect tab.texts(css(".join:has(.needle) text")) == ["11", "9"]

  tab.type("Place on the seam", "15")
  expect tab.is_disabled("Next join")
  tab.type("Second edge, in meshes", "10")
  expect tab.is_visible("Join 1 of 10")
}

test "each join of a side seam names the cuts that it takes in" {
  tab = open_tab("/")
  join_edges(tab, ("Belly", "Left side"), ("Wing", "Right side"))
  expect tab.is_visible("14 onto 12")
  expect tab.is_visible("Belly left side: take up together meshes 3+4, 10+11.")
  expect cuts_at(tab, 1) == ["Belly left side: cut 1", "Wing right side: cuts 1 to 2"]
  expect cuts_at(tab, 3) == ["Belly left side: cuts 4 to 6", "Wing right side: cuts 5 to 6"]
  expect cuts_at(tab, 12) == ["Belly left side: cuts 20 to 21", "Wing right side: cuts 23 to 24"]
}

test "choosing a panel's other side keeps the join, and names that side's cuts" {
  tab = open_tab("/")
  join_edges(tab, ("Wing", "Left side"), ("Old net", "12"))
  expect cuts_at(tab, 5) == ["Wing left side: cuts 6 to 7"]
  tab.type("First edge", "Right side")
  expect tab.is_visible("Join 5 of 12")
  expect tab.texts(css(".side-cuts")) == ["Wing right side: cuts 9 to 10"]
}

test "a point that starts halfway down a mesh belongs to that mesh" {
  tab = open_tab("/")
  join_edges(tab, ("Wing", "Left side"), ("Old net", "12"))
  expect tab.is_visible("Join mesh for mesh, with no doubles.")
  expect [1, 2, 3, 4, 12].flat_map(number => cuts_at(tab, number))
    == ["cut 1", "cuts 2 to 3", "cut 4", "cut 5", "cut 16"].map(cuts => "Wing left side: {cuts}")
  expect notes(tab) == [counting_note("Wing left side")]
}

test "an opening half point is the first half of mesh 1" {
  tab = open_tab("/")
  type_panel(tab, "20½", "6", "AP", "AP")
  join_edges(tab, ("Belly", "Right side"), ("Old net", "6"))
  expect [1, 2, 6].flat_map(number => cuts_at(tab, number))
    == ["cuts 1 to 2", "cut 3", "cut 7"].map(cuts => "Belly right side: {cuts}")
  expect notes(tab)
    == [counting_note("Belly right side") + " The opening half point is the first half of mesh 1."]

  tab.type("First edge", "Left side")
  expect cuts_at(tab, 1) + cuts_at(tab, 6) == ["Belly left side: cut 1", "Belly left side: cut 6"]
  expect notes(tab) == [counting_note("Belly left side")]
}

test "a last half mesh in which no cut starts is the bottom corner, unless it's in a double" {
  tab = open_tab("/")
  type_panel(tab, "10", "1½", "1B1P", "AP")
  join_edges(tab, ("Belly", "Left side"), ("Old net", "2"))
  expect cuts_at(tab, 1) + cuts_at(tab, 2)
    == ["Belly left side: cuts 1 to 2", "Belly left side: the bottom corner"]

  tab.type("Second edge, in meshes", "1")
  expect tab.texts(css(".sewing-guide p"))
    == ["Double: take up 1 and 2 together", "Belly left side: cuts 1 to 2"]
}

test "an all-bars side below an odd half mesh has no half point to tie in" {
  tab = open_tab("/")
  type_panel(tab, "10½", "6", "AP", "AB")
  expect tab.texts(css("#finish")) == ["4½ meshes"]
  join_edges(tab, ("Belly", "Right side"), ("Old net", "6"))
  expect cuts_at(tab, 1) + cuts_at(tab, 6)
    == ["Belly right side: cuts 1 to 2", "Belly right side: cuts 11 to 12"]
  expect notes(tab) == [counting_note("Belly right side")]
}

test "each sideways cut is tied in with the next bar" {
  tab = open_tab("/")
  open_tile(tab, "Wing")
  tab.type("Right edge cut", "1T1B")
  join_edges(tab, ("Wing", "Right side"), ("Old net", "12"))
  expect tab.is_visible("Join mesh for mesh, with no doubles.")
  expect [1, 2, 12].flat_map(number => cuts_at(tab, number))
    == ["1 to 4", "5 to 8", "45 to 48"].map(cuts => "Wing right side: cuts {cuts}")
  expect notes(tab)
    == [counting_note("Wing right side") + " Tie each sideways cut in with the next bar."]
}

test "a side whose T's are never made has none to tie in" {
  tab = open_tab("/")
  tab.type("Left edge cut", "28B1T")
  join_edges(tab, ("Belly", "Left side"), ("Old net", "14"))
  expect notes(tab) == [counting_note("Belly left side")]
}

test "a top, a bottom and the old net get no line or note, even in place of a side" {
  tab = open_tab("/")
  tab.click("Seams")
  expect tab.count(css(".side-cuts, .side-note")) == 0
  tab.type("First edge", "Right side")
  expect tab.count(css(".side-cuts, .side-note")) == 2
  join_edges(tab, ("Old net", "14"), ("Throat", "Top"))
  expect tab.is_visible("Join 1 of 14") and tab.count(css(".side-cuts, .side-note")) == 0
}
