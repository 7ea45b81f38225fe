// What the sheet says about a side in a seam.
import test_tabs { open_tab }
import ../test_helpers/driving { join_edges, open_tile, type_panel }
import ../test_helpers/side_words { counting_note, cut_lists, notes }

with test_tabs

test "Seams and the sheet both say how to count each side" {
  tab = open_tab("/")
  join_edges(tab, ("Belly", "Left side"), ("Wing", "Right side"))
  for screen in ["Seams", "Cutting sheet"] {
    tab.click(screen)
    expect notes(tab) == [counting_note("Belly left side"), counting_note("Wing right side")]
  }
}

test "the sheet says to tie each sideways cut in with the next bar" {
  tab = open_tab("/")
  open_tile(tab, "Wing")
  tab.type("Right edge cut", "1T1B")
  join_edges(tab, ("Wing", "Right side"), ("Old net", "12"))
  tab.click("Cutting sheet")
  expect notes(tab)
    == [counting_note("Wing right side") + " Tie each sideways cut in with the next bar."]
}

test "the sheet alone lists the cuts at each join of a side, below its note" {
  tab = open_tab("/")
  type_panel(tab, "36½", "14", "1P2B", "4B1P")
  join_edges(tab, ("Belly", "Right side"), ("Old net", "14"))
  note = counting_note("Belly right side") + " The opening half point is the first half of mesh 1."
  expect notes(tab) == [note] and cut_lists(tab).is_empty()
  tab.click("Cutting sheet")
  expect notes(tab) == [note]
  expect cut_lists(tab) == [
    "Belly right side, cuts at each join: 1 to 2, 3 to 4, 5 to 6, 7, 8 to 9, 10 to 11, 12, "
      + "13 to 14, 15 to 16, 17, 18 to 19, 20 to 21, 22, 23 to 24.",
  ]
}

test "each of two sides has its list, in which a double takes the cuts of both its meshes" {
  tab = open_tab("/")
  join_edges(tab, ("Belly", "Left side"), ("Wing", "Right side"))
  tab.click("Cutting sheet")
  expect cut_lists(tab) == [
    "Belly left side, cuts at each join: 1, 2 to 3, 4 to 6, 7, 8 to 9, 10, 11 to 12, 13, "
      + "14 to 16, 17 to 18, 19, 20 to 21.",
    "Wing right side, cuts at each join: 1 to 2, 3 to 4, 5 to 6, 7 to 8, 9 to 10, 11 to 12, "
      + "13 to 14, 15 to 16, 17 to 18, 19 to 20, 21 to 22, 23 to 24.",
  ]
}

test "the sheet's list has the bottom corner for a join with no cut" {
  tab = open_tab("/")
  type_panel(tab, "10", "1½", "1B1P", "AP")
  join_edges(tab, ("Belly", "Left side"), ("Old net", "2"))
  expect tab.is_visible("1½ onto 2")
  tab.click("Cutting sheet")
  expect cut_lists(tab) == ["Belly left side, cuts at each join: 1 to 2, the bottom corner."]
}
