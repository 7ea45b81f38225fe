import test_tabs { BrowserTab, css, open_tab }
import ../test_helpers/any_cut { ShortCut }
import ../test_helpers/driving { join_edges, open_seam_of, open_tile, type_panel }
import ../test_helpers/reading { strokes }
import ../rules/halves
import ../rules/panel { Side }

with test_tabs

fn numbers_to(last: Size) -> List<Text> { List.filled_by(last, at => "{at + 1}") }

test "the drawing has every mesh of both edges once, with the doubles in their places" {
  tab = open_seam_of("18", "15")
  expect tab.texts(css(".longer-edge text")) == numbers_to(18)
  expect tab.texts(css(".shorter-edge text")) == numbers_to(15)
  expect tab.texts(css(".double .longer-edge text")) == ["3", "4", "9", "10", "15", "16"]
  expect tab.texts(css(".double .shorter-edge text")) == ["3", "8", "13"]
}

test "the twine ties both meshes of a double to one mesh below" {
  tab = open_seam_of("4", "3")
  expect strokes(tab, ".double .joining-twine") == [[40, 88, 60, 64, 80, 88]]
  expect tab.count(css(".double .longer-edge .mesh[d^='M60 64L']")) == 2
  expect strokes(tab, ".double .shorter-edge .mesh")[0][..2] == [80, 88]
}

test "the guide goes along a seam a join at a time, and starts again if the seam changes" {
  tab = open_seam_of("18", "15")
  tab.type("Place on the seam", "8")
  expect tab.is_visible("Double: take up 9 and 10 together")
  tab.click("Next join")
  expect tab.is_visible("Join 9 of 15") and tab.is_visible("Single: take up mesh 11")
  expect tab.texts(css(".join:has(.needle) text")) == ["11", "9"]

  tab.type("Place on the seam", "15")
  expect tab.is_disabled("Next join")
  tab.type("Second edge, in meshes", "10")
  expect tab.is_visible("Join 1 of 10")
}

fn cuts_at(tab: BrowserTab, number: Int) -> List<Text> {
  tab.type("Place on the seam", "{number}")
  tab.texts(css(".side-cuts"))
}

test "each join of a side seam names the cuts that it takes in" {
  tab = open_tab("/")
  join_edges(tab, ("Belly", "Left side"), ("Wing", "Right side"))
  expect tab.is_visible("14 onto 12")
  expect tab.is_visible("Belly left side: take up together meshes 3+4, 10+11.")
  expect cuts_at(tab, 1) == ["Belly left side: cut 1", "Wing right side: cuts 1 to 2"]
  expect cuts_at(tab, 3) == ["Belly left side: cuts 4 to 6", "Wing right side: cuts 5 to 6"]
  expect cuts_at(tab, 12) == ["Belly left side: cuts 20 to 21", "Wing right side: cuts 23 to 24"]
}

test "choosing a panel's other side keeps the join, and names that side's cuts" {
  tab = open_tab("/")
  join_edges(tab, ("Wing", "Left side"), ("Old net", "12"))
  expect cuts_at(tab, 5) == ["Wing left side: cuts 6 to 7"]
  tab.type("First edge", "Right side")
  expect tab.is_visible("Join 5 of 12")
  expect tab.texts(css(".side-cuts")) == ["Wing right side: cuts 9 to 10"]
}

test "the deepest side has all of its joins, in the guide and on the sheet" {
  set_time_limit(120s)
  tab = open_tab("/")
  for side in ["left", "right"] { tab.click("AP on the {side}") }
  tab.type("Depth", "1000")
  join_edges(tab, ("Belly", "Left side"), ("Old net", "500"))
  expect cuts_at(tab, 500) == ["Belly left side: cuts 999 to 1000"]
  expect tab.is_visible("Double: take up 999 and 1000 together")

  tab.click("Cutting sheet")
  expect tab.texts(css(".seam-note h3"))[0] == "Belly left side to Old net, 1000 onto 500"
  joins = List.filled_by(500, at => "{2 * at + 1} to {2 * at + 2}")
  expect cut_lists(tab) == ["Belly left side, cuts at each join: {joins.join(", ")}."]
}

fn counting_note(title: Str) -> Text {
  "Count {title} down from the top. A point is one mesh, and two bars are one."
    + " A cut goes with the mesh in which it starts."
}

fn notes(tab: BrowserTab) -> List<Text> { tab.texts(css(".side-note")) }

test "Seams and the sheet both say how to count each side" {
  tab = open_tab("/")
  join_edges(tab, ("Belly", "Left side"), ("Wing", "Right side"))
  for screen in ["Seams", "Cutting sheet"] {
    tab.click(screen)
    expect notes(tab) == [counting_note("Belly left side"), counting_note("Wing right side")]
  }
}

fn cut_lists(tab: BrowserTab) -> List<Text> { tab.texts(css(".side-note + .cut-list")) }

test "the sheet alone lists the cuts at each join of a side, below its note" {
  tab = open_tab("/")
  type_panel(tab, "36½", "14", "1P2B", "4B1P")
  join_edges(tab, ("Belly", "Right side"), ("Old net", "14"))
  note = counting_note("Belly right side") + " The opening half point is the first half of mesh 1."
  expect notes(tab) == [note] and cut_lists(tab).is_empty()
  tab.click("Cutting sheet")
  expect notes(tab) == [note]
  expect cut_lists(tab) == [
    "Belly right side, cuts at each join: 1 to 2, 3 to 4, 5 to 6, 7, 8 to 9, 10 to 11, 12, "
      + "13 to 14, 15 to 16, 17, 18 to 19, 20 to 21, 22, 23 to 24.",
  ]
}

test "each of two sides has its list, in which a double takes the cuts of both its meshes" {
  tab = open_tab("/")
  join_edges(tab, ("Belly", "Left side"), ("Wing", "Right side"))
  tab.click("Cutting sheet")
  expect cut_lists(tab) == [
    "Belly left side, cuts at each join: 1, 2 to 3, 4 to 6, 7, 8 to 9, 10, 11 to 12, 13, "
      + "14 to 16, 17 to 18, 19, 20 to 21.",
    "Wing right side, cuts at each join: 1 to 2, 3 to 4, 5 to 6, 7 to 8, 9 to 10, 11 to 12, "
      + "13 to 14, 15 to 16, 17 to 18, 19 to 20, 21 to 22, 23 to 24.",
  ]
}

test "a point that starts halfway down a mesh belongs to that mesh" {
  tab = open_tab("/")
  join_edges(tab, ("Wing", "Left side"), ("Old net", "12"))
  expect tab.is_visible("Join mesh for mesh, with no doubles.")
  expect [1, 2, 3, 4, 12].flat_map(number => cuts_at(tab, number))
    == ["cut 1", "cuts 2 to 3", "cut 4", "cut 5", "cut 16"].map(cuts => "Wing left side: {cuts}")
  expect notes(tab) == [counting_note("Wing left side")]
}

test "an opening half point is the first half of mesh 1" {
  tab = open_tab("/")
  type_panel(tab, "20½", "6", "AP", "AP")
  join_edges(tab, ("Belly", "Right side"), ("Old net", "6"))
  expect [1, 2, 6].flat_map(number => cuts_at(tab, number))
    == ["cuts 1 to 2", "cut 3", "cut 7"].map(cuts => "Belly right side: {cuts}")
  expect notes(tab)
    == [counting_note("Belly right side") + " The opening half point is the first half of mesh 1."]

  tab.type("First edge", "Left side")
  expect cuts_at(tab, 1) + cuts_at(tab, 6) == ["Belly left side: cut 1", "Belly left side: cut 6"]
  expect notes(tab) == [counting_note("Belly left side")]
}

test "a last half mesh in which no cut starts is the bottom corner, unless it's in a double" {
  tab = open_tab("/")
  type_panel(tab, "10", "1½", "1B1P", "AP")
  join_edges(tab, ("Belly", "Left side"), ("Old net", "2"))
  expect cuts_at(tab, 1) + cuts_at(tab, 2)
    == ["Belly left side: cuts 1 to 2", "Belly left side: the bottom corner"]

  tab.type("Second edge, in meshes", "1")
  expect tab.texts(css(".sewing-guide p"))
    == ["Double: take up 1 and 2 together", "Belly left side: cuts 1 to 2"]
}

test "the sheet's list has the bottom corner for a join with no cut" {
  tab = open_tab("/")
  type_panel(tab, "10", "1½", "1B1P", "AP")
  join_edges(tab, ("Belly", "Left side"), ("Old net", "2"))
  expect tab.is_visible("1½ onto 2")
  tab.click("Cutting sheet")
  expect cut_lists(tab) == ["Belly left side, cuts at each join: 1 to 2, the bottom corner."]
}

test "an all-bars side below an odd half mesh has no half point to tie in" {
  tab = open_tab("/")
  type_panel(tab, "10½", "6", "AP", "AB")
  expect tab.texts(css("#finish")) == ["4½ meshes"]
  join_edges(tab, ("Belly", "Right side"), ("Old net", "6"))
  expect cuts_at(tab, 1) + cuts_at(tab, 6)
    == ["Belly right side: cuts 1 to 2", "Belly right side: cuts 11 to 12"]
  expect notes(tab) == [counting_note("Belly right side")]
}

test "each sideways cut is tied in with the next bar" {
  tab = open_tab("/")
  open_tile(tab, "Wing")
  tab.type("Right edge cut", "1T1B")
  join_edges(tab, ("Wing", "Right side"), ("Old net", "12"))
  expect tab.is_visible("Join mesh for mesh, with no doubles.")
  expect [1, 2, 12].flat_map(number => cuts_at(tab, number))
    == ["1 to 4", "5 to 8", "45 to 48"].map(cuts => "Wing right side: cuts {cuts}")
  for screen in ["Seams", "Cutting sheet"] {
    tab.click(screen)
    expect notes(tab)
      == [counting_note("Wing right side") + " Tie each sideways cut in with the next bar."]
  }
}

test "a side whose T's are never made has none to tie in" {
  tab = open_tab("/")
  tab.type("Left edge cut", "28B1T")
  join_edges(tab, ("Belly", "Left side"), ("Old net", "14"))
  expect notes(tab) == [counting_note("Belly left side")]
}

test "a top, a bottom and the old net get no line or note, even in place of a side" {
  tab = open_tab("/")
  tab.click("Seams")
  expect tab.count(css(".side-cuts, .side-note")) == 0
  tab.type("First edge", "Right side")
  expect tab.count(css(".side-cuts, .side-note")) == 2
  join_edges(tab, ("Old net", "14"), ("Throat", "Top"))
  expect tab.is_visible("Join 1 of 14") and tab.count(css(".side-cuts, .side-note")) == 0
}

// Goes down an edge by "Next cut", and returns the mesh of depth in which each cut starts.
fn meshes_of_cuts(tab: BrowserTab, side: Side) -> List<Int> {
  var meshes = List<Int>(), halves_down = 0
  loop {
    meshes.push(halves_down / 2 + 1)
    instruction = tab.texts(css(".guide-{side.name} .instruction"))[0]
    if not instruction.starts_with("Sideways") {
      halves_down += if instruction.contains("cut two legs") { 2 } else { 1 }
    }

    if tab.is_disabled("Next cut on the {side.name}") { return meshes }
    tab.click("Next cut on the {side.name}")
  }
}

fn numbers_in(text: Str) -> List<Int> { text.words().list().filter_map(word => word.to_int()) }

type Shallow = Int where 2 <= it <= 14

test "the guide takes in every cut of a side once, with its own mesh, and the sheet agrees" (
  written: ShortCut,
  depth: Shallow,
  side: Side,
  has_odd_top: Bool,
  extra_meshes: u8,
) {
  set_time_limit(120s)
  tab = open_tab("/")
  tab.type("Depth", halves.show(depth))
  if has_odd_top { tab.type("Top width", "20½") }

  // A steep edge widens, so that it can't run out of netting.
  if written.has_sideways() { tab.type("{side.label} edge slant", "Widens") }
  tab.type("{side.label} edge cut", written.letters())
  mesh_of_cut = meshes_of_cuts(tab, side)

  // The old net is anything from half as long as the side to twice as long.
  deep = (depth + 1) / 2
  fewest = (deep + 1) / 2
  counted = fewest + Int(extra_meshes) % (2 * deep - fewest + 1)
  join_edges(tab, ("Belly", "{side.label} side"), ("Old net", "{counted}"))

  var taken = List<Int>(), named = List<Text>()
  for number in 1..=min(deep, counted) {
    lines = cuts_at(tab, number)
    expect lines.size == 1 and lines[0].starts_with("Belly {side.name} side: ")
    meshes = if deep > counted { numbers_in(tab.texts(css(".instruction"))[0]) } else { [number] }
    named.push(
      lines[0].replace("Belly {side.name} side: ", "").replace("cuts ", "").replace("cut ", "")
    )
    ends = numbers_in(lines[0])
    for cut in (ends.first() else 1)..=(ends.last() else 0) {
      expect meshes.has(mesh_of_cut[cut - 1])
      taken.push(cut)
    }
  }

  expect taken == List.filled_by(mesh_of_cut.size, at => at + 1)
  tab.click("Cutting sheet")
  expect cut_lists(tab) == ["Belly {side.name} side, cuts at each join: {named.join(", ")}."]
}
