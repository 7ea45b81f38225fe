// A side's cuts, followed from the cutting guide to the sewing guide and on to the sheet.
import test_tabs { BrowserTab, css, open_tab }
import ./rules/halves
import ./rules/panel { Side }
import ./test_helpers/any_cut { ShortCut }
import ./test_helpers/driving { join_edges }
import ./test_helpers/side_words { cut_lists, cuts_at }

with test_tabs

test "the deepest side has all of its joins, in the guide and on the sheet" {
  set_time_limit(120s)
  tab = open_tab("/")
  for side in ["left", "right"] { tab.click("AP on the {side}") }
  tab.type("Depth", "1000")
  join_edges(tab, ("Belly", "Left side"), ("Old net", "500"))
  expect cuts_at(tab, 500) == ["Belly left side: cuts 999 to 1000"]
  expect tab.is_visible("Double: take up 999 and 1000 together")

  tab.click("Cutting sheet")
  expect tab.texts(css(".seam-note h3"))[0] == "Belly left side to Old net, 1000 onto 500"
  joins = List.filled_by(500, at => "{2 * at + 1} to {2 * at + 2}")
  expect cut_lists(tab) == ["Belly left side, cuts at each join: {joins.join(", ")}."]
}

// Goes down an edge by "Next cut", and returns the mesh of depth in which each cut starts.
fn meshes_of_cuts(tab: BrowserTab, side: Side) -> List<Int> {
  var meshes = List<Int>(), halves_down = 0
  loop {
    meshes.push(halves_down / 2 + 1)
    instruction = tab.texts(css(".guide-{side.name} .instruction"))[0]
    if not instruction.starts_with("Sideways") {
      halves_down += if instruction.contains("cut two legs") { 2 } else { 1 }
    }

    if tab.is_disabled("Next cut on the {side.name}") { return meshes }
    tab.click("Next cut on the {side.name}")
  }
}

fn numbers_in(text: Str) -> List<Int> { text.words().list().filter_map(word => word.to_int()) }

type Shallow = Int where 2 <= it <= 14

test "the guide takes in every cut of a side once, with its own mesh, and the sheet agrees" (
  written: ShortCut,
  depth: Shallow,
  side: Side,
  has_odd_top: Bool,
  extra_meshes: u8,
) {
  set_time_limit(120s)
  tab = open_tab("/")
  tab.type("Depth", halves.show(depth))
  if has_odd_top { tab.type("Top width", "20½") }

  // A steep edge widens, so that it can't run out of netting.
  if written.has_sideways() { tab.type("{side.label} edge slant", "Widens") }
  tab.type("{side.label} edge cut", written.letters())
  mesh_of_cut = meshes_of_cuts(tab, side)

  // The old net is anything from half as long as the side to twice as long.
  deep = (depth + 1) / 2
  fewest = (deep + 1) / 2
  counted = fewest + Int(extra_meshes) % (2 * deep - fewest + 1)
  join_edges(tab, ("Belly", "{side.label} side"), ("Old net", "{counted}"))

  var taken = List<Int>(), named = List<Text>()
  for number in 1..=min(deep, counted) {
    lines = cuts_at(tab, number)
    expect lines.size == 1 and lines[0].starts_with("Belly {side.name} side: ")
    meshes = if deep > counted { numbers_in(tab.texts(css(".instruction"))[0]) } else { [number] }
    named.push(
      lines[0].replace("Belly {side.name} side: ", "").replace("cuts ", "").replace("cut ", "")
    )
    ends = numbers_in(lines[0])
    for cut in (ends.first() else 1)..=(ends.last() else 0) {
      expect meshes.has(mesh_of_cut[cut - 1])
      taken.push(cut)
    }
  }

  expect taken == List.filled_by(mesh_of_cut.size, at => at + 1)
  tab.click("Cutting sheet")
  expect cut_lists(tab) == ["Belly {side.name} side, cuts at each join: {named.join(", ")}."]
}
