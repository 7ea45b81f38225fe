// No two of its fields are alike, so a mix-up between any of them shows.
const wing = PanelEntry {
  id: 1,
  name: "Wing",
  top: "6½",
  depth: "12",
  left: EdgeEntry { cut: "1P1B" },
  right: EdgeEntry { cut: "AB", lean: :outward },
}

fn changed(entry: PanelEntry, change: PanelChange) -> PanelEntry {
  var after = entry
  after.apply(change)
  after
}

fn finish_of(entry: PanelEntry) -> Int? {
  :ready(panel) = entry.outcome() else return none
  panel.finish()
}

test "a panel is worked out from each of its fields" {
  expect finish_of(wing) == 29
  expect finish_of(changed(wing, :top("7"))) == 30
  expect finish_of(changed(wing, :depth("3"))) == 17
  expect finish_of(changed(wing, :cut(:left, "AP"))) == 37
  expect finish_of(changed(wing, :lean(:left, :outward))) == 45
  expect changed(wing, :lean(:right, :inward)).outcome() is :edges_meet(9)
}

test "a slip in any field leaves no panel, but a taper only needs the cut that it keeps" {
  slips: List<PanelChange> = [:top("x"), :depth("x"), :cut(:left, "x"), :cut(:right, "x")]
  entries = slips.map(slip => changed(wing, slip))
  expect entries.all(entry => entry.outcome() is :unreadable)
  expect entries.map(entry => Edges.all.filter(edges => entry.taper("9", edges) is not none))
    == [[], [], [:both, :left], [:both, :right]]
}
