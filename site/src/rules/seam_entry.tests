import ./panel_entry { EdgeEntry }

fn panels_of_depth(depth: Str) -> List<PanelEntry> {
  edge = EdgeEntry { cut: "1P2B" }
  [PanelEntry { id: 7, name: "Belly", top: "30", depth, left: edge, right: edge }]
}

fn belly(border: Border) -> SeamEdge { SeamEdge { panel_id: 7, border } }

test "each border of a panel has its own length" {
  lengths = Border.all.map(border => belly(border).measure(panels_of_depth("8"))?.length else 0)
  expect lengths == [60, 44, 16, 16]
}

test "a bottom row that stops halfway through two points has a split mesh" {
  expect belly(:bottom).measure(panels_of_depth("8"))?.has_split_mesh == false
  expect belly(:bottom).measure(panels_of_depth("8½"))?.has_split_mesh == true
}

test "the longer edge is found, whichever was entered first" {
  entry = SeamEntry { id: 1, first: belly(:top), second: SeamEdge { counted: "33½" } }
  :ready(joining) = entry.outcome(panels_of_depth("8")) else panic("the seam was refused")
  expect (joining.longer.title, joining.shorter.title) == ("Old net", "Belly top")
  expect (joining.seam.longer, joining.seam.shorter) == (34, 30)
}

test "a seam has no plan while its panel is gone or can't be cut" {
  entry = SeamEntry { id: 1, first: SeamEdge { counted: "30" }, second: belly(:top) }
  expect entry.outcome([]) is :uncounted(:second)
  expect entry.outcome(panels_of_depth("99")) is :uncounted(:second)
}

test "an odd half counts as a whole mesh when a seam is refused" {
  outcomes = ["14", "14½", "60", "60½"].map(counted => {
    (hand, top) = (SeamEdge { counted }, belly(:top))
    outcome = SeamEntry { id: 1, first: hand, second: top }.outcome(panels_of_depth("8"))
    swapped = SeamEntry { id: 1, first: top, second: hand }.outcome(panels_of_depth("8"))
    expect swapped == match outcome {
      :ready(joining) => :ready(Joining { ..joining, first: joining.first.other() })
      else => outcome
    }

    if outcome is :too_unequal(edges) {
      "{edges.longer} to {edges.shorter}"
    } else if outcome is :ready(_) {
      "ready"
    } else {
      ""
    }
  })

  expect outcomes == ["30 to 14", "ready", "ready", "61 to 30"]
}
