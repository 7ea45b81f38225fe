import ./measured { belly, panels_of_depth }
import ./seam_entry { SeamEdge }

test "the longer edge is found, whichever was entered first" {
  entry = SeamEntry { id: 1, first: belly(:top), second: SeamEdge { counted: "33½" } }
  :ready(joining) = outcome_of(entry, panels_of_depth("8")) else panic("the seam was refused")
  expect joining.longer_then_shorter().map(which => joining.edge(which).title)
    == ["Old net", "Belly top"]
  expect (joining.seam.longer, joining.seam.shorter) == (34, 30)
}

test "a seam has no plan while its panel is gone or can't be cut" {
  entry = SeamEntry { id: 1, first: SeamEdge { counted: "30" }, second: belly(:top) }
  expect outcome_of(entry, []) is :uncounted(:second)
  expect outcome_of(entry, panels_of_depth("99")) is :uncounted(:second)
}

test "an odd half counts as a whole mesh when a seam is refused" {
  outcomes = ["14", "14½", "60", "60½"].map(counted => {
    (hand, top) = (SeamEdge { counted }, belly(:top))
    outcome = outcome_of(SeamEntry { id: 1, first: hand, second: top }, panels_of_depth("8"))
    swapped = outcome_of(SeamEntry { id: 1, first: top, second: hand }, panels_of_depth("8"))
    expect swapped == match outcome {
      :ready(joining) => :ready(Joining { ..joining, first: joining.second, second: joining.first })
      else => outcome
    }

    if outcome is :too_unequal(edges) {
      "{edges.longer} to {edges.shorter}"
    } else if outcome is :ready(_) {
      "ready"
    } else {
      ""
    }
  })

  expect outcomes == ["30 to 14", "ready", "ready", "61 to 30"]
}
