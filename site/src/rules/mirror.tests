import ./panel_entry { EdgeEntry, changed }
import ./samples { short_edges, short_steep_edges }
import ./twine

const wing = PanelEntry {
  id: 1,
  name: " Wing ",
  top: "6",
  depth: "10",
  left: EdgeEntry { cut: "1n1b" },
  right: EdgeEntry { cut: "AB", lean: :outward },
}

test "a mirror has the edges swapped, as they were typed" {
  expect of(wing)
    == :ready(PanelEntry { ..wing, name: "Wing, mirror", left: wing.right, right: wing.left })
}

test "a top with an odd half needs a second copy if either cut has a point, reached or not" {
  (left, right) = each(("1P1B", "AB"), ("AB", "1P1B"), ("AP", "AP"), ("40B1P", "1T2B"))
  entry = PanelEntry { ..wing, top: "16½" }
  expect of(changed(changed(entry, :cut(:left, left)), :cut(:right, right))) == :needs_second_copy
}

test "a mirror can't be cut while its panel can't, even if the cuts would fit once swapped" {
  narrow = EdgeEntry { cut: "1B1P" }
  entry = PanelEntry { ..wing, top: "1½", depth: "2", left: narrow, right: EdgeEntry { cut: "AP" } }
  expect PanelEntry { ..entry, left: entry.right, right: entry.left }.outcome() is :ready(_)
  expect of(entry) == :cannot_be_cut
  expect of(changed(wing, :depth("x"))) == :cannot_be_cut
}

// Each row's knots, counted from the first knot of the top row, or back from its last.
fn knots_of(panel: Panel, is_turned: Bool) -> List<(Int, Int)> {
  top = twine.knots_in(panel, 0)
  List.filled_by(panel.depth + 1, row => {
    knots = twine.knots_in(panel, row)
    if is_turned {
      (top.last - knots.last, top.last - knots.first)
    } else {
      (knots.first - top.first, knots.last - top.first)
    }
  })
}

test "every short cut is swapped if that turns the knots over, and otherwise needs a second copy" {
  (top, depth) = (each("60", "60½"), each("4", "4½"))
  edges = (short_edges(3) + short_steep_edges(3)).map(EdgeEntry.of)
  for left in edges {
    for right in edges {
      entry = PanelEntry { ..wing, top, depth, left, right }
      swapped = PanelEntry { ..entry, name: "Wing, mirror", left: right, right: left }
      :ready(panel) = entry.outcome() else panic("there's no panel")
      :ready(other) = swapped.outcome() else panic("there's no swapped panel")
      is_turned_over = knots_of(panel, true) == knots_of(other, false)
      expect of(entry) == if is_turned_over { :ready(swapped) } else { :needs_second_copy }
    }
  }
}
