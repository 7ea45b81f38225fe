import ./panel_entry { EdgeEntry }

fn entry_of(top: Str, right: Str) -> PanelEntry {
  left = EdgeEntry { cut: "2b1n" }
  PanelEntry {
    id: 1,
    name: "Wing",
    top,
    depth: "9",
    left,
    right: EdgeEntry { cut: right, lean: :outward },
  }
}

test "the bars that the first version skipped move to the end of the repeat" {
  expect upgraded_panel(entry_of("10½", "2B3P1B")) == entry_of("10½", "3P3B")
}

test "a panel in which the first version skipped no bars is carried over as it was typed" {
  (top, right) = each(("10", "2b1n"), ("10½", "1n2b"), ("10½", "ab"), ("10½", "2b1"), ("", "2b1n"))
  expect upgraded_panel(entry_of(top, right)) == entry_of(top, right)
}

test "a panel with a T, which the first version couldn't read, is carried over as it was typed" {
  entry = PanelEntry { ..entry_of("30½", "2b1n"), left: EdgeEntry { cut: "1T2B" } }
  expect upgraded_panel(entry) == entry
}
