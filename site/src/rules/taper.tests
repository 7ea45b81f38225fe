import ./notation
import ./samples { SmallCount, short_edges, short_steep_edges }

fn taper_of(top: Str, depth: Str, finish: Str, kept: Kept = :neither) -> Taper {
  Taper { top: halves.parse(top), depth: halves.parse(depth), finish: halves.parse(finish), kept }
}

fn cuts_for(taper: Taper) -> Text {
  plan = taper.solve().panel.plan()
  [plan.left, plan.right].map(edge => "{notation.show(edge.cut)} {edge.lean.name}").join(", ")
}

fn finish_of(taper: Taper) -> Int? {
  taper.solve().panel.finish() catch _ { return none }
}

const all_bars_in = EdgePlan { cut: notation.parse("AB"), lean: :inward }

expect cuts_for(taper_of("100", "60", "40")) == "1P2B inward, 1P2B inward"
expect cuts_for(taper_of("100", "60", "140")) == "1P1B outward, 1P1B outward"
expect cuts_for(taper_of("100", "60", "100")) == "AP inward, AP inward"
expect cuts_for(taper_of("30", "10", "10")) == "AB inward, AB inward"

test "one edge makes up for what the other already does" {
  expect cuts_for(taper_of("100", "60", "20", :right(all_bars_in))) == "1P1B inward, AB inward"
  expect cuts_for(taper_of("100", "60", "70", :left(all_bars_in))) == "AB inward, 1P2B outward"
}

test "half a mesh more than all bars can do is refused" {
  taper = taper_of("30", "10", each("9½", "50½"))
  expect taper.solve() fails Refusal.too_steep(Reach { narrowest: 20, widest: 100 })
}

test "one edge can only do half as much" {
  taper = taper_of("30", "10", "30½", :right(all_bars_in))
  expect taper.solve() fails Refusal.too_steep(Reach { narrowest: 20, widest: 60 })
}

test "a new edge bends to keep clear of the one that's kept" {
  notched = EdgePlan { cut: notation.parse("8B8P"), lean: :inward }
  bent = "2B1P (1B1P)×5 1B2P outward"
  expect cuts_for(taper_of("3", "12", "3", :left(notched))) == "8B8P inward, {bent}"
  expect cuts_for(taper_of("3", "12", "3", :right(notched))) == "{bent}, 8B8P inward"
  expect taper_of("3", "12", "3", :left(notched)).solve().is_bent

  // With half a mesh more, the narrowest row is exactly one mesh wide.
  expect cuts_for(taper_of("3½", "12", "3½", :left(notched))) == "8B8P inward, 1P1B outward"
  expect not taper_of("3½", "12", "3½", :left(notched)).solve().is_bent
}

test "every narrow taper that bars can reach is cut, whatever short cut is kept" {
  (top, depth) = (each(2, 3, 4), each(2..=9))
  for kept_plan in short_edges(4) {
    for kept in [Kept.left(kept_plan), Kept.right(kept_plan)] {
      for finish in 2..=5 {
        uncut = top - Edge(kept_plan, depth, kept is :right(_) and top == 3).loss()
        expected = if (uncut - finish).abs() <= depth { some(finish) } else { none }
        expect finish_of(Taper { top, depth, finish, kept }) == expected
      }
    }
  }
}

test "the deepest narrow taper is cut, even with the sharpest bend" {
  (cut, lean) = each(("1000B500P", edge.Lean.inward), ("500P1000B", edge.Lean.outward))
  kept_plan = EdgePlan { cut: notation.parse(cut), lean }
  expect finish_of(taper_of(each("1", "1½"), "1000", "1", :left(kept_plan))) == one_mesh
}

test "a taper on both edges is shared as equally as it can be" (
  top: SmallCount,
  depth: SmallCount,
  finish: SmallCount,
) {
  panel = Taper { top, depth, finish, kept: :neither }.solve().panel catch _ { return }
  expect (panel.left.loss() - panel.right.loss()).abs() <= 1
}

fn allowing_sideways(taper: Taper) -> Taper { Taper { ..taper, allows_sideways: true } }

fn kept_edge(cut: Str, lean: Lean) -> EdgePlan { EdgePlan { cut: notation.parse(cut), lean } }

test "a steep taper gets all bars and T's for the rest, and any other gets the cuts that it did" {
  (top, depth) = (each(2, 3, 40, 41), each(2..=7))
  for finish in 2..=80 {
    plain = Taper { top, depth, finish, kept: :neither }
    rest = (top - finish).abs() - 2 * depth
    if rest <= 0 {
      expect allowing_sideways(plain).solve() == plain.solve()
    } else if rest % 2 == 1 {
      expect allowing_sideways(plain).solve() fails Refusal.odd_half
    } else {
      panel = allowing_sideways(plain).solve().panel
      expect panel.finish() == finish
      expect (panel.left.sideways_made(), panel.right.sideways_made()) == ((rest + 2) / 4, rest / 4)
      expect plain.solve() fails Refusal.too_steep(_)
    }
  }
}

test "beside an edge with T's, a taper gets its even cut, unless that would run into it" {
  (top, depth) = (each(2, 5, 12), each(2..=6))
  for kept_plan in short_steep_edges(3) {
    for kept in [Kept.left(kept_plan), Kept.right(kept_plan)] {
      for finish in 2..=14 {
        taper = Taper { top, depth, finish, kept, allows_sideways: true }
        even = taper.even_plan() catch :odd_half { continue }
        if samples.panel_of(even) is some(panel) {
          expect taper.solve() == Suggestion { panel, is_bent: false } and panel.finish() == finish
        } else {
          expect taper.solve() fails Refusal.runs_into_kept_edge
        }
      }
    }
  }
}

test "no taper has over 1000 T's on an edge, whether that's new or kept" {
  widening = Kept.right(kept_edge("1T1B", :outward))
  expect finish_of(allowing_sideways(taper_of("3", "500", "3", widening))) == 6
  expect allowing_sideways(taper_of("4", "500", "3", widening))
    .solve() fails Refusal.too_many_sideways
  expect taper_of("3", "500½", "3", widening).solve() fails Refusal.too_many_sideways
}
