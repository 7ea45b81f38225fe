// A seam as it was entered. An edge that belongs to a panel follows that panel as it's changed.
import json { Json }
import ./halves
import ./panel { Panel }
import ./panel_entry { PanelEntry, count_in }
import ./seam { Join, Seam, TooUnequal, meshes_to_join }
import ./side_cuts { CutSpan, cuts_in, mesh_of }
import ./twine { KnifeCut, go_down }

pub table Border | label: Str {
  top            | "Top"
  bottom         | "Bottom"
  left_side      | "Left side"
  right_side     | "Right side"
}

// Older jobs don't say which side a seam is on, and it opens as the left.
pub Border is Json { left_side as "side" }

// With no panel, this is an edge of the old net, whose meshes were `counted` by hand.
pub data SeamEdge { panel_id: Int? = none, border: Border = :top, counted: Text = "" }

pub data SeamEntry { key id: Int, first: SeamEdge, second: SeamEdge }

pub table Which | label: Str {
  first         | "First"
  second        | "Second"
}

pub fn SeamEntry.edge(self, which: Which) -> edit SeamEdge {
  if which == :first { @first } else { @second }
}

pub type EdgeChange = panel(Int?) | border(Border) | counted(Text)

pub fn SeamEdge.apply(edit self, change: EdgeChange) {
  match change {
    :panel(id) => @panel_id = id
    :border(border) => @border = border
    :counted(text) => @counted = text
  }
}

pub fn SeamEdge.title(self, panels: [PanelEntry]) -> Text {
  id = @panel_id else return "Old net"
  entry = panels.first_where(other => other.id == id) else return "Removed panel"
  "{entry.title()} {@border.label.lower_ascii()}"
}

pub fn SeamEntry.title(self, panels: [PanelEntry]) -> Text {
  "{@first.title(panels)} to {@second.title(panels)}"
}

// `length` is in half meshes. An edge of whole meshes may have one of them split between its ends.
// Only a panel's side has `cuts`, and its length is the panel's depth, however it's cut.
pub data Measured {
  title: Text,
  length: Size,
  has_split_mesh: Bool = false,
  cuts: List<KnifeCut>? = none,
}

// The half meshes along the edge that was chosen, worked out from what was typed. It's none if
// that can't be read, or if its panel is gone or can't be cut.
pub spec fn SeamEdge.counted_length(self, panels: [PanelEntry]) -> Int? {
  id = @panel_id else return try count_in(@counted)
  entry = try panels.first_where(other => other.id == id)
  plan = try entry.plan()
  if not plan.can_be_cut() { return none }
  match @border {
    :top => plan.top
    :bottom => plan.counted_width(plan.depth)
    :left_side | :right_side => plan.depth
  }
}

// The cuts that "Next cut" goes through on the edge that was chosen, if that's a panel's side.
pub spec fn SeamEdge.has_cuts(self, panels: [PanelEntry], cuts: List<KnifeCut>?) -> Bool {
  id = @panel_id else return cuts is none
  entry = panels.first_where(other => other.id == id) else return false
  :ready(panel) = entry.outcome() else return false
  match @border {
    :top | :bottom => cuts is none
    :left_side => cuts == some(twine.knife_cuts(panel, :left))
    :right_side => cuts == some(twine.knife_cuts(panel, :right))
  }
}

pub spec fn Measured.is_of(self, edge: SeamEdge, panels: [PanelEntry]) -> Bool {
  @title == edge.title(panels)
    and edge.counted_length(panels) == some(@length)
    and edge.has_cuts(panels, @cuts)
}

fn SeamEdge.measure(self, panels: [PanelEntry]) -> Measured? {
  claim if result is some(measured) {
    measured.is_of(self, panels)
  } else {
    @counted_length(panels) is none
  }

  claim if result is some(measured) and measured.cuts is some(cuts) {
    go_down(cuts, measured.length)
  }

  title = @title(panels)
  id = @panel_id else return Measured { title, length: try count_in(@counted) }
  entry = try panels.first_where(other => other.id == id)
  :ready(panel) = entry.outcome() else return none
  match @border {
    :top => Measured { title, length: panel.top }
    :left_side => Measured { title, length: panel.depth, cuts: twine.knife_cuts(panel, :left) }
    :right_side => Measured { title, length: panel.depth, cuts: twine.knife_cuts(panel, :right) }
    :bottom => Measured { title, length: panel.finish(), has_split_mesh: has_split_finish(panel) }
  }
}

fn has_split_finish(panel: Panel) -> Bool {
  // No knot of the bottom row is left loose. Each is joined, or tied in with the starting knot.
  claim twine.knots_in(panel, panel.depth).size() == meshes_to_join(panel.finish()) + Int(result)

  twine.knots_in(panel, panel.depth).size() > meshes_to_join(panel.finish())
}

// `first` says which of the two edges was chosen first, and so is named first.
pub data Joining { seam: Seam, longer: Measured, shorter: Measured, first: Rank }

pub type Rank = longer | shorter

fn Rank.other(self) -> Rank {
  if self == :longer { :shorter } else { :longer }
}

pub fn Joining.edge(self, rank: Rank) -> read Measured {
  if rank == :longer { @longer } else { @shorter }
}

// Such as "30½ onto 36", to go with the seam's title.
pub fn Joining.counts(self) -> Text {
  "{halves.show(@edge(@first).length)} onto {halves.show(@edge(@first.other()).length)}"
}

// The meshes that a join takes from one of its two edges.
fn Joining.meshes_at(self, rank: Rank, number: Int) -> Join {
  if rank == :longer { @seam.joins[number - 1] } else { Join { first: number, last: number } }
}

// The cuts that a join takes in from one of its two edges, if that's a side.
pub fn Joining.cuts_at(self, rank: Rank, number: Int) -> CutSpan? {
  require 1 <= number <= @seam.shorter
  claim (result is none) == (@edge(rank).cuts is none)

  cuts_in(try @edge(rank).cuts, @meshes_at(rank, number))
}

// What every join takes in from one edge, in order, if that's a side.
pub fn Joining.cuts_by_join(self, rank: Rank) -> List<CutSpan>? {
  claim (result is none) == (@edge(rank).cuts is none)
  claim if result is some(spans) {
    spans.size == @seam.shorter and every at, span in spans { @cuts_at(rank, at + 1) == some(span) }
  }

  if @edge(rank).cuts is none { return none }
  List.filled_by(@seam.shorter, at => @cuts_at(rank, at + 1) else panic("a side has cuts"))
}

pub type SeamOutcome = uncounted(Which) | too_unequal(TooUnequal) | ready(Joining)

pub fn SeamEntry.outcome(self, panels: [PanelEntry]) -> SeamOutcome {
  // The seam that's shown is the one for the two edges that it's shown with.
  claim if result is :ready(joining) {
    joining.seam.longer == meshes_to_join(joining.longer.length)
      and joining.seam.shorter == meshes_to_join(joining.shorter.length)
  }

  spec first_length = @first.counted_length(panels)
  spec second_length = @second.counted_length(panels)
  claim (result is :uncounted(:first)) == (first_length is none)
  claim (result is :uncounted(:second)) == (first_length is not none and second_length is none)

  // A side's cuts go all the way down it.
  claim if result is :ready(joining) {
    every rank: Rank {
      if joining.edge(rank).cuts is some(cuts) { go_down(cuts, joining.edge(rank).length) }
    }
  }

  // Those are the two edges that were chosen, each under its own name.
  claim if result is :ready(joining) {
    joining.longer.length >= joining.shorter.length
      and joining.edge(joining.first).is_of(@first, panels)
      and joining.edge(joining.first.other()).is_of(@second, panels)
  }

  // It's refused just when one has more than twice the other's meshes, with an odd half as one.
  claim if first_length is some(one) and second_length is some(other) {
    most = max(one, other).ceil_div(2)
    fewest = min(one, other).ceil_div(2)
    match result {
      :ready(_) => most <= 2 * fewest
      :too_unequal(edges) => most > 2 * fewest and edges.longer == most and edges.shorter == fewest
      :uncounted(_) => false
    }
  }

  first = @first.measure(panels) else return :uncounted(:first)
  second = @second.measure(panels) else return :uncounted(:second)
  first_rank = if first.length >= second.length { Rank.longer } else { Rank.shorter }
  (longer, shorter) = if first_rank == :longer { (first, second) } else { (second, first) }
  seam = Seam(meshes_to_join(longer.length), meshes_to_join(shorter.length)) catch unequal {
    return :too_unequal(unequal)
  }

  :ready(Joining { seam, longer, shorter, first: first_rank })
}

// Whoever checks an edge against the seam's counts finds its own length, in its name's place.
pub proof fn counts_follow_the_names(entry: SeamEntry, panels: [PanelEntry], joining: Joining) {
  require entry.outcome(panels) == :ready(joining)
  claim entry.title(panels) == "{entry.first.title(panels)} to {entry.second.title(panels)}"
  claim entry.first.counted_length(panels) is some(first)
    and entry.second.counted_length(panels) is some(second)
    and joining.counts() == halves.written(first) + " onto " + halves.written(second)
}

// No knot of a side is left out, and none is sewn twice. The first join starts at the first cut,
// each goes on from the one before, and the last ends at the last cut.
pub proof fn every_cut_is_taken_in_once(
  entry: SeamEntry,
  panels: [PanelEntry],
  joining: Joining,
  rank: Rank,
  cuts: List<KnifeCut>,
  number: Int,
) {
  require entry.outcome(panels) == :ready(joining), joining.edge(rank).cuts == some(cuts)
  require 1 <= number <= joining.seam.shorter

  claim joining.cuts_at(rank, number) is some(taken)
    and 1 <= taken.first <= taken.last + 1 <= cuts.size + 1
    and (number > 1 or taken.first == 1)
    and if number == joining.seam.shorter {
      taken.last == cuts.size
    } else {
      joining.cuts_at(rank, number + 1) is some(next) and next.first == taken.last + 1
    }

  // Each is taken in with the mesh that it starts in.
  claim joining.cuts_at(rank, number) is some(taken) and every cut in 1..=cuts.size {
    meshes = joining.meshes_at(rank, number)
    taken.has(cut) == (meshes.first <= mesh_of(cuts, cut) <= meshes.last)
  }

  // A T goes with the cut after it, and so with the next bar.
  claim joining.cuts_at(rank, number) is some(taken) and every cut in 1..=cuts.size {
    if cuts[cut - 1].snip == :sideways { cut < cuts.size and taken.has(cut) == taken.has(cut + 1) }
  }

  // A join takes in no cut only if it has a last odd half mesh to itself.
  claim if joining.cuts_at(rank, number) is some(taken) and taken.last < taken.first {
    2 * joining.meshes_at(rank, number).first - 1 == joining.edge(rank).length
  }
}
