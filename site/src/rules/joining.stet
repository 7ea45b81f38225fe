// What a seam's two edges come to: how they're joined, or why they can't be.
import ./halves
import ./measured { Measured, counted_length, measure }
import ./panel_entry { PanelEntry }
import ./seam { Join, Seam, TooUnequal, meshes_to_join }
import ./seam_entry { SeamEntry, Which }
import ./seam_words { edge_title }
import ./side_cuts { CutSpan, cuts_in, mesh_of }
import ./twine { KnifeCut, go_down }

part promises/joining

// `first` says which of the two edges was chosen first, and so is named first.
pub data Joining { seam: Seam, longer: Measured, shorter: Measured, first: Rank }

pub type Rank = longer | shorter

fn Rank.other(self) -> Rank {
  if self == :longer { :shorter } else { :longer }
}

pub fn Joining.edge(self, rank: Rank) -> read Measured {
  if rank == :longer { @longer } else { @shorter }
}

pub fn Joining.counts(self) -> Text {
  seam_words.counts(@edge(@first).length, @edge(@first.other()).length)
}

// The meshes that a join takes from one of its two edges.
fn Joining.meshes_at(self, rank: Rank, number: Int) -> Join {
  if rank == :longer { @seam.joins[number - 1] } else { Join { first: number, last: number } }
}

// The cuts that a join takes in from one of its two edges, if that's a side.
pub fn Joining.cuts_at(self, rank: Rank, number: Int) -> CutSpan? {
  require 1 <= number <= @seam.shorter
  claim (result is none) == (@edge(rank).cuts is none)

  cuts_in(try @edge(rank).cuts, @meshes_at(rank, number))
}

// What every join takes in from one edge, in order, if that's a side.
pub fn Joining.cuts_by_join(self, rank: Rank) -> List<CutSpan>? {
  claim (result is none) == (@edge(rank).cuts is none)
  claim if result is some(spans) {
    spans.size == @seam.shorter and every at, span in spans { @cuts_at(rank, at + 1) == some(span) }
  }

  if @edge(rank).cuts is none { return none }
  List.filled_by(@seam.shorter, at => @cuts_at(rank, at + 1) else panic("a side has cuts"))
}

pub type SeamOutcome = uncounted(Which) | too_unequal(TooUnequal) | ready(Joining)

pub fn outcome_of(entry: SeamEntry, panels: [PanelEntry]) -> SeamOutcome {
  // The seam that's shown is the one for the two edges that it's shown with.
  claim if result is :ready(joining) {
    joining.seam.longer == meshes_to_join(joining.longer.length)
      and joining.seam.shorter == meshes_to_join(joining.shorter.length)
  }

  spec first_length = counted_length(entry.first, panels)
  spec second_length = counted_length(entry.second, panels)
  claim (result is :uncounted(:first)) == (first_length is none)
  claim (result is :uncounted(:second)) == (first_length is not none and second_length is none)

  // A side's cuts go all the way down it.
  claim if result is :ready(joining) {
    every rank: Rank {
      if joining.edge(rank).cuts is some(cuts) { go_down(cuts, joining.edge(rank).length) }
    }
  }

  // Those are the two edges that were chosen, each under its own name.
  claim if result is :ready(joining) {
    joining.longer.length >= joining.shorter.length
      and joining.edge(joining.first).is_of(entry.first, panels)
      and joining.edge(joining.first.other()).is_of(entry.second, panels)
  }

  // It's refused just when one has more than twice the other's meshes, with an odd half as one.
  claim if first_length is some(one) and second_length is some(other) {
    most = max(one, other).ceil_div(2)
    fewest = min(one, other).ceil_div(2)
    match result {
      :ready(_) => most <= 2 * fewest
      :too_unequal(edges) => most > 2 * fewest and edges.longer == most and edges.shorter == fewest
      :uncounted(_) => false
    }
  }

  first = measure(entry.first, panels) else return :uncounted(:first)
  second = measure(entry.second, panels) else return :uncounted(:second)
  first_rank = if first.length >= second.length { Rank.longer } else { Rank.shorter }
  (longer, shorter) = if first_rank == :longer { (first, second) } else { (second, first) }
  seam = Seam(meshes_to_join(longer.length), meshes_to_join(shorter.length)) catch unequal {
    return :too_unequal(unequal)
  }

  :ready(Joining { seam, longer, shorter, first: first_rank })
}
