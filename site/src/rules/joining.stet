// What a seam's two edges come to: how they're joined, or why they can't be.
import ./halves
import ./knife { KnifeCut, go_down }
import ./measured { Measured, counted_length, measure }
import ./panel_entry { PanelEntry }
import ./seam { Seam, TooUnequal, meshes_to_join }
import ./seam_entry { SeamEntry, Which }
import ./seam_words { edge_title }
import ./side_cuts { CutSpan, MeshSpan, cuts_in, mesh_of }

part promises/joining

pub type SeamOutcome = uncounted(Which) | too_unequal(TooUnequal) | ready(Joining)

pub fn outcome_of(entry: SeamEntry, panels: [PanelEntry]) -> SeamOutcome {
  // The seam that's shown is the one for the two edges that it's shown with.
  claim if result is :ready(joining) {
    longer = joining.edge(joining.longer()).length
    shorter = joining.edge(joining.shorter()).length
    longer >= shorter
      and joining.seam.longer == meshes_to_join(longer)
      and joining.seam.shorter == meshes_to_join(shorter)
  }

  spec first_length = counted_length(entry.first, panels)
  spec second_length = counted_length(entry.second, panels)
  claim (result is :uncounted(:first)) == (first_length is none)
  claim (result is :uncounted(:second)) == (first_length is not none and second_length is none)

  // A side's cuts go all the way down it.
  claim if result is :ready(joining) {
    every which: Which {
      if joining.edge(which).cuts is some(cuts) { go_down(cuts, joining.edge(which).length) }
    }
  }

  // Those are the two edges that were chosen, each under its own name.
  claim if result is :ready(joining) {
    joining.first.is_of(entry.first, panels) and joining.second.is_of(entry.second, panels)
  }

  // It's refused just when one has more than twice the other's meshes, with an odd half as one.
  claim if first_length is some(one) and second_length is some(other) {
    most = max(one, other).ceil_div(2)
    fewest = min(one, other).ceil_div(2)
    match result {
      :ready(_) => most <= 2 * fewest
      :too_unequal(edges) => most > 2 * fewest and edges.longer == most and edges.shorter == fewest
      :uncounted(_) => false
    }
  }

  first = measure(entry.first, panels) else return :uncounted(:first)
  second = measure(entry.second, panels) else return :uncounted(:second)
  seam = Seam(meshes_to_join(first.length), meshes_to_join(second.length)) catch unequal {
    return :too_unequal(unequal)
  }

  :ready(Joining { seam, first, second })
}

// The edges are in the order in which they were chosen, as they are in a SeamEntry.
pub data Joining { seam: Seam, first: Measured, second: Measured }

pub fn Joining.edge(self, which: Which) -> read Measured {
  if which == :first { @first } else { @second }
}

// The edge that has the doubles, and is drawn above. If the two are equal, that's the first.
pub fn Joining.longer(self) -> Which {
  if @first.length >= @second.length { :first } else { :second }
}

pub fn Joining.shorter(self) -> Which {
  if @longer() == :first { :second } else { :first }
}

// The order in which a seam's figures, lines and notes give its edges.
pub fn Joining.longer_then_shorter(self) -> List<Which> { [@longer(), @shorter()] }

pub fn Joining.counts(self) -> Text { seam_words.counts(@first.length, @second.length) }

// The cuts that each join takes in from one edge, in order, if that's a side.
pub fn Joining.cuts_by_join(self, which: Which) -> List<CutSpan>? {
  claim (result is none) == (@edge(which).cuts is none)
  claim if result is some(spans) and @edge(which).cuts is some(cuts) {
    spans.size == @seam.shorter
      and every at, span in spans { span == cuts_in(cuts, @meshes_at(which, at + 1)) }
  }

  cuts = try @edge(which).cuts
  List.filled_by(@seam.shorter, at => cuts_in(cuts, @meshes_at(which, at + 1)))
}

// The meshes that a join takes from one of its two edges.
fn Joining.meshes_at(self, which: Which, number: Int) -> MeshSpan {
  if which != @longer() { return MeshSpan { from: number, to: number } }
  join = @seam.joins[number - 1]
  MeshSpan { from: join.from, to: join.to }
}
