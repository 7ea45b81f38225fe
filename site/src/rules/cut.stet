// A cut is a sequence of points and bars, which is repeated from the top of an edge to the bottom.
import ./halves { Count }

// No edge is deep enough to use a longer repeat.
pub const most_snips = halves.most_meshes * halves.one_mesh

// A point goes a whole mesh straight down. A bar goes half a mesh down and half a mesh across.
pub table Snip | letter: Str {
  point        | "P"
  bar          | "B"
}

pub data Cut { snips: List<Snip> } where 1 <= snips.size <= most_snips

// What an edge does between one row of knots and the next, which is half a mesh further down.
// A point takes two steps: onto its knot, and off it again.
pub type Step = bar | onto_point | off_point

pub fn bars_in(steps: [Step]) -> Int { steps.count(step => step == :bar) }

pub fn Cut.count(self, kind: Snip) -> Int { @snips.count(snip => snip == kind) }

// The steps of one repeat.
pub fn Cut.repeat(self) -> List<Step> {
  claim result.size == 2 * @count(:point) + @count(:bar) and result.size > 0
  claim bars_in(result) == @count(:bar)
  claim if @snips[0] == :point { result[0] == :onto_point and result[1] == :off_point }
  claim if @snips.last() == :point { result.last() == :off_point }

  var steps = List<Step>()
  for at, snip in @snips {
    invariant if at > 0 and @snips[0] == :point {
      steps.size >= 2 and steps[0] == :onto_point and steps[1] == :off_point
    }

    match snip {
      :point => steps.extend([:onto_point, :off_point])
      :bar => steps.push(:bar)
    }
  }

  steps
}

// The steps of a whole edge. The last repeat stops wherever the depth runs out.
//
// An edge starts on a knot when the top row ends in a half mesh. That knot is the middle of a
// point, so the cut starts halfway through its first point. Starting it from the beginning would
// put every point where the netting has no knot.
pub fn Cut.steps(self, depth: Count, starts_on_knot: Bool) -> List<Step> {
  claim result.size == depth

  repeat = @repeat()
  start = if starts_on_knot { repeat.find(:off_point) else 0 } else { 0 }
  List.filled_by(depth, row => repeat[(start + row) % repeat.size])
}
