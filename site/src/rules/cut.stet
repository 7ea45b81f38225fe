// A cut is a sequence of snips, which is repeated from the top of an edge to the bottom.
import ./halves { Count }

part promises/cut
part lemmas/cut

// No edge is deep enough to use a longer repeat.
pub const most_snips = halves.most_meshes * halves.one_mesh

// A point goes a whole mesh straight down. A bar goes half a mesh down and half a mesh across.
// A sideways cut, or T, goes a whole mesh across and none down.
pub table Snip | letter: Str {
  point        | "P"
  bar          | "B"
  sideways     | "T"
}

// T's take no depth, so they have a limit of their own, beside the one on points and bars.
pub data Cut { snips: List<Snip> }
  where 1 <= snips.size <= 2 * most_snips
    and number_of(:sideways, snips) <= most_snips
    and snips.size - number_of(:sideways, snips) <= most_snips
    and has_sideways_with_bars_only(snips)

pub fn number_of(kind: Snip, snips: [Snip]) -> Int { snips.count(snip => snip == kind) }

pub fn has_sideways_with_bars_only(snips: [Snip]) -> Bool {
  not snips.has(:sideways) or (snips.has(:bar) and not snips.has(:point))
}

// What an edge does between one row of knots and the next, which is half a mesh further down.
// A point takes two steps: onto its knot, and off it again. A T takes none.
pub type Step = bar | onto_point | off_point

pub fn bars_in(steps: [Step]) -> Int { steps.count(step => step == :bar) }

pub fn Cut.count(self, kind: Snip) -> Int { number_of(kind, @snips) }

pub fn Cut.has_sideways(self) -> Bool { @snips.has(:sideways) }

// The steps of one repeat.
pub fn Cut.repeat(self) -> List<Step> {
  claim result == @written_steps()
  claim result.size == 2 * @count(:point) + @count(:bar) and result.size > 0
  claim bars_in(result) == @count(:bar)
  claim if not @snips.has(:point) {
    every step in result { step == :bar }
  }

  claim if @snips[0] == :point { result[0] == :onto_point and result[1] == :off_point }
  claim if @snips.last() == :point { result.last() == :off_point }

  var steps = List<Step>()
  for at, snip in @snips {
    invariant if at > 0 and @snips[0] == :point {
      steps.size >= 2 and steps[0] == :onto_point and steps[1] == :off_point
    }

    match snip {
      :point => steps.extend([:onto_point, :off_point])
      :bar => steps.push(:bar)
      :sideways => {}
    }
  }

  steps
}

// The steps of a whole edge. The last repeat stops wherever the depth runs out.
//
// An edge starts on a knot when the top row ends in a half mesh. That knot is the middle of a
// point, so the edge opens with half a point. Without that, every point would fall where the
// netting has no knot.
pub fn Cut.steps(self, depth: Count, starts_on_knot: Bool) -> List<Step> {
  claim result.size == depth
  claim every row, step in result { step == @step_below(row, starts_on_knot) }
  claim if not @snips.has(:point) {
    every step in result { step == :bar }
  }

  claim every row in 0..=depth { bars_in(result[..row]) == @bars_above(row, starts_on_knot) }

  repeat = @repeat()
  opens_with_half = starts_on_knot and @snips.has(:point)
  start = if not opens_with_half { 0 } else if @snips[0] == :point { 1 } else { -1 }
  List.filled_by(depth, row => {
    if start + row < 0 { Step.off_point } else { repeat[(start + row) % repeat.size] }
  })
}
