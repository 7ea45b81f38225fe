// A cut is a sequence of points and bars, which is repeated from the top of an edge to the bottom.

// A point goes a whole mesh straight down. A bar goes half a mesh down and half a mesh across.
pub table Snip | letter: Str {
  point        | "P"
  bar          | "B"
}

pub data Cut { snips: List<Snip> } where snips.size > 0

// What an edge does between one row of knots and the next, which is half a mesh further down.
// A point takes two steps: onto its knot, and off it again.
pub type Step = bar | onto_point | off_point

pub fn bars_in(steps: [Step]) -> Int { steps.count(step => step == :bar) }

pub fn Cut.count(self, kind: Snip) -> Int { @snips.count(snip => snip == kind) }

// The steps of one repeat.
pub fn Cut.repeat(self) -> List<Step> {
  claim result.size == 2 * @count(:point) + @count(:bar) and result.size > 0
  claim bars_in(result) == @count(:bar)

  var steps = List<Step>()
  for snip in @snips {
    match snip {
      :point => steps.extend([:onto_point, :off_point])
      :bar => steps.push(:bar)
    }
  }

  steps
}

// The steps of a whole edge. The last repeat stops wherever the depth runs out.
//
// An edge starts on a knot when the top row ends in a half mesh. That knot is the middle of a
// point, so the cut starts halfway through its first point. Starting it from the beginning would
// put every point where the netting has no knot.
pub fn Cut.steps(self, depth: Size, starts_on_knot: Bool) -> List<Step> {
  claim result.size == depth

  repeat = @repeat()
  start = if starts_on_knot { repeat.find(:off_point) else 0 } else { 0 }
  List.filled_by(depth, row => repeat[(start + row) % repeat.size])
}
