// What it means to follow a written cut, and that an odd half mesh keeps its shape.
part of cut

// An odd half mesh at the top never changes a cut's shape. It moves no row by more than that half.
pub proof fn Cut.keeps_its_shape_from_a_knot(self, row: Int) {
  require row >= 0
  claim (@bars_above(row, true) - @bars_above(row, false)).abs() <= 1

  @only_shifts_from_a_knot(row)
}

// One repeat as it's written, with two steps for each point and one for each bar.
pub spec fn Cut.written_steps(self) -> [Step] { @snips.flat_map(steps_of) }

pub spec fn steps_of(snip: Snip) -> List<Step> {
  match snip {
    :point => [:onto_point, :off_point]
    :bar => [:bar]
    :sideways => []
  }
}

// From a knot, an edge opens with half a point, unless its cut has none. If that's half of the
// point that's written first, the edge is a step ahead of its cut, and otherwise it's a step
// behind.
pub spec fn Cut.head_start(self, starts_on_knot: Bool) -> Int {
  if not starts_on_knot or not @snips.has(:point) { return 0 }
  if @snips[0] == :point { 1 } else { -1 }
}

// How many steps into its repeat an edge is at a row.
pub spec fn Cut.place_at(self, row: Int, starts_on_knot: Bool) -> Int {
  claim 0 <= result < @written_steps().size

  (@head_start(starts_on_knot) + row).floor_mod(@written_steps().size)
}

// The step that the written cut calls for below a row, however deep the edge is.
pub spec fn Cut.step_below(self, row: Int, starts_on_knot: Bool) -> Step {
  if @head_start(starts_on_knot) + row < 0 { return :off_point }
  @written_steps()[@place_at(row, starts_on_knot)]
}

pub spec fn Cut.bars_above(self, row: Int, starts_on_knot: Bool) -> Int {
  range_list(0, row).count(above => @step_below(above, starts_on_knot) == :bar)
}
