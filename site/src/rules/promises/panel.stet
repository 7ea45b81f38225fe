// A plan's widths as a foreman counts them, and what it takes for a plan to be cut.
part of panel

// The width of a row as a foreman works it out, by counting the bars and T's on each side.
pub spec fn Plan.counted_width(self, row: Int) -> Int {
  @top - @left.loss_at(row, @depth, false) - @right.loss_at(row, @depth, @top % 2 == 1)
}

// A T's knot is tied on one side only, so it's the rest of a row that holds the panel together.
pub spec fn Plan.bare_width(self, row: Int) -> Int {
  @counted_width(row)
    - one_mesh * (@left.sideways_in(row, @depth) + @right.sideways_in(row, @depth))
}

// Every row has at least a mesh between the two edges.
pub spec fn Plan.has_room(self) -> Bool {
  every row in 0..=@depth { @bare_width(row) >= one_mesh }
}

// This row is the first that has less than a mesh between the two edges.
pub spec fn Plan.runs_out_at(self, row: Int) -> Bool {
  0 < row <= @depth
    and @bare_width(row) < one_mesh
    and every above in 0..row { @bare_width(above) >= one_mesh }
}

pub spec fn Plan.most_sideways(self) -> Int {
  max(made_above(@left.cut, @depth), made_above(@right.cut, @depth))
}

pub spec fn Plan.can_be_cut(self) -> Bool { @has_room() and @most_sideways() <= most_made }

pub spec fn Faults.are_of(self, plan: Plan) -> Bool {
  @has_too_many_sideways == (plan.most_sideways() > most_made)
    and if @edges_meet_at is some(row) { plan.runs_out_at(row) } else { plan.has_room() }
}

pub spec fn Panel.is_cut_to(self, plan: Plan) -> Bool {
  (@top, @depth, @left.plan, @right.plan) == (plan.top, plan.depth, plan.left, plan.right)
    and @plan() == plan
    and @finish() == plan.counted_width(plan.depth)
    and every row in 0..=plan.depth { @width_at(row) == plan.counted_width(row) }
}
