// Facts about any panel, and any plan that can be cut.
part of panel

internal proof fn every_panel_is_cut_to_its_plan(panel: Panel) {
  claim panel.is_cut_to(panel.plan()) and panel.plan().can_be_cut()
}

// A row that becomes the bottom one only gains by it, since its T's are no longer made.
proof fn shallower_can_be_cut(plan: Plan, depth: Count) {
  require plan.can_be_cut(), depth <= plan.depth
  claim Plan { ..plan, depth }.can_be_cut()

  sideways.made_adds_up(plan.left.cut, depth, plan.depth)
  sideways.made_adds_up(plan.right.cut, depth, plan.depth)
  sideways.made_adds_up(plan.left.cut, depth, depth + 1)
  sideways.made_adds_up(plan.right.cut, depth, depth + 1)
}
