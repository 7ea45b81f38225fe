// A panel as it was typed. The text is kept, right or wrong, and everything else is worked out.
import ./cut { one_kind_of_snip }
import ./edge { EdgePlan, Lean }
import ./halves { Count }
import ./notation
import ./panel { Faults, Panel, Plan, Side }
import ./sideways { made_above }
import ./taper { Kept, Taper }

part promises/panel_entry
part lemmas/panel_entry

pub data EdgeEntry { cut: Text, lean: Lean = :inward }

pub data PanelEntry {
  key id: Int,
  name: Text,
  top: Text,
  depth: Text,
  left: EdgeEntry,
  right: EdgeEntry,
  is_pair: Bool = false,
}

pub type Outcome = unreadable | refused(Faults) | ready(Panel)

pub fn count_in(typed: Str) -> Count? {
  halves.parse(typed) catch _ { return none }
}

pub fn EdgeEntry.plan(self) -> EdgePlan? {
  cut = notation.parse(@cut) catch _ { return none }
  EdgePlan { cut, lean: @lean }
}

pub fn EdgeEntry.of(plan: EdgePlan) -> EdgeEntry {
  EdgeEntry { cut: notation.show(plan.cut), lean: plan.lean }
}

// The cut exactly as it stands in its field, less any spaces at its ends.
pub fn EdgeEntry.as_typed(self) -> Str { @cut.trim() }

// Whether the two are the same, however they're spelled.
pub fn EdgeEntry.is_cut_like(self, other: EdgeEntry) -> Bool {
  @plan().map(EdgeEntry.of) == other.plan().map(EdgeEntry.of)
}

pub fn PanelEntry.title(self) -> Text {
  if @name.is_blank() { "Unnamed panel" } else { @name.trim() }
}

pub fn PanelEntry.edge(self, side: Side) -> edit EdgeEntry {
  if side == :left { @left } else { @right }
}

pub fn PanelEntry.plan(self) -> Plan? {
  claim (result is not none)
    == (halves.parse(@top) succeeds
      and halves.parse(@depth) succeeds
      and notation.parse(@left.cut) succeeds
      and notation.parse(@right.cut) succeeds)
  claim if result is some(plan) {
    reads_as(@top, plan.top)
      and reads_as(@depth, plan.depth)
      and @left.reads_as(plan.left)
      and @right.reads_as(plan.right)
  }

  Plan {
    top: try count_in(@top),
    depth: try count_in(@depth),
    left: try @left.plan(),
    right: try @right.plan(),
  }
}

pub fn PanelEntry.outcome(self) -> Outcome {
  claim match result {
    :unreadable => @plan() is none
    :refused(faults) => @plan() is some(typed) and not typed.can_be_cut() and faults.are_of(typed)
    :ready(made) => @plan() is some(typed) and typed.can_be_cut() and made.is_cut_to(typed)
  }

  plan = @plan() else return :unreadable
  panel = Panel(plan) catch faults { return :refused(faults) }
  :ready(panel)
}

pub table Edges | label: Str {
  both          | "Both edges"
  left          | "Left edge only"
  right         | "Right edge only"
}

pub fn Edges.keeps(self, side: Side) -> Bool { (self, side) is (:left, :right) | (:right, :left) }

// This is none if something that the taper depends on can't be read.
pub fn PanelEntry.taper(self, finish: Str, edges: Edges, allows_sideways: Bool) -> Taper? {
  spec has_counts =
    halves.parse(@top) succeeds and halves.parse(@depth) succeeds and halves.parse(finish) succeeds
  claim (result is not none) == match edges {
    :both => has_counts
    :left => has_counts and notation.parse(@right.cut) succeeds
    :right => has_counts and notation.parse(@left.cut) succeeds
  }

  claim if result is some(asked) {
    reads_as(@top, asked.top)
      and reads_as(@depth, asked.depth)
      and reads_as(finish, asked.finish)
      and asked.allows_sideways == allows_sideways
  }

  claim if result is some(asked) {
    match asked.kept {
      :neither => edges == :both
      :left(keeping) => edges == :right and @left.reads_as(keeping)
      :right(keeping) => edges == :left and @right.reads_as(keeping)
    }
  }

  kept: Kept = match edges {
    :both => :neither
    :left => :right(try @right.plan())
    :right => :left(try @left.plan())
  }

  Taper {
    top: try count_in(@top),
    depth: try count_in(@depth),
    finish: try count_in(finish),
    kept,
    allows_sideways,
  }
}

pub type PanelChange =
  | name(Text)
  | top(Text)
  | depth(Text)
  | cut(Side, Text)
  | lean(Side, Lean)
  | edge(Side, EdgeEntry)
  | edges(left: EdgeEntry, right: EdgeEntry)
  | pair(Bool)

pub fn PanelEntry.apply(edit self, change: PanelChange) {
  match change {
    :name(text) => @name = text
    :top(text) => @top = text
    :depth(text) => @depth = text
    :cut(side, text) => @edge(side).cut = text
    :lean(side, lean) => @edge(side).lean = lean
    :edge(side, entry) => @edge(side) = entry
    :edges(left, right) => (@left, @right) = (left, right)
    :pair(is_pair) => @is_pair = is_pair
  }
}

// What "Use these cuts" does.
pub fn use_cuts_of(suggested: Panel, edges: Edges) -> PanelChange {
  (left, right) = (EdgeEntry.of(suggested.left.plan), EdgeEntry.of(suggested.right.plan))
  match edges {
    :both => :edges(left, right)
    :left => :edge(:left, left)
    :right => :edge(:right, right)
  }
}

// What "Stop at … deep" does.
pub fn stop_at(depth: Count) -> PanelChange { :depth(halves.show(depth)) }

// A claim can't call `apply`, which edits its entry.
pub fn changed(entry: PanelEntry, change: PanelChange) -> PanelEntry {
  var after = entry
  after.apply(change)
  after
}
