// Suggests the cuts for a wanted finishing width.
import ../rules/halves { Count, one_mesh }
import ../rules/panel { Side }
import ../rules/panel_entry { EdgeEntry, Edges, PanelEntry, use_cuts_of }
import ../rules/sideways
import ../rules/taper { Reach, Refusal, Suggestion, Taper }
import ../typed_fields { Field, count_problem }
import ../wording
import ../yard

type Answer = waiting(Text) | refused(Text) | found(Suggestion)

pub view TaperFinder(entry: PanelEntry) {
  var wanted = ""
  var edges = Edges.both
  var allows_sideways = false
  live answer = answer_for(entry, @wanted, @edges, @allows_sideways)

  <section class="card stack controls">
    <h2>"Find the cut for a taper"</h2>
    <div class="pair">
      <Field
        id="wanted"
        label="Width to finish at"
        inputmode="decimal"
        text={@wanted}
        problem={if @wanted.is_blank() { none } else { count_problem(@wanted) }}
        on.type={@wanted = value}
      />
      <label>
        "Taper on"
        <select value={edit @edges}>
          for choice in Edges.all { <option value={choice.name}>{choice.label}</option> }
        </select>
      </label>
    </div>
    <label><input type="checkbox" checked={edit @allows_sideways}/>"Allow sideways cuts"</label>
    <div id="taper-answer" aria-live="polite">
      match @answer {
        :waiting(hint) => <p class="muted">{hint}</p>
        :refused(reason) => <p class="refusal">{reason}</p>
        :found(suggestion) => <SuggestedCuts entry={entry} edges={@edges} suggestion={suggestion}/>
      }
    </div>
  </section>
}

view SuggestedCuts(entry: PanelEntry, edges: Edges, suggestion: Suggestion) {
  panel = suggestion.panel
  (left, right) = (EdgeEntry.of(panel.left.plan), EdgeEntry.of(panel.right.plan))
  is_in_use = entry.left.is_cut_like(left) and entry.right.is_cut_like(right)

  <div class="suggestion">
    for side in Side.all {
      edge = panel.edge(side)
      shown = if edges.keeps(side) { entry.edge(side) } else { EdgeEntry.of(edge.plan) }
      <p>
        <span>{side.label}</span>
        <strong class="notation">{shown.as_typed()}</strong>
        <small>{wording.loss(edge.loss())}</small>
      </p>
    }
    if suggestion.is_bent {
      <div class="muted">
        "This cut is shaped to keep clear of the other edge. Check its drawing."
      </div>
    }
    <button
      class="primary"
      disabled={is_in_use}
      on.click={yard.change_panel(entry.id, use_cuts_of(panel, edges))}
    >
      if is_in_use { "These cuts are in use" } else { "Use these cuts" }
    </button>
  </div>
}

fn answer_for(entry: PanelEntry, wanted: Str, edges: Edges, allows_sideways: Bool) -> Answer {
  if wanted.is_blank() {
    return :waiting("Count the meshes along the bottom of the gap, and type that width.")
  }

  taper = entry.taper(wanted, edges, allows_sideways)
    else return :waiting("Mend the fields that are marked first.")

  suggestion = taper.solve() catch refusal { return :refused(explain(taper, refusal)) }
  :found(suggestion)
}

fn explain(taper: Taper, refusal: Refusal) -> Text {
  match refusal {
    :too_steep(reach) =>
      "That taper can't be cut. {explain_reach(taper, reach)} Or allow sideways cuts."
    :odd_half => {
      widths = [taper.finish - 1, taper.finish + 1].filter(width => Count.of(width) is not none)
      "Sideways cuts take whole meshes. Finish at {widths.map(halves.show).join(" or ")}."
    }
    :too_many_sideways => sideways.limit_advice
    :runs_into_kept_edge => "That cut would run into the other edge."
  }
}

fn explain_reach(taper: Taper, reach: Reach) -> Text {
  // A kept edge with T's can outrun all bars.
  if reach.widest < one_mesh { return "Even all bars would run out of netting." }

  limit = if taper.finish < reach.narrowest { reach.narrowest } else { reach.widest }
  reason = "Even all bars would finish at {halves.with_unit(limit)}."
  if taper.keeps_an_edge() { return reason }

  "{reason} It needs a depth of at least {halves.show(taper.least_depth())}."
}
