// Suggests the cuts for a wanted finishing width.
import ../rules/halves { one_mesh }
import ../rules/panel { Panel, Side }
import ../rules/panel_entry { EdgeEntry, Edges, PanelEntry, use_cuts_of }
import ../rules/taper { Reach, Taper }
import ../typed_fields { Field, count_problem }
import ../wording
import ../yard

type Answer = waiting(Text) | refused(Text) | found(panel: Panel, is_bent: Bool)

pub view TaperFinder(entry: PanelEntry) {
  var wanted = ""
  var edges = Edges.both
  live answer = answer_for(entry, @wanted, @edges)

  <section class="card stack controls">
    <h2>"Find the cut for a taper"</h2>
    <div class="pair">
      <Field
        id="wanted"
        label="Width to finish at"
        inputmode="decimal"
        text={@wanted}
        problem={if @wanted.is_blank() { none } else { count_problem(@wanted) }}
        on.type={@wanted = value}
      />
      <label>
        "Taper on"
        <select value={edit @edges}>
          for choice in Edges.all { <option value={choice.name}>{choice.label}</option> }
        </select>
      </label>
    </div>
    <div id="taper-answer" aria-live="polite">
      match @answer {
        :waiting(hint) => <p class="muted">{hint}</p>
        :refused(reason) => <p class="refusal">{reason}</p>
        :found(panel, is_bent) => <Suggestion
          entry={entry}
          edges={@edges}
          panel={panel}
          is_bent={is_bent}
        />
      }
    </div>
  </section>
}

view Suggestion(entry: PanelEntry, edges: Edges, panel: Panel, is_bent: Bool) {
  (left, right) = (EdgeEntry.of(panel.left.plan), EdgeEntry.of(panel.right.plan))
  is_in_use = entry.left.is_cut_like(left) and entry.right.is_cut_like(right)

  <div class="suggestion">
    for side in Side.all {
      edge = panel.edge(side)
      shown = if edges.keeps(side) { entry.edge(side) } else { EdgeEntry.of(edge.plan) }
      <p>
        <span>{side.label}</span>
        <strong class="notation">{shown.as_typed()}</strong>
        <small>{wording.loss(edge.loss())}</small>
      </p>
    }
    if is_bent {
      <div class="muted">
        "This cut is shaped to keep clear of the other edge. Check its drawing."
      </div>
    }
    <button
      class="primary"
      disabled={is_in_use}
      on.click={yard.change_panel(entry.id, use_cuts_of(panel, edges))}
    >
      if is_in_use { "These cuts are in use" } else { "Use these cuts" }
    </button>
  </div>
}

fn answer_for(entry: PanelEntry, wanted: Str, edges: Edges) -> Answer {
  if wanted.is_blank() {
    return :waiting("Count the meshes along the bottom of the gap, and type that width.")
  }

  taper = entry.taper(wanted, edges) else return :waiting("Mend the fields that are marked first.")
  panel = taper.solve() catch refusal { return :refused(explain_too_steep(taper, refusal.reach)) }
  :found(panel, panel.plan() != taper.suggestion())
}

fn explain_too_steep(taper: Taper, reach: Reach) -> Text {
  limit = if taper.finish < reach.narrowest { reach.narrowest } else { reach.widest }
  reason = "That taper can't be cut. Even all bars would finish at {halves.with_unit(limit)}."
  if taper.recut is not :both { return reason }

  "{reason} It needs a depth of at least {halves.show(taper.least_depth())}."
}
