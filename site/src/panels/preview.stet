// What a panel's counts and cuts come to: its drawing and its figures, or why it can't be cut.
import icons { Icon }
import ../guides/cutting_floor { CuttingFloor }
import ../rules/halves
import ../rules/panel { Faults, Panel, Side, ends_in_half_mesh }
import ../rules/panel_entry { PanelEntry, stop_at }
import ../rules/sideways
import ../wording
import ../yard

pub view Preview(entry: PanelEntry) {
  live outcome = entry.outcome()

  <div class="preview sea dark">
    match @outcome {
      :ready(panel) => {
        <Figures panel={panel}/>
        <Legend panel={panel}/>
        <CuttingFloor key={panel.plan()} id={entry.id} panel={panel}/>
      }
      :refused(faults) => <Refusal entry={entry} faults={faults}/>
      :unreadable => {
        <div class="nothing-drawn">
          <Icon name={icons.pencil_line}/>
          <p>"The panel is drawn as soon as its counts and cuts can be read."</p>
        </div>
      }
    }
  </div>
}

view Figures(panel: Panel) {
  <dl class="figures">
    <div class="main-figure">
      <dt>"Finishing width"</dt>
      <dd id="finish">{halves.with_unit(panel.finish())}</dd>
    </div>
    for side in Side.all {
      edge = panel.edge(side)
      <div>
        <dt>"{side.label} edge"</dt>
        <dd>{wording.loss(edge.loss())}</dd>
        <dd class="detail">{wording.tally(edge)}</dd>
      </div>
    }
  </dl>
}

view Legend(panel: Panel) {
  <ul class="key">
    <li><b class="snip-point">"P"</b>"A point goes one mesh straight down."</li>
    <li><b class="snip-bar">"B"</b>"A bar goes half a mesh down and half across."</li>
    <li><b class="snip-sideways">"T"</b>"A sideways cut goes one mesh across and none down."</li>
    if ends_in_half_mesh(panel.top) {
      <li><b>"½"</b>"The odd half mesh is at the top right, so that edge starts on a knot."</li>
    }
  </ul>
}

view Refusal(entry: PanelEntry, faults: Faults) {
  <div class="nothing-drawn refused" role="alert">
    <Icon name={icons.triangle_alert}/>
    if faults.edges_meet_at is some(row) {
      <h3>"These cuts run out of netting"</h3>
      <p>"At {halves.with_unit(row)} down, there's less than one mesh between the edges."</p>
    } else {
      <h3>"These cuts go too far sideways"</h3>
    }
    if faults.has_too_many_sideways { <p>{sideways.limit_advice}</p> }
    if entry.plan()?.depth_to_stop_at() is some(deepest) {
      <button on.click={yard.change_panel(entry.id, stop_at(deepest))}>
        "Stop at {halves.show(deepest)} deep"
      </button>
    }
  </div>
}
