// What a panel's counts and cuts come to: its drawing and its figures, or why it can't be cut.
import icons { Icon }
import ../drawing/panel_drawing { PanelDrawing }
import ../rules/halves { Count }
import ../rules/panel { Panel, Side }
import ../rules/panel_entry { PanelEntry }
import ../wording
import ../yard

pub view Preview(entry: PanelEntry) {
  live outcome = entry.outcome()

  <div class="preview sea dark">
    match @outcome {
      :ready(panel) => {
        <Figures panel={panel}/>
        <PanelDrawing panel={panel}/>
      }
      :edges_meet(row) => <EdgesMeet id={entry.id} row={row}/>
      :unreadable => {
        <div class="nothing-drawn">
          <Icon name={icons.pencil_line}/>
          <p>"The panel is drawn as soon as its counts and cuts can be read."</p>
        </div>
      }
    }
  </div>
}

view Figures(panel: Panel) {
  <dl class="figures">
    <div class="main-figure">
      <dt>"Finishing width"</dt>
      <dd id="finish">{halves.with_unit(panel.finish())}</dd>
    </div>
    for side in Side.all {
      edge = panel.edge(side)
      <div>
        <dt>"{side.label} edge"</dt>
        <dd>{wording.loss(edge.loss())}</dd>
        <dd class="detail">{wording.tally(edge.steps)}</dd>
      </div>
    }
  </dl>
}

view EdgesMeet(id: Int, row: Int) {
  <div class="nothing-drawn refused" role="alert">
    <Icon name={icons.triangle_alert}/>
    <h3>"These cuts run out of netting"</h3>
    <p>"At {halves.with_unit(row)} down, there's less than one mesh between the edges."</p>
    if Count.of(row - 1) is some(deepest) {
      <button on.click={yard.change_panel(id, :depth(halves.show(deepest)))}>
        "Stop at {halves.show(deepest)} deep"
      </button>
    }
  </div>
}
