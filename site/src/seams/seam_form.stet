import icons { Icon }
import ../rules/seam_entry { Border, EdgeChange, SeamEdge, SeamEntry, Which }
import ../typed_fields { CountField }
import ../yard

pub view SeamForm(entry: SeamEntry) {
  <section class="card stack controls">
    <div class="name-and-remove">
      <h2>"Edges to join"</h2>
      <button
        class="ghost icon"
        aria-label="Remove this seam"
        on.click={yard.remove_seam(entry.id)}
      >
        <Icon name={icons.trash_2}/>
      </button>
    </div>
    for which in Which.all {
      <EdgeChooser
        which={which}
        edge={entry.edge(which)}
        on.choose={yard.change_seam(entry.id, which, value)}
      />
    }
    <p class="muted">
      "Choose one of your panels, or choose the old net and count along the edge of the tear."
    </p>
  </section>
}

view EdgeChooser(which: Which, edge: SeamEdge, on.choose: EdgeChange) {
  <div class="pair">
    <label>
      "{which.label} piece"
      <select value={edge.panel_id} on.change={on.choose(:panel(value))}>
        <option value="">"Old net"</option>
        for entry in yard.panels { <option value="{entry.id}">{entry.title()}</option> }
        if edge.panel_id is some(id) and yard.panels.all(entry => entry.id != id) {
          <option value="{id}">"Removed panel"</option>
        }
      </select>
    </label>
    if edge.panel_id is none {
      <CountField
        id="counted-{which.name}"
        label="{which.label} edge, in meshes"
        text={edge.counted}
        on.type={on.choose(:counted(value))}
      />
    } else {
      <label>
        "{which.label} edge"
        <select value={edge.border} on.change={on.choose(:border(value))}>
          for border in Border.all { <option value={border.name}>{border.label}</option> }
        </select>
      </label>
    }
  </div>
}
