import icons { Icon }
import ../rules/edge { Lean }
import ../rules/panel { Side }
import ../rules/panel_entry { EdgeEntry, PanelEntry }
import ../typed_fields { CountField, CutField }
import ../yard

const usual_cuts: List<Text> = ["AP", "2P1B", "1P1B", "1P2B", "1P4B", "AB"]

table lean_label(lean: Lean) -> Str {
  :inward  => "Narrows"
  :outward => "Widens"
}

pub view PanelForm(entry: PanelEntry) {
  <section class="card stack controls" aria-label="Counts and cuts">
    <div class="name-and-remove">
      <label>
        "Name"
        <input
          id="name"
          maxlength="40"
          autocomplete="off"
          value={entry.name}
          on.input={yard.change_panel(entry.id, :name(value))}
        />
      </label>
      <button
        class="ghost icon"
        aria-label="Remove {entry.title()}"
        on.click={yard.remove_panel(entry)}
      >
        <Icon name={icons.trash_2}/>
      </button>
    </div>
    <div class="pair">
      <CountField
        id="top"
        label="Top width"
        text={entry.top}
        on.type={yard.change_panel(entry.id, :top(value))}
      />
      <CountField
        id="depth"
        label="Depth"
        text={entry.depth}
        on.type={yard.change_panel(entry.id, :depth(value))}
      />
    </div>
    for side in Side.all {
      <EdgeFields id={entry.id} side={side} edge={entry.edge(side)}/>
    }
    <small class="muted">
      "Count in meshes, as 24 or 24.5. A cut repeats from the top down: 1P2B is one point and then "
      "two bars, AP is all points and AB is all bars. T (or M) is a sideways cut, one mesh across "
      "and none down. It goes with bars only, as in 1T2B."
    </small>
    <label>
      <input
        type="checkbox"
        checked={entry.is_pair}
        on.change={yard.change_panel(entry.id, :pair(checked))}
      />
      "Cut a mirror pair"
    </label>
  </section>
}

view EdgeFields(id: Int, side: Side, edge: EdgeEntry) {
  <div class="edge-fields">
    <div class="cut-and-lean">
      <CutField
        id="cut-{side.name}"
        label="{side.label} edge cut"
        text={edge.cut}
        on.type={yard.change_panel(id, :cut(side, value))}
      />
      <select
        aria-label="{side.label} edge slant"
        value={edge.lean}
        on.change={yard.change_panel(id, :lean(side, value))}
      >
        for lean in Lean.all { <option value={lean.name}>{lean_label(lean)}</option> }
      </select>
    </div>
    <div class="usual-cuts">
      for cut in usual_cuts {
        <button
          class="small notation"
          aria-label="{cut} on the {side.name}"
          aria-pressed={edge.cut.trim().upper_ascii() == cut}
          on.click={yard.change_panel(id, :cut(side, cut))}
        >
          {cut}
        </button>
      }
    </div>
  </div>
}
