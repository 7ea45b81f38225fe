import icons { Icon }
import ../drawing/silhouette { NoSilhouette, Silhouette }
import ../rules/halves
import ../rules/panel_entry { Outcome, PanelEntry }
import ../wording
import ../yard
import ./panel_form { PanelForm }
import ./preview { Preview }
import ./taper_finder { TaperFinder }

pub view PanelsScreen() {
  <div class="rack" role="group" aria-label="Panels in this net">
    for entry in yard.panels { <PanelTile entry={entry}/> }
    <button
      class="plain tile add"
      on.click={
        yard.add_panel()
        Window.focus("name")
      }
    >
      <Icon name={icons.plus}/>"Add a panel"
    </button>
  </div>
  if yard.open_panel is some(entry) {
    <div class="bench panel-bench" key={entry.id}>
      <PanelForm entry={entry}/>
      <Preview entry={entry}/>
      <TaperFinder entry={entry}/>
    </div>
  } else {
    <p class="empty">"There are no panels. Add one, and type its counts."</p>
  }
}

view PanelTile(entry: PanelEntry) {
  live outcome = entry.outcome()

  <button
    class="plain tile"
    aria-pressed={yard.open_panel?.id == entry.id}
    on.click={yard.show_panel(entry.id)}
  >
    if @outcome is :ready(panel) { <Silhouette panel={panel}/> } else { <NoSilhouette/> }
    <span><strong>{entry.title()}</strong><small>{summary(@outcome, entry.is_pair)}</small></span>
  </button>
}

fn summary(outcome: Outcome, is_pair: Bool) -> Text {
  :ready(panel) = outcome else return wording.cannot_be_cut
  counts =
    "{halves.show(panel.top)} to {halves.show(panel.finish())}, {halves.show(panel.depth)} deep"
  if is_pair { "{counts}, pair" } else { counts }
}
