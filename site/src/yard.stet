// The job, which is saved in the browser. Other files read it, and change it only through the
// functions here.
import storage
import widgets/toasts
import ./rules/example
import ./rules/job { Removed }
import ./rules/panel_entry { PanelChange, PanelEntry }

live store = storage.slot("job", example.trawl)

var open_panel_id = 0

pub live is_unreadable = @store.is_unreadable
pub live panels = @store.value.panels

pub live open_panel: PanelEntry? =
  @panels.first_where(entry => entry.id == @open_panel_id) else @panels.first()

pub fn show_panel(id: Int) { @open_panel_id = id }

pub fn add_panel() {
  above = copy @open_panel
  @open_panel_id = @store.change(saved => saved.add_panel(above))
}

pub fn change_panel(id: Int, change: PanelChange) {
  @store.change(saved => saved.change_panel(id, change))
}

pub fn remove_panel(entry: PanelEntry) {
  removed = @store.change(saved => saved.remove_panel(entry.id)) else return
  offer_undo("Removed {entry.title()}.", removed)
}

action offer_undo(notice: Text, removed: Removed) {
  overlap if running

  if await toasts.show_with_button(notice, "Undo") {
    @store.change(saved => saved.restore(removed))
    match removed {
      :panel(_, entry) => show_panel(entry.id)
    }
  }
}
