// The job, which is saved in the browser. Other files read it, and change it only through the
// functions here.
import storage
import widgets/toasts
import ./rules/example
import ./rules/first_version
import ./rules/job { Removed }
import ./rules/panel_entry { PanelChange, PanelEntry }
import ./rules/places { Places, Route }
import ./rules/seam_entry { EdgeChange, SeamEntry, Which }

// The page's first version saved here. That job stands in until something is changed.
live first_store = storage.slot("job", example.trawl)

// Only this area outlasts a browser that's killed.
live store = storage.slot("job", first_version.upgraded(@first_store.value), area: :unsent)
live place_store = storage.slot("places", Places {}, area: :unsent)

var open_panel_id = 0
var open_seam_id = 0

pub live is_unreadable =
  @store.is_unreadable or (@store.found is none and @first_store.is_unreadable)

pub live panels = @store.value.panels

pub live open_panel: PanelEntry? =
  @panels.first_where(entry => entry.id == @open_panel_id) else @panels.first()

pub live seams = @store.value.seams

pub live open_seam: SeamEntry? =
  @seams.first_where(entry => entry.id == @open_seam_id) else @seams.first()

pub fn show_panel(id: Int) { @open_panel_id = id }

pub fn add_panel() {
  above = copy @open_panel
  @open_panel_id = @store.change(saved => saved.add_panel(above))
}

pub fn change_panel(id: Int, change: PanelChange) {
  @store.change(saved => saved.change_panel(id, change))
}

pub fn remove_panel(entry: PanelEntry) {
  removed = @store.change(saved => saved.remove_panel(entry.id)) else return
  offer_undo("Removed {entry.title()}.", removed)
}

pub fn show_seam(id: Int) { @open_seam_id = id }

pub fn add_seam() {
  panel_id = @open_panel?.id
  @open_seam_id = @store.change(saved => saved.add_seam(panel_id))
}

pub fn change_seam(id: Int, which: Which, change: EdgeChange) {
  @store.change(saved => saved.change_seam(id, which, change))
}

pub fn remove_seam(id: Int) {
  removed = @store.change(saved => saved.remove_seam(id)) else return
  offer_undo("Removed the seam.", removed)
}

pub fn number_on(route: Route) -> Int { @place_store.value.number_on(route) }

pub fn move_to(route: Route, number: Int) {
  @place_store.change(saved => saved.move_to(route, number))
}

action offer_undo(notice: Text, removed: Removed) {
  overlap if running

  if await toasts.show_with_button(notice, "Undo") {
    @store.change(saved => saved.restore(removed))
    match removed {
      :panel(_, entry) => show_panel(entry.id)
      :seam(_, entry) => show_seam(entry.id)
    }
  }
}
