// What's being worked on. Other files read it, and change it only through the functions here.
import ./rules/panel_entry { EdgeEntry, PanelChange, PanelEntry }

pub var entry = PanelEntry {
  id: 1,
  name: "Belly",
  top: "36",
  depth: "14",
  left: EdgeEntry { cut: "1P2B" },
  right: EdgeEntry { cut: "1P2B" },
}

pub fn change_panel(id: Int, change: PanelChange) {
  if @entry.id == id { @entry.apply(change) }
}
