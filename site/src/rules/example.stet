// The first visit shows part of a small trawl, so that there's something to look at and change.
import ./job { Job }
import ./panel_entry { EdgeEntry, PanelEntry }
import ./seam_entry { SeamEdge, SeamEntry }

const belly_edge = EdgeEntry { cut: "1P2B" }
const throat_edge = EdgeEntry { cut: "2P1B" }

pub const trawl = Job {
  panels: [
    PanelEntry {
      id: 1,
      name: "Belly",
      top: "36",
      depth: "14",
      left: belly_edge,
      right: belly_edge,
    },
    PanelEntry {
      id: 2,
      name: "Throat",
      top: "18",
      depth: "15",
      left: throat_edge,
      right: throat_edge,
    },
    PanelEntry {
      id: 3,
      name: "Wing",
      top: "6",
      depth: "12",
      left: EdgeEntry { cut: "1P1B" },
      right: EdgeEntry { cut: "AB", lean: :outward },
    },
  ],
  seams: [
    SeamEntry {
      id: 4,
      first: SeamEdge { panel_id: 1, border: :bottom },
      second: SeamEdge { panel_id: 2 },
    },
    SeamEntry { id: 5, first: SeamEdge { counted: "45" }, second: SeamEdge { panel_id: 1 } },
  ],
  next_id: 6,
}
