// How far the cutter has got down each edge, and the sewer along each seam.
import json { Json }
import ./notation
import ./panel { Plan, Side }
import ./seam { Seam }

// An edge or a seam, whose steps are numbered from 1 to `last`. Its `shape` changes with its counts
// or cuts, and then the work starts again.
//
// A route's name and shape are saved text, which is never shown. A place is found by comparing
// them, so they mustn't change, and nor must the names and the notation that they're written with.
// Any other spelling would send everyone who has a saved place back to the start.
pub data Route { name: Text, shape: Text, last: Size } where last >= 1

pub fn Route.down_edge(panel_id: Int, plan: Plan, side: Side, cuts: Size) -> Route {
  edges = [plan.left, plan.right].map(edge => "{notation.show(edge.cut)} {edge.lean.name}")
  Route {
    name: "panel {panel_id} {side.name}",
    shape: "{plan.top} by {plan.depth}, {edges.join(", ")}",
    last: cuts,
  }
}

// This shape isn't the counts that the page shows. It has the longer edge first, in whole meshes,
// so a seam keeps its place for as long as it has the same joins.
pub fn Route.along_seam(seam_id: Int, planned: Seam) -> Route {
  Route {
    name: "seam {seam_id}",
    shape: "{planned.longer} onto {planned.shorter}",
    last: planned.shorter,
  }
}

pub data Place { shape: Text, number: Int }

pub data Places { by_route: Map<Text, Place> = Map() }
pub Places is Json

pub fn Places.number_on(self, route: Route) -> Int {
  claim 1 <= result <= route.last

  place = @by_route.get(route.name) else return 1
  if place.shape == route.shape and 1 <= place.number <= route.last { place.number } else { 1 }
}

pub fn Places.move_to(edit self, route: Route, number: Int) {
  @by_route[route.name] = Place { shape: route.shape, number }
}
