// A panel's drawing, with the cutter's place on each edge ringed, and a guide for each below it.
import ../drawing/panel_drawing { PanelDrawing }
import ../rules/knife { KnifeCut, knife_cuts }
import ../rules/panel { Panel, Side }
import ../rules/places { Route }
import ../yard
import ./cutting_guide { CuttingGuide }

data GuidedEdge { key side: Side, cuts: List<KnifeCut>, route: Route }

fn GuidedEdge.new(id: Int, panel: Panel, side: Side) -> GuidedEdge {
  cuts = knife_cuts(panel, side)
  route = Route.down_edge(id, panel.plan(), side, cuts.size)
  GuidedEdge { side, cuts, route }
}

pub view CuttingFloor(id: Int, panel: Panel) {
  live edges = Side.all.map(side => GuidedEdge(id, panel, side))
  live knives = @edges.map(edge => edge.cuts[yard.number_on(edge.route) - 1].knot)

  <PanelDrawing panel={panel} knives={@knives}/>
  <div class="cutting-guides">
    for edge in @edges {
      <CuttingGuide panel={panel} side={edge.side} cuts={edge.cuts} route={edge.route}/>
    }
  </div>
}
