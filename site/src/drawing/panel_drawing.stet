// A whole panel, knot by knot, with its dimensions.
import extra/zoomable { Zoom, Zoomable }
import ../rules/cut { Snip }
import ../rules/halves
import ../rules/panel { Panel }
import ../rules/twine { Knot, LooseEnd }
import ./fit { Fit, sheet_height, sheet_width }
import ./paths

const dimension_gap = 24.0

// `knives` are the knots that the cutter has reached, which get a ring.
pub view PanelDrawing(panel: Panel, knives: [Knot]) {
  var zoom = Zoom.new()
  live fit = Fit(paths.bounds(panel))

  <Zoomable label="Panel drawing" zoom={edit @zoom} most={@fit.closest_zoom()}>
    <svg
      class="panel-drawing"
      class.distant={not @fit.can_show_knots(@zoom.scale)}
      viewBox="0 0 {sheet_width} {sheet_height}"
      role="img"
      aria-label={describe(panel)}
    >
      <g transform="translate({@fit.origin_x} {@fit.origin_y}) scale({@fit.scale})">
        <g id="netting"><Netting panel={panel}/></g>
      </g>
      for at, knot in knives key at {
        <circle
          class="knife"
          cx={@fit.x(knot.x)}
          cy={@fit.y(knot.row)}
          r={max(9.0, 8.0 * @fit.scale)}
        />
      }
      <Width panel={panel} fit={@fit} row={0}/>
      <Width panel={panel} fit={@fit} row={panel.depth}/>
      <Depth panel={panel} fit={@fit}/>
    </svg>
  </Zoomable>
}

fn describe(panel: Panel) -> Text {
  (top, finish) = (halves.with_unit(panel.top), halves.show(panel.finish()))
  "A panel {halves.with_unit(panel.depth)} deep, with {top} at the top and {finish} at the finish"
}

// Each strand and row is a path of its own, so that the browser can skip those that are out of
// sight. Chromium also gives up on a path with a million dots, and paints a solid line.
view Netting(panel: Panel) {
  <path class="outline" d={paths.outline(panel)}/>
  <g class="twine">
    for at, strand in paths.strands(panel) key at { <path d={strand}/> }
  </g>
  <g class="knots" stroke-dasharray="0 {2 * paths.across}">
    for row, knots in paths.knot_rows(panel) key row { <path d={knots}/> }
  </g>
  <CutEnds ends={twine.loose_ends(panel, :left) + twine.loose_ends(panel, :right)}/>
}

// The knots that were cut and their loose legs, in the color of their cut.
pub view CutEnds(ends: [LooseEnd]) {
  for snip in Snip.all {
    cut_here = ends.filter(end => end.snip == snip)
    <g class="snip-{snip.name}">
      <path class="loose-ends" d={paths.loose_ends(cut_here)}/>
      <path class="cut-knots" d={paths.dots(cut_here.map(end => end.knot))}/>
    </g>
  }
}

view Width(panel: Panel, fit: Fit, row: Int) {
  (left, right) = (fit.x(panel.left_at(row)), fit.x(panel.right_at(row)))
  y = fit.y(row) + (if row == 0 { -dimension_gap } else { dimension_gap })

  <g class="dimension">
    <path d="M{left} {y - 6.0}v12m0 -6H{right}m0 -6v12"/>
    <text x={(left + right) / 2.0} y={y} dy={if row == 0 { "-0.5em" } else { "1.2em" }}>
      {halves.with_unit(panel.width_at(row))}
    </text>
  </g>
}

view Depth(panel: Panel, fit: Fit) {
  (top, bottom) = (fit.y(0), fit.y(panel.depth))
  x = fit.leftmost - dimension_gap - 6.0

  <g class="dimension">
    <path d="M{x - 6.0} {top}h12m-6 0V{bottom}m-6 0h12"/>
    <text transform="translate({x} {(top + bottom) / 2.0}) rotate(-90)" dy="-0.5em">
      "{halves.show(panel.depth)} deep"
    </text>
  </g>
}
