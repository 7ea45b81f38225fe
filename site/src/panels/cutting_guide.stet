// Keeps the cutter's place along one edge, a cut at a time.
import icons { Icon }
import ../drawing/close_up { CloseUp }
import ../rules/halves
import ../rules/panel { Panel, Side }
import ../rules/places { Route }
import ../rules/twine { KnifeCut }
import ../stepper { Stepper }
import ../yard

pub view CuttingGuide(panel: Panel, side: Side, cuts: [KnifeCut], route: Route) {
  live number = yard.number_on(route)
  cut = cuts[@number - 1]

  <section class="cutting-guide guide-{side.name}" aria-label="Cutting the {side.name} edge">
    <CloseUp side={side} plan={panel.edge(side).plan} cuts={cuts} current={@number - 1}/>
    <div>
      <h3>"{side.label} edge, cut {@number} of {cuts.size}"</h3>
      <p class="instruction snip-{cut.snip.name}" aria-live="polite">{instruction(cut)}</p>
      <p class="whereabouts">{whereabouts(panel, cut.knot.row)}</p>
      <Stepper route={route} label="Place on the {side.name} edge" step="cut on the {side.name}">
        <Icon name={icons.scissors}/>"Next cut"
      </Stepper>
    </div>
  </section>
}

fn instruction(cut: KnifeCut) -> Text {
  match cut.snip {
    :point => if cut.legs == 2 { "Point: cut two legs" } else { "Half point: cut one leg" }
    :bar => "Bar: cut one leg"
    :sideways => "Sideways: cut two legs"
  }
}

fn whereabouts(panel: Panel, row: Int) -> Text {
  depth = if row == 0 { "Top row" } else { "{halves.show(row)} down" }
  "{depth}, {halves.with_unit(panel.width_at(row))} across"
}
