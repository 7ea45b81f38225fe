// Keeps the cutter's place along one edge, a cut at a time.
import icons { Icon }
import ../drawing/close_up { CloseUp }
import ../rules/halves
import ../rules/knife { KnifeCut }
import ../rules/panel { Panel, Side }
import ../rules/places { Route }
import ../yard
import ./steady_words { SteadyWords }
import ./stepper { Stepper }

pub view CuttingGuide(panel: Panel, side: Side, cuts: [KnifeCut], route: Route) {
  live number = yard.number_on(route)
  live headings = List.filled_by(cuts.size, at => "{side.label} edge, cut {at + 1} of {cuts.size}")
  live instructions = cuts.map(instruction)
  live depths = cuts.map(cut => whereabouts(panel, cut.knot.row))

  <section class="cutting-guide guide-{side.name}" aria-label="Cutting the {side.name} edge">
    <CloseUp side={side} plan={panel.edge(side).plan} cuts={cuts} current={@number - 1}/>
    <div>
      <h3><SteadyWords lines={@headings} number={@number}/></h3>
      <p class="instruction snip-{cuts[@number - 1].snip.name}" aria-live="polite">
        <SteadyWords lines={@instructions} number={@number}/>
      </p>
      <p class="whereabouts"><SteadyWords lines={@depths} number={@number}/></p>
      <Stepper route={route} label="Place on the {side.name} edge" step="cut on the {side.name}">
        <Icon name={icons.scissors}/>"Next cut"
      </Stepper>
    </div>
  </section>
}

fn instruction(cut: KnifeCut) -> Text {
  match cut.snip {
    :point => if cut.legs == 2 { "Point: cut two legs" } else { "Half point: cut one leg" }
    :bar => "Bar: cut one leg"
    :sideways => "Sideways: cut two legs"
  }
}

fn whereabouts(panel: Panel, row: Int) -> Text {
  depth = if row == 0 { "Top row" } else { "{halves.show(row)} down" }
  "{depth}, {halves.with_unit(panel.width_at(row))} across"
}
