import icons { Icon }
import ../rules/places { Route }
import ../yard
import ./place_slider { PlaceSlider }

// Moves the saved place along a route. `step` names one move, as in "cut on the left".
pub view Stepper(route: Route, label: Str, step: Str, children: view()) {
  live number = yard.number_on(route)

  <div class="stepper">
    <PlaceSlider route={route} label={label}/>
    <button
      class="icon"
      aria-label="Previous {step}"
      disabled={@number == 1}
      on.click={yard.move_to(route, @number - 1)}
    >
      <Icon name={icons.chevron_left}/>
    </button>
    <button
      aria-label="Next {step}"
      disabled={@number == route.last}
      on.click={yard.move_to(route, @number + 1)}
    >
      children()
    </button>
  </div>
}
