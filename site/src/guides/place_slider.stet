// The slider that moves a saved place. A browser's slider jumps to a finger as soon as that lands,
// even if it has come to scroll, so a touch moves the place only once it's a drag or a tap.
import browser
import ../rules/places { Route }
import ../yard

// How far a finger goes, in pixels, before its direction counts. A browser has chosen by then.
const tap_reach = 20.0

// What a touch has come to so far.
// - A `tap` moves the place when it lifts.
// - A `stray_tap` stopped the page from coasting, or only landed near the slider, so it doesn't.
// - A `drag` moves the place as it goes. Either kind of tap can become one.
// - An `ignored` touch is a scroll, a second finger or an interrupted drag, and stays ignored.
type Gesture = tap | stray_tap | drag | ignored

// A finger that landed at `x` and `y` while the place was `from`, and has taken the thumb `to`.
data Finger { x: F64, y: F64, from: Int, to: Int, gesture: Gesture }

// These take touch events, since a finger that joins a scroll sends no pointer events.
fn landed(event: TouchEvent, number: Int) -> Finger {
  touch = event.changed_touches[0]

  // A browser doesn't let a touch be canceled if it lands on a page that's coasting, or if it
  // has only landed near the slider. Neither is a tap on it.
  alone = if event.cancelable { Gesture.tap } else { Gesture.stray_tap }
  gesture = if event.touches.size == 1 { alone } else { Gesture.ignored }
  Finger { x: touch.client_x, y: touch.client_y, from: number, to: number, gesture }
}

fn Finger.slide(edit self, event: TouchEvent) {
  touch = event.changed_touches[0]
  (along, across) = ((touch.client_x - @x).abs(), (touch.client_y - @y).abs())
  if @gesture is :tap | :stray_tap and max(along, across) > tap_reach {
    @gesture = if along > across { :drag } else { :ignored }
  }
}

pub view PlaceSlider(route: Route, label: Str) {
  var finger: Finger? = none
  live thumb = if @finger is some(held) and held.gesture != :ignored {
    held.to
  } else {
    yard.number_on(route)
  }

  fn move_thumb(number: Int) {
    if edit @finger is some(held) { held.to = number }
    if @finger is none or @finger?.gesture == :drag { yard.move_to(route, number) }
  }

  // The browser has taken the touch, to scroll with or because it was interrupted. The finger is
  // kept until it lifts, since a move of the thumb with no finger is taken for the mouse or a key,
  // and is saved.
  fn give_up() {
    if @finger is some(held) and held.gesture == :drag { yard.move_to(route, held.from) }
    if edit @finger is some(held) { held.gesture = :ignored }
  }

  fn lift() {
    if @finger.take() is some(held) and held.gesture is :tap | :drag {
      yard.move_to(route, held.to)
    }
  }

  fn follow_touches(slider: HTMLElement) {
    slider.on_touchstart(event => @finger = landed(event, yard.number_on(route)))
    slider.on_touchmove(event => if edit @finger is some(held) { held.slide(event) })
    slider.on_touchend(event => if event.target_touches.is_empty() { lift() })
    slider.on_touchcancel(_ => @finger = none)
  }

  <input
    type="range"
    aria-label={label}
    min="1"
    max={route.last}
    value={@thumb}
    on.mount={follow_touches(element)}
    on.input={move_thumb(value)}
    on.pointercancel={give_up()}
  />
}
