// The guides' sliders and buttons, under a finger on a phone.
import test_tabs { BrowserTab, css, open_blank_tab, open_tab }
import ./reading { open_tile }

with test_tabs

table Guide | screen: Str | tile: Str              | area: Str       | step: Str {
  left      | "Panels"    | "Belly"                | ".guide-left"   | "cut on the left"
  right     | "Panels"    | "Belly"                | ".guide-right"  | "cut on the right"
  seam      | "Seams"     | "Old net to Belly top" | ".sewing-guide" | "join"
}

fn Guide.slider(self) -> Text { css("{@area} input") }

fn Guide.open(self, tab: BrowserTab) {
  tab.click(@screen)
  open_tile(tab, @tile)
}

fn Guide.heading(self, tab: BrowserTab) -> Text { tab.texts(css("{@area} h3"))[0] }

fn open_phone(width: Int) -> BrowserTab {
  tab = open_blank_tab()
  tab.add_touch_screen()
  tab.resize(width, 700)
  tab.visit("/")
  tab
}

fn page_top(tab: BrowserTab) -> F64 { tab.bounding_box(css("h1")).y }

// Puts the target's top this far down the screen, or as near as the page allows.
fn scroll_to(tab: BrowserTab, target: Str, y: F64) {
  tab.hover(target)
  tab.scroll_by(target, 0.0, tab.bounding_box(target).y - y)
}

test "a swipe up from a slider scrolls the page, and leaves the place" {
  set_time_limit(120s)
  (guide, heading) = each((Guide.left, "Left edge, cut 3 of 21"), (Guide.seam, "Join 3 of 36"))
  tab = open_phone(each(360, 390, 412))
  guide.open(tab)
  tab.type(guide.slider(), "3")

  slider = tab.bounding_box(guide.slider())
  (x, y) = (0.8 * slider.width, slider.height / 2.0)
  tab.finger_down(guide.slider(), x, y)
  before = page_top(tab)
  tab.finger_move(guide.slider(), x, y - 150.0)
  tab.finger_up()
  expect page_top(tab) < before
  expect guide.heading(tab) == heading and tab.value(guide.slider()) == "3"

  tab.reload()
  for reader in [tab, open_tab("/")] {
    guide.open(reader)
    expect guide.heading(reader) == heading
  }
}

test "a finger drags a slider to its end, and the keys go on from there" {
  set_time_limit(120s)
  tab = open_phone(each(360, 390, 412))
  guide = Guide.left
  slider = tab.bounding_box(guide.slider())
  tab.finger_down(guide.slider(), 8.0, slider.height / 2.0)
  tab.finger_move(guide.slider(), slider.width, slider.height / 2.0)
  expect guide.heading(tab) == "Left edge, cut 21 of 21"
  tab.finger_up()
  expect guide.heading(tab) == "Left edge, cut 21 of 21"
  tab.reload()
  expect guide.heading(tab) == "Left edge, cut 21 of 21"
  tab.press_in(guide.slider(), "left")
  expect guide.heading(tab) == "Left edge, cut 20 of 21"
}

test "a tap and the mouse still move the place, even after a swipe" {
  set_time_limit(120s)
  tab = open_phone(360)
  guide = Guide.left
  tab.finger_down(guide.slider(), 100.0, 10.0)
  tab.finger_move(guide.slider(), 100.0, -100.0)
  tab.finger_up()
  expect guide.heading(tab) == "Left edge, cut 1 of 21"
  if each(true, false) { tab.tap(guide.slider()) } else { tab.click(guide.slider()) }
  expect guide.heading(tab) == "Left edge, cut 11 of 21"
  tab.press_in(guide.slider(), "right")
  tab.reload()
  expect guide.heading(tab) == "Left edge, cut 12 of 21"
}

test "a drag that's interrupted leaves the place where it was" {
  tab = open_phone(360)
  guide = Guide.left
  tab.finger_down(guide.slider(), 8.0, 10.0)
  tab.finger_move(guide.slider(), 160.0, 10.0)
  expect guide.heading(tab) == "Left edge, cut 21 of 21"
  tab.cancel_touch()
  expect guide.heading(tab) == "Left edge, cut 1 of 21" and tab.value(guide.slider()) == "1"
  tab.press_in(guide.slider(), "right")
  expect guide.heading(tab) == "Left edge, cut 2 of 21"
}

test "a second finger that lands on a slider during a scroll leaves the place" {
  tab = open_phone(360)
  guide = Guide.left
  tab.hover(guide.slider())
  tab.finger_down(css(".guide-left .close-up"), 0.0, 0.0)
  tab.finger_move(css(".guide-left .close-up"), 0.0, -40.0)
  tab.finger_down(guide.slider(), 100.0, 10.0, finger: 2)
  tab.finger_move(guide.slider(), 40.0, 10.0, finger: 2)
  for finger in [1, 2] { tab.finger_up(finger: finger) }
  expect guide.heading(tab) == "Left edge, cut 1 of 21" and tab.value(guide.slider()) == "1"
}

fn saved_places(tab: BrowserTab) -> Text? { tab.stored(:unsent, "places") }

type Percent = Int where 10 <= it <= 90  // A control's corners are rounded off.
type Wobble = Int where -10 <= it <= 10
type Slant = Int where -160 <= it <= 160

// A finger lands anywhere on a control, wobbles, goes up or down at a slant, and then veers aside.
data Swipe { along: Percent, down: Percent, wobble: Wobble, slant: Slant, is_up: Bool, veer: Slant }

test "a touch that scrolls the page never saves a place, even for a moment" (
  guide: Guide,
  is_on_slider: Bool,
  swipe: Swipe,
) {
  set_time_limit(120s)
  tab = open_phone(360)
  guide.open(tab)
  tab.type(guide.slider(), "3")
  (places, heading) = (saved_places(tab), guide.heading(tab))

  target = if is_on_slider { guide.slider() } else { "Next {guide.step}" }
  scroll_to(tab, target, 350.0)
  (box, top) = (tab.bounding_box(target), page_top(tab))
  (x, y) = (box.width * F64(swipe.along) / 100.0, box.height * F64(swipe.down) / 100.0)
  rise = if swipe.is_up { -110.0 } else { 110.0 }

  tab.finger_down(target, x, y)
  var has_scrolled = false, has_saved = saved_places(tab) != places
  for (dx, dy) in [(swipe.wobble, 0.0), (swipe.slant, rise), (swipe.veer, rise)] {
    // The finger stays on the screen, while the page goes by under it.
    (to_x, to_y) = ((box.x + x + F64(dx)).clamp(1.0, 359.0), min(box.y + y + dy, 699.0))
    now = tab.bounding_box(target)
    tab.finger_move(target, to_x - now.x, to_y - now.y)
    has_scrolled = has_scrolled or page_top(tab) != top
    has_saved = has_saved or saved_places(tab) != places
  }

  tab.finger_up()
  if has_scrolled {
    expect not has_saved and saved_places(tab) == places
    expect guide.heading(tab) == heading
  }

  // Whatever the touch was, the slider is left at the place, which its keys go on from.
  expect guide.heading(tab).contains(" {tab.value(guide.slider())} of ")
}

// Taps one spot on the screen, which starts 11 pixels below the top of Next, and reads each
// heading.
fn tap_one_spot(tab: BrowserTab, guide: Guide, taps: Int) -> List<Text> {
  scroll_to(tab, "Next {guide.step}", 350.0)
  button = tab.bounding_box("Next {guide.step}")
  var headings = List<Text>()
  for _ in 0..taps {
    area = tab.bounding_box(css(guide.area))
    tab.finger_down(
      css(guide.area),
      button.x + button.width / 2.0 - area.x,
      button.y + 11.0 - area.y,
    )
    tab.finger_up()
    headings.push(guide.heading(tab))
  }

  headings
}

test "taps on Next cut in one spot give each cut in turn" {
  set_time_limit(120s)
  expect tap_one_spot(open_phone(412), :left, 20)
    == List.filled_by(20, at => "Left edge, cut {at + 2} of 21")
}

test "taps on Next join in one spot give each join in turn" {
  set_time_limit(120s)
  tab = open_phone(each(320, 360))
  Guide.seam.open(tab)
  expect tap_one_spot(tab, :seam, 35) == List.filled_by(35, at => "Join {at + 2} of 36")
}
