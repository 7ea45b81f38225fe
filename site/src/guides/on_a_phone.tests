// The guides' sliders and buttons, under a finger on a phone.
import test_tabs { BrowserTab, css, open_blank_tab, open_tab }
import ../rules/halves
import ../test_helpers/driving { Guide, join_edges, type_panel }

with test_tabs

fn open_phone(width: Int) -> BrowserTab {
  tab = open_blank_tab()
  tab.add_touch_screen()
  tab.resize(width, 700)
  tab.visit("/")
  tab
}

fn page_top(tab: BrowserTab) -> F64 { tab.bounding_box(css("h1")).y }

// Puts the target's top this far down the screen, or as near as the page allows.
fn scroll_to(tab: BrowserTab, target: Str, y: F64) {
  tab.hover(target)
  tab.scroll_by(target, 0.0, tab.bounding_box(target).y - y)
}

test "a swipe up from a slider scrolls the page, and leaves the place" {
  set_time_limit(120s)
  (guide, heading) = each((Guide.left, "Left edge, cut 3 of 21"), (Guide.seam, "Join 3 of 36"))
  tab = open_phone(each(360, 390, 412))
  guide.open(tab)
  tab.type(guide.slider, "3")

  slider = tab.bounding_box(guide.slider)
  (x, y) = (0.8 * slider.width, slider.height / 2.0)
  tab.finger_down(guide.slider, x, y)
  before = page_top(tab)
  tab.finger_move(guide.slider, x, y - 150.0)
  tab.finger_up()
  expect page_top(tab) < before
  expect guide.heading(tab) == heading and tab.value(guide.slider) == "3"

  tab.reload()
  for reader in [tab, open_tab("/")] {
    guide.open(reader)
    expect guide.heading(reader) == heading
  }
}

test "a finger drags a slider to its end, and the keys go on from there" {
  set_time_limit(120s)
  tab = open_phone(each(360, 390, 412))
  guide = Guide.left
  slider = tab.bounding_box(guide.slider)
  tab.finger_down(guide.slider, 8.0, slider.height / 2.0)
  tab.finger_move(guide.slider, slider.width, slider.height / 2.0)
  expect guide.heading(tab) == "Left edge, cut 21 of 21"
  tab.finger_up()
  expect guide.heading(tab) == "Left edge, cut 21 of 21"
  tab.reload()
  expect guide.heading(tab) == "Left edge, cut 21 of 21"
  tab.press_in(guide.slider, "left")
  expect guide.heading(tab) == "Left edge, cut 20 of 21"
}

test "a tap and the mouse still move the place, even after a swipe" {
  set_time_limit(120s)
  tab = open_phone(360)
  guide = Guide.left
  tab.finger_down(guide.slider, 100.0, 10.0)
  tab.finger_move(guide.slider, 100.0, -100.0)
  tab.finger_up()
  expect guide.heading(tab) == "Left edge, cut 1 of 21"
  if each(true, false) { tab.tap(guide.slider) } else { tab.click(guide.slider) }
  expect guide.heading(tab) == "Left edge, cut 11 of 21"
  tab.press_in(guide.slider, "right")
  tab.reload()
  expect guide.heading(tab) == "Left edge, cut 12 of 21"
}

test "a drag that's interrupted leaves the place where it was" {
  tab = open_phone(360)
  guide = Guide.left
  tab.finger_down(guide.slider, 8.0, 10.0)
  tab.finger_move(guide.slider, tab.bounding_box(guide.slider).width, 10.0)
  expect guide.heading(tab) == "Left edge, cut 21 of 21"
  tab.cancel_touch()
  expect guide.heading(tab) == "Left edge, cut 1 of 21" and tab.value(guide.slider) == "1"
  tab.press_in(guide.slider, "right")
  expect guide.heading(tab) == "Left edge, cut 2 of 21"
}

test "a second finger that lands on a slider during a scroll leaves the place" {
  tab = open_phone(360)
  guide = Guide.left
  tab.hover(guide.slider)
  tab.finger_down(css(".guide-left .close-up"), 0.0, 0.0)
  tab.finger_move(css(".guide-left .close-up"), 0.0, -40.0)
  tab.finger_down(guide.slider, 100.0, 10.0, finger: 2)
  tab.finger_move(guide.slider, 40.0, 10.0, finger: 2)
  for finger in [1, 2] { tab.finger_up(finger: finger) }
  expect guide.heading(tab) == "Left edge, cut 1 of 21" and tab.value(guide.slider) == "1"
}

fn saved_places(tab: BrowserTab) -> Text? { tab.stored(:unsent, "places") }

type Percent = Int where 10 <= it <= 90  // A control's corners are rounded off.
type Wobble = Int where -10 <= it <= 10
type Slant = Int where -160 <= it <= 160

// A finger lands anywhere on a control, wobbles, goes up or down at a slant, and then veers aside.
data Swipe { along: Percent, down: Percent, wobble: Wobble, slant: Slant, is_up: Bool, veer: Slant }

test "a touch that scrolls the page never saves a place, even for a moment" (
  guide: Guide,
  is_on_slider: Bool,
  swipe: Swipe,
) {
  set_time_limit(120s)
  tab = open_phone(360)
  guide.open(tab)
  tab.type(guide.slider, "3")
  (places, heading) = (saved_places(tab), guide.heading(tab))

  target = if is_on_slider { guide.slider } else { "Next {guide.step}" }
  scroll_to(tab, target, 350.0)
  (box, top) = (tab.bounding_box(target), page_top(tab))
  (x, y) = (box.width * F64(swipe.along) / 100.0, box.height * F64(swipe.down) / 100.0)
  rise = if swipe.is_up { -110.0 } else { 110.0 }

  tab.finger_down(target, x, y)
  var has_scrolled = false, has_saved = saved_places(tab) != places
  for (dx, dy) in [(swipe.wobble, 0.0), (swipe.slant, rise), (swipe.veer, rise)] {
    // The finger stays on the screen, while the page goes by under it.
    (to_x, to_y) = ((box.x + x + F64(dx)).clamp(1.0, 359.0), min(box.y + y + dy, 699.0))
    now = tab.bounding_box(target)
    tab.finger_move(target, to_x - now.x, to_y - now.y)
    has_scrolled = has_scrolled or page_top(tab) != top
    has_saved = has_saved or saved_places(tab) != places
  }

  tab.finger_up()
  if has_scrolled {
    expect not has_saved and saved_places(tab) == places
    expect guide.heading(tab) == heading
  }

  // Whatever the touch was, the slider is left at the place, which its keys go on from.
  expect guide.heading(tab).contains(" {tab.value(guide.slider)} of ")
}

// Taps one spot on the screen, which starts 11 pixels below the top of Next, and reads each
// heading.
fn tap_one_spot(tab: BrowserTab, guide: Guide, taps: Int) -> List<Text> {
  scroll_to(tab, "Next {guide.step}", 350.0)
  button = tab.bounding_box("Next {guide.step}")
  var headings = List<Text>()
  for _ in 0..taps {
    area = tab.bounding_box(css(guide.area))
    tab.finger_down(
      css(guide.area),
      button.x + button.width / 2.0 - area.x,
      button.y + 11.0 - area.y,
    )
    tab.finger_up()
    headings.push(guide.heading(tab))
  }

  headings
}

test "taps on Next cut in one spot give each cut in turn" {
  set_time_limit(120s)
  expect tap_one_spot(open_phone(412), :left, 20)
    == List.filled_by(20, at => "Left edge, cut {at + 2} of 21")
}

test "taps on Next join in one spot give each join in turn" {
  set_time_limit(120s)
  tab = open_phone(each(320, 360))
  Guide.seam.open(tab)
  expect tap_one_spot(tab, :seam, 35) == List.filled_by(35, at => "Join {at + 2} of 36")
}

// Goes to each of these steps, and expects the slider and both buttons to stay where they are, and
// all of the words to show.
fn expect_still_controls(tab: BrowserTab, guide: Guide, steps: [Int]) {
  controls = css("{guide.area} :is(input, button)")
  first = tab.bounding_boxes(controls)
  for step in steps {
    tab.type(guide.slider, "{step}")
    expect tab.bounding_boxes(controls) == first

    lines = css("{guide.area} :is(h3, p)")
    expect not tab.overflows_horizontally(lines)
    boxes = tab.bounding_boxes(lines) + first
    area = tab.bounding_box(css(guide.area))
    for at, box in boxes {
      expect box.x + box.width <= area.x + area.width and box.y + box.height <= area.y + area.height
      expect not boxes[..at].any(other => other.overlaps(box))
    }
  }
}

fn every_step(tab: BrowserTab, guide: Guide) -> List<Int> {
  last = tab.attribute(guide.slider, "max")?.to_int() else panic("the slider has no end")
  List.filled_by(last, at => at + 1)
}

test "the buttons stay still on a seam of two sides, and on one with a bottom corner" {
  set_time_limit(120s)
  tab = open_phone(each(320, 360, 412))
  if each(true, false) {
    join_edges(tab, ("Belly", "Left side"), ("Wing", "Right side"))
  } else {
    type_panel(tab, "10", "1½", "1B1P", "AP")
    join_edges(tab, ("Belly", "Left side"), ("Old net", "2"))
  }

  scroll_to(tab, "Next join", 350.0)
  expect_still_controls(tab, :seam, every_step(tab, :seam))
}

test "the buttons stay still as the numbers grow to three digits" {
  set_time_limit(120s)
  guide = each(Guide.left, Guide.seam)
  tab = open_phone(each(320, 375))
  type_panel(tab, "130", "120", "1P2B", "AP")
  if guide == :seam { join_edges(tab, ("Belly", "Left side"), ("Old net", "101")) }
  scroll_to(tab, "Next {guide.step}", 350.0)
  expect_still_controls(tab, guide, [2, 3, 9, 10, 60, 88, 99, 100, 101])
}

type ExtraWidth = Int where 0 <= it <= 140
type Height = Int where 50 <= it <= 600
type Shallow = Int where 3 <= it <= 13
type NameLength = Int where 1 <= it <= 24
type Screen = phone | tablet | desktop
type Taper = points | points_and_bars | bars_first | sideways

test "a guide's buttons and slider stay in one spot from its first step to its last" (
  guide: Guide,
  screen: Screen,
  extra_width: ExtraWidth,
  height: Height,
  taper: Taper,
  depth: Shallow,
  has_odd_top: Bool,
  name_length: NameLength,
) {
  set_time_limit(120s)
  tab = open_phone([320, 700, 1100][Int(screen)] + extra_width)
  cut = ["AP", "1P2B", "1B1P", "1T3B"][Int(taper)]
  type_panel(tab, if has_odd_top { "100½" } else { "100" }, halves.show(depth), cut, cut)
  if guide == :seam {
    name = "n".repeat(name_length)
    tab.type("Name", name)
    join_edges(tab, ("Old net", "{depth / 3 + 1}"), (name, "Right side"))
  }

  scroll_to(tab, "Next {guide.step}", F64(height))
  expect_still_controls(tab, guide, every_step(tab, guide))
}
