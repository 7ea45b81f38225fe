// The guides' sliders and buttons, under a finger on a phone.
import test_tabs { BrowserTab, css, open_blank_tab, open_tab }
import ./reading { open_tile }

with test_tabs

table Guide | screen: Str | tile: Str              | area: Str       | step: Str {
  left      | "Panels"    | "Belly"                | ".guide-left"   | "cut on the left"
  right     | "Panels"    | "Belly"                | ".guide-right"  | "cut on the right"
  seam      | "Seams"     | "Old net to Belly top" | ".sewing-guide" | "join"
}

fn Guide.slider(self) -> Text { css("{@area} input") }

fn Guide.open(self, tab: BrowserTab) {
  tab.click(@screen)
  open_tile(tab, @tile)
}

fn Guide.heading(self, tab: BrowserTab) -> Text { tab.texts(css("{@area} h3"))[0] }

fn open_phone(width: Int) -> BrowserTab {
  tab = open_blank_tab()
  tab.add_touch_screen()
  tab.resize(width, 700)
  tab.visit("/")
  tab
}

fn page_top(tab: BrowserTab) -> F64 { tab.bounding_box(css("h1")).y }

test "a swipe up from a slider scrolls the page, and leaves the place" {
  set_time_limit(120s)
  (guide, heading) = each((Guide.left, "Left edge, cut 3 of 21"), (Guide.seam, "Join 3 of 36"))
  tab = open_phone(each(360, 390, 412))
  guide.open(tab)
  tab.type(guide.slider(), "3")

  slider = tab.bounding_box(guide.slider())
  (x, y) = (0.8 * slider.width, slider.height / 2.0)
  tab.finger_down(guide.slider(), x, y)
  before = page_top(tab)
  tab.finger_move(guide.slider(), x, y - 150.0)
  tab.finger_up()
  expect page_top(tab) < before
  expect guide.heading(tab) == heading and tab.value(guide.slider()) == "3"

  tab.reload()
  for reader in [tab, open_tab("/")] {
    guide.open(reader)
    expect guide.heading(reader) == heading
  }
}

test "a finger drags a slider to its end, and the keys go on from there" {
  set_time_limit(120s)
  tab = open_phone(each(360, 390, 412))
  guide = Guide.left
  slider = tab.bounding_box(guide.slider())
  tab.finger_down(guide.slider(), 8.0, slider.height / 2.0)
  tab.finger_move(guide.slider(), slider.width, slider.height / 2.0)
  expect guide.heading(tab) == "Left edge, cut 21 of 21"
  tab.finger_up()
  expect guide.heading(tab) == "Left edge, cut 21 of 21"
  tab.reload()
  expect guide.heading(tab) == "Left edge, cut 21 of 21"
  tab.press_in(guide.slider(), "left")
  expect guide.heading(tab) == "Left edge, cut 20 of 21"
}
