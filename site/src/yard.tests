import test_tabs { BrowserTab, css, open_blank_tab, open_tab }
import ./test_helpers/driving { Guide }

with test_tabs

// A test can't kill the browser, so this looks at where the work is kept.
test "work is only saved where it outlasts a browser that's killed" {
  tab = open_tab("/")
  tab.type("Name", "Square")
  expect (tab.stored(:unsent, "job") else "").contains("Square")
  expect tab.stored_keys(:local).is_empty()
}

test "a job that the first version saved is carried over, with the widths that it had" {
  tab = open_blank_tab()
  panel = `"id":1,"name":"Gusset","top":"30½","depth":"12"`
  edges = `"left":{"cut":"20B10P"},"right":{"cut":"20B10P"}`
  tab.store(:local, "job", `{"next_id":2,"panels":[{` + "{panel},{edges}" + `}]}`)
  tab.visit("/")
  expect tab.texts(css(".tile small")) == ["30½ to 18, 12 deep"]
  tab.click("Add a panel")
  tab.reload()
  expect tab.texts(css(".tile small")) == ["30½ to 18, 12 deep", "18 to 18, 10 deep"]
}

test "a panel that was saved before there were pairs has a clear box" {
  tab = open_tab("/")
  panel = `"id":1,"name":"Gusset","top":"30","depth":"12","left":{"cut":"AB"},"right":{"cut":"AP"}`
  tab.store(each(:unsent, :local), "job", `{"next_id":2,"panels":[{` + panel + `}]}`)
  tab.reload()
  expect tab.texts(css(".tile small")) == ["30 to 18, 12 deep"]
  expect not tab.is_checked("Cut a mirror pair")
}

test "a seam that was saved with Side opens as the left side, and keeps its place" {
  tab = open_tab("/")
  edges = `"left":{"cut":"1P1B"},"right":{"cut":"AB","lean":"outward"}`
  belly = `{"id":1,"name":"Belly","top":"36","depth":"14",` + edges + `}`
  wing = `{"id":3,"name":"Wing","top":"6","depth":"12",` + edges + `}`
  seam = `{"id":4,"first":{"panel_id":3,"border":"side"},"second":{"panel_id":1,"border":"side"}}`
  saved = `{"next_id":6,"panels":[` + "{belly},{wing}" + `],"seams":[` + seam + `]}`
  tab.store(each(:unsent, :local), "job", saved)
  tab.store(:unsent, "places", `{"by_route":{"seam 4":{"shape":"14 onto 12","number":5}}}`)
  tab.reload()
  tab.click("Seams")
  expect tab.texts(css(".tile strong, .tile small, .sewing-guide h3"))
    == ["Wing left side to Belly left side", "12 onto 14", "Join 5 of 12"]

  tab.type("First edge", "Right side")
  tab.reload()
  tab.click("Cutting sheet")
  expect tab.texts(css(".seam-note h3")) == ["Wing right side to Belly left side, 12 onto 14"]
}

test "a saved place on an edge outlasts a respelling and a reload, but not a new slant" {
  saved = `{"by_route":{"panel 1 left":{"shape":"72 by 28, 1P2B inward, 1P2B inward","number":9}}}`
  tab = open_tab("/")
  tab.type("Place on the left edge", "9")
  expect tab.stored(:unsent, "places") == saved

  later = open_tab("/", browser: "later")
  later.store(:unsent, "places", saved)
  later.reload()
  expect later.is_visible("Left edge, cut 9 of 21")
  later.type("Left edge cut", "1n2b")
  later.type("Top width", "36.0")
  expect later.is_visible("Left edge, cut 9 of 21")
  later.reload()
  expect later.is_visible("Left edge, cut 9 of 21")
  later.type("Right edge slant", "Widens")
  expect later.is_visible("Left edge, cut 1 of 21")
}

// Each guide, with the tile of a panel or a seam that has it.
const guides: List<(Guide, Text)> = [
  (:left, "Belly"),
  (:right, "Belly"),
  (:left, "Wing"),
  (:seam, "Belly bottom to Throat top"),
  (:seam, "Old net to Belly top"),
]

type Absence = on_the_sheet | reloaded | in_another_tab | removed_and_put_back | mistyped

test "every guide keeps its own place, however it's left" {
  set_time_limit(120s)
  var tab = open_tab("/")
  for at, (guide, tile) in guides {
    guide.open(tab, tile)
    tab.type(guide.slider, "{3 * at + 3}")
    tab.click("{if at % 2 == 0 { "Next" } else { "Previous" }} {guide.step}")
  }

  Guide.left.open(tab)
  match Absence.all[each(0..Absence.all.size)] {
    :on_the_sheet => tab.click("Cutting sheet")
    :reloaded => tab.reload()
    :in_another_tab => tab = open_tab("/")
    :removed_and_put_back => for button in ["Remove Belly", "Undo"] { tab.click(button) }
    :mistyped => for depth in ["", "1", "14"] { tab.type("Depth", depth) }
  }

  for at, (guide, tile) in guides {
    guide.open(tab, tile)
    expect tab.value(guide.slider) == ["4", "5", "10", "11", "16"][at]
  }

  expect tab.stored_keys(:local).is_empty()
}

test "two cutters in two tabs keep each other's places" {
  (one, other) = (open_tab("/"), open_tab("/"))
  for _ in 0..3 {
    one.click("Next cut on the left")
    other.click("Next cut on the right")
  }

  other.click("Next cut on the left")
  for tab in [one, other] {
    expect tab.texts(css(".cutting-guide h3"))
      == ["Left edge, cut 5 of 21", "Right edge, cut 4 of 21"]
  }
}
