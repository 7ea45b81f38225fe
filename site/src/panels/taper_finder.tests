import test_tabs { BrowserTab, css, open_tab }
import ../test_helpers/driving { open_tile, type_panel }

with test_tabs

test "a suggested cut changes nothing until it's used, and then gives the wanted width" {
  tab = open_tab("/")
  type_panel(tab, "50", "18", "AP", "AP")
  tab.type("Width to finish at", "26")
  expect tab.texts(css(".suggestion strong, .suggestion small"))
    == ["1P4B", "Loses 12", "1P4B", "Loses 12"]
  expect tab.texts(css("#finish")) == ["50 meshes"]

  tab.click("Use these cuts")
  expect tab.value("Right edge cut") == "1P4B"
  expect tab.texts(css("#finish")) == ["26 meshes"]
  expect tab.is_disabled("These cuts are in use")
}

test "awkward tapers come out exactly, narrower or wider" {
  tab = open_tab("/")
  type_panel(tab, "61½", "37½", "AP", "AP")
  for wanted in ["1½", "17", "61", "62", "98½", "136½"] {
    tab.type("Width to finish at", wanted)
    tab.click("Use these cuts")
    expect tab.texts(css("#finish")) == ["{wanted} meshes"]
  }
}

test "a taper on one edge leaves the other's cut alone" {
  tab = open_tab("/")
  type_panel(tab, "50", "18", "AB", "AB")
  tab.type("Width to finish at", "26")
  tab.type("Taper on", "Right edge only")
  tab.click("Use these cuts")
  expect (tab.value("Left edge cut"), tab.value("Right edge cut")) == ("AB", "1P1B")

  tab.type("Width to finish at", "35")
  tab.type("Taper on", "Left edge only")
  tab.click("Use these cuts")
  expect (tab.value("Left edge cut"), tab.value("Right edge cut")) == ("1P2B", "1P1B")
}

test "the edge that's kept stays as the foreman wrote it" {
  tab = open_tab("/")
  type_panel(tab, "36", "14", "(2N1B 1N1B)x3", "AP")
  tab.type("Width to finish at", "30")
  tab.type("Taper on", "Right edge only")
  tab.click("Use these cuts")
  expect tab.value("Left edge cut") == "(2N1B 1N1B)x3"
}

test "a kept edge is shown as it was typed, and a suggested cut in the page's spelling" {
  tab = open_tab("/")
  type_panel(tab, "36", "14", "(2N1B 1N1B)x4", "1P2B")
  tab.type("Width to finish at", "25")
  tab.type("Taper on", "Right edge only")
  expect tab.texts(css(".suggestion strong")) == ["(2N1B 1N1B)x4", "1P3B"]

  type_panel(tab, "36", "14", "1n3b", " (2N1B 1N1B)x4 ")
  tab.type("Taper on", "Left edge only")
  expect tab.texts(css(".suggestion strong")) == ["1P3B", "(2N1B 1N1B)x4"]

  type_panel(tab, "36", "14", "1n2b", "pbb")
  tab.type("Width to finish at", "22")
  tab.type("Taper on", "Both edges")
  expect tab.texts(css(".suggestion strong")) == ["1P2B", "1P2B"]
}

test "a taper on one edge finishes as wanted, and the other keeps its slant" {
  (recut, kept) = each(("Left", "Right"), ("Right", "Left"))
  tab = open_tab("/")
  type_panel(tab, each("30", "30½"), "11½", "2B1P", "2B1P")
  tab.type("{kept} edge slant", "Widens")
  tab.type("Taper on", "{recut} edge only")
  for wanted in ["25½", "33", "47"] {
    tab.type("Width to finish at", wanted)
    tab.click("Use these cuts")
    expect tab.texts(css("#finish")) == ["{wanted} meshes"]
    expect (tab.value("{kept} edge cut"), tab.value("{kept} edge slant")) == ("2B1P", "outward")
  }
}

test "cuts are in use however they're spelled, but not if one slants the other way" {
  tab = open_tab("/")
  type_panel(tab, "50", "18", "1n 4b", "PBBBB")
  tab.type("Width to finish at", "26")
  expect tab.is_disabled("These cuts are in use")
  tab.type(each("Left edge slant", "Right edge slant"), "Widens")
  tab.click("Use these cuts")
  expect tab.texts(css("#finish")) == ["26 meshes"]
}

test "an impossible taper is refused, with what would work" {
  tab = open_tab("/")
  type_panel(tab, "50", "10", "AP", "AP")
  tab.type("Width to finish at", "71")
  expect tab.has_text(css("#taper-answer"), "Even all bars would finish at 70 meshes.")
  tab.type("Width to finish at", "25½")
  expect tab.texts(css("#taper-answer")) == [
    "That taper can't be cut. Even all bars would finish at 30 meshes. It needs a depth of at least 12½. Or allow sideways cuts.",
  ]
  expect not tab.is_visible("Use these cuts")

  tab.type("Depth", "12½")
  expect tab.is_visible("Use these cuts")
}

test "a narrow taper on one edge gets a cut that keeps clear of the other edge" {
  tab = open_tab("/")
  type_panel(tab, "1", "3", "1B1P", "AP")
  tab.type("Width to finish at", "1")
  tab.type("Taper on", "Right edge only")
  expect tab.texts(css(".refusal")).is_empty()
  tab.click("Use these cuts")
  expect tab.texts(css("#finish")) == ["1 mesh"]
}

test "a cut that would run into the kept edge is bent, and the page says so" {
  notice = "This cut is shaped to keep clear of the other edge. Check its drawing."
  tab = open_tab("/")
  type_panel(tab, "3", "12", "8B8P", "AP")
  tab.type("Width to finish at", "3")
  tab.type("Taper on", "Right edge only")
  expect tab.is_visible(notice)
  tab.click("Use these cuts")
  expect tab.texts(css("#finish")) == ["3 meshes"]

  tab.type("Width to finish at", "7")
  expect tab.is_visible("Use these cuts") and not tab.is_visible(notice)
}

test "a taper can be found before the cuts are typed, unless it has to keep one" {
  tab = open_tab("/")
  type_panel(tab, "50", "18", "", "")
  tab.type("Width to finish at", "32")
  tab.type("Taper on", "Left edge only")
  expect tab.is_visible("Mend the fields that are marked first.")
  tab.type("Taper on", "Both edges")
  tab.click("Use these cuts")
  expect tab.texts(css("#finish")) == ["32 meshes"]
}

fn answer(tab: BrowserTab, wanted: Str) -> List<Text> {
  tab.type("Width to finish at", wanted)
  tab.texts(css(".suggestion strong, .suggestion small, .refusal"))
}

test "a taper that's steeper than all bars is cut once sideways cuts are allowed" {
  tab = open_tab("/")
  type_panel(tab, "80", "20", "1P2B", "1P2B")
  expect answer(tab, "20") == [
    "That taper can't be cut. Even all bars would finish at 40 meshes. It needs a depth of at least 30. Or allow sideways cuts.",
  ]

  tab.click("Allow sideways cuts")
  expect answer(tab, "20") == ["1T4B", "Loses 30", "1T4B", "Loses 30"]
  expect not tab.has_text(css("#taper-answer"), "shaped to keep clear")
  tab.click("Use these cuts")
  expect tab.texts(css("#finish")) == ["20 meshes"]
  expect tab.is_disabled("These cuts are in use")

  tab.reload()
  expect tab.texts(css("#finish")) == ["20 meshes"]
  expect not tab.is_checked("Allow sideways cuts")
}

test "T's are only for what all bars can't do, and the left takes an odd one" {
  tab = open_tab("/")
  type_panel(tab, "80", "20", "1T4B", "1T4B")
  tab.click("Allow sideways cuts")
  expect answer(tab, "60") == ["1P2B", "Loses 10", "1P2B", "Loses 10"]
  expect answer(tab, "40") == ["AB", "Loses 20", "AB", "Loses 20"]
  expect tab.is_visible("Use these cuts")
  expect answer(tab, "39") == ["1T40B", "Loses 21", "AB", "Loses 20"]
  expect answer(tab, "20½") == ["Sideways cuts take whole meshes. Finish at 20 or 21."]
}

test "a width that can't be typed isn't offered" {
  tab = open_tab("/")
  type_panel(tab, "80½", "20", "AP", "AP")
  tab.click("Allow sideways cuts")
  expect answer(tab, "1") == ["Sideways cuts take whole meshes. Finish at 1½."]
  expect answer(tab, "1000") == ["Sideways cuts take whole meshes. Finish at 999½."]
}

test "one edge can widen by T's, and is then kept with the box clear" {
  tab = open_tab("/")
  open_tile(tab, "Wing")
  tab.type("Taper on", "Right edge only")
  tab.click("Allow sideways cuts")
  expect answer(tab, "26") == ["1P1B", "Loses 4", "1T2B", "Gains 24"]
  tab.click("Use these cuts")

  tab.click("Allow sideways cuts")
  tab.type("Taper on", "Left edge only")
  expect answer(tab, "30") == ["AP", "Straight", "1T2B", "Gains 24"]
  tab.click("Use these cuts")
  expect tab.texts(css("#finish")) == ["30 meshes"] and tab.value("Right edge cut") == "1T2B"
}

test "a cut isn't bent round an edge that has T's" {
  tab = open_tab("/")
  type_panel(tab, "4", "10", "4T20B", "AP")
  tab.type("Taper on", "Right edge only")
  tab.click("Allow sideways cuts")
  expect answer(tab, "4") == ["That cut would run into the other edge."]

  // With a mesh more, the narrowest row is exactly one mesh wide without its T knots.
  tab.type("Top width", "5")
  expect answer(tab, "5") == ["4T20B", "Loses 14", "1T5B", "Gains 14"]
}

test "a taper says so if its kept edge outruns all bars, or has too many T's" {
  tab = open_tab("/")
  type_panel(tab, "9", "10", "1T2B", "AP")
  tab.type("Taper on", "Right edge only")
  expect answer(tab, "9")
    == ["That taper can't be cut. Even all bars would run out of netting. Or allow sideways cuts."]

  tab.type("Left edge cut", "101T2B")
  expect answer(tab, "9") == ["An edge can have up to 1000 sideways cuts."]
}

test "a steep taper on one edge names no depth, and is cut by T's in whole meshes" {
  tab = open_tab("/")
  tab.type("Taper on", "Left edge only")
  expect answer(tab, "10")
    == ["That taper can't be cut. Even all bars would finish at 15 meshes. Or allow sideways cuts."]

  tab.click("Allow sideways cuts")
  expect answer(tab, "10") == ["1T5B 1T6B 1T5B (1T6B)×2", "Loses 19", "1P2B", "Loses 7"]
  expect answer(tab, "10½") == ["Sideways cuts take whole meshes. Finish at 10 or 11."]
}
