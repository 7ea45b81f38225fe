import test_tabs { css, open_tab, role, wait }
import ../test_helpers/driving { open_tile, type_panel }
import ../test_helpers/reading { group_strokes, strokes }

with test_tabs

test "the figures follow what's typed" {
  tab = open_tab("/")
  type_panel(tab, "40.5", "9", "1p1b", "1P4B")
  expect tab.texts(css(".figures dd"))
    == ["31½ meshes", "Loses 3", "6 points, 6 bars", "Loses 6", "3 points, 12 bars"]
  expect tab.texts(css(".dimension text")) == ["40½ meshes", "31½ meshes", "9 deep"]

  tab.type("Right edge slant", "Widens")
  tab.click("AP on the left")
  tab.type("Depth", "9½")
  expect tab.value("Left edge cut") == "AP"
  expect tab.texts(css(".figures dd"))
    == ["46½ meshes", "Straight", "9½ points, 0 bars", "Gains 6", "3½ points, 12 bars"]
}

test "a cut's opening bars are cut first, even below an odd half mesh" {
  tab = open_tab("/")
  type_panel(tab, "30½", "12", "20B10P", "20B10P")
  expect tab.texts(css(".figures dd"))
    == ["10½ meshes", "Loses 10", "2 points, 20 bars", "Loses 10", "2 points, 20 bars"]
}

// The panel, with its bar knots as b and its point knot as p:
//   b o o
//    b o p
//     o o
test "the drawing has the knots, twine and cut ends of a panel that was drawn by hand" {
  tab = open_tab("/")
  type_panel(tab, "3", "1", "AB", "AP")
  expect group_strokes(tab, ".panel-drawing .knots") == [[8, 0, 41], [16, 10, 49], [24, 20, 41]]
  expect tab.attribute(css(".panel-drawing .knots"), "stroke-dasharray") == "0 16"
  expect group_strokes(tab, ".panel-drawing .twine").sorted() == [
    [8, 0, 24, 20],
    [24, 0, 16, 10],
    [24, 0, 40, 20],
    [40, 0, 24, 20],
    [40, 0, 48, 10],
    [48, 10, 40, 20],
  ]
  expect strokes(tab, ".panel-drawing .snip-bar .loose-ends") == [[8, 0, -4, 5], [16, 10, -4, 5]]
  expect strokes(tab, ".panel-drawing .snip-point .loose-ends") == [[48, 10, 4, -5], [48, 10, 4, 5]]
}

test "a slip is explained under its field, and no stale drawing is left up" {
  tab = open_tab("/")
  type_panel(tab, "20.3", "10", "1P2", "AP")
  expect tab.texts(css("#top-problem"))
    == ["Count in whole or half meshes, such as 24, 24.5 or 24½."]
  expect tab.texts(css("#cut-left-problem")) == ["A number needs P or B after it, as in 1P2B."]
  expect tab.count(css(".panel-drawing, #finish")) == 0

  type_panel(tab, "20", "10", "1P2B", "AP")
  expect tab.texts(css("#finish")) == ["15 meshes"]
  expect tab.count(css("[aria-invalid=true]")) == 0
}

test "cuts that meet are refused, with the deepest panel that they allow" {
  tab = open_tab("/")
  type_panel(tab, "10", "20", "AB", "AB")
  expect tab.has_text(role(:alert), "At 5 meshes down, there's less than one mesh")
  tab.click("Stop at 4½ deep")
  expect tab.value("Depth") == "4½"
  expect tab.texts(css("#finish")) == ["1 mesh"]
}

test "cuts that meet and part again are stopped above the first place that they meet" {
  tab = open_tab("/")
  type_panel(tab, "2½", "20", "4B4P", "4P4B")
  tab.type("Right edge slant", "Widens")
  expect tab.has_text(role(:alert), "At 2 meshes down")
  tab.click("Stop at 1½ deep")
  expect tab.texts(css("#finish")) == ["1 mesh"]
}

test "no depth is offered if the cuts meet within the first mesh" {
  tab = open_tab("/")
  type_panel(tab, "3", "20", "AB", "AB")
  expect tab.texts(css(".refused button")) == ["Stop at 1 deep"]
  tab.type("Top width", "2½")
  expect tab.has_text(role(:alert), "At 1 mesh down")
  expect tab.count(css(".refused button")) == 0
}

test "the largest panel has a path for each row, and its knots show once it's zoomed in" {
  set_time_limit(120s)
  tab = open_tab("/")
  type_panel(tab, "1000", "1000", "AP", "AP")
  expect tab.texts(css("#finish")) == ["1000 meshes"]
  expect tab.count(css(".distant")) == 1
  for _ in 0..4 { tab.click("Zoom in") }
  wait(1s)
  expect tab.count(css(".distant")) == 0
  expect strokes(tab, ".knots path:last-child") == [[8, 20_000, 15_993]]
}

// At the largest scale, half a mesh is 27.2 wide. The panel's top is centered on 450.
test "each width's line spans its own row" {
  tab = open_tab("/")
  type_panel(tab, "3", "1", "AB", "AP")
  expect tab.texts(css(".dimension path[d^='M368.'][d*='H531.'] + text")) == ["3 meshes"]
  expect tab.texts(css(".dimension path[d^='M422.'][d*='H531.'] + text")) == ["2 meshes"]
}

test "the figures count the sideways cuts that are made" {
  tab = open_tab("/")
  type_panel(tab, "80", "14", "1T2B", "2b1m")
  expect tab.texts(css(".figures dd"))
    == ["25 meshes", "Loses 28", "14 sideways, 28 bars", "Loses 27", "13 sideways, 28 bars"]
  tab.type("Right edge cut", "28B1T")
  expect tab.texts(css(".figures dd"))[3..] == ["Loses 14", "0 sideways, 28 bars"]

  open_tile(tab, "Wing")
  tab.type("Right edge cut", "1T1B")
  expect tab.texts(css(".figures dd"))
    == ["38 meshes", "Loses 4", "8 points, 8 bars", "Gains 36", "24 sideways, 24 bars"]
}

test "a sideways cut goes with bars only" {
  tab = open_tab("/")
  type_panel(tab, "10½", "2", "AP", each("3T", "1P1T", "1T2B 1P2B"))
  expect tab.texts(css("#cut-right-problem")) == ["A sideways cut goes with bars only, as in 1T2B."]
}

test "a panel can stop in the row where its T's would run out, since they aren't made there" {
  tab = open_tab("/")
  type_panel(tab, "9", "10", "1T2B", "AP")
  expect tab.has_text(role(:alert), "At 4 meshes down, there's less than one mesh")
  tab.click("Stop at 4 deep")
  expect tab.texts(css("#finish")) == ["1 mesh"]
}

test "a panel that would fall into two pieces is refused, and so are over 1000 T's on an edge" {
  set_time_limit(120s)
  tab = open_tab("/")
  type_panel(tab, "2", "4", "1T1B", "1T1B")
  tab.type("Right edge slant", "Widens")
  expect tab.texts(css(".refused p, .refused button"))
    == ["At ½ mesh down, there's less than one mesh between the edges."]

  tab.type("Top width", "3")
  expect tab.texts(css("#finish")) == ["3 meshes"]
  tab.type("Depth", "500")
  expect tab.texts(css("#finish")) == ["3 meshes"]
  tab.type("Depth", "500½")
  expect tab.texts(css(".refused p, .refused button"))
    == ["An edge can have up to 1000 sideways cuts.", "Stop at 500 deep"]
}

test "a panel with both faults is told of both, and is offered a depth that has neither" {
  tab = open_tab("/")
  type_panel(tab, "", "900", "2T1B", "1T1B")
  tab.type("Right edge slant", "Widens")
  tab.type("Top width", "800")
  expect tab.texts(css(".refused p, .refused button")) == [
    "At 399 meshes down, there's less than one mesh between the edges.",
    "An edge can have up to 1000 sideways cuts.",
    "Stop at 250 deep",
  ]
}
