import test_tabs { css, open_tab }

with test_tabs

test "every screen fits a small phone, even with a long name and a long cut" {
  set_time_limit(120s)
  tab = open_tab("/")
  tab.resize(340, 700)
  tab.type("Name", "W".repeat(40))
  tab.type("Top width", "300")
  tab.type("Depth", "120")
  tab.type("Width to finish at", "163")
  tab.click("Use these cuts")
  for screen in ["Panels", "Seams", "Cutting sheet"] {
    tab.click(screen)
    expect not tab.overflows_horizontally(css("html"))
  }
}

test "the page survives random clicking and typing" {
  set_time_limit(120s)
  tab = open_tab("/")
  tab.click(each("Panels", "Seams"))
  tab.run_random_steps(60)
}

test "the example in README.md runs as it's shown" {
  set_time_limit(120s)
  tab = open_tab("/")
  tab.click("Add a panel")
  tab.type("Name", "Patch")
  tab.type("Top width", "50")
  tab.type("Depth", "18")
  expect tab.texts(css("#finish")) == ["50 meshes"]

  tab.type("Width to finish at", "26")
  expect tab.texts(css(".suggestion strong, .suggestion small"))
    == ["1P4B", "Loses 12", "1P4B", "Loses 12"]
  tab.click("Use these cuts")
  expect tab.texts(css("#finish, .guide-left h3, .guide-left .instruction"))
    == ["26 meshes", "Left edge, cut 1 of 30", "Point: cut two legs"]

  tab.click("Seams")
  tab.click("Add a seam")
  expect tab.texts(css(".tile strong")).last() == "Old net to Patch top"
  tab.type("First edge, in meshes", "60")
  expect tab.is_visible("60 onto 50")
  expect tab.texts(css(".lead, .phrases li"))
    == ["Sew this 10 times", "2 single, 1 double", "2 single"]
  for _ in 0..2 { tab.click("Next join") }
  expect tab.is_visible("Double: take up 3 and 4 together")

  tab.click("Cutting sheet")
  expect tab.texts(css("tbody strong"))[18..] == ["Patch", "50", "18", "1P4B", "1P4B", "26"]
  expect tab.texts(css("tbody small"))[6..] == List.filled(2, "Loses 12: 6 points, 24 bars")
  expect tab.texts(css(".seam-note h3")).last() == "Old net to Patch top, 60 onto 50"
  expect tab.is_enabled("Print")
}
