import test_tabs { css, open_tab }

with test_tabs

test "every screen fits a small phone, even with a long name and a long cut" {
  set_time_limit(120s)
  tab = open_tab("/")
  tab.resize(340, 700)
  tab.type("Name", "W".repeat(40))
  tab.type("Top width", "300")
  tab.type("Depth", "120")
  tab.type("Width to finish at", "163")
  tab.click("Use these cuts")
  for screen in ["Panels", "Seams", "Cutting sheet"] {
    tab.click(screen)
    expect not tab.overflows_horizontally(css("html"))
  }
}

test "the page survives random clicking and typing" {
  set_time_limit(120s)
  tab = open_tab("/")
  tab.click(each("Panels", "Seams"))
  tab.run_random_steps(60)
}
