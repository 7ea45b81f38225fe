import test_tabs { open_tab }

with test_tabs

// A test can't kill the browser, so this looks at where the work is kept.
test "work is only saved where it outlasts a browser that's killed" {
  tab = open_tab("/")
  tab.type("Name", "Square")
  expect (tab.stored(:unsent, "job") else "").contains("Square")
  expect tab.stored_keys(:local).is_empty()
}
