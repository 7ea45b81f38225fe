import test_tabs { css, open_blank_tab, open_tab }

with test_tabs

// A test can't kill the browser, so this looks at where the work is kept.
test "work is only saved where it outlasts a browser that's killed" {
  tab = open_tab("/")
  tab.type("Name", "Square")
  expect (tab.stored(:unsent, "job") else "").contains("Square")
  expect tab.stored_keys(:local).is_empty()
}

test "a job that the first version saved is carried over, with the widths that it had" {
  tab = open_blank_tab()
  panel = `"id":1,"name":"Gusset","top":"30½","depth":"12"`
  edges = `"left":{"cut":"20B10P"},"right":{"cut":"20B10P"}`
  tab.store(:local, "job", `{"next_id":2,"panels":[{` + "{panel},{edges}" + `}]}`)
  tab.visit("/")
  expect tab.texts(css(".tile small")) == ["30½ to 18, 12 deep"]
  tab.click("Add a panel")
  tab.reload()
  expect tab.texts(css(".tile small")) == ["30½ to 18, 12 deep", "18 to 18, 10 deep"]
}
