import test_tabs { BrowserTab, css, open_tab }
import ../test_helpers/driving { open_pair, open_tile, type_panel }
import ../test_helpers/reading { strokes }

with test_tabs

fn names(tab: BrowserTab) -> List<Text> { tab.texts(css(".tile strong")) }

test "each panel is listed with its counts, and only the open one is changed" {
  tab = open_tab("/")
  open_tile(tab, "Throat")
  tab.type("Depth", "20")
  expect tab.texts(css(".tile small"))
    == ["36 to 22, 14 deep", "18 to 10, 20 deep", "6 to 14, 12 deep"]
}

test "a new panel starts as wide as the open one finishes" {
  tab = open_tab("/")
  tab.type("Width to finish at", "30")
  tab.click("Add a panel")
  expect names(tab) == ["Belly", "Throat", "Wing", "Panel 4"]
  expect tab.is_focused("Name")
  expect tab.value("Top width") == "22"
  expect tab.value("Width to finish at") == ""
}

test "work outlasts a reload, even if it's half typed" {
  tab = open_tab("/")
  tab.type("Name", " ")
  tab.type("Left edge cut", "3P2")
  tab.reload()
  expect tab.value("Left edge cut") == "3P2"
  expect names(tab)[0] == "Unnamed panel"
  expect tab.texts(css(".tile small"))[0] == "Can't be cut yet"
}

test "a removed panel can be put back in its place" {
  tab = open_tab("/")
  open_tile(tab, "Throat")
  tab.click("Remove Throat")
  expect names(tab) == ["Belly", "Wing"]
  tab.click("Undo")
  expect names(tab) == ["Belly", "Throat", "Wing"]
  expect tab.value("Name") == "Throat"
}

test "with every panel removed, one can still be added" {
  tab = open_tab("/")
  for name in names(tab) { tab.click("Remove {name}") }
  expect tab.is_visible("There are no panels. Add one, and type its counts.")
  tab.click("Add a panel")
  expect tab.texts(css("#finish")) == ["20 meshes"]
}

test "two tabs keep each other's changes" {
  (one, other) = (open_tab("/"), open_tab("/"))
  other.type("Place on the left edge", "21")
  one.type("Depth", "4")
  other.type("Top width", "50")
  expect one.texts(css("#finish")) == ["46 meshes"]
  expect other.texts(css("#finish")) == ["46 meshes"]

  one.click("Remove Belly")
  expect other.value("Name") == "Throat"
}

test "saved work that can't be read doesn't stop the page" {
  tab = open_tab("/")
  tab.store(each(:local, :unsent), "job", "torn")
  tab.reload()
  expect names(tab) == ["Belly", "Throat", "Wing"]
  expect tab.is_visible(
    "Your saved work couldn't be read, so this is the example net or an older copy."
  )
}

test "a tile shows its panel's shape" {
  tab = open_tab("/")
  type_panel(tab, "4", "1", "1B1P", "AB")
  expect strokes(tab, "[aria-pressed=true] .silhouette path")
    == [[0, 0, 8, 10, 8, 20, 48, 20, 56, 10, 64, 0]]
}

test "a pair's tile says so after its counts, if it has any" {
  tab = open_pair("Wing")
  expect tab.texts(css(".tile small"))
    == ["36 to 22, 14 deep", "18 to 12, 15 deep", "6 to 14, 12 deep, pair"]
  tab.type("Depth", "")
  expect tab.texts(css(".tile small"))[2] == "Can't be cut yet"
  tab.type("Depth", "12")
  tab.click("Cut a mirror pair")
  expect tab.texts(css(".tile small"))[2] == "6 to 14, 12 deep"
}

test "a pair outlasts a reload and a removal, and a panel that's added beside it isn't one" {
  tab = open_pair("Wing")
  tab.reload()
  expect not tab.is_checked("Cut a mirror pair")
  open_tile(tab, "Wing")
  expect tab.is_checked("Cut a mirror pair")
  tab.click("Remove Wing")
  tab.click("Undo")
  expect tab.value("Name") == "Wing" and tab.is_checked("Cut a mirror pair")
  tab.click("Add a panel")
  expect tab.value("Name") == "Panel 4" and not tab.is_checked("Cut a mirror pair")
}
