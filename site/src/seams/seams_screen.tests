import test_tabs { BrowserTab, css, open_tab, role }
import ../test_helpers/driving { join_edges, open_seam_of, open_tile }

with test_tabs

fn figures(tab: BrowserTab) -> Text { tab.texts(css(".figures dt, .figures dd")).join(" | ") }

test "a seam says which meshes to take up together" {
  tab = open_seam_of("15", "18")
  expect figures(tab) == "In 15 joins | 3 doubles | Old net | 18 meshes | Old net | 15 meshes"
  expect tab.is_visible("Sew this 3 times")
  expect tab.texts(css(".phrases li")) == ["2 single, 1 double", "2 single"]
  expect tab.texts(css(".doubled")) == ["Old net: take up together meshes 3+4, 9+10, 15+16."]
}

test "an odd half mesh is joined too" {
  tab = open_seam_of("9½", "7")
  expect tab.is_visible("Sew this once")
  expect tab.texts(css(".phrases li")) == ["(1 single, 1 double) × 3", "1 single"]
  expect tab.is_visible("Old net has an odd half mesh. Take it up like a whole one.")
}

test "equal edges need no doubles" {
  expect open_seam_of("12", "12").is_visible("Join mesh for mesh, with no doubles.")
}

test "an edge that's more than twice the other is refused" {
  tab = open_seam_of("10", "21")
  expect tab.has_text(role(:alert), "takes up only 20 of the 21 meshes")
  expect tab.count(css(".phrases")) == 0
  tab.type("Second edge, in meshes", "20")
  expect tab.texts(css(".phrases li")) == ["1 double"]
}

test "a seam follows its panels as they're recut" {
  tab = open_tab("/")
  tab.type("Depth", "8½")
  tab.click("Seams")
  expect figures(tab)
    == "In 18 joins | 10 doubles | Belly bottom | 28 meshes | Throat top | 18 meshes"
  expect tab.has_text(css(".half-note"), "Belly bottom has a half mesh at each end.")
  expect tab.texts(css(".tile small")) == ["28 onto 18", "45 onto 36"]

  tab.type("First edge", "Right side")
  tab.type("Second piece", "Wing")
  tab.type("Second edge", "Bottom")
  expect figures(tab)
    == "In 9 joins | 5 doubles | Wing bottom | 14 meshes | Belly right side | 8½ meshes"
  expect tab.has_text(css(".key li:nth-child(1)"), "Wing bottom")
  expect tab.has_text(css(".key li:nth-child(2)"), "Belly right side")
}

test "a seam waits for a removed panel, and Undo brings both back" {
  tab = open_tab("/")
  tab.click("Remove Belly")
  tab.click("Seams")
  expect tab.is_visible("Removed panel to Throat top")
  expect tab.is_visible("The first edge needs a count, or a panel that can be cut.")
  tab.click("Undo")
  expect tab.is_visible("4 doubles")
}

test "seams can be removed, put back and added" {
  tab = open_tab("/")
  tab.click("Seams")
  open_tile(tab, "Old net to Belly top")
  tab.click("Remove this seam")
  tab.click("Undo")
  expect tab.is_visible("9 doubles")

  tab.click("Remove this seam")
  tab.click("Remove this seam")
  expect tab.is_visible("There are no seams. Add one, and choose its two edges.")
  tab.click("Add a seam")
  tab.type("First edge, in meshes", "40")
  tab.reload()
  tab.click("Seams")
  expect tab.texts(css(".tile small")) == ["40 onto 36"]
}

test "a seam's counts are in the order of its names, each with any odd half" {
  (counted, doubled) = each(
    (
      "45",
      "Old net: take up together meshes 2+3, 7+8, 12+13, 17+18, 22+23, 27+28, 32+33, 37+38, 42+43.",
    ),
    ("30", "Belly top: take up together meshes 3+4, 9+10, 15+16, 21+22, 27+28, 33+34."),
    ("30½", "Belly top: take up together meshes 4+5, 11+12, 18+19, 25+26, 32+33."),
  )
  tab = open_tab("/")
  tab.click("Seams")
  open_tile(tab, "Old net to Belly top")
  tab.type("First edge, in meshes", counted)
  expect tab.texts(css(".tile small"))[1] == "{counted} onto 36"
  tab.click("Cutting sheet")
  expect tab.texts(css(".seam-note h3"))[1] == "Old net to Belly top, {counted} onto 36"
  expect tab.texts(css(".doubled"))[1] == doubled
}

test "an odd half in a seam's counts changes no join, and no place that was saved" {
  tab = open_tab("/")
  tab.store(:unsent, "places", `{"by_route":{"seam 5":{"shape":"36 onto 31","number":7}}}`)
  tab.click("Seams")
  open_tile(tab, "Old net to Belly top")
  tab.type("First edge, in meshes", "30½")
  expect figures(tab) == "In 31 joins | 5 doubles | Belly top | 36 meshes | Old net | 30½ meshes"
  expect tab.is_visible("Old net has an odd half mesh. Take it up like a whole one.")
  expect tab.is_visible("Join 7 of 31")
}

test "only a seam's name and counts follow the order chosen, and the rest gives the longer first" {
  tab = open_tab("/")
  join_edges(tab, ("Wing", "Right side"), ("Belly", "Left side"))
  expect tab.texts(css(".tile strong, .tile small"))[..2]
    == ["Wing right side to Belly left side", "12 onto 14"]
  expect figures(tab)
    == "In 12 joins | 2 doubles | Belly left side | 14 meshes | Wing right side | 12 meshes"
  expect tab.has_text(css(".key li:nth-child(1)"), "Belly left side")
  expect tab.has_text(css(".key li:nth-child(2)"), "Wing right side")
  expect tab.texts(css(".side-cuts")) == ["Belly left side: cut 1", "Wing right side: cuts 1 to 2"]
  expect tab.attribute(css(".seam-drawing"), "aria-label") == "A seam of 14 meshes onto 12"

  tab.click("Cutting sheet")
  expect tab.texts(css(".side-note, .cut-list")).map(line => line.first_bytes(15))
    == ["Count Belly lef", "Belly left side", "Count Wing righ", "Wing right side"]
}

test "edges that differ by an odd half join mesh for mesh, until one loses its count" {
  tab = open_seam_of("10½", "11")
  expect tab.texts(css(".tile small"))[0] == "10½ onto 11"
  expect tab.is_visible("Join mesh for mesh, with no doubles.") and tab.is_visible("Join 1 of 11")
  expect tab.texts(css(".half-note"))
    == ["Old net has an odd half mesh. Take it up like a whole one."]

  tab.type("Second edge, in meshes", "")
  expect tab.texts(css(".tile small"))[0] == "Can't be joined yet"
  expect tab.is_visible("The second edge needs a count, or a panel that can be cut.")
}

test "of two equal edges, the one that was chosen first is drawn above" {
  tab = open_tab("/")
  join_edges(tab, ("Old net", "18"), ("Throat", "Top"))
  expect tab.has_text(css(".key li:nth-child(1)"), "Old net")
  join_edges(tab, ("Throat", "Top"), ("Old net", "18"))
  expect tab.has_text(css(".key li:nth-child(1)"), "Throat top")
}
