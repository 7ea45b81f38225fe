import test_tabs { BrowserTab, css, open_tab }
import ../test_helpers/any_cut { ShortCut }
import ../test_helpers/driving { type_panel }
import ../test_helpers/reading { group_strokes, strokes }
import ./netting_model { ModelEdge, ModelPanel }

with test_tabs

fn meshes(count: Int) -> Text { "{count / 2}{if count % 2 == 1 { "½" } else { "" }}" }

fn type_model(tab: BrowserTab, model: ModelPanel) {
  type_panel(tab, meshes(model.top), meshes(model.depth), model.left.letters, model.right.letters)
  for (side, edge) in [("Left", model.left), ("Right", model.right)] {
    tab.type("{side} edge slant", if edge.widens { "Widens" } else { "Narrows" })
  }
}

// Half a mesh is drawn 8 wide and 10 high.
fn place_of(x: Int, y: Int) -> (Int, Int) {
  expect x % 8 == 0 and y % 10 == 0
  (x / 8, y / 10)
}

fn expect_drawn(tab: BrowserTab, model: ModelPanel) {
  // A row's stroke has a dot every 16, from its start.
  var knots = List<(Int, Int)>()
  for row in group_strokes(tab, "#netting .knots") {
    for x in row[0]..row[2] by 16 { knots.push(place_of(x, row[1])) }
  }

  expect knots == model.knots()

  var bars = List<((Int, Int), (Int, Int))>()
  for line in group_strokes(tab, "#netting .twine") {
    ((x, row), bottom) = (place_of(line[0], line[1]), place_of(line[2], line[3]))
    (slant, length) = (if bottom.0 > x { 1 } else { -1 }, bottom.1 - row)
    expect length > 0 and bottom.0 == x + slant * length
    for at in 0..length {
      bars.push(((x + slant * at, row + at), (x + slant * (at + 1), row + at + 1)))
    }
  }

  legs = model.legs()
  whole = legs.filter(leg => leg.letter is none and leg.to.1 > leg.from.1)
  expect bars.sorted() == whole.map(leg => (leg.from, leg.to)).sorted()

  for (name, letter) in [("point", u8('P')), ("bar", u8('B')), ("sideways", u8('T'))] {
    severed = legs.filter(leg => leg.letter == letter)
    ends = strokes(tab, "#netting .snip-{name} .loose-ends")
      .map(end => (place_of(end[0], end[1]), place_of(end[0] + 2 * end[2], end[1] + 2 * end[3])))
    expect ends.sorted() == severed.map(leg => (leg.from, leg.to)).sorted()
    dots = strokes(tab, "#netting .snip-{name} .cut-knots").map(dot => place_of(dot[0], dot[1]))
    expect Set.of(dots) == Set.of(severed.map(leg => leg.from))
  }

  corners = strokes(tab, "#netting .outline")[0].chunks(2).map(pair => place_of(pair[0], pair[1]))
  left = List.filled_by(model.depth + 1, row => (model.edge_at(true, row), row))
  right = List.filled_by(model.depth + 1, row => (model.edge_at(false, row), row))
  expect corners == left + right.reversed()

  finish = model.width_at(model.depth)
  figures = tab.texts(css("#finish, .dimension text"))
  expect figures.map(figure => "{figure.cut(' ').0}")
    == [finish, model.top, finish, model.depth].map(meshes)
}

test "each kind of edge is drawn as the model has it, on both sides and from a knot" {
  set_time_limit(120s)
  (top, widens) = (each(20, 21), each(false, true))
  tab = open_tab("/")
  cuts = ["P", "B", "PBB", "BBP", "BPPB"]
  for at, letters in cuts {
    right = ModelEdge { letters: cuts[(at + 1) % cuts.size], widens }
    model = ModelPanel { top, depth: 5 + at, left: ModelEdge { letters, widens }, right }
    type_model(tab, model)
    expect_drawn(tab, model)
  }
}

test "each kind of sideways cut is drawn as the model has it, narrowing or widening" {
  set_time_limit(120s)
  (top, widens) = (each(30, 31), each(false, true))
  tab = open_tab("/")
  for (left, right) in [("TBB", "BBT"), ("BTTB", "TB")] {
    model = ModelPanel {
      top,
      depth: 4,
      left: ModelEdge { letters: left, widens },
      right: ModelEdge { letters: right, widens },
    }

    type_model(tab, model)
    expect_drawn(tab, model)
  }
}

type Few = Int where 2 <= it <= 20

test "any small panel is drawn as the model has it, or as far down as it can be cut" (
  top: Few,
  depth: Few,
  left_cut: ShortCut,
  left_widens: Bool,
  right_cut: ShortCut,
  right_widens: Bool,
) {
  set_time_limit(120s)
  left = ModelEdge { letters: left_cut.letters(), widens: left_widens }
  right = ModelEdge { letters: right_cut.letters(), widens: right_widens }
  var model = ModelPanel { top, depth, left, right }
  tab = open_tab("/")
  type_model(tab, model)

  widths = List.filled_by(depth + 1, row => model.bare_width_at(row))
  if widths.find_where(width => width < 2) is some(row) {
    expect tab.count(css("#netting")) == 0
    expect tab.has_text(css(".refused"), "At {meshes(row).strip_prefix("0") else meshes(row)} mesh")
    can_end_there = ModelPanel { ..model, depth: row }.width_at(row) >= 2
    model.depth = if can_end_there { row } else { row - 1 }
    if model.depth < 2 {
      expect tab.count(css(".refused button")) == 0
      return
    }

    tab.click("Stop at {meshes(model.depth)} deep")
  }

  expect_drawn(tab, model)
}
