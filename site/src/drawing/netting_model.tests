// A slow, plain panel to compare the drawing with. It follows "How it counts" in README.md, and
// uses none of the page's code. Places are in half meshes, as (x, row).

// `letters` is one repeat, such as "PBB".
pub data ModelEdge { letters: Text, widens: Bool = false }

pub data ModelPanel { top: Int, depth: Int, left: ModelEdge, right: ModelEdge }

// A letter for each half mesh of depth, so a point has two.
fn ModelPanel.letters_down(self, is_left: Bool) -> Text {
  edge = if is_left { @left } else { @right }
  letters = edge.letters.replace("P", "PP").repeat(@depth + 1)
  if is_left or @top % 2 == 0 or not letters.has('P') { return letters }
  if letters.strip_prefix("P") is some(rest) { rest } else { "P{letters}" }
}

pub fn ModelPanel.edge_at(self, is_left: Bool, row: Int) -> Int {
  bars = @letters_down(is_left).bytes[..row].count(letter => letter == 'B')
  moves_right = if is_left { not @left.widens } else { @right.widens }
  corner = if is_left { 0 } else { @top }
  if moves_right { corner + bars } else { corner - bars }
}

pub fn ModelPanel.width_at(self, row: Int) -> Int { @edge_at(false, row) - @edge_at(true, row) }

pub fn ModelPanel.knots(self) -> List<(Int, Int)> {
  var knots = List<(Int, Int)>()
  for row in 0..=@depth {
    for x in @edge_at(true, row)..=@edge_at(false, row) {
      if (x + row).floor_mod(2) == 1 { knots.push((x, row)) }
    }
  }

  knots
}

// `letter` is that of the cut that went through it, if one did.
pub data ModelLeg { from: (Int, Int), to: (Int, Int), letter: u8? }

// All four legs of every knot, apart from those above the top row and below the bottom one.
pub fn ModelPanel.legs(self) -> List<ModelLeg> {
  knots = Set.of(@knots())
  var legs = List<ModelLeg>()
  for (x, row) in knots {
    for (right, down) in [(-1, -1), (1, -1), (-1, 1), (1, 1)] {
      to = (x + right, row + down)
      if not (0 <= to.1 <= @depth) { continue }
      letter = if knots.has(to) { none } else { some(@letters_down(right < 0)[min(row, to.1)]) }
      legs.push(ModelLeg { from: (x, row), to, letter })
    }
  }

  legs
}
