// A slow, plain panel to compare the drawing with. It follows the rules in README.md, and
// uses none of the page's code. Places are in half meshes, as (x, row).

// `letters` is one repeat, such as "PBB" or "TBB".
pub data ModelEdge { letters: Text, widens: Bool = false }

pub data ModelPanel { top: Int, depth: Int, left: ModelEdge, right: ModelEdge }

// A letter for each half mesh of depth, so a point has two and a T has none.
fn ModelPanel.letters_down(self, is_left: Bool) -> Text {
  edge = if is_left { @left } else { @right }
  letters = edge.letters.replace("T", "").replace("P", "PP").repeat(@depth + 1)
  if is_left or @top % 2 == 0 or not letters.has('P') { return letters }
  if letters.strip_prefix("P") is some(rest) { rest } else { "P{letters}" }
}

// The row of each T that's made.
fn ModelPanel.sideways_rows(self, is_left: Bool) -> List<Int> {
  edge = if is_left { @left } else { @right }
  var rows = List<Int>(), bars = 0
  for letter in edge.letters.repeat(@depth + 1).bytes {
    if letter == 'B' { bars += 1 }
    if letter == 'T' and bars < @depth { rows.push(max(bars, 1)) }
  }

  rows
}

fn ModelPanel.widens(self, is_left: Bool) -> Bool {
  if is_left { @left.widens } else { @right.widens }
}

pub fn ModelPanel.edge_at(self, is_left: Bool, row: Int) -> Int {
  bars = @letters_down(is_left).bytes[..row].count(letter => letter == 'B')
  sideways = @sideways_rows(is_left).count(made => made < row or (made == row and @widens(is_left)))
  across = bars + 2 * sideways
  moves_right = if is_left { not @left.widens } else { @right.widens }
  corner = if is_left { 0 } else { @top }
  if moves_right { corner + across } else { corner - across }
}

pub fn ModelPanel.width_at(self, row: Int) -> Int { @edge_at(false, row) - @edge_at(true, row) }

// Without its T knots.
pub fn ModelPanel.bare_width_at(self, row: Int) -> Int {
  @width_at(row) - 2 * (@sideways_rows(true) + @sideways_rows(false)).count(made => made == row)
}

pub fn ModelPanel.knots(self) -> List<(Int, Int)> {
  var knots = List<(Int, Int)>()
  for row in 0..=@depth {
    for x in @edge_at(true, row)..=@edge_at(false, row) {
      if (x + row).floor_mod(2) == 1 { knots.push((x, row)) }
    }
  }

  knots
}

// The two legs that each T cuts, as the place of its knot and 1 for lower legs or -1 for upper.
fn ModelPanel.sideways_legs(self) -> Set<(Int, Int, Int)> {
  knots = @knots()
  var legs = Set<(Int, Int, Int)>()
  for is_left in [true, false] {
    for row in 0..=@depth {
      in_row = knots.filter(knot => knot.1 == row)
      from_edge = if is_left { in_row } else { in_row.reversed() }
      for (x, _) in from_edge[..@sideways_rows(is_left).count(made => made == row)] {
        legs.add((x, row, if @widens(is_left) { -1 } else { 1 }))
      }
    }
  }

  legs
}

// `letter` is that of the cut that went through it, if one did.
pub data ModelLeg { from: (Int, Int), to: (Int, Int), letter: u8? }

// All four legs of every knot, apart from those above the top row and below the bottom one.
pub fn ModelPanel.legs(self) -> List<ModelLeg> {
  knots = Set.of(@knots())
  sideways = @sideways_legs()
  var legs = List<ModelLeg>()
  for (x, row) in knots {
    for (right, down) in [(-1, -1), (1, -1), (-1, 1), (1, 1)] {
      to = (x + right, row + down)
      if not (0 <= to.1 <= @depth) { continue }
      letter: u8? = if sideways.has((x, row, down)) {
        'T'
      } else if knots.has(to) {
        none
      } else {
        @letters_down(right < 0)[min(row, to.1)]
      }

      legs.push(ModelLeg { from: (x, row), to, letter })
    }
  }

  legs
}
