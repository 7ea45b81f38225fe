// A seam between two edges. Each mesh of the shorter edge is joined to the next mesh of the longer
// one, or to its next two together. The meshes of each edge are numbered from 1.

part promises/seam
part lemmas/seam

pub type Meshes = Size where it >= 1

// An odd half mesh at the end of an edge is taken up like a whole one, so that it isn't left loose.
pub fn meshes_to_join(halves: Size) -> Meshes {
  require halves >= 1
  claim halves <= 2 * result <= halves + 1

  (halves + 1) / 2
}

// What one join takes from the longer edge. In a single, `from` and `to` are the same mesh.
pub data Join { from: Int, to: Int }

pub fn Join.is_double(self) -> Bool { @to > @from }

pub type Seam {
  pub readonly longer: Meshes,
  pub readonly shorter: Meshes,
  pub readonly joins: List<Join>,
}
  // Each mesh of the shorter edge has one join, which takes one mesh or two of the longer.
  claim @joins.size == @shorter
  claim every join in @joins { join.to == join.from or join.to == join.from + 1 }
  // The longer edge is used from end to end, with no mesh skipped and none taken twice.
  claim @joins[0].from == 1 and @joins[@shorter - 1].to == @longer
  claim every at in 1..@shorter { @joins[at].from == @joins[at - 1].to + 1 }
  // Each join is as near to its fair place on the longer edge as whole meshes allow.
  claim every at, join in @joins {
    is_nearest(join.from - 1, at * @longer, @shorter)
      and is_nearest(join.to, (at + 1) * @longer, @shorter)
  }

// Even with every join doubled, some of the longer edge would be left over.
pub data TooUnequal { longer: Int, shorter: Int }

pub fn Seam.new(one: Meshes, other: Meshes) -> Seam fails TooUnequal {
  claim succeeds == (one <= 2 * other and other <= 2 * one)
  claim if succeeds {
    result.longer == max(one, other) and result.shorter == min(one, other)
  }

  (longer, shorter) = (max(one, other), min(one, other))
  if longer > 2 * shorter { fail TooUnequal { longer, shorter } }

  joins = List.filled_by(shorter, at => Join {
    from: used_by(at, longer, shorter) + 1,
    to: used_by(at + 1, longer, shorter),
  })

  Seam { longer, shorter, joins }
}

// How many meshes of the longer edge the first joins use. Rounding to the nearest, and not down,
// keeps the doubles away from both ends.
fn used_by(joins: Size, longer: Meshes, shorter: Meshes) -> Int {
  claim is_nearest(result, joins * longer, shorter)

  (2 * joins * longer + shorter) / (2 * shorter)
}

pub fn Seam.doubles(self) -> Int {
  claim result == doubles_in(@joins)

  proof doubles_take_up_the_slack(self, 0, @shorter)
  @longer - @shorter
}
