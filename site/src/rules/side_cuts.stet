// Which of a side's cuts belong to which of its meshes. Both are numbered from 1 at the top.
import ./seam { Join }
import ./twine { KnifeCut, depth_of, go_down }

// A cut belongs to the mesh of depth in which it starts. A T starts where the next bar does.
pub spec fn mesh_of(cuts: [KnifeCut], number: Int) -> Int { depth_of(cuts[..number - 1]) / 2 + 1 }

// A run of cuts. If it has none, `last` is one less than `first`.
pub data CutSpan { first: Int, last: Int }

pub spec fn CutSpan.has(self, number: Int) -> Bool { @first <= number <= @last }

pub fn cuts_in(cuts: [KnifeCut], meshes: Join) -> CutSpan {
  require 1 <= meshes.first <= meshes.last
  claim 1 <= result.first <= result.last + 1 <= cuts.size + 1
  claim every number in 1..=cuts.size {
    result.has(number) == (meshes.first <= mesh_of(cuts, number) <= meshes.last)
  }

  // No cut is longer than a mesh, so one starts in every whole mesh.
  claim if 2 * meshes.first <= depth_of(cuts) { result.first <= result.last }
  claim if 2 * meshes.last >= depth_of(cuts) and go_down(cuts, depth_of(cuts)) {
    result.last == cuts.size
  }

  CutSpan { first: cuts_down_to(cuts, meshes.first - 1) + 1, last: cuts_down_to(cuts, meshes.last) }
}

// How many cuts start in this mesh or above it.
fn cuts_down_to(cuts: [KnifeCut], mesh: Int) -> Int {
  claim 0 <= result <= cuts.size
  claim if result < cuts.size { depth_of(cuts[..result]) >= 2 * mesh }
  claim if result > 0 { depth_of(cuts[..result - 1]) < 2 * mesh }
  claim every number in 1..=cuts.size { (number <= result) == (mesh_of(cuts, number) <= mesh) }

  var halves_down = 0
  for at, cut in cuts {
    if halves_down >= 2 * mesh { return at }
    halves_down += cut.depth()
  }

  cuts.size
}

// As an item in a list of cuts, such as "7" or "8 to 9".
pub fn CutSpan.in_short(self) -> Text {
  if @last < @first { return "the bottom corner" }
  if @last == @first { "{@first}" } else { "{@first} to {@last}" }
}

pub fn CutSpan.words(self) -> Text {
  if @last < @first { return @in_short() }
  if @last == @first { "cut {@in_short()}" } else { "cuts {@in_short()}" }
}

pub fn opens_with_half_point(cuts: [KnifeCut]) -> Bool {
  cuts.first() is some(cut) and cut.snip == :point and cut.legs == 1
}

pub fn has_sideways(cuts: [KnifeCut]) -> Bool { cuts.any(cut => cut.snip == :sideways) }
