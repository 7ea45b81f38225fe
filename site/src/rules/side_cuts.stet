// Which of a side's cuts belong to which of its meshes. Both are numbered from 1 at the top.
import ./knife { KnifeCut, depth_of, go_down }

part promises/side_cuts

// A run of meshes down a side.
pub data MeshSpan { from: Int, to: Int }

// A run of cuts. If it has none, `to` is one less than `from`.
pub data CutSpan { from: Int, to: Int }

pub fn cuts_in(cuts: [KnifeCut], meshes: MeshSpan) -> CutSpan {
  require 1 <= meshes.from <= meshes.to
  claim 1 <= result.from <= result.to + 1 <= cuts.size + 1
  claim every number in 1..=cuts.size {
    result.has(number) == (meshes.from <= mesh_of(cuts, number) <= meshes.to)
  }

  // No cut is longer than a mesh, so one starts in every whole mesh.
  claim if 2 * meshes.from <= depth_of(cuts) { result.from <= result.to }
  claim if 2 * meshes.to >= depth_of(cuts) and go_down(cuts, depth_of(cuts)) {
    result.to == cuts.size
  }

  CutSpan { from: cuts_down_to(cuts, meshes.from - 1) + 1, to: cuts_down_to(cuts, meshes.to) }
}

// How many cuts start in this mesh or above it.
fn cuts_down_to(cuts: [KnifeCut], mesh: Int) -> Int {
  claim 0 <= result <= cuts.size
  claim if result < cuts.size { depth_of(cuts[..result]) >= 2 * mesh }
  claim if result > 0 { depth_of(cuts[..result - 1]) < 2 * mesh }
  claim every number in 1..=cuts.size { (number <= result) == (mesh_of(cuts, number) <= mesh) }

  var halves_down = 0
  for at, cut in cuts {
    if halves_down >= 2 * mesh { return at }
    halves_down += cut.depth()
  }

  cuts.size
}

pub fn opens_with_half_point(cuts: [KnifeCut]) -> Bool {
  cuts.first() is some(cut) and cut.snip == :point and cut.legs == 1
}

pub fn has_sideways(cuts: [KnifeCut]) -> Bool { cuts.any(cut => cut.snip == :sideways) }
