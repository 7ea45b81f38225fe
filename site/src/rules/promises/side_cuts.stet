// Which mesh of a side each cut belongs to.
part of side_cuts

// A cut belongs to the mesh of depth in which it starts. A T starts where the next bar does.
pub spec fn mesh_of(cuts: [KnifeCut], number: Int) -> Int { depth_of(cuts[..number - 1]) / 2 + 1 }

pub spec fn CutSpan.has(self, number: Int) -> Bool { @from <= number <= @to }
