// What it means for the knife's cuts to go all the way down a side.
part of knife

pub spec fn depth_of(cuts: [KnifeCut]) -> Int { cuts.sum(cut => cut.depth()) }

// The cuts go all the way down, and no T is left without a bar after it.
pub spec fn go_down(cuts: [KnifeCut], depth: Int) -> Bool {
  depth_of(cuts) == depth and cuts.last() is some(last) and last.snip != :sideways
}
