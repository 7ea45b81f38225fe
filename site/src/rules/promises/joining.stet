// That a seam's counts follow its names, and that its joins take in each cut of a side once.
part of joining

// Whoever checks an edge against the seam's counts finds its own length, in its name's place.
pub proof fn counts_follow_the_names(entry: SeamEntry, panels: [PanelEntry], joining: Joining) {
  require outcome_of(entry, panels) == :ready(joining)
  claim seam_words.title(entry, panels)
    == "{edge_title(entry.first, panels)} to {edge_title(entry.second, panels)}"
  claim counted_length(entry.first, panels) is some(first)
    and counted_length(entry.second, panels) is some(second)
    and joining.counts() == halves.written(first) + " onto " + halves.written(second)
}

// No knot of a side is left out, and none is sewn twice. The first join starts at the first cut,
// each goes on from the one before, and the last ends at the last cut.
pub proof fn every_cut_is_taken_in_once(
  entry: SeamEntry,
  panels: [PanelEntry],
  joining: Joining,
  which: Which,
  cuts: List<KnifeCut>,
  spans: List<CutSpan>,
  number: Int,
) {
  require outcome_of(entry, panels) == :ready(joining), joining.edge(which).cuts == some(cuts)
  require joining.cuts_by_join(which) == some(spans), 1 <= number <= joining.seam.shorter

  spec taken = spans[number - 1]
  spec meshes = joining.meshes_at(which, number)
  claim 1 <= taken.from <= taken.to + 1 <= cuts.size + 1
  claim number > 1 or taken.from == 1
  claim if number == joining.seam.shorter {
    taken.to == cuts.size
  } else {
    spans[number].from == taken.to + 1
  }

  // Each is taken in with the mesh that it starts in.
  claim every cut in 1..=cuts.size {
    taken.has(cut) == (meshes.from <= mesh_of(cuts, cut) <= meshes.to)
  }

  // A T goes with the cut after it, and so with the next bar.
  claim every cut in 1..=cuts.size {
    if cuts[cut - 1].snip == :sideways { cut < cuts.size and taken.has(cut) == taken.has(cut + 1) }
  }

  // A join takes in no cut only if it has a last odd half mesh to itself.
  claim if taken.to < taken.from { 2 * meshes.from - 1 == joining.edge(which).length }
}
