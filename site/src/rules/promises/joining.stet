// That a seam's counts follow its names, and that its joins take in each cut of a side once.
part of joining

// Whoever checks an edge against the seam's counts finds its own length, in its name's place.
pub proof fn counts_follow_the_names(entry: SeamEntry, panels: [PanelEntry], joining: Joining) {
  require outcome_of(entry, panels) == :ready(joining)
  claim seam_words.title(entry, panels)
    == "{edge_title(entry.first, panels)} to {edge_title(entry.second, panels)}"
  claim counted_length(entry.first, panels) is some(first)
    and counted_length(entry.second, panels) is some(second)
    and joining.counts() == halves.written(first) + " onto " + halves.written(second)
}

// No knot of a side is left out, and none is sewn twice. The first join starts at the first cut,
// each goes on from the one before, and the last ends at the last cut.
pub proof fn every_cut_is_taken_in_once(
  entry: SeamEntry,
  panels: [PanelEntry],
  joining: Joining,
  rank: Rank,
  cuts: List<KnifeCut>,
  number: Int,
) {
  require outcome_of(entry, panels) == :ready(joining), joining.edge(rank).cuts == some(cuts)
  require 1 <= number <= joining.seam.shorter

  claim joining.cuts_at(rank, number) is some(taken)
    and 1 <= taken.first <= taken.last + 1 <= cuts.size + 1
    and (number > 1 or taken.first == 1)
    and if number == joining.seam.shorter {
      taken.last == cuts.size
    } else {
      joining.cuts_at(rank, number + 1) is some(next) and next.first == taken.last + 1
    }

  // Each is taken in with the mesh that it starts in.
  claim joining.cuts_at(rank, number) is some(taken) and every cut in 1..=cuts.size {
    meshes = joining.meshes_at(rank, number)
    taken.has(cut) == (meshes.first <= mesh_of(cuts, cut) <= meshes.last)
  }

  // A T goes with the cut after it, and so with the next bar.
  claim joining.cuts_at(rank, number) is some(taken) and every cut in 1..=cuts.size {
    if cuts[cut - 1].snip == :sideways { cut < cuts.size and taken.has(cut) == taken.has(cut + 1) }
  }

  // A join takes in no cut only if it has a last odd half mesh to itself.
  claim if joining.cuts_at(rank, number) is some(taken) and taken.last < taken.first {
    2 * joining.meshes_at(rank, number).first - 1 == joining.edge(rank).length
  }
}
