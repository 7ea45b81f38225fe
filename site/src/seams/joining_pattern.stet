import ../rules/joining { Joining }
import ../rules/seam_pattern { Pattern }
import ../rules/seam_words { cuts_in_short }
import ../rules/side_cuts { has_sideways, opens_with_half_point }

// How to sew a seam, in words. Where there's no guide to name each join's cuts, it `lists_cuts`.
pub view JoiningPattern(joining: Joining, lists_cuts: Bool = false) {
  seam = joining.seam

  <div class="joining-pattern">
    if seam.doubles() == 0 {
      <p class="lead">"Join mesh for mesh, with no doubles."</p>
    } else {
      pattern = Pattern(seam)
      <p class="lead">
        if pattern.repeats == 1 { "Sew this once" } else { "Sew this {pattern.repeats} times" }
      </p>
      <ol class="phrases">
        for at, run in pattern.phrases key at {
          <li>
            if run.times == 1 {
              {run.item.words()}
            } else {
              "({run.item.words()}) " <b>"× {run.times}"</b>
            }
          </li>
        }
      </ol>
      pairs = seam.joins.filter(join => join.is_double()).map(join => "{join.from}+{join.to}")
      longer = joining.edge(joining.longer())
      <p class="doubled">"{longer.title}: take up together meshes {pairs.join(", ")}."</p>
    }
    for which in joining.longer_then_shorter() {
      edge = joining.edge(which)
      if edge.cuts is some(cuts) {
        <p class="side-note">
          "Count {edge.title} down from the top. A point is one mesh, and two bars are one."
          " A cut goes with the mesh in which it starts."
          if opens_with_half_point(cuts) { " The opening half point is the first half of mesh 1." }
          if has_sideways(cuts) { " Tie each sideways cut in with the next bar." }
        </p>
      }
      if lists_cuts and joining.cuts_by_join(which) is some(spans) {
        <p class="cut-list">
          "{edge.title}, cuts at each join: {spans.map(cuts_in_short).join(", ")}."
        </p>
      }
      if edge.length % 2 == 1 {
        <p class="half-note">"{edge.title} has an odd half mesh. Take it up like a whole one."</p>
      }
      if edge.has_split_mesh {
        <p class="half-note">
          "{edge.title} has a half mesh at each end. Tie the first in with the starting knot, "
          "and count from the next."
        </p>
      }
    }
  </div>
}
