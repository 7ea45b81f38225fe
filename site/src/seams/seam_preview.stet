// What a seam's two edges come to: its figures and its pattern, or why it can't be sewn.
import icons { Icon }
import ../guides/sewing_guide { SewingGuide }
import ../rules/halves
import ../rules/joining { Joining, outcome_of }
import ../rules/seam { TooUnequal }
import ../rules/seam_entry { SeamEntry }
import ../yard
import ./joining_pattern { JoiningPattern }

pub view SeamPreview(entry: SeamEntry) {
  live outcome = outcome_of(entry, yard.panels)

  <div class="sea dark">
    match @outcome {
      :ready(joining) => {
        <Figures joining={joining}/>
        <JoiningPattern joining={joining}/>
        <SewingGuide
          key={(joining.seam.longer, joining.seam.shorter)}
          id={entry.id}
          joining={joining}
        />
        <ul class="key">
          <li><b>"Above"</b>{joining.edge(joining.longer()).title}</li>
          <li><b>"Below"</b>{joining.edge(joining.shorter()).title}</li>
          <li><b class="double">"Yellow"</b>"Two meshes taken up together"</li>
        </ul>
      }
      :too_unequal(edges) => <Refusal edges={edges}/>
      :uncounted(which) => {
        <div class="nothing-drawn">
          <Icon name={icons.pencil_line}/>
          <p>"The {which.name} edge needs a count, or a panel that can be cut."</p>
        </div>
      }
    }
  </div>
}

view Figures(joining: Joining) {
  <dl class="figures">
    <div class="main-figure">
      <dt>"In {joining.seam.shorter.with_noun("join", "joins")}"</dt>
      <dd>{joining.seam.doubles().with_noun("double", "doubles")}</dd>
    </div>
    for at, which in joining.longer_then_shorter() key at {
      edge = joining.edge(which)
      <div><dt>{edge.title}</dt><dd>{halves.with_unit(edge.length)}</dd></div>
    }
  </dl>
}

view Refusal(edges: TooUnequal) {
  <div class="nothing-drawn refused" role="alert">
    <Icon name={icons.triangle_alert}/>
    <h3>"These edges are too unequal to join"</h3>
    <p>
      "Even with every join doubled, the shorter edge takes up only {2 * edges.shorter} "
      "of the {edges.longer} meshes on the longer."
    </p>
  </div>
}
