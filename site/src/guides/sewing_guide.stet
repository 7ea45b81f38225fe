// A seam's drawing, with the sewer's place kept on it.
import ../drawing/seam_drawing { SeamDrawing }
import ../rules/joining { Joining }
import ../rules/places { Route }
import ../rules/seam { Join }
import ../rules/seam_entry { Which }
import ../rules/seam_words { cuts_in_full }
import ../yard
import ./steady_words { SteadyWords }
import ./stepper { Stepper }

pub view SewingGuide(id: Int, joining: Joining) {
  live route = Route.along_seam(id, joining.seam)
  live number = yard.number_on(@route)
  live headings = List.filled_by(@route.last, at => "Join {at + 1} of {@route.last}")
  live instructions = joining.seam.joins.map(instruction)
  live sides = joining.longer_then_shorter().filter_map(which => side_lines(joining, which))

  <section class="sewing-guide" aria-label="Sewing the seam">
    <div>
      <h3><SteadyWords lines={@headings} number={@number}/></h3>
      <div aria-live="polite">
        <p class="instruction" class.double={joining.seam.joins[@number - 1].is_double()}>
          <SteadyWords lines={@instructions} number={@number}/>
        </p>
        for at, lines in @sides key at {
          <p class="side-cuts"><SteadyWords lines={lines} number={@number}/></p>
        }
      </div>
    </div>
    <Stepper route={@route} label="Place on the seam" step="join">"Next join"</Stepper>
  </section>
  <SeamDrawing seam={joining.seam} current={@number}/>
}

fn instruction(join: Join) -> Text {
  if join.is_double() {
    "Double: take up {join.from} and {join.to} together"
  } else {
    "Single: take up mesh {join.from}"
  }
}

fn side_lines(joining: Joining, which: Which) -> List<Text>? {
  spans = try joining.cuts_by_join(which)
  spans.map(span => "{joining.edge(which).title}: {cuts_in_full(span)}")
}
