// A seam's drawing, with the sewer's place kept on it.
import ../drawing/seam_drawing { SeamDrawing }
import ../rules/places { Route }
import ../rules/seam_entry { Joining, Rank }
import ../stepper { Stepper }
import ../yard

pub view SewingGuide(id: Int, joining: Joining) {
  live route = Route.along_seam(id, joining.seam)
  live number = yard.number_on(@route)
  live join = joining.seam.joins[@number - 1]

  <section class="sewing-guide" aria-label="Sewing the seam">
    <div>
      <h3>"Join {@number} of {joining.seam.shorter}"</h3>
      <div aria-live="polite">
        <p class="instruction" class.double={@join.is_double()}>
          if @join.is_double() {
            "Double: take up {@join.first} and {@join.last} together"
          } else {
            "Single: take up mesh {@join.first}"
          }
        </p>
        for rank in Rank.all {
          if joining.cuts_at(rank, @number) is some(cuts) {
            <p class="side-cuts">"{joining.edge(rank).title}: {cuts.words()}"</p>
          }
        }
      </div>
    </div>
    <Stepper route={@route} label="Place on the seam" step="join">"Next join"</Stepper>
  </section>
  <SeamDrawing seam={joining.seam} current={@number}/>
}
