// A seam's drawing, with the sewer's place kept on it.
import ../drawing/seam_drawing { SeamDrawing }
import ../rules/places { Route }
import ../rules/seam { Seam }
import ../stepper { Stepper }
import ../yard

pub view SewingGuide(id: Int, seam: Seam) {
  live route = Route.along_seam(id, seam)
  live number = yard.number_on(@route)
  live join = seam.joins[@number - 1]

  <section class="sewing-guide" aria-label="Sewing the seam">
    <div>
      <h3>"Join {@number} of {seam.shorter}"</h3>
      <p class="instruction" class.double={@join.is_double()} aria-live="polite">
        if @join.is_double() {
          "Double: take up {@join.first} and {@join.last} together"
        } else {
          "Single: take up mesh {@join.first}"
        }
      </p>
    </div>
    <Stepper route={@route} label="Place on the seam" step="join">"Next join"</Stepper>
  </section>
  <SeamDrawing seam={seam} current={@number}/>
}
