// A seam's drawing, with the sewer's place kept on it.
import ../drawing/seam_drawing { SeamDrawing }
import ../rules/seam { Seam }
import ../stepper { Stepper }

pub view SewingGuide(seam: Seam) {
  var number = 1
  live join = seam.joins[@number - 1]

  <section class="sewing-guide" aria-label="Sewing the seam">
    <div>
      <h3>"Join {@number} of {seam.shorter}"</h3>
      <p class="instruction" class.double={@join.is_double()} aria-live="polite">
        if @join.is_double() {
          "Double: take up {@join.first} and {@join.last} together"
        } else {
          "Single: take up mesh {@join.first}"
        }
      </p>
    </div>
    <Stepper number={edit @number} last={seam.shorter} label="Place on the seam" step="join">
      "Next join"
    </Stepper>
  </section>
  <SeamDrawing seam={seam} current={@number}/>
}
