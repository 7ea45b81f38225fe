// Every panel and seam on one page, to print and take out to the net.
import icons { Icon }
import ../rules/joining { outcome_of }
import ../rules/seam_entry { SeamEntry }
import ../rules/seam_words
import ../seams/joining_pattern { JoiningPattern }
import ../wording
import ../yard
import ./panel_table { PanelTable }

pub view SheetScreen() {
  <article class="card sheet">
    <header>
      <h2>"Panels to cut " <small class="muted">"in meshes"</small></h2>
      <button class="primary" on.click={Window.print()}><Icon name={icons.printer}/>"Print"</button>
    </header>
    <PanelTable/>
    <h2>"Seams to sew"</h2>
    if yard.seams.is_empty() { <p class="muted">"There are no seams."</p> }
    for entry in yard.seams { <SeamNote entry={entry}/> }
  </article>
}

view SeamNote(entry: SeamEntry) {
  live outcome = outcome_of(entry, yard.panels)

  <section class="seam-note">
    <h3>
      {seam_words.title(entry, yard.panels)}
      if @outcome is :ready(joining) { ", {joining.counts()}" }
    </h3>
    if @outcome is :ready(joining) {
      <JoiningPattern joining={joining} lists_cuts={true}/>
    } else {
      <p class="problem">{wording.cannot_be_joined}</p>
    }
  </section>
}
