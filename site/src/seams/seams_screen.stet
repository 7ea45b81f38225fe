import icons { Icon }
import ../rules/joining { SeamOutcome, outcome_of }
import ../rules/seam_entry { SeamEntry }
import ../rules/seam_words
import ../wording
import ../yard
import ./seam_form { SeamForm }
import ./seam_preview { SeamPreview }

pub view SeamsScreen() {
  <div class="rack" role="group" aria-label="Seams in this net">
    for entry in yard.seams { <SeamTile entry={entry}/> }
    <button class="plain tile add" on.click={yard.add_seam()}>
      <Icon name={icons.plus}/>"Add a seam"
    </button>
  </div>
  if yard.open_seam is some(entry) {
    <div class="bench" key={entry.id}>
      <SeamForm entry={entry}/>
      <SeamPreview entry={entry}/>
    </div>
  } else {
    <p class="empty">"There are no seams. Add one, and choose its two edges."</p>
  }
}

view SeamTile(entry: SeamEntry) {
  <button
    class="plain tile"
    aria-pressed={yard.open_seam?.id == entry.id}
    on.click={yard.show_seam(entry.id)}
  >
    <span>
      <strong>{seam_words.title(entry, yard.panels)}</strong>
      <small>{summary(outcome_of(entry, yard.panels))}</small>
    </span>
  </button>
}

fn summary(outcome: SeamOutcome) -> Text {
  :ready(joining) = outcome else return wording.cannot_be_joined
  joining.counts()
}
