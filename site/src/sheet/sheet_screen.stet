// Every panel and seam on one page, to print and take out to the net.
import fields
import icons { Icon }
import extra/data_table
import ../rules/edge { Edge }
import ../rules/halves
import ../rules/joining { outcome_of }
import ../rules/mirror
import ../rules/panel_entry { EdgeEntry, PanelEntry }
import ../rules/seam_entry { SeamEntry }
import ../rules/seam_words
import ../drawing/silhouette { NoSilhouette, Silhouette }
import ../seams/joining_pattern { JoiningPattern }
import ../wording
import ../yard

pub data Line { id: Int, is_mirror: Bool = false }
pub Line is fields.Fields

const headings = [
  ("panel", "Panel"), ("top", "Top width"), ("depth", "Depth"), ("left", "Left edge"),
  ("right", "Right edge"), ("finish", "Finishing width"),
]

const cannot_be_cut = "Can't be cut yet"

pub view SheetScreen() {
  <article class="card sheet">
    <header>
      <h2>"Panels to cut " <small class="muted">"in meshes"</small></h2>
      <button class="primary" on.click={Window.print()}><Icon name={icons.printer}/>"Print"</button>
    </header>
    <PanelTable/>
    <h2>"Seams to sew"</h2>
    if yard.seams.is_empty() { <p class="muted">"There are no seams."</p> }
    for entry in yard.seams { <SeamNote entry={entry}/> }
  </article>
}

view PanelTable() {
  live columns = headings.map(
    ((field, label)) => data_table.column(field, label, sortable: false, has_data: false)
  )
  live lines = yard.panels.flat_map(lines_of)
  live table =
    data_table.table(@lines, line => "{line.id} {line.is_mirror}", @columns, is_paged: false)

  <data_table.Table table={@table} label="Panels to cut" empty="There are no panels.">
    view cell(line, field) {
      if yard.panels.first_where(entry => entry.id == line.id) is some(entry) {
        if line.is_mirror {
          <MirrorCell entry={entry} field={field}/>
        } else {
          <Cell entry={entry} field={field}/>
        }
      }
    }
  </data_table.Table>
}

fn lines_of(entry: PanelEntry) -> List<Line> {
  own = Line { id: entry.id }
  if entry.is_pair { [own, Line { ..own, is_mirror: true }] } else { [own] }
}

view Cell(entry: PanelEntry, field: Str) {
  live outcome = entry.outcome()

  if @outcome is :ready(panel) {
    match field {
      "panel" => <span class="named-shape">
        <Silhouette outcome={@outcome}/><strong>{entry.title()}</strong>
      </span>
      "top" => <strong>{halves.show(panel.top)}</strong>
      "depth" => <strong>{halves.show(panel.depth)}</strong>
      "left" => <EdgeCell entry={entry.left} edge={panel.left}/>
      "right" => <EdgeCell entry={entry.right} edge={panel.right}/>
      else => <strong>{halves.show(panel.finish())}</strong>
    }
  } else {
    <ReasonCell title={entry.title()} reason={cannot_be_cut} field={field}/>
  }
}

view MirrorCell(entry: PanelEntry, field: Str) {
  live title = mirror.title(entry)

  match mirror.of(entry) {
    :ready(turned) => <Cell entry={turned} field={field}/>
    :cannot_be_cut => <ReasonCell title={@title} reason={cannot_be_cut} field={field}/>
    :has_points_and_odd_half => <ReasonCell
      title={@title}
      reason="Cut a second copy of {entry.title()}, and turn it over."
      field={field}
    />
  }
}

// A row with no counts has just its name, and the reason or what to do instead.
view ReasonCell(title: Str, reason: Str, field: Str) {
  if field == "panel" {
    <span class="named-shape"><NoSilhouette/><strong>{title}</strong></span>
  } else if field == "top" {
    <span class="problem">{reason}</span>
  }
}

view EdgeCell(entry: EdgeEntry, edge: Edge) {
  <span class="edge-cell">
    <strong class="notation">{entry.as_typed()}</strong>
    <small>"{wording.loss(edge.loss())}: {wording.tally(edge)}"</small>
    if opening_note(edge) is some(note) { <small>{note}</small> }
  </span>
}

// An edge doesn't always start as its cut is written.
fn opening_note(edge: Edge) -> Text? {
  match (edge.plan.cut.snips[0], edge.steps[0]) {
    (:sideways, _) => "Cut the first bar before the opening T."
    (:point, :off_point) => "Start halfway through the first point."
    (:bar, :off_point) => "Cut half a point before the first bar."
    else => none
  }
}

view SeamNote(entry: SeamEntry) {
  live outcome = outcome_of(entry, yard.panels)

  <section class="seam-note">
    <h3>
      {seam_words.title(entry, yard.panels)}
      if @outcome is :ready(joining) { ", {joining.counts()}" }
    </h3>
    if @outcome is :ready(joining) {
      <JoiningPattern joining={joining} lists_cuts={true}/>
    } else {
      <p class="problem">"Can't be joined yet"</p>
    }
  </section>
}
