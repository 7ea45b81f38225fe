// The pieces of netting that the sheet asks for: each panel, and the mirror of each pair.
import fields
import ../rules/mirror
import ../rules/panel { Panel }
import ../rules/panel_entry { PanelEntry }
import ../wording

pub data Piece { entry: PanelEntry, is_mirror: Bool = false }
pub Piece is fields.Fields

pub fn pieces_of(entry: PanelEntry) -> List<Piece> {
  own = Piece { entry }
  if entry.is_pair { [own, Piece { entry, is_mirror: true }] } else { [own] }
}

pub fn Piece.id(self) -> Text { "{@entry.id} {@is_mirror}" }

// What a piece's row says. One with no counts has a note, which says why, or what to do instead.
pub type Row = counts(entry: PanelEntry, panel: Panel) | note(title: Text, note: Text)

pub fn Piece.row(self) -> Row {
  if not @is_mirror { return row_of(@entry) }

  title = mirror.title(@entry)
  match mirror.of(@entry) {
    :ready(turned) => row_of(turned)
    :cannot_be_cut => :note(title, wording.cannot_be_cut)
    :needs_second_copy => :note(title, "Cut a second copy of {@entry.title()}, and turn it over.")
  }
}

fn row_of(entry: PanelEntry) -> Row {
  :ready(panel) = entry.outcome() else return :note(entry.title(), wording.cannot_be_cut)
  :counts(entry, panel)
}
