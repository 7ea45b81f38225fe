// The sheet's table, which has a row for each piece to cut.
import extra/data_table
import ../drawing/silhouette { NoSilhouette, Silhouette }
import ../rules/edge { Edge }
import ../rules/halves
import ../rules/panel_entry { EdgeEntry }
import ../wording
import ../yard
import ./pieces { Piece, Row, pieces_of }

table Column | label: Str {
  panel      | "Panel"
  top        | "Top width"
  depth      | "Depth"
  left       | "Left edge"
  right      | "Right edge"
  finish     | "Finishing width"
}

pub view PanelTable() {
  live columns = Column.all.map(
    column => data_table.column(column.name, column.label, sortable: false, has_data: false)
  )
  live pieces = yard.panels.flat_map(pieces_of)
  live table = data_table.table(@pieces, piece => piece.id(), @columns, is_paged: false)

  <data_table.Table table={@table} label="Panels to cut" empty="There are no panels.">
    view row(index, listed) {
      <PieceRow table={@table} index={index} listed={listed}/>
    }
  </data_table.Table>
}

// A piece is worked out here, once for all of its cells, and only if its row is drawn.
view PieceRow(table: data_table.table<Piece>, index: Size, listed: data_table.Row<Piece>) {
  live row = listed.record.row()

  <data_table.TableRow table={table} index={index} row={listed}>
    view cell(_, field) {
      <Cell row={@row} column={Column.from_name(field) else panic("there's no such column")}/>
    }
  </data_table.TableRow>
}

view Cell(row: Row, column: Column) {
  match row {
    :counts(entry, panel) => match column {
      :panel => <span class="named-shape">
        <Silhouette panel={panel}/><strong>{entry.title()}</strong>
      </span>
      :top => <strong>{halves.show(panel.top)}</strong>
      :depth => <strong>{halves.show(panel.depth)}</strong>
      :left => <EdgeCell entry={entry.left} edge={panel.left}/>
      :right => <EdgeCell entry={entry.right} edge={panel.right}/>
      :finish => <strong>{halves.show(panel.finish())}</strong>
    }
    :note(title, note) => match column {
      :panel => <span class="named-shape"><NoSilhouette/><strong>{title}</strong></span>
      :top => <span class="problem">{note}</span>
      :depth | :left | :right | :finish => {}
    }
  }
}

view EdgeCell(entry: EdgeEntry, edge: Edge) {
  <span class="edge-cell">
    <strong class="notation">{entry.as_typed()}</strong>
    <small>"{wording.loss(edge.loss())}: {wording.tally(edge)}"</small>
    if opening_note(edge) is some(note) { <small>{note}</small> }
  </span>
}

// An edge doesn't always start as its cut is written.
fn opening_note(edge: Edge) -> Text? {
  match (edge.plan.cut.snips[0], edge.steps[0]) {
    (:sideways, _) => "Cut the first bar before the opening T."
    (:point, :off_point) => "Start halfway through the first point."
    (:bar, :off_point) => "Cut half a point before the first bar."
    else => none
  }
}
