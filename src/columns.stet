// Lays out a table that's given a column at a time.
import unicode { Align }

// The heading has an item for each of its lines.
pub data Column { heading: List<Text>, cells: List<Text>, align: Align = :right }

// The columns all have to be the same height.
pub fn lay_out(columns: [Column]) -> Text {
  texts = columns.map(column => column.heading + column.cells)
  rows = List.filled_by(texts[0].size, row => texts.map(text => text[row]))
  unicode.format_table(rows, columns.map(column => column.align))
}
