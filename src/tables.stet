// The layout that `report` and `outages` share.
import unicode

// Lays out rows that each have a label and then numbers.
pub fn table_of(rows: [List<Text>]) -> Text {
  columns = rows.map(row => row.size).max() else 0
  unicode.format_table(rows, List.filled_by(columns, i => if i == 0 {
    unicode.Align.left
  } else {
    :right
  }))
}
