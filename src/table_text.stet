// Gets a table's text ready for a reader that goes by its columns. That reader would trip over
// empty rows, and wouldn't notice that two stray quotes, such as ditto marks, hide the rows between
// them in one cell.
import csv

// `text` has a blank line for each empty row, which a reader skips but still counts. If a row has a
// cell with a line break, `broken_line` is where the first such row begins, and `text` ends there.
pub data Screened { text: Text, broken_line: Int? }

pub fn screen(table: Str) -> Screened {
  // A row of just commas and spaces is empty wherever it is, and however many cells it has.
  var lines = table.trim_prefix("\u{feff}").lines().map(line => {
    if line.split(',').all(cell => cell.is_blank()) { "" } else { "{line}" }
  })

  // This stops at any other mistake in the CSV, and leaves it in the text to be reported in its
  // turn.
  text = lines.join("\n")
  var rows = csv.reader(text, ','), header_size: Size? = none
  while (rows.next() catch _ { false }) {
    if rows.row.any(cell => cell.has('\n') or cell.has('\r')) {
      return Screened { text: lines[..rows.line - 1].join("\n") + "\n", broken_line: rows.line }
    }

    // If its blank cells are quoted, a row is only empty below the header, with one for each
    // column.
    if header_size is none {
      header_size = rows.row.size
    } else if rows.row.size == header_size and rows.row.all(cell => cell.is_blank()) {
      lines[rows.line - 1] = ""
    }
  }

  Screened { text: lines.join("\n"), broken_line: none }
}
