// Reads a spreadsheet that was saved as CSV. It's strict about cells that are out of place, because
// a food to avoid that slipped into another column would otherwise go unnoticed.
import csv
import ./names { key, tidy }

pub data Problem { file: Text, line: Int, message: Text }

// `cells` are in the order of the columns that were asked for, whatever their order in the file.
pub data Row { file: Text, line: Int, cells: List<Text> }

pub fn Row.problem(self, message: Str) -> Problem { Problem { file: @file, line: @line, message } }

// The cells of the `optional` columns come last, and are blank if the sheet has no such column.
pub fn read(file: Str, bytes: [u8], columns: [Str], optional: [Str] = []) -> List<Row> {
  rows = all_rows(file, bytes)
  expected = "the first row must be {columns.join(",")}"
  header = rows.first() else fail Problem { file, line: 1, message: expected }
  headings = header.cells.map(cell => key(cell))

  var positions = List<Size?>()
  for column in columns {
    at = headings.find(key(column))
      else fail header.problem("there's no {column} column: {expected}")
    positions.push(at)
  }

  for column in optional { positions.push(headings.find(key(column))) }
  present = positions.filter_map(at => at)

  for row in rows {
    for at, cell in row.cells {
      if not present.has(at) and not tidy(cell).is_empty() {
        fail row.problem("\"{tidy(cell)}\" is outside the columns {(columns + optional).join(",")}")
      }
    }

    if present.any(at => at >= row.cells.size) {
      fail row.problem("this row needs {present.size} cells, even if some are blank")
    }

    // Even a blank that's pushed off the end means that the cells before it have moved along.
    if row.cells.size > header.cells.size {
      fail row.problem(
        "this row has more cells than the first: put quotes round a cell with commas"
      )
    }
  }

  rows[1..].map(row => Row {
    ..row,
    cells: positions.map(position => if position is some(at) { row.cells[at] } else { "" }),
  })
}

// Leaves out rows that are blank.
fn all_rows(file: Str, bytes: [u8]) -> List<Row> {
  text = bytes.utf8() else {
    lines = bytes.split('\n').list()
    line = lines.find_where(line => line.utf8() is none) else panic("some line isn't UTF-8")
    fail Problem { file, line: line + 1, message: "this isn't UTF-8: save it as \"CSV UTF-8\"" }
  }

  var reader = csv.reader(text, ','), rows = List<Row>()
  loop {
    has_row = reader.next() catch e {
      fail Problem { file, line: e.line, message: "{e.kind.message()}" }
    }

    if not has_row { return rows }
    if reader.row.any(cell => not tidy(cell).is_empty()) {
      rows.push(Row { file, line: reader.line, cells: reader.row })
    }
  }
}
