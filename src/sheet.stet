// Reads a spreadsheet that was saved as CSV. It's strict about cells that are out of place, because
// a food to avoid that slipped into another column would otherwise go unnoticed.
import csv
import unicode
import ./pantry { key }

pub data Problem { file: Text, line: Int, message: Text }

// `cells` are in the order of the columns that were asked for, whatever their order in the file.
pub data Row { file: Text, line: Int, cells: List<Text> }

pub fn Row.problem(self, message: Str) -> Problem { Problem { file: @file, line: @line, message } }

// A name as it's shown, on one line.
pub fn tidy(name: Str) -> Text { unicode.words(name).join(" ") }

// The cells of the `optional` columns come last, and are blank if the sheet has no such column.
pub fn read(file: Str, bytes: [u8], columns: [Str], optional: [Str] = []) -> List<Row> {
  rows = all_rows(file, bytes)
  expected = "the first row must be {columns.join(",")}"
  header = rows.first() else fail Problem { file, line: 1, message: expected }
  headings = header.cells.map(cell => key(cell))

  var positions = List<Size?>()
  for column in columns {
    at = headings.find(key(column))
      else fail header.problem("there's no {column} column: {expected}")
    positions.push(at)
  }

  for column in optional { positions.push(headings.find(key(column))) }
  present = positions.filter_map(at => at)

  for row in rows {
    for at, cell in row.cells {
      if not present.has(at) and not tidy(cell).is_empty() {
        fail row.problem("\"{tidy(cell)}\" is outside the columns {(columns + optional).join(",")}")
      }
    }

    if present.any(at => at >= row.cells.size) {
      fail row.problem("this row needs {present.size} cells, even if some are blank")
    }

    // Even a blank that's pushed off the end means that the cells before it have moved along.
    if row.cells.size > header.cells.size {
      fail row.problem(
        "this row has more cells than the first: put quotes round a cell with commas"
      )
    }
  }

  rows[1..].map(row => Row {
    ..row,
    cells: positions.map(position => if position is some(at) { row.cells[at] } else { "" }),
  })
}

// Leaves out rows that are blank.
fn all_rows(file: Str, bytes: [u8]) -> List<Row> {
  text = bytes.utf8() else {
    lines = bytes.split('\n').list()
    line = lines.find_where(line => line.utf8() is none) else panic("some line isn't UTF-8")
    fail Problem { file, line: line + 1, message: "this isn't UTF-8: save it as \"CSV UTF-8\"" }
  }

  var reader = csv.reader(text, ','), rows = List<Row>()
  loop {
    has_row = reader.next() catch e {
      fail Problem { file, line: e.line, message: "{e.kind.message()}" }
    }

    if not has_row { return rows }
    if reader.row.any(cell => not tidy(cell).is_empty()) {
      rows.push(Row { file, line: reader.line, cells: reader.row })
    }
  }
}

// The keys that a cell may name. Those that have commas are also kept with their pieces.
pub type Names { keys: Set<Text>, with_commas: List<(Text, List<Text>)> }

pub fn Names.new(keys: [Text]) -> Names {
  with_commas = keys.filter(name => name.has(',')).map(name => (copy name, pieces_of(name)))
  Names { keys: Set.of(keys), with_commas }
}

pub fn Names.has(self, name: Str, except: Str? = none) -> Bool {
  name != except and @keys.has(name)
}

// The parts of a cell that no name can run across.
pub fn phrases_of(cell: Str) -> List<Str> {
  unicode.split_where(cell, char => char is ';' | '\n' | '\r')
}

// The keys of what stands between its commas.
pub fn pieces_of(phrase: Str) -> List<Text> {
  phrase.split(',').map(piece => key(piece)).filter(piece => not piece.is_empty())
}

fn has_run(pieces: [Text], run: [Text]) -> Bool {
  if run.is_empty() { return false }
  for start in 0..=pieces.size - run.size {
    if pieces[start..start + run.size] == run { return true }
  }

  false
}

// Returns the keys of the names in a cell, which are separated by semicolons, line breaks or
// commas. A comma may also be part of a known name, as in "Ham, egg and chips". If it can be
// read either way it's read both ways, so that no food is missed. `except` doesn't count as known.
pub fn keys_in(cell: Str, known: Names, except: Str? = none) -> List<Text> {
  var keys = List<Text>()
  for phrase in phrases_of(cell) {
    pieces = pieces_of(phrase)
    is_one_name = known.has(key(phrase), except)
    if is_one_name { keys.push_unique(key(phrase)) }
    if not is_one_name or pieces.all(piece => known.has(piece, except)) {
      for piece in pieces { keys.push_unique(piece) }
    }

    // "stock, chicken, rice" may be "stock, chicken" and rice.
    for (name, run) in known.with_commas {
      if has_run(pieces, run) and name != except { keys.push_unique(name) }
    }
  }

  keys
}
