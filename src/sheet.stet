// Cuts a register's CSV into rows, without asking what their cells mean.
import csv
import unicode

// Something that has to be mended in a file.
pub data Problem { line: Int, message: Text }

// All of these have to be there, so that a misspelled heading can't silently lose its column.
const columns = [
  "id", "name", "nicknames", "sex", "born", "died", "village", "father", "mother", "spouses",
  "godparents",
]

const separators: List<csv.Separator> = [',', ';', '\t', '|']

// It has just the cells that are in `columns`, without the spaces around them.
pub type Row { pub readonly line: Int, cells: Map<Text, Text> }

pub fn Row.cell(self, column: Str) -> Str {
  @cells.get(column) else panic("find_columns checks the headings")
}

// Returns the rows below the headings that have something in them. It fails at the first problem,
// since after a mistake in the form of the CSV there's no telling which cell is which.
pub fn rows(text: Str) -> List<Row> {
  var cutter = Cutter.new(text, find_separator(text))
  positions = cutter.read_headings()
  cutter.read_rows(positions)
}

// The headings decide, since a cell may hold anything.
fn find_separator(text: Str) -> csv.Separator {
  for separator in separators {
    var cutter = Cutter.new(text, separator)

    // The problem may only be that this is the wrong separator, so it isn't reported yet.
    _ = cutter.read_headings() catch _ { continue }
    return separator
  }

  // No separator fits, so the problem is real, such as a misspelled heading or a ditto mark. The
  // caller reads the headings again with the likeliest, and reports what it finds then.
  csv.guess_separator(text)
}

// Goes through a file a row at a time, cutting it at one separator.
type Cutter { reader: csv.Reader, separator: csv.Separator }

fn Cutter.new(text: Str, separator: csv.Separator) -> Cutter {
  Cutter { reader: csv.reader(text, separator), separator }
}

// Returns where each of `columns` is in the first row that isn't empty.
fn Cutter.read_headings(edit self) -> Map<Text, Size> {
  while @advance() {
    @refuse_ditto_marks()
    if not is_empty(@reader.row) { return find_columns(@reader.row, @reader.line) }
  }

  fail Problem { line: 1, message: "there are no headings" }
}

// Goes on from the headings.
fn Cutter.read_rows(edit self, positions: Map<Text, Size>) -> List<Row> {
  width = @reader.row.size
  var found = List<Row>()
  while @advance() {
    @refuse_ditto_marks()
    if is_empty(@reader.row) { continue }
    line = @reader.line
    if @reader.row.size != width {
      fail Problem { line, message: "a row has a different number of cells than the header" }
    }

    var cells = Map<Text, Text>()
    for column, at in positions { cells[column] = unicode.trim(@reader.row[at]) }
    if cells.any((_, cell) => not cell.is_empty()) { found.push(Row { line, cells }) }
  }

  found
}

// Returns false if no rows are left.
fn Cutter.advance(edit self) -> Bool {
  @reader.next() catch error {
    fail Problem { line: error.line, message: "{error.kind.message()}" }
  }
}

fn Cutter.refuse_ditto_marks(self) {
  at = @reader.row.find_where(cell => may_join_rows(cell, @separator)) else return
  fail Problem {
    line: @reader.line + @reader.row[..at].sum(cell => cell.count("\n")),
    message: "a cell that begins here runs over several rows, so its quote may be a ditto mark",
  }
}

// CSV takes all that's between two ditto marks for one cell. If they're in one column, it has a
// whole row's separators, and each of its ends is the edge of a cell.
fn may_join_rows(cell: Str, separator: csv.Separator) -> Bool {
  if not cell.has('\n') and not cell.has('\r') { return false }
  edges = [Char(separator), '\n', '\r']
  inside = unicode.trim_where(cell, c => c.is_space() and not edges.has(c)).char_list()
  inside.count(c => c == Char(separator)) >= columns.size - 1
    and edges.has(inside[0])
    and edges.has(inside[inside.size - 1])
}

// A spreadsheet saves an empty row as a row of empty cells.
fn is_empty(row: [Text]) -> Bool { row.all(cell => unicode.trim(cell).is_empty()) }

// Returns where each of `columns` is among the headings.
fn find_columns(headings: [Text], line: Int) -> Map<Text, Size> {
  var positions = Map<Text, Size>()
  for at, heading in headings {
    column = heading.trim().lower_ascii()
    if not columns.has(column) { continue }
    if positions.has(column) {
      fail Problem { line, message: "two columns have the same name" }
    }

    positions[column] = at
  }

  missing = columns.filter(column => not positions.has(column))
  if not missing.is_empty() {
    fail Problem { line, message: "the headings lack {missing.join(", ")}" }
  }

  positions
}
