// Reads a register from CSV, with a row for each person.
part of register

pub data Problem { line: Int, message: Text }

// All that has to be mended in a file, in the order of its lines.
pub data Refused { problems: List<Problem> }

// All of these have to be there, so that a misspelled heading can't silently lose its column.
const columns = [
  "id", "name", "nicknames", "sex", "born", "died", "village", "father", "mother", "spouses",
  "godparents",
]

// A comma won't do as well, since a spreadsheet may write an id as 1,234.
const list_separator = ';'

// This is kept for a parent or a year of death that's unknown, so it can't be an id.
const unknown_mark = "?"

const cell_separators: List<csv.Separator> = [',', ';', '\t', '|']

type Row { line: Int, cells: Map<Text, Text> }

type Loader {
  register: Register = Register {},
  ids: Map<Text, Id> = Map(),
  villages: Map<Text, Village> = Map(),
  problems: List<Problem> = [],
}

pub fn Register.from_csv(text: Str) -> Register {
  rows = read_rows(text) catch csv.ParseError(error) {
    fail refusal(error.line, "{error.kind.message()}")
  }

  var loader = Loader {}
  for row in rows { loader.add_person(row) }

  // A row may name people whose rows come later, so the ties wait until everyone is there.
  for at, row in rows { loader.add_ties(row, Id.at(loader.register.people, at)) }
  loader.check_ancestry(rows)
  if not loader.problems.is_empty() {
    fail Refused { problems: loader.problems.sorted_by(problem => problem.line) }
  }

  loader.register
}

fn refusal(line: Int, message: Str) -> Refused { Refused { problems: [Problem { line, message }] } }

// Keeps only the cells that are in `columns`.
fn read_rows(text: Str) -> List<Row> {
  separator = find_separator(text)
  var reader = csv.reader(text, separator)
  positions = read_headings(edit reader, separator)
  width = reader.row.size

  var rows = List<Row>()
  while next_filled_row(edit reader, separator) {
    if reader.row.size != width {
      fail refusal(reader.line, "a row has a different number of cells than the header")
    }

    var cells = Map<Text, Text>()
    for column, at in positions { cells[column] = unicode.trim(reader.row[at]) }
    if cells.any((_, cell) => not cell.is_empty()) { rows.push(Row { line: reader.line, cells }) }
  }

  rows
}

// The headings decide, since a cell may hold anything. If no separator gives them all, the file
// will be refused, and a guess serves to say why.
fn find_separator(text: Str) -> csv.Separator {
  for separator in cell_separators {
    var reader = csv.reader(text, separator)
    _ = read_headings(edit reader, separator) catch _ { continue }
    return separator
  }

  csv.guess_separator(text)
}

fn read_headings(edit reader: csv.Reader, separator: csv.Separator) -> Map<Text, Size> {
  if not next_filled_row(edit reader, separator) { fail refusal(1, "there are no headings") }
  find_columns(reader.row, reader.line)
}

// A spreadsheet saves an empty row as a row of empty cells.
fn next_filled_row(edit reader: csv.Reader, separator: csv.Separator) -> Bool {
  while reader.next() {
    refuse_ditto_marks(reader, separator)
    if reader.row.any(cell => not unicode.trim(cell).is_empty()) { return true }
  }

  false
}

fn refuse_ditto_marks(reader: csv.Reader, separator: csv.Separator) {
  at = reader.row.find_where(cell => may_join_rows(cell, separator)) else return
  fail refusal(
    reader.line + reader.row[..at].sum(cell => cell.count("\n")),
    "a cell that begins here runs over several rows, so its quote may be a ditto mark",
  )
}

// CSV takes all that's between two ditto marks for one cell. If they're in one column, it has a
// whole row's separators, and each of its ends is the edge of a cell.
fn may_join_rows(cell: Str, separator: csv.Separator) -> Bool {
  if not cell.has('\n') and not cell.has('\r') { return false }
  edges = [Char(separator), '\n', '\r']
  inside = unicode.trim_where(cell, c => c.is_space() and not edges.has(c)).char_list()
  inside.count(c => c == Char(separator)) >= columns.size - 1
    and edges.has(inside[0])
    and edges.has(inside[inside.size - 1])
}

// Returns where each of `columns` is among the headings.
fn find_columns(headings: [Text], line: Int) -> Map<Text, Size> {
  var positions = Map<Text, Size>()
  for at, heading in headings {
    column = heading.trim().lower_ascii()
    if not columns.has(column) { continue }
    if positions.has(column) { fail refusal(line, "two columns have the same name") }
    positions[column] = at
  }

  missing = columns.filter(column => not positions.has(column))
  if not missing.is_empty() { fail refusal(line, "the headings lack {missing.join(", ")}") }
  positions
}

fn Row.cell(self, column: Str) -> Str {
  @cells.get(column) else panic("find_columns checks the headings")
}

fn Row.list(self, column: Str) -> List<Text> {
  var items = List<Text>()
  for part in @cell(column).split(list_separator) {
    item = unicode.trim(part)
    if not item.is_empty() { items.push_unique(item) }
  }

  items
}

fn Loader.complain(edit self, row: Row, message: Str) {
  @problems.push(Problem { line: row.line, message })
}

// Adds a person even for a faulty row, so that each person has the position of their row.
fn Loader.add_person(edit self, row: Row) {
  if row.cell("name").is_empty() { @complain(row, "the name is blank") }
  person = Person {
    name: row.cell("name"),
    nicknames: row.list("nicknames"),
    sex: @read_sex(row),
    born: @read_date(row, "born", alternatives: "blank"),
    died: @read_death(row),
    village: @read_village(row),
  }

  @register.people.push(person)

  key = row.cell("id")
  if key.has(list_separator) {
    @complain(row, "the id \"{key}\" has a semicolon, so it would be read as several ids")
  }

  if key.is_empty() {
    @complain(row, "the id is blank")
  } else if key == unknown_mark {
    @complain(row, "the id can't be \"{key}\", which stands for an unknown parent")
  } else if @ids.has(key) {
    @complain(row, "the id \"{key}\" is already someone else's")
  } else {
    @ids[key] = Id.at(@register.people, @register.people.size - 1)
  }
}

fn Loader.read_sex(edit self, row: Row) -> Sex {
  match row.cell("sex").lower_ascii() {
    "m" | "male" => :male
    "f" | "female" => :female
    "" => :blank
    else => {
      @complain(row, "sex has to be M, F or blank, and not \"{row.cell("sex")}\"")
      :blank
    }
  }
}

fn Loader.read_death(edit self, row: Row) -> Death? {
  if row.cell("died") == unknown_mark { return :undated }
  :dated(try @read_date(row, "died", alternatives: "blank, or {unknown_mark} alone"))
}

// A complaint offers `alternatives`, which are what else the column may hold.
fn Loader.read_date(edit self, row: Row, column: Str, alternatives: Str) -> RecordedDate? {
  cell = row.cell(column)
  if cell.is_empty() { return none }
  if time.Date.parse(cell) is some(date) { return :on(date) }
  if cell.size == 4 and cell.parse_digits(10) is some(year) { return :in_year(Int(year)) }
  @complain(
    row,
    "{column} has to be like 1950 or 1950-03-27, or {alternatives}, and not \"{cell}\"",
  )
  none
}

// A village is spelled as it was the first time, whatever its capitals and accents are later.
fn Loader.read_village(edit self, row: Row) -> Village? {
  name = spelling.as_seen(row.cell("village"))
  if name.is_empty() { return none }
  key = text_search.fold(unicode.name_key(name))  // Folding alone misses some rare capitals.
  if not @villages.has(key) {
    @register.villages.push(name)
    @villages[key] = Village.at(@register.villages, @register.villages.size - 1)
  }

  @villages.get(key)
}

fn Loader.add_ties(edit self, row: Row, id: Id) {
  for role in ParentRole.all { @add_parent(row, id, role) }
  for key in row.list("spouses") {
    if @look_up(row, id, "spouse", key) is some(spouse) { @register.add_marriage(id, spouse) }
  }

  for key in row.list("godparents") {
    godparent = @look_up(row, id, "godparent", key) else continue
    @register.add_godparent(id, godparent)
  }
}

// Nobody can be both a father and a mother.
fn Loader.add_parent(edit self, row: Row, child: Id, role: ParentRole) {
  key = row.cell(role.name)
  if key.is_empty() { return }
  if key == unknown_mark {
    @register.add_unknown_parent(child, role)
    return
  }

  parent = @look_up(row, child, role.name, key) else return
  recorded = @register.people[parent].sex
  if recorded != :blank and recorded != role.sex {
    @complain(row, "the {role.name} \"{key}\" is {recorded.name} elsewhere in the register")
    return
  }

  @register.add_parent(child, role, parent)
}

fn Loader.look_up(edit self, row: Row, own_id: Id, tie: Str, key: Str) -> Id? {
  id = @ids.get(key) else {
    @complain(row, "the {tie} \"{key}\" isn't anyone's id")
    return none
  }

  if id == own_id {
    @complain(row, "\"{key}\" can't be their own {tie}")
    return none
  }

  id
}

// Reports each circle of people who would be each other's ancestors, on the first of their lines.
fn Loader.check_ancestry(edit self, rows: [Row]) {
  ancestry =
    Graph.of_lists(@register.people.map(person => person.parents.named().map(id => Int(id))))
  var circles = Map<Int, List<Int>>()
  for at, circle in ancestry.cycles() {
    if circle is some(number) { circles.get_or_insert(number, []).push(at) }
  }

  for _, members in circles {
    keys = members.map(at => "\"{rows[at].cell("id")}\"")
    @complain(rows[members[0]], "these would be their own ancestors: {keys.join(", ")}")
  }
}
