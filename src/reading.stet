// Makes a register of a sheet's rows, with a person for each, or says what has to be mended.
part of register

// All that has to be mended in a file, in the order of its lines.
pub data Refused { problems: List<Problem> }

// A comma won't do as well, since a spreadsheet may write an id as 1,234.
const list_separator = ';'

// This is kept for a parent or a year of death that's unknown, so it can't be an id.
const unknown_mark = "?"

type Loader {
  register: Register = Register {},
  ids: Map<Text, Id> = Map(),
  villages: Map<Text, Village> = Map(),
  problems: List<Problem> = [],
}

pub fn Register.from_csv(text: Str) -> Register {
  rows = sheet.rows(text) catch problem { fail Refused { problems: [problem] } }

  var loader = Loader {}
  for row in rows { loader.add_person(row) }

  // A row may name people whose rows come later, so the ties wait until everyone is there.
  for at, row in rows { loader.add_ties(row, Id.at(loader.register.people, at)) }
  loader.check_ancestry(rows)
  if not loader.problems.is_empty() {
    fail Refused { problems: loader.problems.sorted_by(problem => problem.line) }
  }

  loader.register
}

fn list_in(row: Row, column: Str) -> List<Text> {
  var items = List<Text>()
  for part in row.cell(column).split(list_separator) {
    item = unicode.trim(part)
    if not item.is_empty() { items.push_unique(item) }
  }

  items
}

fn Loader.complain(edit self, row: Row, message: Str) {
  @problems.push(Problem { line: row.line, message })
}

// Adds a person even for a faulty row, so that each person has the position of their row.
fn Loader.add_person(edit self, row: Row) {
  if row.cell("name").is_empty() { @complain(row, "the name is blank") }
  person = Person {
    name: row.cell("name"),
    nicknames: list_in(row, "nicknames"),
    sex: @read_sex(row),
    born: @read_birth(row),
    died: @read_death(row),
    village: @read_village(row),
  }

  @register.people.push(person)

  key = row.cell("id")
  if key.has(list_separator) {
    @complain(row, "the id \"{key}\" has a semicolon, so it would be read as several ids")
  }

  if key.is_empty() {
    @complain(row, "the id is blank")
  } else if key == unknown_mark {
    @complain(row, "the id can't be \"{key}\", which stands for an unknown parent")
  } else if @ids.has(key) {
    @complain(row, "the id \"{key}\" is already someone else's")
  } else {
    @ids[key] = Id.at(@register.people, @register.people.size - 1)
  }
}

fn Loader.read_sex(edit self, row: Row) -> Sex {
  match row.cell("sex").lower_ascii() {
    "m" | "male" => :male
    "f" | "female" => :female
    "" => :blank
    else => {
      @complain(row, "sex has to be M, F or blank, and not \"{row.cell("sex")}\"")
      :blank
    }
  }
}

fn Loader.read_birth(edit self, row: Row) -> RecordedDate? {
  cell = row.cell("born")
  if cell.is_empty() { return none }
  if RecordedDate.parse(cell) is some(date) { return date }
  @complain(row, "born has to be like 1950 or 1950-03-27, or blank, and not \"{cell}\"")
  none
}

fn Loader.read_death(edit self, row: Row) -> Death? {
  cell = row.cell("died")
  if cell.is_empty() { return none }
  if cell == unknown_mark { return :undated }
  if RecordedDate.parse(cell) is some(date) { return :dated(date) }
  @complain(row, "died has to be like 1950 or 1950-03-27, or blank, or ? alone, and not \"{cell}\"")
  none
}

fn RecordedDate.parse(cell: Str) -> RecordedDate? {
  if time.Date.parse(cell) is some(date) { return :on(date) }
  if cell.size == 4 and cell.parse_digits(10) is some(year) { :in_year(Int(year)) } else { none }
}

// A village is spelled as it was the first time, whatever its capitals and accents are later.
fn Loader.read_village(edit self, row: Row) -> Village? {
  name = spelling.as_seen(row.cell("village"))
  if name.is_empty() { return none }
  key = text_search.fold(unicode.name_key(name))  // Folding alone misses some rare capitals.
  if not @villages.has(key) {
    @register.villages.push(name)
    @villages[key] = Village.at(@register.villages, @register.villages.size - 1)
  }

  @villages.get(key)
}

fn Loader.add_ties(edit self, row: Row, id: Id) {
  for role in ParentRole.all { @add_parent(row, id, role) }
  for key in list_in(row, "spouses") {
    if @look_up(row, id, "spouse", key) is some(spouse) { @register.add_marriage(id, spouse) }
  }

  for key in list_in(row, "godparents") {
    godparent = @look_up(row, id, "godparent", key) else continue
    @register.add_godparent(id, godparent)
  }
}

// Nobody can be both a father and a mother.
fn Loader.add_parent(edit self, row: Row, child: Id, role: ParentRole) {
  key = row.cell(role.name)
  if key.is_empty() { return }
  if key == unknown_mark {
    @register.add_unknown_parent(child, role)
    return
  }

  parent = @look_up(row, child, role.name, key) else return
  recorded = @register.people[parent].sex
  if recorded != :blank and recorded != role.sex {
    @complain(row, "the {role.name} \"{key}\" is {recorded.name} elsewhere in the register")
    return
  }

  @register.add_parent(child, role, parent)
}

fn Loader.look_up(edit self, row: Row, own_id: Id, tie: Str, key: Str) -> Id? {
  id = @ids.get(key) else {
    @complain(row, "the {tie} \"{key}\" isn't anyone's id")
    return none
  }

  if id == own_id {
    @complain(row, "\"{key}\" can't be their own {tie}")
    return none
  }

  id
}

// Reports each circle of people who would be each other's ancestors, on the first of their lines.
fn Loader.check_ancestry(edit self, rows: [Row]) {
  ancestry =
    Graph.of_lists(@register.people.map(person => person.parents.named().map(id => Int(id))))
  var circles = Map<Int, List<Int>>()
  for at, circle in ancestry.cycles() {
    if circle is some(number) { circles.get_or_insert(number, []).push(at) }
  }

  for _, members in circles {
    keys = members.map(at => "\"{rows[at].cell("id")}\"")
    @complain(rows[members[0]], "these would be their own ancestors: {keys.join(", ")}")
  }
}
