// Registers for tests.
import ./register { Id, Register }

pub const headings = "id,name,nicknames,sex,born,died,village,father,mother,spouses,godparents\n"

// Each line is `name,sex,father,mother,spouses,godparents`, and may stop early. A name is also an
// id.
pub fn family_csv(lines: Str) -> Text {
  var text: Text = headings
  for line in lines.lines() {
    var cells: List<Text> = line.split(',').map(cell => "{cell}")
    cells.grow_to(6, "")
    text.add("{cells[0]},{cells[0]},,{cells[1]},,,,{cells[2..].join(",")}\n")
  }

  text
}

pub fn family(lines: Str) -> Register {
  Register.from_csv(family_csv(lines)) catch refused { panic("{refused.problems}") }
}

pub fn id_of(register: Register, name: Str) -> Id {
  at = register.people.find_where(person => person.name == name) else panic("there's no {name}")
  Id.at(register.people, at)
}

pub fn names(register: Register, ids: [Id]) -> Text {
  ids.map(id => register.people[id].name).join(" ")
}

const river_csv: Str = embed "../examples/river.csv"

// The river villages, with one cell changed.
pub fn river_with(id: Str, heading: Str, cell: Str) -> Register {
  column = headings.split(',').list().find(heading) else panic("there's no {heading}")
  var rows: List<Text> = river_csv.lines().map(line => "{line}")
  edit row = rows[river_row(id) + 1]
  var cells: List<Text> = row.split(',').map(each => "{each}")
  cells[column] = cell
  row = cells.join(",")
  Register.from_csv(rows.join("\n")) catch refused { panic("{refused.problems}") }
}

// Where the person with this id comes among the people of the river villages.
pub fn river_row(id: Str) -> Size {
  river_csv.lines()[1..].find_where(line => line.starts_with("{id},")) else panic("there's no {id}")
}

pub fn river() -> Register {
  Register.from_csv(river_csv) catch refused { panic("{refused.problems}") }
}
