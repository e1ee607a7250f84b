// What the tests share: registers to try, and ways to draw and to read them.
import csv
import random
import ./register { Id, Register }

pub const headings = "id,name,nicknames,sex,born,died,village,father,mother,spouses,godparents\n"

// A sketch is a short way to write a register. Each line is `name,sex,father,mother,spouses,
// godparents`, and may stop early. A name is also an id.
pub fn sketch_csv(lines: Str) -> Text {
  var text: Text = headings
  for line in lines.lines() {
    var cells: List<Text> = line.split(',').map(cell => "{cell}")
    cells.grow_to(6, "")
    text.add("{cells[0]},{cells[0]},,{cells[1]},,,,{cells[2..].join(",")}\n")
  }

  text
}

pub fn accepted(text: Str) -> Register {
  Register.from_csv(text) catch refused { panic("{refused.problems}") }
}

// The mistakes that a file is refused for, each after its line.
pub fn problems(text: Str) -> List<Text> {
  _ = Register.from_csv(text) catch refused {
    return refused.problems.map(problem => "{problem.line}: {problem.message}")
  }

  []
}

pub fn sketch(lines: Str) -> Register { accepted(sketch_csv(lines)) }

pub fn id_of(register: Register, name: Str) -> Id {
  at = register.people.find_where(person => person.name == name) else panic("there's no {name}")
  Id.at(register.people, at)
}

pub fn names(register: Register, ids: [Id]) -> Text {
  ids.map(id => register.people[id].name).join(" ")
}

pub fn pick(edit rng: random.Rng, choices: [Str]) -> Text { choices[rng.below(choices.size)] }

pub const river_csv: Str = embed "../examples/river.csv"

// A person's id, a heading, and what to write in that cell.
pub type Change = (Str, Str, Str)

// The river villages' file, with some of its cells changed.
pub fn river_csv_with(changes: [Change]) -> Text {
  var rows = csv.rows(river_csv, ',') catch e { panic("{e}") }
  for (id, heading, cell) in changes {
    column = rows[0].find(heading) else panic("there's no {heading}")
    rows[position_of(id) + 1][column] = cell
  }

  rows.map(row => "{row.join(",")}\n").join("")
}

const founders = "jovan stevan luka pavle toma ilija milica danica ruza jelka savka stana bosa"

// Marks the parents of the river villages' first generation as unknown, so that they're no doubt
// for their grandchildren.
pub fn founders_settled() -> List<Change> {
  var changes = List<Change>()
  for id in founders.words() { changes.extend([(id, "father", "?"), (id, "mother", "?")]) }
  changes
}

// Where the person with this id comes among the people of a file.
pub fn position_of(id: Str, text: Str = river_csv) -> Size {
  text.lines()[1..].find_where(line => line.starts_with("{id},")) else panic("there's no {id}")
}

pub fn river() -> Register { accepted(river_csv) }

// A daughter for the river's hermit, by an unknown mother.
pub const zlata_row = "zlata,Zlata Tomić,,F,1985,,Vrbak,mihailo,?,,"

// The daughters were born in one year, and the younger has the earlier row.
pub const parents_rows =
  "marko,Marko Ilić,,M,1950,,Vrelo,,,nada,\nnada,Nada Ilić,,F,1957,,Vrelo,,,,"

pub const jelena_row = "jelena,Jelena Ilić,,F,1979-12-20,,Vrelo,marko,nada,,"
pub const ana_row = "ana,Ana Ilić,,F,1979-01-15,,Vrelo,marko,nada,,"

// Ivan and Ana are first cousins through Stana alone, and once removed through Jovan and Mara.
pub const cousins_twice = """
  jovan,Jovan,,M,1870,,,,,,
  mara,Mara,,F,1875,,,,,,
  stana,Stana,,F,1900,,,,,,
  luka,Luka,,M,1901,,,jovan,mara,,
  toma,Toma,,M,1915,,,jovan,mara,,
  petar,Petar,,M,1925,,,,stana,,
  desa,Desa,,F,1928,,,,stana,,
  nada,Nada,,F,1930,,,luka,,,
  ivan,Ivan,,M,1952,,,toma,desa,,
  ana,Ana,,F,1955,,,petar,nada,,
  """
