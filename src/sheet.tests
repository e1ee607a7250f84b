// The form of the file: its headings, separators, empty rows and quotes. These read whole
// registers, so that they see what a user would.
import random
import ./helpers { headings, pick, problems }
import ./reading_model { as_csv, drawn_sheet }
import ./register { Register }

test "a spreadsheet's semicolons, capitals, extra columns and empty rows are accepted" {
  text = "\u{feff}Notes;{headings.replace(",", ";")}x;a;Ana;;;;;;;;;\r\n;;;;;;;;;;;\r\n".replace(
    "name",
    "Name",
  )
  expect Register.from_csv(text).people.map(person => person.name) == ["Ana"]
}

test "a file that isn't a register is refused" {
  expect problems(headings.replace("nicknames", "nickname")) == ["1: the headings lack nicknames"]
  expect problems(headings + "a,\"Ana,,,,,\n") == ["2: a quote isn't closed"]
  expect problems("").size == 1
}

test "two columns for one fact, or a row with a cell too many or too few, aren't guessed at" {
  expect problems(headings.replace("\n", ",Father\n")) == ["1: two columns have the same name"]
  expect problems(headings + each("a,Ana,,\n", "a,Ana,,,,,,,,,,b\n"))
    == ["2: a row has a different number of cells than the header"]
}

test "a problem's line counts the line breaks inside a cell" {
  expect problems(headings + "a,Ana,\"Anka\nNana\",,,,,,,,\nb,,,,,,,,,,\n")
    == ["4: the name is blank"]
}

test "other columns are ignored, even two with one heading" {
  text = headings.replace("\n", ",Source,Source\n") + "a,Ana,,,,,,,,,,baptisms,marriages\n"
  expect problems(text).is_empty()
}

test "a row that has something only in another column is an empty row" {
  text = "No.,{headings}1,a,Ana,,,,,,,,,\n2,,,,,,,,,,,\n"
  expect problems(text).is_empty()
}

test "the headings may come after empty rows, and a mistake in them has their line" {
  expect problems(",,,,,,,,,,\n{headings}a,Ana,,,,,,,,,\n").is_empty()
  expect problems("\n\n" + headings.replace("nicknames", "nickname"))
    == ["3: the headings lack nicknames"]
}

test "a cell of several lines, with semicolons or tabs in them, doesn't change the separator" {
  text = headings
    + each("a,Ana,\"Anka;Nana\nAnica;Ane\nAja;Ana\",,,,,,,,\n", "a,\"\tđ\n\t\n\ta\",,,,,,,,,\n")
  expect problems(text).is_empty()
}

const other_cells = ["", "Notes", "notes ", "a", "1;2, 3"]

// The register, or else its mistakes.
fn outcome(rows: [List<Text>], separator: csv.Separator) -> (Register?, List<Problem>) {
  var writer = csv.Writer.for_programs(separator)
  for row in rows { writer.write_row(row) }
  register = Register.from_csv(writer.take_text()) catch refused { return (none, refused.problems) }
  (register, [])
}

test "other columns and empty rows change nothing but the lines of the mistakes" (seed: u64) {
  var rng = random.new(seed)
  plain = csv.rows(as_csv(drawn_sheet(edit rng)), ',')
  var rows = List<List<Text>>(), lines = List<Int>()
  for row in plain {
    while rng.below(4) == 0 { rows.push(List.filled(columns.size, "")) }
    rows.push(row)
    lines.push(rows.size)
  }

  for _ in 0..rng.below(4) {
    at = rng.below(rows[0].size + 1)
    for number, edit row in rows {
      is_above_headings = number + 1 < lines[0]
      row.insert(at, if is_above_headings { "" } else { pick(edit rng, other_cells) })
    }
  }

  (register, problems) = outcome(plain, ',')
  moved = problems.map(problem => Problem { ..problem, line: lines[problem.line - 1] })
  expect outcome(rows, each(',', ';', '\t')) == (register, moved)
}

const cell_pieces = ["a", ",", ";", "\t", "|", "\n", "\""]

test "a sheet is read as it was saved, with any separator, whatever its cells hold" (seed: u64) {
  var rng = random.new(seed), rows = csv.rows(headings, ',')
  for id in 0..=rng.below(3) {
    pieces = List.filled_by(rng.below(60), _ => pick(edit rng, cell_pieces))
    var row: List<Text> = ["{id}", "a{pieces.join("")}a"]
    row.grow_to(columns.size, "")
    rows.push(row)
  }

  (register, problems) = outcome(rows, each(',', ';', '\t', '|'))
  expect problems.is_empty()
  expect register?.people.map(person => person.name) == rows[1..].map(row => row[1])
}

const ditto_problem =
  "a cell that begins here runs over several rows, so its quote may be a ditto mark"

test "two ditto marks are refused, on the line of the first" {
  (header, rows) = each(
    ("{headings}", ["a,Ana,,F,,,Vrelo,,,,", "b,Bosa,,F,,,\",,a,,", "c,Cana,,F,,,\",,,,"]),
    ("{headings}", ["a,Ana,Anka,F,,,,,,,", "b,Bosa,\",F,,,,,a,,", "c,Cana,\",F,,,,,,,"]),
    (
      headings.replace("\n", ",notes\n"),
      ["a,Ana,,F,,,,,,,,book 3", "b,Bosa,,F,,,,,a,,,\"", "c,Cana,,F,,,,,,,,\""],
    ),
  )
  between = each("", "{rows[0].replace("a,Ana", "d,Dana")}\n")
  text = "{header}{rows[0]}\n{rows[1]}\n{between}{rows[2]}\n"
  expect problems(text.replace(",", each(",", ";"))) == ["3: {ditto_problem}"]
}

test "a quote that ends a name is refused, and isn't taken for ditto marks" {
  rows = "a,Ana Ilić,,F,,,,,,,\nb,Bosa \",,F,,,,,a,,\nc,Cana \",,F,,,,,,,\n"
  expect problems(headings + rows) == ["3: an unquoted cell contains a quote"]
}

test "other cells of several lines still open" {
  register = Register.from_csv("""
    id,name,nicknames,sex,born,died,village,father,mother,spouses,godparents,notes
    a,Ana,,F,,,"Gornji
    Brod",,,,,"
    book 3, page 12
    "
    b,Bosa,,F,,,Gornji Brod,,a,,,
    """)
  expect register.villages == ["Gornji Brod"]
  expect register.people.map(person => person.village is not none) == [true, true]
}

test "a cell is taken for ditto marks only with several lines, ten separators and both ends" {
  (nine, ten) = (",".repeat(9), ",".repeat(10))
  (cell, is_refused) = each(
    ("{ten}\n", true),
    ("\r\n{ten}", true),
    ("{ten}\r", true),
    (" \t\na{ten}a\n\u{a0}", true),
    ("{nine}\n", false),
    ("{ten},", false),
    ("a{ten}\n", false),
    ("\n{ten}a", false),
    ("\n{";".repeat(10)}\n", false),
  )
  expect problems("{headings}a,Ana,\"{cell}\",,,,,,,,\n")
    == if is_refused { ["2: {ditto_problem}"] } else { [] }
}

test "a ditto mark's line counts the line breaks earlier in its row" {
  text = "{headings}a,Ana,\"Anka\nNana\",,,,\",,,,\nb,Bosa,,,,,\",,,,\n"
  expect problems(text.replace("\n", each("\n", "\r\n"))) == ["3: {ditto_problem}"]
}

// The headings and five sound rows, some of them empty, among up to two other columns.
fn sound_rows(edit rng: random.Rng) -> List<List<Text>> {
  var rows = csv.rows(headings, ',')
  for id in 0..5 {
    var row: List<Text> = if rng.below(4) == 0 { [] } else { ["{id}", "Ana"] }
    row.grow_to(columns.size, "")
    rows.push(row)
  }

  for _ in 0..rng.below(3) {
    at = rng.below(rows[0].size + 1)
    for edit row in rows { row.insert(at, pick(edit rng, ["", "notes"])) }
  }

  rows
}

// Types two ditto marks into a sound sheet, and returns whether it still opens.
fn check_ditto_marks(edit rng: random.Rng) -> Bool {
  var rows = sound_rows(edit rng)
  (separator, ending) = (pick(edit rng, [",", ";", "\t", "|"]), pick(edit rng, ["\n", "\r\n"]))
  first = rng.below(rows.size - 1)
  second = first + 1 + rng.below(rows.size - first - 1)
  column = rng.below(rows[0].size)
  other_column = if rng.below(4) == 0 { rng.below(rows[0].size) } else { column }
  are_empty = rows[first..=second].all(row => row.all(cell => cell.is_empty()))
  rows[first][column] = "\"{pick(edit rng, ["", " ", "\u{a0}"])}"
  rows[second][other_column] = "{pick(edit rng, ["", " ", "\u{a0}"])}\""

  text = rows.map(row => row.join(separator) + ending).join("")
  _ = Register.from_csv(text) catch refused {
    [problem] = refused.problems else panic("it's reported by itself")
    if other_column == column { expect problem.message.contains("ditto mark") }

    // Marks in two columns can change the headings' width, and then a later row gets the blame.
    if first > 0 or other_column == column { expect problem.line == first + 1 }
    return false
  }

  // Marks in two columns of empty rows can make one cell of white space, which loses nobody.
  expect other_column != column and are_empty
  true
}

test "two ditto marks never join anyone's rows, wherever they're typed" (seed: u64) {
  var rng = random.new(seed)
  for _ in 0..10 { _ = check_ditto_marks(edit rng) }
}

// These are so rare that the drawn seeds may miss them.
test "the drawn ditto marks include some that join only empty rows" {
  var rng = random.new(1), opened = 0
  for _ in 0..5000 {
    if check_ditto_marks(edit rng) { opened += 1 }
  }

  expect opened > 0
}
