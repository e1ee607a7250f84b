// Draws small sheets, some with mistakes, and checks what's refused and what's read against a
// model.
import random
import ./helpers { headings, pick }
import ./register { Id, Register, Sex }

const keys = ["a", "b", "c", "d", "e", "f"]
const good_dates = ["", "1950", "1950-03-27", "2000-02-29"]
const bad_dates = ["195", "19500", "1950-13-01", "1900-02-29", "27.3.1950", "-195", "??", "195?"]

// A ? records a death, but says nothing of a birth.
const marks = ["?", " ? "]

pub data Entry {
  id: Text,
  name: Text,
  sex: Text,
  born: Text,
  died: Text,
  father: Text,
  mother: Text,
  spouses: List<Text>,
  godparents: List<Text>,
}

// Each kind of mistake, with some words of its message.
table Mistake    | words: Str {
  blank_id       | "the id is blank"
  reserved_id    | "stands for an unknown parent"
  repeated_id    | "already someone else's"
  blank_name     | "the name is blank"
  unreadable_sex | "sex has to be"
  bad_date       | "has to be like 1950"
  nobodys_id     | "isn't anyone's id"
  own_relative   | "can't be their own"
  wrong_sex      | "elsewhere in the register"
  own_ancestor   | "their own ancestors"
}

// Mistakes are rare enough that many sheets have none, or only one.
fn drawn_cell(edit rng: random.Rng, usual: [Str], odd: [Str], one_in: Size = 80) -> Text {
  if rng.below(one_in) == 0 { pick(edit rng, odd) } else { pick(edit rng, usual) }
}

// The last key is seldom named by anyone, so that its id can be the only mistake. That id is odd
// more often than other cells, so that each kind of bad id is met by itself.
pub fn drawn_sheet(edit rng: random.Rng) -> List<Entry> {
  bad_births: List<Str> = bad_dates[..] + marks[..]
  good_deaths: List<Str> = good_dates[..] + marks[..]
  var sheet = List<Entry>()
  for at, key in keys {
    var others: List<Str> = keys[..5].filter(other => other != key)
    var men = List<Str>()
    var women = List<Str>()
    for other_at, other in keys {
      if other_at == at or (other_at > at and rng.below(4) > 0) { continue }
      if other_at % 2 == 0 { men.push(other) } else { women.push(other) }
    }

    men.push(if rng.below(2) == 0 { "" } else { "?" })
    women.push(if rng.below(2) == 0 { "" } else { "?" })
    odd: List<Str> = [key, "z", "a", "b", "?", "??"]
    sexes = if at % 2 == 0 { ["", "M", "male"] } else { ["", "f", "Female"] }
    sheet.push(Entry {
      id: drawn_cell(edit rng, [key], ["", "a", "f", "?"], if at == 5 { 10 } else { 80 }),
      name: drawn_cell(edit rng, ["Ana"], [""]),
      sex: drawn_cell(edit rng, sexes, ["x", "M", "f"]),
      born: drawn_cell(edit rng, good_dates, bad_births),
      died: drawn_cell(edit rng, good_deaths, bad_dates),
      father: drawn_cell(edit rng, men, odd),
      mother: drawn_cell(edit rng, women, odd),
      spouses: List.filled_by(rng.below(3), _ => drawn_cell(edit rng, others, odd)),
      godparents: List.filled_by(rng.below(3), _ => drawn_cell(edit rng, others, odd)),
    })
  }

  rng.shuffle(edit sheet)
  sheet
}

pub fn as_csv(sheet: [Entry]) -> Text {
  var text: Text = headings
  for entry in sheet {
    text.add("{entry.id},{entry.name},,{entry.sex},{entry.born},{entry.died},,")
    text.add("{entry.father},{entry.mother},")
    text.add("{entry.spouses.join(";")},{entry.godparents.join(";")}\n")
  }

  text
}

fn row_of(sheet: [Entry], key: Str) -> Int? {
  if key is "" | "?" { none } else { sheet.find_where(entry => entry.id == key) }
}

// The sex in the person's own row, or else the one that the first row to name them implies.
fn sex_of(sheet: [Entry], at: Int) -> Sex {
  if sheet[at].sex is "M" | "male" { return :male }
  if sheet[at].sex is "f" | "Female" { return :female }
  for child, entry in sheet {
    if child != at and row_of(sheet, entry.father) == at { return :male }
    if child != at and row_of(sheet, entry.mother) == at { return :female }
  }

  :blank
}

// Follows only the parents that aren't mistakes themselves.
fn ancestors(sheet: [Entry], at: Int) -> Set<Int> {
  var found = Set<Int>(), waiting: List<Int> = [at]
  while waiting.pop() is some(child) {
    for (key, sex) in [(sheet[child].father, Sex.male), (sheet[child].mother, Sex.female)] {
      parent = row_of(sheet, key) else continue
      if parent == child or sex_of(sheet, parent) != sex or found.has(parent) { continue }
      found.add(parent)
      waiting.push(parent)
    }
  }

  found
}

fn mistakes_in(sheet: [Entry], at: Int) -> List<Mistake> {
  entry = sheet[at]
  var found = List<Mistake>()
  if entry.id.is_empty() { found.push(:blank_id) }
  if entry.id == "?" { found.push(:reserved_id) }
  if row_of(sheet, entry.id) is some(first) and first < at { found.push(:repeated_id) }
  if entry.name.is_empty() { found.push(:blank_name) }
  if entry.sex == "x" { found.push(:unreadable_sex) }
  for date in [entry.born, entry.died] {
    if bad_dates.has(date) { found.push(:bad_date) }
  }

  if marks.has(entry.born) { found.push(:bad_date) }

  var named = Set.of(entry.spouses).keys() + Set.of(entry.godparents).keys()
  for (key, sex) in [(entry.father, Sex.male), (entry.mother, Sex.female)] {
    if key is not "" | "?" { named.push(key) }
    if row_of(sheet, key) is some(parent) and parent != at and sex_of(sheet, parent) != sex {
      found.push(:wrong_sex)
    }
  }

  for key in named {
    if row_of(sheet, key) is none { found.push(:nobodys_id) }
    if row_of(sheet, key) == at { found.push(:own_relative) }
  }

  // People who are each other's ancestors are one mistake, on the first of their rows.
  circle = ancestors(sheet, at).keys().filter(other => ancestors(sheet, other).has(at))
  if circle.min() == at { found.push(:own_ancestor) }
  found
}

fn years_of(entry: Entry) -> Text {
  (born, died) = (entry.born.first_bytes(4), entry.died.trim().first_bytes(4))
  if died.is_empty() { born } else { "{if born.is_empty() { "?" } else { born }}–{died}" }
}

// Nothing is added to what the cells say, and nothing is lost.
fn expect_as_written(register: Register, sheet: [Entry]) {
  expect register.people.size == sheet.size
  for at, person in register.people {
    entry = sheet[at]
    expect person.sex == sex_of(sheet, at)
    expect (person.died is none) == entry.died.is_empty()
    expect person.years() == years_of(entry)
    expect person.parents.father.id().map(id => Int(id)) == row_of(sheet, entry.father)
    expect person.parents.mother.id().map(id => Int(id)) == row_of(sheet, entry.mother)
    expect (person.parents.father == :unknown) == (entry.father == "?")
    expect (person.parents.mother == :unknown) == (entry.mother == "?")
    for other: Id, _ in register.people {
      theirs = sheet[Int(other)]
      expect person.godparents.has(other) == entry.godparents.has(theirs.id)
      expect person.spouses.has(other)
        == (entry.spouses.has(theirs.id) or theirs.spouses.has(entry.id))
    }
  }
}

// Returns the kinds of mistake that the sheet has.
fn check_sheet(sheet: [Entry]) -> Set<Mistake> {
  var expected = List<(Int, Mistake)>()
  for at in 0..sheet.size {
    expected.append(mistakes_in(sheet, at).map(kind => (at + 2, kind)))
  }

  register = Register.from_csv(as_csv(sheet)) catch refused {
    reported = refused.problems.map(problem => {
      kind = Mistake.all.first_where(each => problem.message.contains(each.words))
      (problem.line, kind else panic("it's a new kind: {problem.message}"))
    })

    expect reported.map(((line, _)) => line).is_sorted() and not expected.is_empty()
    expect reported.sorted_by(((line, kind)) => (line, Int(kind)))
      == expected.sorted_by(((line, kind)) => (line, Int(kind)))
    return Set.of(expected.map(((_, kind)) => kind))
  }

  expect expected.is_empty()
  expect_as_written(register, sheet)
  Set()
}

test "a sheet is refused for just its mistakes, on their lines, or else read as written" (
  seed: u64,
) {
  var rng = random.new(seed)
  for _ in 0..5 { _ = check_sheet(drawn_sheet(edit rng)) }
}

test "the drawn sheets include good ones, and each kind of mistake by itself" {
  var rng = random.new(1), met_alone = Set<Mistake>(), accepted = 0
  for _ in 0..5000 {
    kinds = check_sheet(drawn_sheet(edit rng))
    if kinds.size == 0 { accepted += 1 }
    if kinds.size == 1 { met_alone.add_all(kinds) }
  }

  expect accepted >= 1000 and met_alone == Set.of(Mistake.all)
}
