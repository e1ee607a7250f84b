// How rows become people, or are refused. src/reading_model.tests tries the same on drawn sheets.
import random
import ./helpers { headings, names, pick, problems, river_csv, river_csv_with, sketch, sketch_csv }

test "a row becomes a person" {
  register = Register.from_csv(headings + "a, Ana Ilić ,Anka; Nana,f,1931-04-02,2011,Brod,,,,\n")
  [ana] = register.people else panic("there's one row")
  expect ana.full_name() == "Ana Ilić “Anka, Nana”"
  expect ana.sex == :female and ana.years() == "1931–2011"
  expect register.village_name(Id.at(register.people, 0)) == "Brod"
}

test "only the id and the name have to be filled in" {
  register = Register.from_csv(headings + "a,Ana,,,,,,,,,\n")
  expect register.people[0].years() == "" and register.people[0].village is none
}

test "a village is the same one whatever its capitals" {
  register = Register.from_csv(headings + "a,A,,,,,Ušće,,,,\nb,B,,,,,Brod,,,,\nc,C,,,,,UŠĆE,,,,\n")
  expect register.villages == ["Ušće", "Brod"]
  expect register.people[2].village == register.people[0].village
}

test "every problem is reported, with its line" {
  expect problems(headings + "a,,,x,,,,,,,\n\na,Bo,,,19500,1950-02-30,,,,,\n,Cy,,,,,,,,,\n") == [
    "2: the name is blank",
    "2: sex has to be M, F or blank, and not \"x\"",
    "4: born has to be like 1950 or 1950-03-27, or blank, and not \"19500\"",
    "4: died has to be like 1950 or 1950-03-27, or blank, or ? alone, and not \"1950-02-30\"",
    "4: the id \"a\" is already someone else's",
    "5: the id is blank",
  ]
}

test "no text makes the reader panic" (text: Text) {
  _ = problems(text)
  _ = problems(headings + text)
}

test "ties are recorded at both ends, and may name a later row" {
  register = sketch("""
    kid,,dad,mum,,aunt; aunt
    dad,,,,mum
    mum,,,,dad
    aunt,f,,,dad
    """)
  [kid, dad, mum, aunt] = register.people else panic("there are four rows")
  expect names(register, kid.parents.named()) == "dad mum"
  expect names(register, dad.children) == "kid" and names(register, mum.children) == "kid"
  expect names(register, dad.spouses) == "mum aunt" and names(register, mum.spouses) == "dad"
  expect names(register, kid.godparents) == "aunt" and names(register, aunt.godchildren) == "kid"
  expect (kid.sex, dad.sex, mum.sex) == (:blank, :male, :female)
}

test "a tie to nobody, or to oneself, is refused" {
  expect problems(sketch_csv("a,,x,a,a,y")) == [
    "2: the father \"x\" isn't anyone's id",
    "2: \"a\" can't be their own mother",
    "2: \"a\" can't be their own spouse",
    "2: the godparent \"y\" isn't anyone's id",
  ]
}

test "nobody is both a father and a mother" {
  expect problems(sketch_csv("a,f\nb,,a"))
    == ["3: the father \"a\" is female elsewhere in the register"]
  expect problems(sketch_csv("a\nb,,a,a"))
    == ["3: the mother \"a\" is male elsewhere in the register"]
}

test "nobody is their own ancestor" {
  expect problems(sketch_csv("d,,a\na,,b\nb,,,c\nc,,a"))
    == ["3: these would be their own ancestors: \"a\", \"b\", \"c\""]
}

test "each circle of ancestors is reported, on its first line" {
  expect problems(sketch_csv("kid,,b\na,,b\nb,,a\nc,,d\nd,,c")) == [
    "3: these would be their own ancestors: \"a\", \"b\"",
    "5: these would be their own ancestors: \"c\", \"d\"",
  ]
}

test "an id with a comma names one person" {
  register = Register.from_csv(
    headings + """
      1,Jovan,,M,,,,,,,
      234,Mara,,F,,,,,,,
      "1,234",Stana,,F,,,,,,,
      "1,235",Petar,,M,,,,,,"1,234",
      "1,236",Iva,,F,,,,,,,"1,234; 1,235"
      """
  )
  expect names(register, register.people[3].spouses) == "Stana"
  expect names(register, register.people[4].godparents) == "Stana Petar"
}

test "dates that disagree, and a marriage between close kin, aren't refused" {
  text = headings + "a,Ana,,F,1900,1890,,b,,b,\nb,Bojan,,M,1950,,,,,,\n"
  expect problems(text).is_empty()
}

test "a row called \"unknown\" is a person like any other" {
  register = sketch("unknown\nana,,unknown\nbojan,,unknown")
  expect names(register, register.people[0].children) == "ana bojan"
}

test "a row whose id is ? is refused" {
  expect problems("{river_csv}{each("?", " ? ")},Nepoznat,,M,,,,,,,\n")
    == ["66: the id can't be \"?\", which stands for an unknown parent"]
}

test "? is no spouse or godparent, and ?? is an id" {
  expect problems(river_csv_with([("vuk", "spouses", each("?", "ana; ?"))]))
    == ["44: the spouse \"?\" isn't anyone's id"]
  expect problems(river_csv_with([("vuk", "godparents", "?")]))
    == ["44: the godparent \"?\" isn't anyone's id"]
  expect problems(river_csv_with([("vuk", "father", "??")]))
    == ["44: the father \"??\" isn't anyone's id"]

  register = sketch("??\nana?\nkid,,??,ana?")
  expect names(register, register.people[2].parents.named()) == "?? ana?"
}

test "? alone records a parent as unknown, whatever spaces are around it" {
  mark = each("?", " ? ", "\u{a0}?\t")
  expect sketch("a,,{mark}\nb,,,{mark}\nc,,{mark},{mark}").people.map(person => person.parents) == [
    Parents { father: :unknown },
    Parents { mother: :unknown },
    Parents { father: :unknown, mother: :unknown },
  ]
}

test "a refused row whose id is ? doesn't become anyone's spouse" {
  expect problems(sketch_csv("?\na,,?,?,?")) == [
    "2: the id can't be \"?\", which stands for an unknown parent",
    "3: the spouse \"?\" isn't anyone's id",
  ]
}

test "?? is no death, and ? is no birth" {
  (years, problem) = each(
    ("1957,??", "died has to be like 1950 or 1950-03-27, or blank, or ? alone, and not \"??\""),
    ("?,1990", "born has to be like 1950 or 1950-03-27, or blank, and not \"?\""),
  )
  expect problems("{headings}h,Vuk,,M,,,,?,?,w,\nw,Ana,,F,{years},,?,?,,\n") == ["3: {problem}"]
}

// No two of these are one village, since đ counts only as d.
const village_names = [
  "", "Ušće", "Brod", "Gornji Brod", "Donji Brod", "Đurđevo", "Djurdjevo", "Čačić Žabar", "Kővágó",
  "Łąka",
]

// The letters in each differ only by their accents.
const accented = ["aáą", "cčć", "dđ", "DĐ", "CČĆ", "LŁ", "oóő", "sš", "ZŽ"]
const spaces = [" ", "  ", "\u{a0}", "\u{202f}", "\t", "\n", " \u{200b} "]
const invisibles = ["\u{ad}", "\u{200b}", "\u{200e}", "\u{feff}"]

// Each letter may lose its accent, or get another.
fn reaccented(edit rng: random.Rng, name: Str) -> Text {
  var text = ""
  for letter in name.chars {
    choices =
      (accented.first_where(letters => letters.contains("{letter}")) else "{letter}").char_list()
    text.push_char(choices[rng.below(choices.size)])
  }

  text
}

// The same name to anyone who reads it, as it might be typed or pasted.
fn respelled(edit rng: random.Rng, name: Str) -> Text {
  var text = ""
  for letter in " {if rng.below(2) == 0 { "{name}" } else { unicode.nfd(name) }} ".chars {
    if rng.below(8) == 0 { text.add(pick(edit rng, invisibles)) }
    text.add(if letter == ' ' { pick(edit rng, spaces) } else { "{letter}" })
  }

  if rng.below(2) == 0 { text } else { unicode.upper(text) }
}

test "two people share a village just when its name reads the same, apart from accents" (
  seed: u64,
) {
  var rng = random.new(seed), text: Text = headings
  homes = List.filled_by(8, _ => pick(edit rng, village_names))
  var cells = List<Text>()
  for id, home in homes {
    name = if rng.below(2) == 0 { home } else { reaccented(edit rng, home) }
    cells.push(respelled(edit rng, name))
    text.add("{id},Ana,,,,,\"{cells[id]}\",,,,\n")
  }

  register = Register.from_csv(text)
  people = register.people
  for at, person in people {
    expect (person.village is none) == homes[at].is_empty()
    first = homes.find(homes[at]) else panic("it's one of them")
    expect register.village_name(Id.at(register.people, at)) == spelling.as_seen(cells[first])
    for other_at, other in people {
      expect (person.village == other.village) == (homes[at] == homes[other_at])
    }
  }
}

// Two ids and one of these make a third id, which mustn't be taken for the two.
const joints = [",", ", ", ";", "; ", " ", ".", "/", "-", "+", "|", " & ", " and "]

test "a cell never ties anyone but the person whose id it holds" {
  joint = each(joints)
  column = each("father", "mother", "spouses", "godparents")
  is_an_id = each(true, false)
  var text = headings + "1,A,,,,,,,,,\n2,B,,,,,,,,,\n"
  cells = headings.trim().split(',').map(name => {
    if name == column { "\"1{joint}2\"" } else if name is "id" | "name" { "me" } else { "" }
  })

  text.add("{cells.join(",")}\n")
  if is_an_id { text.add("\"1{joint}2\",Meant,,,,,,,,,\n") }

  register = Register.from_csv(text) catch refused {
    // An id that could be taken for a list is a mistake, and so is naming nobody.
    expect refused.problems.map(problem => problem.line) == if is_an_id { [5] } else { [4] }
    expect joint.contains(";") or not is_an_id
    return
  }

  me = register.people[2]
  is_list = joint.contains(";") and column is "spouses" | "godparents"
  expect is_an_id != is_list
  expect names(register, me.parents.named() + me.spouses + me.godparents)
    == if is_an_id { "Meant" } else { "A B" }
}
