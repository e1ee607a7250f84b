import ./helpers { headings, names, river_csv, river_csv_with, sketch, sketch_csv }

fn problems(text: Str) -> List<Text> {
  _ = Register.from_csv(text) catch refused {
    return refused.problems.map(problem => "{problem.line}: {problem.message}")
  }

  []
}

test "a row becomes a person" {
  register = Register.from_csv(headings + "a, Ana Ilić ,Anka; Nana,f,1931-04-02,2011,Brod,,,,\n")
  [ana] = register.people else panic("there's one row")
  expect ana.full_name() == "Ana Ilić “Anka, Nana”"
  expect ana.sex == :female and ana.years() == "1931–2011"
  expect register.village_name(Id.at(register.people, 0)) == "Brod"
}

test "the earliest and latest dates that can be written are in order, and before no date" {
  dates = ["0000-01-01", "0000-12-31", "0000", "0001-01-01", "9999-12-31", "9999", ""]
  register = Register.from_csv(headings + dates.map(date => "p{date},P,,,{date},,,,,,\n").join(""))
  keys = register.people.map(person => person.birth_order())
  expect keys.is_sorted() and Set.of(keys).size == dates.size
}

test "a full date of death is shown as its year" {
  register = Register.from_csv(headings + "a,Ana,,,,2011-05-06,,,,,\n")
  expect register.people[0].years() == "?–2011"
}

test "only the id and the name have to be filled in" {
  register = Register.from_csv(headings + "a,Ana,,,,,,,,,\n")
  expect register.people[0].years() == "" and register.people[0].village is none
}

test "a spreadsheet's semicolons, capitals, extra columns and empty rows are accepted" {
  text = "\u{feff}Notes;{headings.replace(",", ";")}x;a;Ana;;;;;;;;;\r\n;;;;;;;;;;;\r\n".replace(
    "name",
    "Name",
  )
  expect Register.from_csv(text).people.map(person => person.name) == ["Ana"]
}

test "a village is the same one whatever its capitals" {
  register = Register.from_csv(headings + "a,A,,,,,Ušće,,,,\nb,B,,,,,Brod,,,,\nc,C,,,,,UŠĆE,,,,\n")
  expect register.villages == ["Ušće", "Brod"]
  expect register.people[2].village == register.people[0].village
}

test "every problem is reported, with its line" {
  expect problems(headings + "a,,,x,,,,,,,\n\na,Bo,,,19500,1950-02-30,,,,,\n,Cy,,,,,,,,,\n") == [
    "2: the name is blank",
    "2: sex has to be M, F or blank, and not \"x\"",
    "4: born has to be like 1950 or 1950-03-27, or blank, and not \"19500\"",
    "4: died has to be like 1950 or 1950-03-27, or blank, or ? alone, and not \"1950-02-30\"",
    "4: the id \"a\" is already someone else's",
    "5: the id is blank",
  ]
}

test "a file that isn't a register is refused" {
  expect problems(headings.replace("nicknames", "nickname")) == ["1: the headings lack nicknames"]
  expect problems(headings + "a,\"Ana,,,,,\n") == ["2: a quote isn't closed"]
  expect problems("").size == 1
}

test "no text makes the reader panic" (text: Text) {
  _ = problems(text)
  _ = problems(headings + text)
}

test "ties are recorded at both ends, and may name a later row" {
  register = sketch("""
    kid,,dad,mum,,aunt; aunt
    dad,,,,mum
    mum,,,,dad
    aunt,f,,,dad
    """)
  [kid, dad, mum, aunt] = register.people else panic("there are four rows")
  expect names(register, kid.parents.named()) == "dad mum"
  expect names(register, dad.children) == "kid" and names(register, mum.children) == "kid"
  expect names(register, dad.spouses) == "mum aunt" and names(register, mum.spouses) == "dad"
  expect names(register, kid.godparents) == "aunt" and names(register, aunt.godchildren) == "kid"
  expect (kid.sex, dad.sex, mum.sex) == (:blank, :male, :female)
}

test "a tie to nobody, or to oneself, is refused" {
  expect problems(sketch_csv("a,,x,a,a,y")) == [
    "2: the father \"x\" isn't anyone's id",
    "2: \"a\" can't be their own mother",
    "2: \"a\" can't be their own spouse",
    "2: the godparent \"y\" isn't anyone's id",
  ]
}

test "nobody is both a father and a mother" {
  expect problems(sketch_csv("a,f\nb,,a"))
    == ["3: the father \"a\" is female elsewhere in the register"]
  expect problems(sketch_csv("a\nb,,a,a"))
    == ["3: the mother \"a\" is male elsewhere in the register"]
}

test "nobody is their own ancestor" {
  expect problems(sketch_csv("d,,a\na,,b\nb,,,c\nc,,a"))
    == ["3: these would be their own ancestors: \"a\", \"b\", \"c\""]
}

test "each circle of ancestors is reported, on its first line" {
  expect problems(sketch_csv("kid,,b\na,,b\nb,,a\nc,,d\nd,,c")) == [
    "3: these would be their own ancestors: \"a\", \"b\"",
    "5: these would be their own ancestors: \"c\", \"d\"",
  ]
}

test "two columns for one fact, or a row with a cell too many or too few, aren't guessed at" {
  expect problems(headings.replace("\n", ",Father\n")) == ["1: two columns have the same name"]
  expect problems(headings + each("a,Ana,,\n", "a,Ana,,,,,,,,,,b\n"))
    == ["2: a row has a different number of cells than the header"]
}

test "a problem's line counts the line breaks inside a cell" {
  expect problems(headings + "a,Ana,\"Anka\nNana\",,,,,,,,\nb,,,,,,,,,,\n")
    == ["4: the name is blank"]
}

test "an id with a comma names one person" {
  register = Register.from_csv(
    headings + """
      1,Jovan,,M,,,,,,,
      234,Mara,,F,,,,,,,
      "1,234",Stana,,F,,,,,,,
      "1,235",Petar,,M,,,,,,"1,234",
      "1,236",Iva,,F,,,,,,,"1,234; 1,235"
      """
  )
  expect names(register, register.people[3].spouses) == "Stana"
  expect names(register, register.people[4].godparents) == "Stana Petar"
}

test "other columns are ignored, even two with one heading" {
  text = headings.replace("\n", ",Source,Source\n") + "a,Ana,,,,,,,,,,baptisms,marriages\n"
  expect problems(text).is_empty()
}

test "a row that has something only in another column is an empty row" {
  text = "No.,{headings}1,a,Ana,,,,,,,,,\n2,,,,,,,,,,,\n"
  expect problems(text).is_empty()
}

test "the headings may come after empty rows, and a mistake in them has their line" {
  expect problems(",,,,,,,,,,\n{headings}a,Ana,,,,,,,,,\n").is_empty()
  expect problems("\n\n" + headings.replace("nicknames", "nickname"))
    == ["3: the headings lack nicknames"]
}

test "dates that disagree, and a marriage between close kin, aren't refused" {
  text = headings + "a,Ana,,F,1900,1890,,b,,b,\nb,Bojan,,M,1950,,,,,,\n"
  expect problems(text).is_empty()
}

test "a row called \"unknown\" is a person like any other" {
  register = sketch("unknown\nana,,unknown\nbojan,,unknown")
  expect names(register, register.people[0].children) == "ana bojan"
}

test "a cell of several lines, with semicolons or tabs in them, doesn't change the separator" {
  text = headings
    + each("a,Ana,\"Anka;Nana\nAnica;Ane\nAja;Ana\",,,,,,,,\n", "a,\"\tđ\n\t\n\ta\",,,,,,,,,\n")
  expect problems(text).is_empty()
}

test "a row whose id is ? is refused" {
  expect problems("{river_csv}{each("?", " ? ")},Nepoznat,,M,,,,,,,\n")
    == ["66: the id can't be \"?\", which stands for an unknown parent"]
}

test "? is no spouse or godparent, and ?? is an id" {
  expect problems(river_csv_with([("vuk", "spouses", each("?", "ana; ?"))]))
    == ["44: the spouse \"?\" isn't anyone's id"]
  expect problems(river_csv_with([("vuk", "godparents", "?")]))
    == ["44: the godparent \"?\" isn't anyone's id"]
  expect problems(river_csv_with([("vuk", "father", "??")]))
    == ["44: the father \"??\" isn't anyone's id"]

  register = sketch("??\nana?\nkid,,??,ana?")
  expect names(register, register.people[2].parents.named()) == "?? ana?"
}

test "? alone records a parent as unknown, whatever spaces are around it" {
  mark = each("?", " ? ", "\u{a0}?\t")
  expect sketch("a,,{mark}\nb,,,{mark}\nc,,{mark},{mark}").people.map(person => person.parents) == [
    Parents { father: :unknown },
    Parents { mother: :unknown },
    Parents { father: :unknown, mother: :unknown },
  ]
}

test "a refused row whose id is ? doesn't become anyone's spouse" {
  expect problems(sketch_csv("?\na,,?,?,?")) == [
    "2: the id can't be \"?\", which stands for an unknown parent",
    "3: the spouse \"?\" isn't anyone's id",
  ]
}

const ditto_problem =
  "a cell that begins here runs over several rows, so its quote may be a ditto mark"

test "two ditto marks are refused, on the line of the first" {
  (header, rows) = each(
    ("{headings}", ["a,Ana,,F,,,Vrelo,,,,", "b,Bosa,,F,,,\",,a,,", "c,Cana,,F,,,\",,,,"]),
    ("{headings}", ["a,Ana,Anka,F,,,,,,,", "b,Bosa,\",F,,,,,a,,", "c,Cana,\",F,,,,,,,"]),
    (
      headings.replace("\n", ",notes\n"),
      ["a,Ana,,F,,,,,,,,book 3", "b,Bosa,,F,,,,,a,,,\"", "c,Cana,,F,,,,,,,,\""],
    ),
  )
  between = each("", "{rows[0].replace("a,Ana", "d,Dana")}\n")
  text = "{header}{rows[0]}\n{rows[1]}\n{between}{rows[2]}\n"
  expect problems(text.replace(",", each(",", ";"))) == ["3: {ditto_problem}"]
}

test "a quote that ends a name is refused, and isn't taken for ditto marks" {
  rows = "a,Ana Ilić,,F,,,,,,,\nb,Bosa \",,F,,,,,a,,\nc,Cana \",,F,,,,,,,\n"
  expect problems(headings + rows) == ["3: an unquoted cell contains a quote"]
}

test "other cells of several lines still open" {
  register = Register.from_csv("""
    id,name,nicknames,sex,born,died,village,father,mother,spouses,godparents,notes
    a,Ana,,F,,,"Gornji
    Brod",,,,,"
    book 3, page 12
    "
    b,Bosa,,F,,,Gornji Brod,,a,,,
    """)
  expect register.villages == ["Gornji Brod"]
  expect register.people.map(person => person.village is not none) == [true, true]
}

test "a cell is taken for ditto marks only with several lines, ten separators and both ends" {
  (nine, ten) = (",".repeat(9), ",".repeat(10))
  (cell, is_refused) = each(
    ("{ten}\n", true),
    ("\r\n{ten}", true),
    ("{ten}\r", true),
    (" \t\na{ten}a\n\u{a0}", true),
    ("{nine}\n", false),
    ("{ten},", false),
    ("a{ten}\n", false),
    ("\n{ten}a", false),
    ("\n{";".repeat(10)}\n", false),
  )
  expect problems("{headings}a,Ana,\"{cell}\",,,,,,,,\n")
    == if is_refused { ["2: {ditto_problem}"] } else { [] }
}

test "a ditto mark's line counts the line breaks earlier in its row" {
  text = "{headings}a,Ana,\"Anka\nNana\",,,,\",,,,\nb,Bosa,,,,,\",,,,\n"
  expect problems(text.replace("\n", each("\n", "\r\n"))) == ["3: {ditto_problem}"]
}

test "?? is no death, and ? is no birth" {
  (years, problem) = each(
    ("1957,??", "died has to be like 1950 or 1950-03-27, or blank, or ? alone, and not \"??\""),
    ("?,1990", "born has to be like 1950 or 1950-03-27, or blank, and not \"?\""),
  )
  expect problems("{headings}h,Vuk,,M,,,,?,?,w,\nw,Ana,,F,{years},,?,?,,\n") == ["3: {problem}"]
}
