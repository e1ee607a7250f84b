import ./browser { Browser, down, end, escape, home }
import ./helpers {
  founders_settled, headings, position_of, river, river_csv, river_csv_with, sketch_csv, zlata_row,
}

// Pins one person and checks another, by the keys that a user would press. They're given by their
// ids in `text`.
fn Browser.checking(pinned: Str, other: Str, text: Str = river_csv) -> Browser {
  var browser = Browser.new(text)
  browser.open_family(position_of(pinned, text))
  browser.press("p/")
  browser.open_family(position_of(other, text))
  browser.press("m")
  browser
}

// From a new search, types a person's name and picks them out from any namesakes.
fn Browser.open_family(edit self, position: Size) {
  @press(@app.register.people[position].name)
  :find(search) = @app.screen else panic("it isn't searching")
  row = search.found.value.find_where(id => Int(id) == position) else panic("they aren't found")
  @press("{down.repeat(row)}\r")
}

fn findings(
  verdict: Str,
  blood: Str = "no impediment",
  marriage: Str = "no impediment",
  godparenthood: Str = "no impediment",
) -> List<Text> {
  [verdict, "Blood {blood}", "Marriage {marriage}", "Godparenthood {godparenthood}"]
}

const marko_is_married = "Marko Ilić (1950) is married to Nada Ilić (1957)."
const vuk_lacks_parents = "Vuk Radić (1977) has no recorded father or mother."

// The doubts about people of the river villages who have both parents blank.
fn lack_parents(ids: Str) -> List<Text> {
  register = river()
  ids.words().map(id => {
    person = register.people[position_of(id)]
    "{person.name} ({person.years()}) has no recorded father or mother."
  })
}

// The river villages, where the hermit's parents are all that could be in doubt for him and Smilja.
fn hermit_csv(father: Str, mother: Str) -> Text {
  changes = [("mihailo", "father", father), ("mihailo", "mother", mother)]
  river_csv_with(founders_settled() + changes)
}

// Takes the `father,mother` and `born,died` cells of Vuk's wife.
fn widower_csv(parents: Str, years: Str = "1957,1990") -> Text {
  headings + """
    vuk,Vuk,,M,,,,?,?,w,
    w,Ana,,F,{years},,{parents},,
    f,Marko,,M,,,,?,?,,
    jelena,Jelena,,F,,,,f,?,,
    """
}

// The keys and the layout

test "m checks a couple, and each ground's tie has its chain" {
  var browser = Browser.new()
  browser.press("marko\rp/radmila\rm")
  expect browser.shows("Marko Ilić (1950) and Radmila Marić (1956)") and browser.shows("Barred")
  expect browser.selection() == "Godparenthood daughter's godmother bars"
  expect browser.shows("↓ his daughter Ana Ilić") and browser.shows("+ her godmother Radmila")
  browser.press(home)
  expect browser.selection() == "Blood no impediment" and not browser.shows("The chain")
  browser.press(down)
  expect browser.shows("↑ his") and not browser.shows("Ana Ilić")
  browser.press("\t{end}\r")
  expect browser.shows("The family of Radmila Marić")
}

test "of two grounds that are as grave, the first is selected, and Enter goes into its chain" {
  text = headings + "a,Ana,,F,,,,?,?,,\nb,Bosa,,F,,,,?,a,,a"
  var browser = Browser.checking("b", "a", text)
  expect browser.findings()
    == findings("Barred", blood: "mother degree 1, bars", godparenthood: "godmother bars")
  expect browser.selection() == "Blood mother degree 1, bars" and browser.shows("↑ her mother Ana")
  browser.press("\r")
  expect browser.session.focused_name() == "chain"
  browser.press("{down}\r")
  expect browser.shows("The family of Ana")
}

test "a verdict is red if it bars, green if it clears, and otherwise yellow" {
  strangers = headings + "h,Vuk,,M,,,,?,?,,\ns,Jelena,,F,,,,?,?,,"
  for (browser, verdict, color) in [
    (Browser.checking("vuk", "jelena"), "Barred", tui.Color.red),
    (Browser.checking("filip", "sanja"), "Needs a dispensation", tui.Color.yellow),
    (Browser.checking("marko", "nada"), "Can't tell", tui.Color.yellow),
    (Browser.checking("h", "s", strangers), "No impediment found", tui.Color.green),
  ] {
    expect browser.color_of(verdict, line: verdict) == color
  }
}

test "Esc goes back from a check to just where one was" {
  var browser = Browser.new()
  browser.press(
    each(
      "anka\r{down}",
      "anka\r{down}\t",
      "anka\rpbv{down}{down}\r{down}",
      "anka\rp/tica\t{down}",
      "anka\rp/tica\t{down}\t{down}",
      "anka\rp/hermit\t",
      "marko\rp/radmila\tb",
    )
  )
  (before, selection) = (browser.frame.text(), browser.selection())
  browser.press("m")
  expect browser.shows("Before a wedding")
  browser.press("mbv{escape}")
  expect browser.frame.text() == before and browser.selection() == selection
}

test "until someone is pinned, m checks from the person whose family it is" {
  var browser = Browser.new()
  browser.press("anka\r{down}{each("", "\t", "\t\t")}m")
  expect browser.shows("Ana Ilić (1979) and Marko Ilić (1950)")
    and browser.shows("Nobody is pinned")
  expect browser.selection() == "Blood father degree 1, bars"
}

test "m does nothing for a person and themselves, or in the menu of villages" {
  var browser = Browser.new()
  browser.press(each("anka\r", "anka\r\t", "anka\rp/anka\r", "anka\rp/anka\t", "anka\rpv"))
  before = browser.frame.text()
  browser.press("m")
  expect browser.frame.text() == before
}

test "after a new pin, going back shows no check from the old one" {
  var browser = Browser.new()
  browser.press("marko\rp/radmila\rm\t{down}p")
  expect browser.shows("relatives of Ana Ilić")
  browser.press(escape)
  expect browser.shows("The family of Radmila Marić")
}

test "m is offered wherever it works, and the help still takes one line" {
  var browser = Browser.new()
  for (keys, works) in [
    ("anka", false),
    ("\r", true),
    ("p", true),
    ("\r", true),
    ("\t", true),
    ("\t", true),
    ("m", false),
    ("\t", false),
  ] {
    browser.press(keys)
    expect (browser.shows("m checks for a wedding") or browser.shows("m wedding")) == works
    expect browser.frame.text().lines()[22].starts_with("╰") and browser.shows("q quit")
  }
}

test "long names, a long label and many doubts leave the findings in view at 80 by 24" {
  (he, she) = ("Aleksandar{"-Milan".repeat(8)}", "Sasa{"-Vanja".repeat(8)}")
  var rows = "dad,m\nm1,f\nm2,f\n{he},m\nw0,f,dad,m1,{he}\nhalf,m,dad,m2\nson,m,half\n{she},,son\n"
  for at in 1..30 { rows.add("w{at},f,,,{he}\n") }
  var browser = Browser.new(sketch_csv(rows))
  browser.press("aleksandar\rp/sasa\rm")
  expected: List<Text> = [
    "Needs a dispensation",
    "Blood no impediment",
    "Marriage wife's half-great-nephew or n… degree 4, needs a dispensation",
    "Godparenthood no impediment",
  ]
  expect browser.findings() == expected
  expect browser.panel_rows("Before a wedding")[..2].join("").replace(" ", "") == "{he}and{she}"
  expect browser.shows("62 doubts") and browser.shows("= his wife w0")
  doubts = browser.doubts().join(" ")
  expect doubts.starts_with("{he} has no recorded father or mother. {she} has no recorded mother.")
  for at in 1..30 {
    expect doubts.count("w{at} has no recorded father or mother.") == 1
  }

  for at in 0..30 { expect doubts.count("{he} is married to w{at}.") == 1 }
  browser.press("\t\t{end}")
  expect browser.selection().starts_with("↓ his child Sasa") and browser.findings() == expected
}

test "a lone doubt that takes two lines is shown whole below a chain" {
  name = "Nada{" Ilić".repeat(12)}"
  text = river_csv_with(founders_settled() + [("nada", "name", name)])
  browser = Browser.checking("marko", "milena", text)
  expect browser.shows("The chain")
  expect browser.panel_rows("1 doubt").join(" ") == "Marko Ilić (1950) is married to {name} (1957)."
}

test "a check can be drawn at any size" {
  var browser = Browser.new(size: (each(0, 1, 7, 40, 200), each(0, 1, 5, 60)))
  for keys in ["marko\rp", "m", "\t{end}", "\t{end}", "\t{end}"] { browser.press(keys) }
  expect browser.app.screen is :check(_)
}

// The impediments

test "a daughter's godmother is barred, though her label is harmless" {
  var browser = Browser.checking("marko", "rada")
  if each(false, true) {
    browser.press("{escape}\tb")
    expect browser.shows("no blood tie")
    browser.press("m")
  }

  expect browser.findings() == findings(
    "Barred",
    marriage: "first cousin's wife degree 4, needs a dispensation",
    godparenthood: "daughter's godmother bars",
  )
  expect browser.shows("↓ his daughter Ana Ilić")
  expect browser.doubts()
    == lack_parents("jovan milica stevan danica luka ruza ilija bosa")
      + [marko_is_married, "Radmila Marić (1956) is married to Branko Marić (1951)."]
  expect Browser.checking("rada", "marko").findings() == findings(
    "Barred",
    marriage: "husband's first cousin degree 4, needs a dispensation",
    godparenthood: "goddaughter's father bars",
  )
}

test "a first cousin is barred" {
  var browser = Browser.checking("nikola2", "milena")

  // She's both of these, and they're equally close.
  expect ["godfather's daughter", "mother's goddaughter"].any(
    label => browser.findings() == findings(
      "Barred",
      blood: "first cousin degree 4, bars",
      godparenthood: "{label} needs a dispensation",
    )
  )
  expect browser.doubts().is_empty()
}

test "a godson's mother is barred, though she's also a godfather's daughter" {
  expect Browser.checking("bojan", "ana").findings() == findings(
    "Barred",
    blood: "second cousin degree 6, needs a dispensation",
    godparenthood: "godson's mother bars",
  )
}

test "a second cousin once removed needs a dispensation, and a third cousin doesn't" {
  var browser = Browser.checking("filip", "sanja")
  expect browser.findings() == findings(
    "Needs a dispensation",
    blood: "second cousin once removed degree 7, needs a dispensation",
  )
  expect browser.doubts()
    == [vuk_lacks_parents, "Biljana Lazić (1963) has no recorded father or mother."]
  browser = Browser.checking("filip", "iva")
  expect browser.findings() == findings("Can't tell")
  expect browser.doubts() == [
    vuk_lacks_parents,
    "Uroš Savić (1984) has no recorded father.",
    "Biljana Lazić (1963) has no recorded father or mother.",
  ]
}

test "a wife's sister is barred, whatever the doubts, in which blanks come before marriages" {
  goran_lacks_parents = "Goran Perić (1980) has no recorded father or mother."
  vuk_is_married = "Vuk Radić (1977) is married to Ana Ilić (1979)."
  jelena_is_married = "Jelena Perić (1982) is married to Goran Perić (1980)."
  cases: List<(Text, List<Text>)> = [
    (river_csv, [vuk_lacks_parents, goran_lacks_parents, vuk_is_married, jelena_is_married]),
    (
      river_csv_with([("ana", "died", "2020")]),
      [vuk_lacks_parents, goran_lacks_parents, jelena_is_married],
    ),
    (
      river_csv_with([("vuk", "father", "?"), ("vuk", "mother", "?")]),
      [goran_lacks_parents, vuk_is_married, jelena_is_married],
    ),
  ]
  (text, doubts) = each(cases)
  var browser = Browser.checking("vuk", "jelena", text)
  expect browser.findings() == findings("Barred", marriage: "wife's sister degree 2, bars")
  expect browser.doubts() == doubts
}

test "a wife's first cousin needs a dispensation" {
  expect Browser.checking("vuk", "milena").findings() == findings(
    "Needs a dispensation",
    marriage: "wife's first cousin degree 4, needs a dispensation",
  )
}

test "a child with her sister is no impediment, and a marriage to her sister is" {
  blood = "second cousin degree 6, needs a dispensation"
  expect Browser.checking("uros", "tijana").findings() == findings("Needs a dispensation", blood)
  married = river_csv_with([("uros", "spouses", "sanja")])
  expect Browser.checking("uros", "tijana", married).findings()
    == findings("Barred", blood, "wife's sister degree 2, bars")
}

test "a direct line bars, though a closer tie by blood only needs a dispensation" {
  var browser = Browser.in_either_order("""
    p,Pavle,,M,,,,,,,
    a,Aleksa,,M,,,,p,,,
    s,Sava,,M,,,,p,,,
    b1,Boža,,M,,,,a,,,
    b2,Cveja,,M,,,,b1,,,
    b3,Dane,,M,,,,b2,,,
    b4,Gaja,,M,,,,b3,,,
    b5,Ilija,,M,,,,b4,,,
    c1,Kosta,,M,,,,s,,,
    c2,Lena,,F,,,,c1,,,
    z,Zora,,F,,,,b5,c2,,
    """)
  browser.press("zora\rp/aleksa\r")
  expect browser.shows("To Zora: great-great-uncle")
  browser.press("m")
  expect browser.findings() == findings("Barred", blood: "4× great-grandfather degree 6, bars")
}

test "a mother's other child is barred, as a full or half sibling, when a father is unknown" {
  var browser = Browser.checking("uros", "dunja", river_csv_with([("uros", "father", "?")]))
  expect browser.findings()[..2] == ["Barred", "Blood sister degree 2, bars"]
  reasons = "the father is unknown for Uroš Savić, and no father is recorded for Dunja Savić"
  expect browser.panel_rows("The chain").join(" ").ends_with("full or half siblings: {reasons}")
  expect browser.doubts() == ["Dunja Savić (1990) has no recorded father."]
}

// The doubts

test "a wife is a doubt until her death is recorded" {
  var browser = Browser.checking("marko", "smilja", river_csv_with(founders_settled()))
  expect browser.findings() == findings("Can't tell")
  expect browser.doubts() == [marko_is_married]
  text = river_csv_with(founders_settled() + [("nada", "died", "2020")])
  browser = Browser.checking("marko", "smilja", text)
  expect browser.findings() == findings("No impediment found")
}

test "one's own wife is no doubt, and a mother isn't a father's wife" {
  var browser = Browser.checking("marko", "nada", river_csv_with(founders_settled()))
  expect browser.findings() == findings("No impediment found")
  expect browser.doubts().is_empty()
  expect Browser.checking("nikola2", "nada").findings()
    == findings("Barred", blood: "mother degree 1, bars")
}

test "a death in an unknown year frees the widower, and is shown as ?" {
  (pinned, other) = each(("vuk", "jelena"), ("jelena", "vuk"))
  (cells, years) = each(("1957,?", "1957–?"), (", ? ", "?–?"))
  var browser = Browser.checking(pinned, other, widower_csv("?,?", years: cells))
  expect browser.findings() == findings("No impediment found")
  browser.press("/vuk\r")
  expect browser.shows("wife Ana {years}")
  browser = Browser.checking(pinned, other, widower_csv("?,?", years: "1957,"))
  expect browser.findings() == findings("Can't tell")
  expect browser.doubts() == ["Vuk is married to Ana (1957)."]
}

test "parents who are marked unknown are no doubt" {
  expect Browser.checking("mihailo", "smilja", hermit_csv("", "")).findings()
    == findings("Can't tell")
  var browser = Browser.checking("mihailo", "smilja", hermit_csv("?", "?"))
  expect browser.findings() == findings("No impediment found")
  expect browser.doubts().is_empty()
}

test "beside an unknown parent, a doubt names just the blank one" {
  (father, mother, blank) = each(("?", "", "mother"), ("", "?", "father"))
  var browser = Browser.checking("mihailo", "smilja", hermit_csv(father, mother))
  expect browser.findings() == findings("Can't tell")
  expect browser.doubts() == ["Mihailo Tomić (1948) has no recorded {blank}."]
}

test "a father's unknown parents are no doubt, and the impediment stays" {
  text = river_csv_with([("vuk", "father", " ? "), ("vuk", "mother", " ? ")])
  var browser = Browser.checking("filip", "sanja", text)
  expect browser.findings() == findings(
    "Needs a dispensation",
    blood: "second cousin once removed degree 7, needs a dispensation",
  )
  expect browser.doubts() == ["Biljana Lazić (1963) has no recorded father or mother."]
}

test "an unknown mother doesn't hide the father's blanks" {
  var browser = Browser.new(river_csv + zlata_row)
  browser.press("zlata\rp/lazar savic\rm")
  expect browser.shows("Zlata Tomić (1985) and Lazar Savić (1983)")
  expect browser.findings() == findings("Can't tell")
  expect browser.doubts() == ["Mihailo Tomić (1948) has no recorded father or mother."]
}

test "a late wife's blank parent is a doubt, since it may hide her sister" {
  (pinned, other) = each(("vuk", "jelena"), ("jelena", "vuk"))
  var browser = Browser.checking(pinned, other, widower_csv(","))
  expect browser.findings() == findings("Can't tell")
  expect browser.doubts() == ["Ana (1957–1990) has no recorded father or mother."]
  browser = Browser.checking(pinned, other, widower_csv("?,?"))
  expect browser.findings() == findings("No impediment found")
  browser = Browser.checking(pinned, other, widower_csv("f,"))
  expect browser.findings()[0] == "Barred"
  expect browser.doubts() == ["Ana (1957–1990) has no recorded mother."]
}

test "a grandmother's blank parent is a doubt, and a great-grandmother's isn't" {
  (pinned, other) = each(("vuk", "jelena"), ("jelena", "vuk"))
  text = headings + "vuk,Vuk,,M,,,,?,m,,\nm,Nada,,F,,,,?,g,,\njelena,Jelena,,F,,,,?,?,,\n"
  var browser = Browser.checking(pinned, other, text + "g,Vera,,F,,,,,,,")
  expect browser.findings() == findings("Can't tell")
  expect browser.doubts() == ["Vera has no recorded father or mother."]
  browser = Browser.checking(pinned, other, text + "g,Vera,,F,,,,?,k,,\nk,Kata,,F,,,,,,,")
  expect browser.findings() == findings("No impediment found")
}

test "each of eight grandparents is a doubt" {
  var browser = Browser.checking("marko", "nada")
  expect browser.findings() == findings("Can't tell")
  expect browser.doubts() == lack_parents("jovan milica stevan danica pavle savka luka jelka")
}
