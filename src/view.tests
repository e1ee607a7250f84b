import ./browser { Browser, down, end, escape, home }
import ./helpers {
  accepted, family, headings, river, river_csv, river_csv_with, river_row, river_with,
  river_with_parents, with_founders_settled,
}

test "typing narrows the list, and namesakes are told apart by their parents" {
  var browser = Browser.new()
  browser.press("pera")
  expect browser.selection() == "Petar Babić “Pera, Beekeeper” 1959 Vrbak"
  browser.press(down)
  expect browser.shows("Petar Ilić of Vrelo, son of Jovan Ilić and Milica Ilić")
  browser.press("q")
  expect browser.shows("Nobody has that name or nickname.") and not browser.session.has_quit()
}

test "a register with nobody in it can be shown" {
  expect Browser.new(family("")).shows("Nobody has that name")
}

test "Enter opens a family, and Esc goes back to where one was" {
  var browser = Browser.new()
  browser.press("tica\r")
  expect browser.shows("The family of Tijana Kovač")
  expect browser.shows("half-brother Bojan Lazić 1981 Donji Brod")
  browser.press("{down}\r")
  expect browser.shows("The family of Milan Lazić")
  browser.press(escape)
  expect browser.selection() == "father Milan Lazić 1954 Donji Brod"
  browser.press(escape)
  expect browser.shows("Find someone") and browser.shows("tica")
}

test "/ starts a new search, and q quits" {
  var browser = Browser.new()
  browser.press("tica\r/hermit\r")
  expect browser.shows("Mihailo Tomić of Vrbak, whose parents aren't recorded")
  browser.press("q")
  expect browser.session.has_quit()
}

test "Enter does nothing when nobody is found" {
  var browser = Browser.new()
  browser.press("zebedee\r")
  expect browser.app.depth() == 0
}

test "pinning someone lists their relatives, closest first" {
  var browser = Browser.new()
  browser.press("anka\rp")
  expect browser.shows("Pinned: Ana Ilić “Anka”")
  expect browser.shows("62 relatives of Ana Ilić")
  expect browser.selection() == "Marko Ilić 1950 Vrelo father"
  expect browser.shows("Goran Perić “Teacher” 1980 Gornji Brod sister's husband")
}

test "pinning someone relabels people on every screen" {
  var browser = Browser.new()
  browser.press("anka\rp/sanja")
  expect browser.selection() == "Sanja Lazić 1991 Donji Brod second cousin"
  browser.press("\r{down}")
  expect browser.shows("To Ana Ilić: first cousin once removed")
  browser.press("/hermit")
  expect browser.shows("To Ana Ilić: no known tie")
}

test "a blood tie is mentioned beside a closer one" {
  var browser = Browser.new()
  browser.press("tica\rp/ivan")
  expect browser.shows("To Tijana Kovač: husband; also second cousin")
}

test "after a new pin, going back shows no labels from the old one" {
  var browser = Browser.new()
  browser.press("anka\rpp")
  expect browser.shows("relatives of Marko Ilić")
  browser.press(escape)
  expect browser.selection() == "self Ana Ilić “Anka” 1979 daughter"
  browser.press("r")
  expect browser.shows("relatives of Marko Ilić")
}

test "someone with no relatives can be pinned" {
  var browser = Browser.new()
  browser.press("hermit\rp\rp")
  expect browser.shows("0 relatives of Mihailo Tomić")
}

test "v narrows the relatives to a village, and counts them in each" {
  var browser = Browser.new()
  browser.press("anka\rpv")
  expect browser.shows("All villages 62") and browser.shows("Vrelo (home) 10")
  browser.press("{down}{down}\r")
  expect browser.shows("12 relatives of Ana Ilić in Gornji Brod")
  expect browser.selection() == "Jelena Perić “Jeca” 1982 Gornji Brod sister"
  expect not browser.shows("Marko Ilić 1950")
  browser.press("v{down}{escape}")
  expect browser.shows("12 relatives of Ana Ilić in Gornji Brod")
  browser.press("v{home}\r")
  expect browser.shows("62 relatives of Ana Ilić, closest first")
}

test "b leaves out godparents and in-laws, keeps the village, and labels by blood" {
  var browser = Browser.new()
  browser.press("anka\rpv{end}\r")
  expect browser.shows("Dunja Savić 1990 Ušće daughter's godmother")
  browser.press("b")
  expect browser.shows("4 blood relatives of Ana Ilić in Ušće")
  expect not browser.shows("Dunja") and not browser.shows("god")
  browser.press("b")
  expect browser.shows("Dunja")
}

// The daughters were born in one year, and the younger has the earlier row.
const parents_rows = "marko,Marko Ilić,,M,1950,,Vrelo,,,nada,\nnada,Nada Ilić,,F,1957,,Vrelo,,,,"
const jelena_row = "jelena,Jelena Ilić,,F,1979-12-20,,Vrelo,marko,nada,,"
const ana_row = "ana,Ana Ilić,,F,1979-01-15,,Vrelo,marko,nada,,"

test "sisters born in one year are listed eldest first, whichever row comes first" {
  var browser = Browser.with_rows(
    each([parents_rows, jelena_row, ana_row], [parents_rows, ana_row, jelena_row])
  )
  browser.press("marko\r")
  expect browser.listed() == "Marko Nada Ana Jelena"
  browser.press("p")
  expect browser.listed() == "Ana Jelena Nada"
  browser.press("v{down}\r")
  expect browser.shows("in Vrelo") and browser.listed() == "Ana Jelena Nada"
  browser.press("b")
  expect browser.listed() == "Ana Jelena"
}

test "namesakes born in one year are found eldest first, and show just the year" {
  namesake = "ana2,Ana Ilić,,F,1979-01-03,,Vrbak,,,,"
  var browser = Browser.with_rows([parents_rows, jelena_row, ana_row, namesake])
  browser.press("ana")
  expect browser.selection() == "Ana Ilić 1979 Vrbak"
  browser.press(down)
  expect browser.selection() == "Ana Ilić 1979 Vrelo"
}

test "a year alone comes after that year's full dates, and no date comes last" {
  var browser = Browser.with_rows([
    parents_rows,
    "iva,Iva Ilić,,F,,,Vrelo,marko,nada,,",
    "sara,Sara Ilić,,F,1980-01-01,,Vrelo,marko,nada,,",
    "mila,Mila Ilić,,F,1979,,Vrelo,marko,nada,,",
    jelena_row,
    ana_row,
  ])
  browser.press("marko\rp")
  expect browser.listed() == "Ana Jelena Mila Sara Iva Nada"
}

test "twins keep the order of their rows" {
  twin = "vera,Vera Ilić,,F,1979-01-15,,Vrelo,marko,nada,,"
  var browser = Browser.with_rows([parents_rows, jelena_row, ana_row, twin])
  browser.press("marko\rp")
  expect browser.listed() == "Ana Vera Jelena Nada"
}

test "in a family, those born on one day keep the order in which their ties are recorded" {
  var browser = Browser.with_rows([
    parents_rows,
    "iva,Iva Ilić,,F,1979-12-20,,Vrelo,marko,,,",
    jelena_row,
    "{ana_row}sava; rada",
    "rada,Rada Marić,,F,1956-02-11,,Vrbak,,,,",
    "sava,Sava Kovač,,M,1956-02-11,,Vrbak,,,,",
  ])
  browser.press("ana\r")
  expect browser.listed() == "Ana Marko Nada Jelena Iva Sava Rada"
}

test "godparents are listed eldest first, but after a younger sister" {
  var browser = Browser.with_rows([
    parents_rows,
    jelena_row,
    "{ana_row}rada; sava",
    "rada,Rada Marić,,F,1956-11-02,,Vrbak,,,,",
    "sava,Sava Kovač,,M,1956-02-11,,Vrbak,,,,",
  ])
  browser.press("ana\r")
  expect browser.listed() == "Ana Marko Nada Jelena Sava Rada"
  browser.press("p")
  expect browser.listed() == "Marko Nada Jelena Sava Rada"
}

test "Tab opens a label, to show the closest way first and the people behind it" {
  var browser = Browser.new()
  browser.press("anka\rp/tica\t")
  expect browser.shows("What Tijana Kovač is to Ana Ilić")
  expect browser.selection() == "1. first cousin's wife by marriage"
  expect browser.shows("↑ her father Marko Ilić") and browser.shows("→ his sister Olga Kovač")
  expect browser.shows("both are children of Petar Ilić and Zorka Ilić")
  expect browser.shows("↓ her son Ivan Kovač") and browser.shows("= his wife Tijana Kovač")
  browser.press(down)
  expect browser.selection() == "2. second cousin by blood"
  expect browser.shows("→ his sister Desanka Lazić") and not browser.shows("Ivan Kovač")
}

test "going down the ways finds more, and b shows just those by blood" {
  var browser = Browser.new()
  browser.press("anka\rp/tica\t")
  expect browser.shows("the 10 closest ways")
  browser.press("{end}{end}")
  expect browser.shows("the 30 closest ways") and browser.selection().starts_with("20. ")
  browser.press("b")
  expect browser.shows("1 way by blood in all")
    and browser.selection() == "1. second cousin by blood"
}

test "a chain says why siblings are half siblings, or why that isn't known" {
  var browser = Browser.new()
  browser.press("tica\r{down.repeat(3)}\t")
  expect browser.shows("half siblings: their mothers are Biljana Lazić and Slavica Lazić")
  browser.press("/uros\r{down.repeat(2)}\t")
  expect browser.selection() == "1. sister by blood"
  expect browser.shows("full or half siblings: no father is recorded for either")
  browser.press("{escape}{down}\t")
  expect browser.shows("parents of Iva Savić; no marriage is recorded")
}

test "anyone in a chain can be opened" {
  var browser = Browser.new()
  browser.press("anka\rp/tica\t\t{down}{down}\r")
  expect browser.shows("The family of Olga Kovač")
}

test "keys don't act on a person in the chain until one has gone into it" {
  var browser = Browser.new()
  browser.press("anka\rp/tica\tp\r")
  expect browser.shows("What Tijana Kovač is to Ana Ilić")
  expect browser.selection() == "Ana Ilić “Anka” 1979 Vrelo"
  browser.press("\t")
  expect browser.selection() == "1. first cousin's wife by marriage"
}

test "the help fits 80 columns on every screen" {
  var browser = Browser.new()
  for keys in ["anka", "\r", "p", "b", "\t", "\t", "\r", "/"] {
    browser.press(keys)
    expect browser.shows("q quit")
  }
}

test "a godparent has no chain by blood, and a stranger has none at all" {
  var browser = Browser.new()
  browser.press("anka\rp/dunja\tb")
  expect browser.shows("The register records no blood tie between them.")
  browser.press("/hermit\t")
  expect browser.shows("The register records no tie between them.")
}

test "no keys or clicks cause a panic, or leave an earlier pin's relatives" (choices: List<u8>) {
  var browser = Browser.new()
  browser.press("anka\r")
  for choice in choices.first_items(40) {
    events = browser.session.active_events()
    browser.session.send_event(events[choice % events.size])
    browser.draw()
    if browser.app.screen is :relatives(list) {
      expect list.pin.person() == browser.app.pin?.person()
    }
  }
}

test "every screen can be drawn at any size" {
  var browser = Browser.new(size: (each(0, 1, 7, 40, 200), each(0, 1, 5, 60)))
  for keys in ["anka", "\r", "p", "v", "{down}\r", "\t", "{end}\t{end}"] { browser.press(keys) }
  expect browser.app.screen is :ways(_)
}

test "a register can't send commands to the terminal" {
  var browser = Browser.new(family("mum\x1b[2J,f\nkid\x07,,,mum\x1b[2J"))
  for keys in ["kid", "\r", "p", "\t"] {
    browser.press(keys)
    expect browser.shows("kid?") and not browser.frame.text().contains("\x1b")
  }
}

test "until someone is pinned, only a family's labels open, from that person's point of view" {
  var browser = Browser.new()
  browser.press("anka\t")
  expect browser.app.depth() == 0
  browser.app.apply(:open_ways(Id.at(browser.app.register.people, 0)))
  expect browser.app.depth() == 0
  browser.press("\r{down}\t")
  expect browser.shows("What Marko Ilić is to Ana Ilić")
}

test "a village that's written with a no-break space is still the same village" {
  var browser = Browser.with_rows([
    "marko,Marko Ilić,,M,1950,,Gornji Brod,,,,",
    "ana,Ana Ilić,,F,1979,,Gornji Brod,marko,,,",
    "jelena,Jelena Ilić,,F,1982,,Gornji\u{a0}Brod,marko,,,",
  ])
  browser.press("marko\rpv{down}\r")
  expect browser.listed() == "Ana Jelena"
}

// Ivan and Ana are first cousins through Stana alone, and once removed through Jovan and Mara.
const cousins_twice = """
  jovan,Jovan,,M,1870,,,,,,
  mara,Mara,,F,1875,,,,,,
  stana,Stana,,F,1900,,,,,,
  luka,Luka,,M,1901,,,jovan,mara,,
  toma,Toma,,M,1915,,,jovan,mara,,
  petar,Petar,,M,1925,,,,stana,,
  desa,Desa,,F,1928,,,,stana,,
  nada,Nada,,F,1930,,,luka,,,
  ivan,Ivan,,M,1952,,,toma,desa,,
  ana,Ana,,F,1955,,,petar,nada,,
  """

test "a first cousin who is also one once removed is a first cousin first" {
  var browser = Browser.in_either_order(cousins_twice)
  (pinned, cousin) = each(("ivan", "Ana 1955"), ("ana", "Ivan 1952"))
  (key, count) = each(("", "2 ways in all"), ("b", "2 ways by blood in all"))
  browser.press("{pinned}\rp{key}")
  row = browser.table_rows().find_where(text => text.starts_with(cousin)) else panic("not listed")
  browser.press(down.repeat(row))
  expect browser.selection() == "{cousin} first cousin"
  browser.press("\t")
  expect browser.selection() == "1. first cousin by blood" and browser.shows("mother Stana")
  browser.press(down)
  expect browser.selection() == "2. first cousin once removed by blood"
  expect browser.shows(count)
}

test "an aunt comes before an older great-uncle" {
  var browser = Browser.in_either_order(cousins_twice)
  browser.press("ana\rp")
  expect browser.listed() == "Petar Nada Stana Luka Jovan Mara Desa Toma Ivan"
}

test "the tie after \"also\" is the one across fewer generations" {
  var browser = Browser.in_either_order(cousins_twice.replace("toma,desa,,", "toma,desa,ana,"))
  browser.press("ivan\rp/ana")
  expect browser.selection() == "Ana 1955 wife; also first cousin"
}

test "a half first cousin comes before a full one once removed" {
  rows = cousins_twice.replace("1925,,,,", "1925,,,rade,").replace("1928,,,,", "1928,,,sima,")
  var browser = Browser.in_either_order("{rows}\nrade,Rade,,M,1895,,,,,,\nsima,Sima,,M,1898,,,,,,")
  browser.press("ivan\rp/ana\t")
  expect browser.selection() == "1. half first cousin by blood"
  browser.press(down)
  expect browser.selection() == "2. first cousin once removed by blood"
  expect browser.shows("2 ways in all")
}

test "a daughter comes before a brother among the relatives, but not in the family" {
  var browser = Browser.in_either_order(cousins_twice)
  browser.press("luka\r")
  expect browser.listed() == "Luka Jovan Mara Toma Nada"
  browser.press("p")
  expect browser.listed() == "Jovan Mara Nada Toma Ana Ivan Petar Desa Stana"
}

test "a village that's written without its accents is still the same village" {
  var browser = Browser.with_rows([
    "a,Ana,,F,1950,,Ušće,,,,",
    "b,Bosa,,F,1970,,Usce,,a,,",
    "c,Cana,,F,1972,,UŠĆE,,a,,",
    "d,Dana,,F,1974,,Vrelo,,a,,",
  ])
  browser.press("ana\rpv")
  expect browser.shows("All villages 3")
    and browser.shows("Ušće (home) 2")
    and browser.shows("Vrelo 1")
  expect not browser.shows("Usce")
  browser.press("{down}\r")
  expect browser.table_rows() == ["Bosa 1970 Ušće daughter", "Cana 1972 Ušće daughter"]
}

test "while someone is pinned, Tab in another's family opens what a person is to the pin" {
  var browser = Browser.new()
  browser.press("anka\rp/tica\r{down}\t")
  expect browser.shows("What Milan Lazić is to Ana Ilić")
}

test "m checks a couple, and each ground's tie has its chain" {
  var browser = Browser.new()
  browser.press("marko\rp/radmila\rm")
  expect browser.shows("Marko Ilić (1950) and Radmila Marić (1956)") and browser.shows("Barred")
  expect browser.selection() == "Godparenthood daughter's godmother bars"
  expect browser.shows("↓ his daughter Ana Ilić") and browser.shows("+ her godmother Radmila")
  browser.press(home)
  expect browser.selection() == "Blood no impediment" and not browser.shows("The chain")
  browser.press(down)
  expect browser.shows("↑ his") and not browser.shows("Ana Ilić")
  browser.press("\t{end}\r")
  expect browser.shows("The family of Radmila Marić")
}

test "Esc goes back from a check to just where one was" {
  var browser = Browser.new()
  browser.press(
    each(
      "anka\r{down}",
      "anka\r{down}\t",
      "anka\rpbv{down}{down}\r{down}",
      "anka\rp/tica\t{down}",
      "anka\rp/tica\t{down}\t{down}",
      "anka\rp/hermit\t",
      "marko\rp/radmila\tb",
    )
  )
  (before, selection) = (browser.frame.text(), browser.selection())
  browser.press("m")
  expect browser.shows("Before a wedding")
  browser.press("mbv{escape}")
  expect browser.frame.text() == before and browser.selection() == selection
}

test "until someone is pinned, m checks from the person whose family it is" {
  var browser = Browser.new()
  browser.press("anka\r{down}{each("", "\t", "\t\t")}m")
  expect browser.shows("Ana Ilić (1979) and Marko Ilić (1950)")
    and browser.shows("Nobody is pinned")
  expect browser.selection() == "Blood father degree 1, bars"
}

test "m does nothing for a person and themselves, or in the menu of villages" {
  var browser = Browser.new()
  browser.press(each("anka\r", "anka\r\t", "anka\rp/anka\r", "anka\rp/anka\t", "anka\rpv"))
  before = browser.frame.text()
  browser.press("m")
  expect browser.frame.text() == before
}

test "after a new pin, going back shows no check from the old one" {
  var browser = Browser.new()
  browser.press("marko\rp/radmila\rm\t{down}p")
  expect browser.shows("relatives of Ana Ilić")
  browser.press(escape)
  expect browser.shows("The family of Radmila Marić")
}

test "m is offered wherever it works, and the help still takes one line" {
  var browser = Browser.new()
  for (keys, works) in [
    ("anka", false),
    ("\r", true),
    ("p", true),
    ("\r", true),
    ("\t", true),
    ("\t", true),
    ("m", false),
    ("\t", false),
  ] {
    browser.press(keys)
    expect (browser.shows("m checks for a wedding") or browser.shows("m wedding")) == works
    expect browser.frame.text().lines()[22].starts_with("╰") and browser.shows("q quit")
  }
}

test "long names, a long label and many doubts leave the findings in view at 80 by 24" {
  (he, she) = ("Aleksandar{"-Milan".repeat(8)}", "Sasa{"-Vanja".repeat(8)}")
  var rows = "dad,m\nm1,f\nm2,f\n{he},m\nw0,f,dad,m1,{he}\nhalf,m,dad,m2\nson,m,half\n{she},,son\n"
  for at in 1..30 { rows.add("w{at},f,,,{he}\n") }
  var browser = Browser.new(family(rows))
  browser.press("aleksandar\rp/sasa\rm")
  expected: List<Text> = [
    "Needs a dispensation",
    "Blood no impediment",
    "Marriage wife's half-great-nephew or n… degree 4, needs a dispensation",
    "Godparenthood no impediment",
  ]
  expect browser.findings() == expected
  expect browser.panel_rows("Before a wedding")[..2].join("").replace(" ", "") == "{he}and{she}"
  expect browser.shows("62 doubts") and browser.shows("= his wife w0")
  doubts = browser.doubts().join(" ")
  expect doubts.starts_with("{he} has no recorded father or mother. {she} has no recorded mother.")
  for at in 1..30 {
    expect doubts.count("w{at} has no recorded father or mother.") == 1
  }

  for at in 0..30 { expect doubts.count("{he} is married to w{at}.") == 1 }
  browser.press("\t\t{end}")
  expect browser.selection().starts_with("↓ his child Sasa") and browser.findings() == expected
}

test "a check can be drawn at any size" {
  var browser = Browser.new(size: (each(0, 1, 7, 40, 200), each(0, 1, 5, 60)))
  for keys in ["marko\rp", "m", "\t{end}", "\t{end}", "\t{end}"] { browser.press(keys) }
  expect browser.app.screen is :check(_)
}

// Pins one of the river villages' people, and checks another. They're given by their ids.
fn Browser.checking(pinned: Str, other: Str, register: Register = river()) -> Browser {
  var browser = Browser.new(register)
  for (id, key) in [(pinned, "p"), (other, "m")] {
    browser.app.apply(:open_family(Id.at(register.people, river_row(id))))
    browser.draw()
    browser.press(key)
  }

  browser
}

fn findings(
  verdict: Str,
  blood: Str = "no impediment",
  marriage: Str = "no impediment",
  godparenthood: Str = "no impediment",
) -> List<Text> {
  [verdict, "Blood {blood}", "Marriage {marriage}", "Godparenthood {godparenthood}"]
}

const marko_is_married = "Marko Ilić (1950) is married to Nada Ilić (1957)."
const vuk_lacks_parents = "Vuk Radić (1977) has no recorded father or mother."

// The doubts about people of the river villages who have both parents blank.
fn lack_parents(ids: Str) -> List<Text> {
  register = river()
  ids.words().map(id => {
    person = register.people[river_row(id)]
    "{person.name} ({person.years()}) has no recorded father or mother."
  })
}

test "a daughter's godmother is barred, though her label is harmless" {
  var browser = Browser.checking("marko", "rada")
  if each(false, true) {
    browser.press("{escape}\tb")
    expect browser.shows("no blood tie")
    browser.press("m")
  }

  expect browser.findings() == findings(
    "Barred",
    marriage: "first cousin's wife degree 4, needs a dispensation",
    godparenthood: "daughter's godmother bars",
  )
  expect browser.shows("↓ his daughter Ana Ilić")
  expect browser.doubts()
    == lack_parents("jovan milica stevan danica luka ruza ilija bosa")
      + [marko_is_married, "Radmila Marić (1956) is married to Branko Marić (1951)."]
  expect Browser.checking("rada", "marko").findings() == findings(
    "Barred",
    marriage: "husband's first cousin degree 4, needs a dispensation",
    godparenthood: "goddaughter's father bars",
  )
}

test "a first cousin is barred" {
  var browser = Browser.checking("nikola2", "milena")

  // She's both of these, and they're equally close.
  expect ["godfather's daughter", "mother's goddaughter"].any(
    label => browser.findings() == findings(
      "Barred",
      blood: "first cousin degree 4, bars",
      godparenthood: "{label} needs a dispensation",
    )
  )
  expect browser.doubts().is_empty()
}

test "a godson's mother is barred, though she's also a godfather's daughter" {
  expect Browser.checking("bojan", "ana").findings() == findings(
    "Barred",
    blood: "second cousin degree 6, needs a dispensation",
    godparenthood: "godson's mother bars",
  )
}

test "a second cousin once removed needs a dispensation, and a third cousin doesn't" {
  var browser = Browser.checking("filip", "sanja")
  expect browser.findings() == findings(
    "Needs a dispensation",
    blood: "second cousin once removed degree 7, needs a dispensation",
  )
  expect browser.doubts()
    == [vuk_lacks_parents, "Biljana Lazić (1963) has no recorded father or mother."]
  browser = Browser.checking("filip", "iva")
  expect browser.findings() == findings("Can't tell")
  expect browser.doubts() == [
    vuk_lacks_parents,
    "Uroš Savić (1984) has no recorded father.",
    "Biljana Lazić (1963) has no recorded father or mother.",
  ]
}

test "a wife's sister is barred, even after the wife's death" {
  is_widower = each(false, true)
  var browser = Browser.checking(
    "vuk",
    "jelena",
    river_with("ana", "died", if is_widower { "2020" } else { "" }),
  )
  expect browser.findings() == findings("Barred", marriage: "wife's sister degree 2, bars")
  expect browser.doubts().any(doubt => doubt.contains("Ana Ilić")) != is_widower
}

test "a wife's first cousin needs a dispensation" {
  expect Browser.checking("vuk", "milena").findings() == findings(
    "Needs a dispensation",
    marriage: "wife's first cousin degree 4, needs a dispensation",
  )
}

test "a child with her sister is no impediment, and a marriage to her sister is" {
  blood = "second cousin degree 6, needs a dispensation"
  expect Browser.checking("uros", "tijana").findings() == findings("Needs a dispensation", blood)
  expect Browser.checking("uros", "tijana", river_with("uros", "spouses", "sanja")).findings()
    == findings("Barred", blood, "wife's sister degree 2, bars")
}

test "a wife is a doubt until her death is recorded" {
  var browser = Browser.checking("marko", "smilja", with_founders_settled(river_csv))
  expect browser.findings() == findings("Can't tell")
  expect browser.doubts() == [marko_is_married]
  register = with_founders_settled(river_csv_with("nada", [("died", "2020")]))
  browser = Browser.checking("marko", "smilja", register)
  expect browser.findings() == findings("No impediment found")
}

test "one's own wife is no doubt, and a mother isn't a father's wife" {
  var browser = Browser.checking("marko", "nada", with_founders_settled(river_csv))
  expect browser.findings() == findings("No impediment found")
  expect browser.doubts().is_empty()
  expect Browser.checking("nikola2", "nada").findings()
    == findings("Barred", blood: "mother degree 1, bars")
}

test "a direct line bars, though a closer tie by blood only needs a dispensation" {
  var browser = Browser.in_either_order("""
    p,Pavle,,M,,,,,,,
    a,Aleksa,,M,,,,p,,,
    s,Sava,,M,,,,p,,,
    b1,Boža,,M,,,,a,,,
    b2,Cveja,,M,,,,b1,,,
    b3,Dane,,M,,,,b2,,,
    b4,Gaja,,M,,,,b3,,,
    b5,Ilija,,M,,,,b4,,,
    c1,Kosta,,M,,,,s,,,
    c2,Lena,,F,,,,c1,,,
    z,Zora,,F,,,,b5,c2,,
    """)
  browser.press("zora\rp/aleksa\r")
  expect browser.shows("To Zora: great-great-uncle")
  browser.press("m")
  expect browser.findings() == findings("Barred", blood: "4× great-grandfather degree 6, bars")
}

test "a lone doubt that takes two lines is shown whole below a chain" {
  name = "Nada{" Ilić".repeat(12)}"
  register = with_founders_settled(river_csv_with("nada", [("name", name)]))
  browser = Browser.checking("marko", "milena", register)
  expect browser.shows("The chain")
  expect browser.panel_rows("1 doubt").join(" ") == "Marko Ilić (1950) is married to {name} (1957)."
}

fn Browser.checking_hermit(father: Str, mother: Str) -> Browser {
  text = river_csv_with("mihailo", [("father", father), ("mother", mother)])
  Browser.checking("mihailo", "smilja", with_founders_settled(text))
}

test "parents who are marked unknown are no doubt" {
  expect Browser.checking_hermit("", "").findings() == findings("Can't tell")
  var browser = Browser.checking_hermit("?", "?")
  expect browser.findings() == findings("No impediment found")
  expect browser.doubts().is_empty()
}

test "beside an unknown parent, a doubt names just the blank one" {
  (father, mother, blank) = each(("?", "", "mother"), ("", "?", "father"))
  var browser = Browser.checking_hermit(father, mother)
  expect browser.findings() == findings("Can't tell")
  expect browser.doubts() == ["Mihailo Tomić (1948) has no recorded {blank}."]
}

test "a father's unknown parents are no doubt, and the impediment stays" {
  var browser = Browser.checking("filip", "sanja", river_with_parents("vuk", " ? ", " ? "))
  expect browser.findings() == findings(
    "Needs a dispensation",
    blood: "second cousin once removed degree 7, needs a dispensation",
  )
  expect browser.doubts() == ["Biljana Lazić (1963) has no recorded father or mother."]
}

test "with unknown parents, a wife's sister is still barred, and marriages are still doubts" {
  var browser = Browser.checking("vuk", "jelena", river_with_parents("vuk", "?", "?"))
  expect browser.findings() == findings("Barred", marriage: "wife's sister degree 2, bars")
  expect browser.doubts() == [
    "Goran Perić (1980) has no recorded father or mother.",
    "Vuk Radić (1977) is married to Ana Ilić (1979).",
    "Jelena Perić (1982) is married to Goran Perić (1980).",
  ]
}

fn river_with_zlata() -> Register {
  accepted("{river_csv}zlata,Zlata Tomić,,F,1985,,Vrbak,mihailo,?,,\n")
}

test "an unknown mother doesn't hide the father's blanks" {
  var browser = Browser.new(river_with_zlata())
  browser.press("zlata\rp/lazar savic\rm")
  expect browser.shows("Zlata Tomić (1985) and Lazar Savić (1983)")
  expect browser.findings() == findings("Can't tell")
  expect browser.doubts() == ["Mihailo Tomić (1948) has no recorded father or mother."]
}

test "a mother's other child is barred, as a full or half sibling, when a father is unknown" {
  var browser = Browser.checking("uros", "dunja", river_with("uros", "father", "?"))
  expect browser.findings()[..2] == ["Barred", "Blood sister degree 2, bars"]
  reasons = "the father is unknown for Uroš Savić, and no father is recorded for Dunja Savić"
  expect browser.panel_rows("The chain").join(" ").ends_with("full or half siblings: {reasons}")
  expect browser.doubts() == ["Dunja Savić (1990) has no recorded father."]
}

test "an introduction gives the father first, says who is unknown and leaves out a blank" {
  (father, mother, words) = each(
    ("?", "?", "whose parents are unknown"),
    ("?", "", "son of an unknown father"),
    ("", "?", "son of an unknown mother"),
    ("?", "vera", "son of an unknown father and Vera Babić"),
    ("marko", "?", "son of Marko Ilić and an unknown mother"),
    ("marko", "vera", "son of Marko Ilić and Vera Babić"),
    ("marko", "", "son of Marko Ilić"),
    ("", "vera", "son of Vera Babić"),
    ("", "", "whose parents aren't recorded"),
  )
  var browser = Browser.new(river_with_parents("mihailo", father, mother))
  for keys in ["hermit", "\r"] {
    browser.press(keys)
    expect browser.introduction() == "Mihailo Tomić of Vrbak, {words}"
  }
}

test "an unknown parent has no row in a family" {
  var browser = Browser.new(river_with_parents("mihailo", "?", "?"))
  browser.press("hermit\r")
  expect browser.table_rows() == ["self Mihailo Tomić “the Hermit” 1948 Vrbak"]
  browser = Browser.new(river_with_zlata())
  browser.press("zlata\r")
  expect browser.listed() == "Zlata Mihailo"
  expect browser.introduction()
    == "Zlata Tomić of Vrbak, daughter of Mihailo Tomić and an unknown mother"
}

// Takes the `father,mother` and `born,died` cells of Vuk's wife.
fn widower_rows(parents: Str, years: Str = "1957,1990") -> List<Text> {
  [
    "h,Vuk,,M,,,,?,?,w,",
    "w,Ana,,F,{years},,{parents},,",
    "f,Marko,,M,,,,?,?,,",
    "s,Jelena,,F,,,,f,?,,",
  ]
}

fn Browser.checking_vuk_and_jelena(rows: [Text]) -> Browser {
  var browser = Browser.new(accepted(headings + rows.join("\n")))
  browser.press(each("vuk\rp/jelena\rm", "jelena\rp/vuk\rm"))
  browser
}

test "a late wife's blank parent is a doubt, since it may hide her sister" {
  var browser = Browser.checking_vuk_and_jelena(widower_rows(","))
  expect browser.findings() == findings("Can't tell")
  expect browser.doubts() == ["Ana (1957–1990) has no recorded father or mother."]
  browser = Browser.checking_vuk_and_jelena(widower_rows("?,?"))
  expect browser.findings() == findings("No impediment found")
  browser = Browser.checking_vuk_and_jelena(widower_rows("f,"))
  expect browser.findings()[0] == "Barred"
  expect browser.doubts() == ["Ana (1957–1990) has no recorded mother."]
}

test "a grandmother's blank parent is a doubt, and a great-grandmother's isn't" {
  rows: List<Text> = ["h,Vuk,,M,,,,?,m,,", "m,Nada,,F,,,,?,g,,", "s,Jelena,,F,,,,?,?,,"]
  var browser = Browser.checking_vuk_and_jelena(rows + ["g,Vera,,F,,,,,,,"])
  expect browser.findings() == findings("Can't tell")
  expect browser.doubts() == ["Vera has no recorded father or mother."]
  browser = Browser.checking_vuk_and_jelena(rows + ["g,Vera,,F,,,,?,k,,", "k,Kata,,F,,,,,,,"])
  expect browser.findings() == findings("No impediment found")
}

test "each of eight grandparents is a doubt" {
  var browser = Browser.checking("marko", "nada")
  expect browser.findings() == findings("Can't tell")
  expect browser.doubts() == lack_parents("jovan milica stevan danica pavle savka luka jelka")
}

test "a living husband's blank parents are a doubt, which comes before the marriages" {
  var browser = Browser.checking("vuk", "jelena")
  expect browser.findings()[0] == "Barred"
  expect browser.doubts() == [
    vuk_lacks_parents,
    "Goran Perić (1980) has no recorded father or mother.",
    "Vuk Radić (1977) is married to Ana Ilić (1979).",
    "Jelena Perić (1982) is married to Goran Perić (1980).",
  ]
}

test "a death in an unknown year frees the widower, and is shown as ?" {
  (cells, years) = each(("1957,?", "1957–?"), (", ? ", "?–?"))
  var browser = Browser.checking_vuk_and_jelena(widower_rows("?,?", years: cells))
  expect browser.findings() == findings("No impediment found")
  browser.press("/vuk\r")
  expect browser.shows("wife Ana {years}")
  browser = Browser.checking_vuk_and_jelena(widower_rows("?,?", years: "1957,"))
  expect browser.findings() == findings("Can't tell")
  expect browser.doubts() == ["Vuk is married to Ana (1957)."]
}

test "a chain tells a father who is unknown from one who isn't recorded" {
  (his, hers, words) = each(
    ("", "", "no father is recorded for either"),
    ("?", "?", "the father is unknown for both"),
    ("?", "mihailo", "the father is unknown for Uroš Savić"),
    ("", "?", "the father is unknown for Dunja Savić, and no father is recorded for Uroš Savić"),
  )
  text = river_csv_with("dunja", [("father", hers)], river_csv_with("uros", [("father", his)]))
  var browser = Browser.new(accepted(text))
  browser.press("uros\rp/dunja\t")
  expect browser.selection() == "1. sister by blood"
  expect browser.panel_rows("The chain").join(" ").ends_with("full or half siblings: {words}")
}
