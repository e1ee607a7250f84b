import ./browser { Browser, down, end, escape, home }
import ./helpers { accepted, family, river_csv_with, river_with_parents, river_with_zlata }

test "typing narrows the list, and namesakes are told apart by their parents" {
  var browser = Browser.new()
  browser.press("pera")
  expect browser.selection() == "Petar Babić “Pera, Beekeeper” 1959 Vrbak"
  browser.press(down)
  expect browser.shows("Petar Ilić of Vrelo, son of Jovan Ilić and Milica Ilić")
  browser.press("q")
  expect browser.shows("Nobody has that name or nickname.") and not browser.session.has_quit()
}

test "a register with nobody in it can be shown" {
  expect Browser.new(family("")).shows("Nobody has that name")
}

test "Enter opens a family, and Esc goes back to where one was" {
  var browser = Browser.new()
  browser.press("tica\r")
  expect browser.shows("The family of Tijana Kovač")
  expect browser.shows("half-brother Bojan Lazić 1981 Donji Brod")
  browser.press("{down}\r")
  expect browser.shows("The family of Milan Lazić")
  browser.press(escape)
  expect browser.selection() == "father Milan Lazić 1954 Donji Brod"
  browser.press(escape)
  expect browser.shows("Find someone") and browser.shows("tica")
}

test "/ starts a new search, and q quits" {
  var browser = Browser.new()
  browser.press("tica\r/hermit\r")
  expect browser.shows("Mihailo Tomić of Vrbak, whose parents aren't recorded")
  browser.press("q")
  expect browser.session.has_quit()
}

test "Enter does nothing when nobody is found" {
  var browser = Browser.new()
  browser.press("zebedee\r")
  expect browser.app.depth() == 0
}

test "pinning someone lists their relatives, closest first" {
  var browser = Browser.new()
  browser.press("anka\rp")
  expect browser.shows("Pinned: Ana Ilić “Anka”")
  expect browser.shows("62 relatives of Ana Ilić")
  expect browser.selection() == "Marko Ilić 1950 Vrelo father"
  expect browser.shows("Goran Perić “Teacher” 1980 Gornji Brod sister's husband")
}

test "pinning someone relabels people on every screen" {
  var browser = Browser.new()
  browser.press("anka\rp/sanja")
  expect browser.selection() == "Sanja Lazić 1991 Donji Brod second cousin"
  browser.press("\r{down}")
  expect browser.shows("To Ana Ilić: first cousin once removed")
  browser.press("/hermit")
  expect browser.shows("To Ana Ilić: no known tie")
}

test "a blood tie is mentioned beside a closer one" {
  var browser = Browser.new()
  browser.press("tica\rp/ivan")
  expect browser.shows("To Tijana Kovač: husband; also second cousin")
}

test "after a new pin, going back shows no labels from the old one" {
  var browser = Browser.new()
  browser.press("anka\rpp")
  expect browser.shows("relatives of Marko Ilić")
  browser.press(escape)
  expect browser.selection() == "self Ana Ilić “Anka” 1979 daughter"
  browser.press("r")
  expect browser.shows("relatives of Marko Ilić")
}

test "someone with no relatives can be pinned" {
  var browser = Browser.new()
  browser.press("hermit\rp\rp")
  expect browser.shows("0 relatives of Mihailo Tomić")
}

test "v narrows the relatives to a village, and counts them in each" {
  var browser = Browser.new()
  browser.press("anka\rpv")
  expect browser.shows("All villages 62") and browser.shows("Vrelo (home) 10")
  browser.press("{down}{down}\r")
  expect browser.shows("12 relatives of Ana Ilić in Gornji Brod")
  expect browser.selection() == "Jelena Perić “Jeca” 1982 Gornji Brod sister"
  expect not browser.shows("Marko Ilić 1950")
  browser.press("v{down}{escape}")
  expect browser.shows("12 relatives of Ana Ilić in Gornji Brod")
  browser.press("v{home}\r")
  expect browser.shows("62 relatives of Ana Ilić, closest first")
}

test "b leaves out godparents and in-laws, keeps the village, and labels by blood" {
  var browser = Browser.new()
  browser.press("anka\rpv{end}\r")
  expect browser.shows("Dunja Savić 1990 Ušće daughter's godmother")
  browser.press("b")
  expect browser.shows("4 blood relatives of Ana Ilić in Ušće")
  expect not browser.shows("Dunja") and not browser.shows("god")
  browser.press("b")
  expect browser.shows("Dunja")
}

// The daughters were born in one year, and the younger has the earlier row.
const parents_rows = "marko,Marko Ilić,,M,1950,,Vrelo,,,nada,\nnada,Nada Ilić,,F,1957,,Vrelo,,,,"
const jelena_row = "jelena,Jelena Ilić,,F,1979-12-20,,Vrelo,marko,nada,,"
const ana_row = "ana,Ana Ilić,,F,1979-01-15,,Vrelo,marko,nada,,"

test "sisters born in one year are listed eldest first, whichever row comes first" {
  var browser = Browser.with_rows(
    each([parents_rows, jelena_row, ana_row], [parents_rows, ana_row, jelena_row])
  )
  browser.press("marko\r")
  expect browser.listed() == "Marko Nada Ana Jelena"
  browser.press("p")
  expect browser.listed() == "Ana Jelena Nada"
  browser.press("v{down}\r")
  expect browser.shows("in Vrelo") and browser.listed() == "Ana Jelena Nada"
  browser.press("b")
  expect browser.listed() == "Ana Jelena"
}

test "namesakes born in one year are found eldest first, and show just the year" {
  namesake = "ana2,Ana Ilić,,F,1979-01-03,,Vrbak,,,,"
  var browser = Browser.with_rows([parents_rows, jelena_row, ana_row, namesake])
  browser.press("ana")
  expect browser.selection() == "Ana Ilić 1979 Vrbak"
  browser.press(down)
  expect browser.selection() == "Ana Ilić 1979 Vrelo"
}

test "a year alone comes after that year's full dates, and no date comes last" {
  var browser = Browser.with_rows([
    parents_rows,
    "iva,Iva Ilić,,F,,,Vrelo,marko,nada,,",
    "sara,Sara Ilić,,F,1980-01-01,,Vrelo,marko,nada,,",
    "mila,Mila Ilić,,F,1979,,Vrelo,marko,nada,,",
    jelena_row,
    ana_row,
  ])
  browser.press("marko\rp")
  expect browser.listed() == "Ana Jelena Mila Sara Iva Nada"
}

test "twins keep the order of their rows" {
  twin = "vera,Vera Ilić,,F,1979-01-15,,Vrelo,marko,nada,,"
  var browser = Browser.with_rows([parents_rows, jelena_row, ana_row, twin])
  browser.press("marko\rp")
  expect browser.listed() == "Ana Vera Jelena Nada"
}

test "in a family, those born on one day keep the order in which their ties are recorded" {
  var browser = Browser.with_rows([
    parents_rows,
    "iva,Iva Ilić,,F,1979-12-20,,Vrelo,marko,,,",
    jelena_row,
    "{ana_row}sava; rada",
    "rada,Rada Marić,,F,1956-02-11,,Vrbak,,,,",
    "sava,Sava Kovač,,M,1956-02-11,,Vrbak,,,,",
  ])
  browser.press("ana\r")
  expect browser.listed() == "Ana Marko Nada Jelena Iva Sava Rada"
}

test "godparents are listed eldest first, but after a younger sister" {
  var browser = Browser.with_rows([
    parents_rows,
    jelena_row,
    "{ana_row}rada; sava",
    "rada,Rada Marić,,F,1956-11-02,,Vrbak,,,,",
    "sava,Sava Kovač,,M,1956-02-11,,Vrbak,,,,",
  ])
  browser.press("ana\r")
  expect browser.listed() == "Ana Marko Nada Jelena Sava Rada"
  browser.press("p")
  expect browser.listed() == "Marko Nada Jelena Sava Rada"
}

test "Tab opens a label, to show the closest way first and the people behind it" {
  var browser = Browser.new()
  browser.press("anka\rp/tica\t")
  expect browser.shows("What Tijana Kovač is to Ana Ilić")
  expect browser.selection() == "1. first cousin's wife by marriage"
  expect browser.shows("↑ her father Marko Ilić") and browser.shows("→ his sister Olga Kovač")
  expect browser.shows("both are children of Petar Ilić and Zorka Ilić")
  expect browser.shows("↓ her son Ivan Kovač") and browser.shows("= his wife Tijana Kovač")
  browser.press(down)
  expect browser.selection() == "2. second cousin by blood"
  expect browser.shows("→ his sister Desanka Lazić") and not browser.shows("Ivan Kovač")
}

test "going down the ways finds more, and b shows just those by blood" {
  var browser = Browser.new()
  browser.press("anka\rp/tica\t")
  expect browser.shows("the 10 closest ways")
  browser.press("{end}{end}")
  expect browser.shows("the 30 closest ways") and browser.selection().starts_with("20. ")
  browser.press("b")
  expect browser.shows("1 way by blood in all")
    and browser.selection() == "1. second cousin by blood"
}

test "a chain says why siblings are half siblings, or why that isn't known" {
  var browser = Browser.new()
  browser.press("tica\r{down.repeat(3)}\t")
  expect browser.shows("half siblings: their mothers are Biljana Lazić and Slavica Lazić")
  browser.press("/uros\r{down.repeat(2)}\t")
  expect browser.selection() == "1. sister by blood"
  expect browser.shows("full or half siblings: no father is recorded for either")
  browser.press("{escape}{down}\t")
  expect browser.shows("parents of Iva Savić; no marriage is recorded")
}

test "anyone in a chain can be opened" {
  var browser = Browser.new()
  browser.press("anka\rp/tica\t\t{down}{down}\r")
  expect browser.shows("The family of Olga Kovač")
}

test "keys don't act on a person in the chain until one has gone into it" {
  var browser = Browser.new()
  browser.press("anka\rp/tica\tp\r")
  expect browser.shows("What Tijana Kovač is to Ana Ilić")
  expect browser.selection() == "Ana Ilić “Anka” 1979 Vrelo"
  browser.press("\t")
  expect browser.selection() == "1. first cousin's wife by marriage"
}

test "the help fits 80 columns on every screen" {
  var browser = Browser.new()
  for keys in ["anka", "\r", "p", "b", "\t", "\t", "\r", "/"] {
    browser.press(keys)
    expect browser.shows("q quit")
  }
}

test "a godparent has no chain by blood, and a stranger has none at all" {
  var browser = Browser.new()
  browser.press("anka\rp/dunja\tb")
  expect browser.shows("The register records no blood tie between them.")
  browser.press("/hermit\t")
  expect browser.shows("The register records no tie between them.")
}

test "no keys or clicks cause a panic, or leave an earlier pin's relatives" (choices: List<u8>) {
  var browser = Browser.new()
  browser.press("anka\r")
  for choice in choices.first_items(40) {
    events = browser.session.active_events()
    browser.session.send_event(events[choice % events.size])
    browser.draw()
    if browser.app.screen is :relatives(list) {
      expect list.pin.person() == browser.app.pin?.person()
    }
  }
}

test "every screen can be drawn at any size" {
  var browser = Browser.new(size: (each(0, 1, 7, 40, 200), each(0, 1, 5, 60)))
  for keys in ["anka", "\r", "p", "v", "{down}\r", "\t", "{end}\t{end}"] { browser.press(keys) }
  expect browser.app.screen is :ways(_)
}

test "a register can't send commands to the terminal" {
  var browser = Browser.new(family("mum\x1b[2J,f\nkid\x07,,,mum\x1b[2J"))
  for keys in ["kid", "\r", "p", "\t"] {
    browser.press(keys)
    expect browser.shows("kid?") and not browser.frame.text().contains("\x1b")
  }
}

test "until someone is pinned, only a family's labels open, from that person's point of view" {
  var browser = Browser.new()
  browser.press("anka\t")
  expect browser.app.depth() == 0
  browser.app.apply(:open_ways(Id.at(browser.app.register.people, 0)))
  expect browser.app.depth() == 0
  browser.press("\r{down}\t")
  expect browser.shows("What Marko Ilić is to Ana Ilić")
}

test "a village that's written with a no-break space is still the same village" {
  var browser = Browser.with_rows([
    "marko,Marko Ilić,,M,1950,,Gornji Brod,,,,",
    "ana,Ana Ilić,,F,1979,,Gornji Brod,marko,,,",
    "jelena,Jelena Ilić,,F,1982,,Gornji\u{a0}Brod,marko,,,",
  ])
  browser.press("marko\rpv{down}\r")
  expect browser.listed() == "Ana Jelena"
}

// Ivan and Ana are first cousins through Stana alone, and once removed through Jovan and Mara.
const cousins_twice = """
  jovan,Jovan,,M,1870,,,,,,
  mara,Mara,,F,1875,,,,,,
  stana,Stana,,F,1900,,,,,,
  luka,Luka,,M,1901,,,jovan,mara,,
  toma,Toma,,M,1915,,,jovan,mara,,
  petar,Petar,,M,1925,,,,stana,,
  desa,Desa,,F,1928,,,,stana,,
  nada,Nada,,F,1930,,,luka,,,
  ivan,Ivan,,M,1952,,,toma,desa,,
  ana,Ana,,F,1955,,,petar,nada,,
  """

test "a first cousin who is also one once removed is a first cousin first" {
  var browser = Browser.in_either_order(cousins_twice)
  (pinned, cousin) = each(("ivan", "Ana 1955"), ("ana", "Ivan 1952"))
  (key, count) = each(("", "2 ways in all"), ("b", "2 ways by blood in all"))
  browser.press("{pinned}\rp{key}")
  row = browser.table_rows().find_where(text => text.starts_with(cousin)) else panic("not listed")
  browser.press(down.repeat(row))
  expect browser.selection() == "{cousin} first cousin"
  browser.press("\t")
  expect browser.selection() == "1. first cousin by blood" and browser.shows("mother Stana")
  browser.press(down)
  expect browser.selection() == "2. first cousin once removed by blood"
  expect browser.shows(count)
}

test "an aunt comes before an older great-uncle" {
  var browser = Browser.in_either_order(cousins_twice)
  browser.press("ana\rp")
  expect browser.listed() == "Petar Nada Stana Luka Jovan Mara Desa Toma Ivan"
}

test "the tie after \"also\" is the one across fewer generations" {
  var browser = Browser.in_either_order(cousins_twice.replace("toma,desa,,", "toma,desa,ana,"))
  browser.press("ivan\rp/ana")
  expect browser.selection() == "Ana 1955 wife; also first cousin"
}

test "a half first cousin comes before a full one once removed" {
  rows = cousins_twice.replace("1925,,,,", "1925,,,rade,").replace("1928,,,,", "1928,,,sima,")
  var browser = Browser.in_either_order("{rows}\nrade,Rade,,M,1895,,,,,,\nsima,Sima,,M,1898,,,,,,")
  browser.press("ivan\rp/ana\t")
  expect browser.selection() == "1. half first cousin by blood"
  browser.press(down)
  expect browser.selection() == "2. first cousin once removed by blood"
  expect browser.shows("2 ways in all")
}

test "a daughter comes before a brother among the relatives, but not in the family" {
  var browser = Browser.in_either_order(cousins_twice)
  browser.press("luka\r")
  expect browser.listed() == "Luka Jovan Mara Toma Nada"
  browser.press("p")
  expect browser.listed() == "Jovan Mara Nada Toma Ana Ivan Petar Desa Stana"
}

test "a village that's written without its accents is still the same village" {
  var browser = Browser.with_rows([
    "a,Ana,,F,1950,,Ušće,,,,",
    "b,Bosa,,F,1970,,Usce,,a,,",
    "c,Cana,,F,1972,,UŠĆE,,a,,",
    "d,Dana,,F,1974,,Vrelo,,a,,",
  ])
  browser.press("ana\rpv")
  expect browser.shows("All villages 3")
    and browser.shows("Ušće (home) 2")
    and browser.shows("Vrelo 1")
  expect not browser.shows("Usce")
  browser.press("{down}\r")
  expect browser.table_rows() == ["Bosa 1970 Ušće daughter", "Cana 1972 Ušće daughter"]
}

test "while someone is pinned, Tab in another's family opens what a person is to the pin" {
  var browser = Browser.new()
  browser.press("anka\rp/tica\r{down}\t")
  expect browser.shows("What Milan Lazić is to Ana Ilić")
}

test "an introduction gives the father first, says who is unknown and leaves out a blank" {
  (father, mother, words) = each(
    ("?", "?", "whose parents are unknown"),
    ("?", "", "son of an unknown father"),
    ("", "?", "son of an unknown mother"),
    ("?", "vera", "son of an unknown father and Vera Babić"),
    ("marko", "?", "son of Marko Ilić and an unknown mother"),
    ("marko", "vera", "son of Marko Ilić and Vera Babić"),
    ("marko", "", "son of Marko Ilić"),
    ("", "vera", "son of Vera Babić"),
    ("", "", "whose parents aren't recorded"),
  )
  var browser = Browser.new(river_with_parents("mihailo", father, mother))
  for keys in ["hermit", "\r"] {
    browser.press(keys)
    expect browser.introduction() == "Mihailo Tomić of Vrbak, {words}"
  }
}

test "an unknown parent has no row in a family" {
  var browser = Browser.new(river_with_parents("mihailo", "?", "?"))
  browser.press("hermit\r")
  expect browser.table_rows() == ["self Mihailo Tomić “the Hermit” 1948 Vrbak"]
  browser = Browser.new(river_with_zlata())
  browser.press("zlata\r")
  expect browser.listed() == "Zlata Mihailo"
  expect browser.introduction()
    == "Zlata Tomić of Vrbak, daughter of Mihailo Tomić and an unknown mother"
}

test "a chain tells a father who is unknown from one who isn't recorded" {
  (his, hers, words) = each(
    ("", "", "no father is recorded for either"),
    ("?", "?", "the father is unknown for both"),
    ("?", "mihailo", "the father is unknown for Uroš Savić"),
    ("", "?", "the father is unknown for Dunja Savić, and no father is recorded for Uroš Savić"),
  )
  text = river_csv_with("dunja", [("father", hers)], river_csv_with("uros", [("father", his)]))
  var browser = Browser.new(accepted(text))
  browser.press("uros\rp/dunja\t")
  expect browser.selection() == "1. sister by blood"
  expect browser.panel_rows("The chain").join(" ").ends_with("full or half siblings: {words}")
}
