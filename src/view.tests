import ./browser { Browser, down, end, escape, home }
import ./helpers {
  ana_row, cousins_twice, family, jelena_row, parents_rows, river_with_parents, river_with_zlata,
}

test "Enter opens a family, and Esc goes back to where one was" {
  var browser = Browser.new()
  browser.press("tica\r")
  expect browser.shows("The family of Tijana Kovač")
  expect browser.shows("half-brother Bojan Lazić 1981 Donji Brod")
  browser.press("{down}\r")
  expect browser.shows("The family of Milan Lazić")
  browser.press(escape)
  expect browser.selection() == "father Milan Lazić 1954 Donji Brod"
  browser.press(escape)
  expect browser.shows("Find someone") and browser.shows("tica")
}

test "/ starts a new search, and q quits" {
  var browser = Browser.new()
  browser.press("tica\r/hermit\r")
  expect browser.shows("Mihailo Tomić of Vrbak, whose parents aren't recorded")
  browser.press("q")
  expect browser.session.has_quit()
}

test "pinning someone lists their relatives, closest first" {
  var browser = Browser.new()
  browser.press("anka\rp")
  expect browser.shows("Pinned: Ana Ilić “Anka”")
  expect browser.shows("62 relatives of Ana Ilić")
  expect browser.selection() == "Marko Ilić 1950 Vrelo father"
  expect browser.shows("Goran Perić “Teacher” 1980 Gornji Brod sister's husband")
}

test "pinning someone relabels people on every screen" {
  var browser = Browser.new()
  browser.press("anka\rp/sanja")
  expect browser.selection() == "Sanja Lazić 1991 Donji Brod second cousin"
  browser.press("\r{down}")
  expect browser.shows("To Ana Ilić: first cousin once removed")
  browser.press("/hermit")
  expect browser.shows("To Ana Ilić: no known tie")
}

test "a blood tie is mentioned beside a closer one" {
  var browser = Browser.new()
  browser.press("tica\rp/ivan")
  expect browser.shows("To Tijana Kovač: husband; also second cousin")
}

test "after a new pin, going back shows no labels from the old one" {
  var browser = Browser.new()
  browser.press("anka\rpp")
  expect browser.shows("relatives of Marko Ilić")
  browser.press(escape)
  expect browser.selection() == "self Ana Ilić “Anka” 1979 daughter"
  browser.press("r")
  expect browser.shows("relatives of Marko Ilić")
}

test "someone with no relatives can be pinned" {
  var browser = Browser.new()
  browser.press("hermit\rp\rp")
  expect browser.shows("0 relatives of Mihailo Tomić")
}

test "v narrows the relatives to a village, and counts them in each" {
  var browser = Browser.new()
  browser.press("anka\rpv")
  expect browser.shows("All villages 62") and browser.shows("Vrelo (home) 10")
  browser.press("{down}{down}\r")
  expect browser.shows("12 relatives of Ana Ilić in Gornji Brod")
  expect browser.selection() == "Jelena Perić “Jeca” 1982 Gornji Brod sister"
  expect not browser.shows("Marko Ilić 1950")
  browser.press("v{down}{escape}")
  expect browser.shows("12 relatives of Ana Ilić in Gornji Brod")
  browser.press("v{home}\r")
  expect browser.shows("62 relatives of Ana Ilić, closest first")
}

test "b leaves out godparents and in-laws, keeps the village, and labels by blood" {
  var browser = Browser.new()
  browser.press("anka\rpv{end}\r")
  expect browser.shows("Dunja Savić 1990 Ušće daughter's godmother")
  browser.press("b")
  expect browser.shows("4 blood relatives of Ana Ilić in Ušće")
  expect not browser.shows("Dunja") and not browser.shows("god")
  browser.press("b")
  expect browser.shows("Dunja")
}

test "sisters born in one year are listed eldest first, whichever row comes first" {
  var browser = Browser.with_rows(
    each([parents_rows, jelena_row, ana_row], [parents_rows, ana_row, jelena_row])
  )
  browser.press("marko\r")
  expect browser.listed() == "Marko Nada Ana Jelena"
  browser.press("p")
  expect browser.listed() == "Ana Jelena Nada"
  browser.press("v{down}\r")
  expect browser.shows("in Vrelo") and browser.listed() == "Ana Jelena Nada"
  browser.press("b")
  expect browser.listed() == "Ana Jelena"
}

test "a year alone comes after that year's full dates, and no date comes last" {
  var browser = Browser.with_rows([
    parents_rows,
    "iva,Iva Ilić,,F,,,Vrelo,marko,nada,,",
    "sara,Sara Ilić,,F,1980-01-01,,Vrelo,marko,nada,,",
    "mila,Mila Ilić,,F,1979,,Vrelo,marko,nada,,",
    jelena_row,
    ana_row,
  ])
  browser.press("marko\rp")
  expect browser.listed() == "Ana Jelena Mila Sara Iva Nada"
}

test "twins keep the order of their rows" {
  twin = "vera,Vera Ilić,,F,1979-01-15,,Vrelo,marko,nada,,"
  var browser = Browser.with_rows([parents_rows, jelena_row, ana_row, twin])
  browser.press("marko\rp")
  expect browser.listed() == "Ana Vera Jelena Nada"
}

test "in a family, those born on one day keep the order in which their ties are recorded" {
  var browser = Browser.with_rows([
    parents_rows,
    "iva,Iva Ilić,,F,1979-12-20,,Vrelo,marko,,,",
    jelena_row,
    "{ana_row}sava; rada",
    "rada,Rada Marić,,F,1956-02-11,,Vrbak,,,,",
    "sava,Sava Kovač,,M,1956-02-11,,Vrbak,,,,",
  ])
  browser.press("ana\r")
  expect browser.listed() == "Ana Marko Nada Jelena Iva Sava Rada"
}

test "godparents are listed eldest first, but after a younger sister" {
  var browser = Browser.with_rows([
    parents_rows,
    jelena_row,
    "{ana_row}rada; sava",
    "rada,Rada Marić,,F,1956-11-02,,Vrbak,,,,",
    "sava,Sava Kovač,,M,1956-02-11,,Vrbak,,,,",
  ])
  browser.press("ana\r")
  expect browser.listed() == "Ana Marko Nada Jelena Sava Rada"
  browser.press("p")
  expect browser.listed() == "Marko Nada Jelena Sava Rada"
}

test "the help fits 80 columns on every screen" {
  var browser = Browser.new()
  for keys in ["anka", "\r", "p", "b", "\t", "\t", "\r", "/"] {
    browser.press(keys)
    expect browser.shows("q quit")
  }
}

test "no keys or clicks cause a panic, or leave an earlier pin's relatives" (choices: List<u8>) {
  var browser = Browser.new()
  browser.press("anka\r")
  for choice in choices.first_items(40) {
    events = browser.session.active_events()
    browser.session.send_event(events[choice % events.size])
    browser.draw()
    if browser.app.screen is :relatives(list) {
      expect list.pin.person() == browser.app.pin?.person()
    }
  }
}

test "every screen can be drawn at any size" {
  var browser = Browser.new(size: (each(0, 1, 7, 40, 200), each(0, 1, 5, 60)))
  for keys in ["anka", "\r", "p", "v", "{down}\r", "\t", "{end}\t{end}"] { browser.press(keys) }
  expect browser.app.screen is :ways(_)
}

test "a register can't send commands to the terminal" {
  var browser = Browser.new(family("mum\x1b[2J,f\nkid\x07,,,mum\x1b[2J"))
  for keys in ["kid", "\r", "p", "\t"] {
    browser.press(keys)
    expect browser.shows("kid?") and not browser.frame.text().contains("\x1b")
  }
}

test "a village that's written with a no-break space is still the same village" {
  var browser = Browser.with_rows([
    "marko,Marko Ilić,,M,1950,,Gornji Brod,,,,",
    "ana,Ana Ilić,,F,1979,,Gornji Brod,marko,,,",
    "jelena,Jelena Ilić,,F,1982,,Gornji\u{a0}Brod,marko,,,",
  ])
  browser.press("marko\rpv{down}\r")
  expect browser.listed() == "Ana Jelena"
}

test "an aunt comes before an older great-uncle" {
  var browser = Browser.in_either_order(cousins_twice)
  browser.press("ana\rp")
  expect browser.listed() == "Petar Nada Stana Luka Jovan Mara Desa Toma Ivan"
}

test "the tie after \"also\" is the one across fewer generations" {
  var browser = Browser.in_either_order(cousins_twice.replace("toma,desa,,", "toma,desa,ana,"))
  browser.press("ivan\rp/ana")
  expect browser.selection() == "Ana 1955 wife; also first cousin"
}

test "a daughter comes before a brother among the relatives, but not in the family" {
  var browser = Browser.in_either_order(cousins_twice)
  browser.press("luka\r")
  expect browser.listed() == "Luka Jovan Mara Toma Nada"
  browser.press("p")
  expect browser.listed() == "Jovan Mara Nada Toma Ana Ivan Petar Desa Stana"
}

test "a village that's written without its accents is still the same village" {
  var browser = Browser.with_rows([
    "a,Ana,,F,1950,,Ušće,,,,",
    "b,Bosa,,F,1970,,Usce,,a,,",
    "c,Cana,,F,1972,,UŠĆE,,a,,",
    "d,Dana,,F,1974,,Vrelo,,a,,",
  ])
  browser.press("ana\rpv")
  expect browser.shows("All villages 3")
    and browser.shows("Ušće (home) 2")
    and browser.shows("Vrelo 1")
  expect not browser.shows("Usce")
  browser.press("{down}\r")
  expect browser.table_rows() == ["Bosa 1970 Ušće daughter", "Cana 1972 Ušće daughter"]
}

test "an introduction gives the father first, says who is unknown and leaves out a blank" {
  (father, mother, words) = each(
    ("?", "?", "whose parents are unknown"),
    ("?", "", "son of an unknown father"),
    ("", "?", "son of an unknown mother"),
    ("?", "vera", "son of an unknown father and Vera Babić"),
    ("marko", "?", "son of Marko Ilić and an unknown mother"),
    ("marko", "vera", "son of Marko Ilić and Vera Babić"),
    ("marko", "", "son of Marko Ilić"),
    ("", "vera", "son of Vera Babić"),
    ("", "", "whose parents aren't recorded"),
  )
  var browser = Browser.new(river_with_parents("mihailo", father, mother))
  for keys in ["hermit", "\r"] {
    browser.press(keys)
    expect browser.introduction() == "Mihailo Tomić of Vrbak, {words}"
  }
}

test "an unknown parent has no row in a family" {
  var browser = Browser.new(river_with_parents("mihailo", "?", "?"))
  browser.press("hermit\r")
  expect browser.table_rows() == ["self Mihailo Tomić “the Hermit” 1948 Vrbak"]
  browser = Browser.new(river_with_zlata())
  browser.press("zlata\r")
  expect browser.listed() == "Zlata Mihailo"
  expect browser.introduction()
    == "Zlata Tomić of Vrbak, daughter of Mihailo Tomić and an unknown mother"
}
