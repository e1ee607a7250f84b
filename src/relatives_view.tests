import ./browser { Browser, down, end, escape, home }
import ./helpers { ana_row, cousins_twice, jelena_row, parents_rows }

test "pinning someone lists their relatives, closest first" {
  var browser = Browser.new()
  browser.press("anka\rp")
  expect browser.shows("Pinned: Ana Ilić “Anka”")
  expect browser.shows("62 relatives of Ana Ilić")
  expect browser.selection() == "Marko Ilić 1950 Vrelo father"
  expect browser.shows("Goran Perić “Teacher” 1980 Gornji Brod sister's husband")
}

test "someone with no relatives can be pinned" {
  var browser = Browser.new()
  browser.press("hermit\rp\rp")
  expect browser.shows("0 relatives of Mihailo Tomić")
}

test "an aunt comes before an older great-uncle" {
  var browser = Browser.in_either_order(cousins_twice)
  browser.press("ana\rp")
  expect browser.listed() == "Petar Nada Stana Luka Jovan Mara Desa Toma Ivan"
}

test "a daughter comes before a brother among the relatives, but not in the family" {
  var browser = Browser.in_either_order(cousins_twice)
  browser.press("luka\r")
  expect browser.listed() == "Luka Jovan Mara Toma Nada"
  browser.press("p")
  expect browser.listed() == "Jovan Mara Nada Toma Ana Ivan Petar Desa Stana"
}

test "sisters born in one year are listed eldest first, whichever row comes first" {
  var browser = Browser.with_rows(
    each([parents_rows, jelena_row, ana_row], [parents_rows, ana_row, jelena_row])
  )
  browser.press("marko\r")
  expect browser.listed() == "Marko Nada Ana Jelena"
  browser.press("p")
  expect browser.listed() == "Ana Jelena Nada"
  browser.press("v{down}\r")
  expect browser.shows("in Vrelo") and browser.listed() == "Ana Jelena Nada"
  browser.press("b")
  expect browser.listed() == "Ana Jelena"
}

test "a year alone comes after that year's full dates, and no date comes last" {
  var browser = Browser.with_rows([
    parents_rows,
    "iva,Iva Ilić,,F,,,Vrelo,marko,nada,,",
    "sara,Sara Ilić,,F,1980-01-01,,Vrelo,marko,nada,,",
    "mila,Mila Ilić,,F,1979,,Vrelo,marko,nada,,",
    jelena_row,
    ana_row,
  ])
  browser.press("marko\rp")
  expect browser.listed() == "Ana Jelena Mila Sara Iva Nada"
}

test "twins keep the order of their rows" {
  twin = "vera,Vera Ilić,,F,1979-01-15,,Vrelo,marko,nada,,"
  var browser = Browser.with_rows([parents_rows, jelena_row, ana_row, twin])
  browser.press("marko\rp")
  expect browser.listed() == "Ana Vera Jelena Nada"
}

test "v narrows the relatives to a village, and counts them in each" {
  var browser = Browser.new()
  browser.press("anka\rpv")
  expect browser.shows("All villages 62") and browser.shows("Vrelo (home) 10")
  browser.press("{down}{down}\r")
  expect browser.shows("12 relatives of Ana Ilić in Gornji Brod")
  expect browser.selection() == "Jelena Perić “Jeca” 1982 Gornji Brod sister"
  expect not browser.shows("Marko Ilić 1950")
  browser.press("v{down}{escape}")
  expect browser.shows("12 relatives of Ana Ilić in Gornji Brod")
  browser.press("v{home}\r")
  expect browser.shows("62 relatives of Ana Ilić, closest first")
}

test "a village that's written with a no-break space is still the same village" {
  var browser = Browser.with_rows([
    "marko,Marko Ilić,,M,1950,,Gornji Brod,,,,",
    "ana,Ana Ilić,,F,1979,,Gornji Brod,marko,,,",
    "jelena,Jelena Ilić,,F,1982,,Gornji\u{a0}Brod,marko,,,",
  ])
  browser.press("marko\rpv{down}\r")
  expect browser.listed() == "Ana Jelena"
}

test "a village that's written without its accents is still the same village" {
  var browser = Browser.with_rows([
    "a,Ana,,F,1950,,Ušće,,,,",
    "b,Bosa,,F,1970,,Usce,,a,,",
    "c,Cana,,F,1972,,UŠĆE,,a,,",
    "d,Dana,,F,1974,,Vrelo,,a,,",
  ])
  browser.press("ana\rpv")
  expect browser.shows("All villages 3")
    and browser.shows("Ušće (home) 2")
    and browser.shows("Vrelo 1")
  expect not browser.shows("Usce")
  browser.press("{down}\r")
  expect browser.table_rows() == ["Bosa 1970 Ušće daughter", "Cana 1972 Ušće daughter"]
}

test "b leaves out godparents and in-laws, keeps the village, and labels by blood" {
  var browser = Browser.new()
  browser.press("anka\rpv{end}\r")
  expect browser.shows("Dunja Savić 1990 Ušće daughter's godmother")
  browser.press("b")
  expect browser.shows("4 blood relatives of Ana Ilić in Ušće")
  expect not browser.shows("Dunja") and not browser.shows("god")
  browser.press("b")
  expect browser.shows("Dunja")
}
