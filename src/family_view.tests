import ./browser { Browser, down, escape }
import ./helpers { ana_row, jelena_row, parents_rows, river_csv, river_csv_with, zlata_row }

test "Enter opens a family, and Esc goes back to where one was" {
  var browser = Browser.new()
  browser.press("tica\r")
  expect browser.shows("The family of Tijana Kovač")
  expect browser.shows("half-brother Bojan Lazić 1981 Donji Brod")
  browser.press("{down}\r")
  expect browser.shows("The family of Milan Lazić")
  browser.press(escape)
  expect browser.selection() == "father Milan Lazić 1954 Donji Brod"
  browser.press(escape)
  expect browser.shows("Find someone") and browser.shows("tica")
}

test "Enter doesn't open again the family that's open" {
  var browser = Browser.new()
  browser.press("anka\r\r\r")
  expect browser.shows("The family of Ana Ilić")
  browser.press(escape)
  expect browser.app.screen is :find(search) and search.query == "anka"
}

test "an unknown parent has no row in a family" {
  var browser =
    Browser.new(river_csv_with([("mihailo", "father", "?"), ("mihailo", "mother", "?")]))
  browser.press("hermit\r")
  expect browser.table_rows() == ["self Mihailo Tomić “the Hermit” 1948 Vrbak"]
  browser = Browser.new(river_csv + zlata_row)
  browser.press("zlata\r")
  expect browser.listed() == "Zlata Mihailo"
  expect browser.introduction()
    == "Zlata Tomić of Vrbak, daughter of Mihailo Tomić and an unknown mother"
}

test "in a family, those born on one day keep the order in which their ties are recorded" {
  var browser = Browser.with_rows([
    parents_rows,
    "iva,Iva Ilić,,F,1979-12-20,,Vrelo,marko,,,",
    jelena_row,
    "{ana_row}sava; rada",
    "rada,Rada Marić,,F,1956-02-11,,Vrbak,,,,",
    "sava,Sava Kovač,,M,1956-02-11,,Vrbak,,,,",
  ])
  browser.press("ana\r")
  expect browser.listed() == "Ana Marko Nada Jelena Iva Sava Rada"
}

test "godparents are listed eldest first, but after a younger sister" {
  var browser = Browser.with_rows([
    parents_rows,
    jelena_row,
    "{ana_row}rada; sava",
    "rada,Rada Marić,,F,1956-11-02,,Vrbak,,,,",
    "sava,Sava Kovač,,M,1956-02-11,,Vrbak,,,,",
  ])
  browser.press("ana\r")
  expect browser.listed() == "Ana Marko Nada Jelena Sava Rada"
  browser.press("p")
  expect browser.listed() == "Marko Nada Jelena Sava Rada"
}

test "while someone is pinned, a family has its villages only on a wide screen" {
  (columns, keys, titles) = each(
    (101, "anka\rp/marko\r", "Family Name Born To the pinned person"),
    (102, "anka\rp/marko\r", "Family Name Born Village To the pinned person"),
    (80, "marko\r", "Family Name Born Village"),
  )
  var browser = Browser.new(size: (columns, 24))
  browser.press(keys)
  expect browser.panel_rows("The family of Marko Ilić")[0] == titles
}
