import ./browser { Browser, down }
import ./helpers { ana_row, sketch_csv, jelena_row, parents_rows }

test "typing narrows the list, and namesakes are told apart by their parents" {
  var browser = Browser.new()
  browser.press("pera")
  expect browser.selection() == "Petar Babić “Pera, Beekeeper” 1959 Vrbak"
  browser.press(down)
  expect browser.shows("Petar Ilić of Vrelo, son of Jovan Ilić and Milica Ilić")
  browser.press("q")
  expect browser.shows("Nobody has that name or nickname.") and not browser.session.has_quit()
}

test "a register with nobody in it can be shown" {
  expect Browser.new(sketch_csv("")).shows("Nobody has that name")
}

test "Enter does nothing when nobody is found" {
  var browser = Browser.new()
  browser.press("zebedee\r")
  expect browser.app.depth() == 0
}

test "namesakes born in one year are found eldest first, and show just the year" {
  namesake = "ana2,Ana Ilić,,F,1979-01-03,,Vrbak,,,,"
  var browser = Browser.with_rows([parents_rows, jelena_row, ana_row, namesake])
  browser.press("ana")
  expect browser.selection() == "Ana Ilić 1979 Vrbak"
  browser.press(down)
  expect browser.selection() == "Ana Ilić 1979 Vrelo"
}
