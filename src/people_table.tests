import ./browser { Browser, down, end }
import ./helpers { cousins_twice, river_csv_with }

test "pinning someone relabels people on every screen" {
  var browser = Browser.new()
  browser.press("anka\rp/sanja")
  expect browser.selection() == "Sanja Lazić 1991 Donji Brod second cousin"
  browser.press("\r{down}")
  expect browser.shows("To Ana Ilić: first cousin once removed")
  browser.press("/hermit")
  expect browser.shows("To Ana Ilić: no known tie")
}

test "a blood tie is mentioned beside a closer one" {
  var browser = Browser.new()
  browser.press("tica\rp/ivan")
  expect browser.shows("To Tijana Kovač: husband; also second cousin")
}

test "a label is green by blood, magenta through a godparent, and otherwise yellow" {
  var browser = Browser.new(size: (80, 80))
  browser.press("anka\rp{end}")
  expect browser.color_of("father", line: "Marko Ilić 1950") == :green
  expect browser.color_of("sister's husband", line: "Goran Perić") == :yellow
  expect browser.color_of("daughter's godmother", line: "Dunja Savić") == :magenta
  browser.press("/tica\rp/ivan")
  line = "To Tijana Kovač: husband; also second cousin"
  expect browser.color_of("husband", line) == :yellow
  expect browser.color_of("second cousin", line) == :green
}

test "the tie after \"also\" is the one across fewer generations" {
  var browser = Browser.in_either_order(cousins_twice.replace("toma,desa,,", "toma,desa,ana,"))
  browser.press("ivan\rp/ana")
  expect browser.selection() == "Ana 1955 wife; also first cousin"
}

test "an introduction gives the father first, says who is unknown and leaves out a blank" {
  (father, mother, words) = each(
    ("?", "?", "whose parents are unknown"),
    ("?", "", "son of an unknown father"),
    ("", "?", "son of an unknown mother"),
    ("?", "vera", "son of an unknown father and Vera Babić"),
    ("marko", "?", "son of Marko Ilić and an unknown mother"),
    ("marko", "vera", "son of Marko Ilić and Vera Babić"),
    ("marko", "", "son of Marko Ilić"),
    ("", "vera", "son of Vera Babić"),
    ("", "", "whose parents aren't recorded"),
  )
  var browser =
    Browser.new(river_csv_with([("mihailo", "father", father), ("mihailo", "mother", mother)]))
  for keys in ["hermit", "\r"] {
    browser.press(keys)
    expect browser.introduction() == "Mihailo Tomić of Vrbak, {words}"
  }
}

test "someone whose sex isn't recorded is introduced as a child" {
  var browser = Browser.with_rows(["a,Ana,,F,,,,,,,", "s,Saša,,,,,,,a,,", "k,Kata,,F,,,,,,,s"])
  browser.press("sasa")
  expect browser.introduction() == "Saša, child of Ana"
}
