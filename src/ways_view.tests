import ./browser { Browser, down, end, escape }
import ./helpers { cousins_twice, river_csv_with }

test "Tab opens a label, to show the closest way first and the people behind it" {
  var browser = Browser.new()
  browser.press("anka\rp/tica\t")
  expect browser.shows("What Tijana Kovač is to Ana Ilić")
  expect browser.selection() == "1. first cousin's wife by marriage"
  expect browser.shows("↑ her father Marko Ilić") and browser.shows("→ his sister Olga Kovač")
  expect browser.shows("both are children of Petar Ilić and Zorka Ilić")
  expect browser.shows("↓ her son Ivan Kovač") and browser.shows("= his wife Tijana Kovač")
  browser.press(down)
  expect browser.selection() == "2. second cousin by blood"
  expect browser.shows("→ his sister Desanka Lazić") and not browser.shows("Ivan Kovač")
}

test "until someone is pinned, only a family's labels open, from that person's point of view" {
  var browser = Browser.new()
  browser.press("anka\t")
  expect browser.app.depth() == 0
  browser.app.apply(:open_ways(Id.at(browser.app.register.people, 0)))
  expect browser.app.depth() == 0
  browser.press("\r{down}\t")
  expect browser.shows("What Marko Ilić is to Ana Ilić")
}

test "while someone is pinned, Tab in another's family opens what a person is to the pin" {
  var browser = Browser.new()
  browser.press("anka\rp/tica\r{down}\t")
  expect browser.shows("What Milan Lazić is to Ana Ilić")
}

test "going down the ways finds more, and b shows just those by blood" {
  var browser = Browser.new()
  browser.press("anka\rp/tica\t")
  expect browser.shows("the 10 closest ways")
  browser.press("{end}{end}")
  expect browser.shows("the 30 closest ways") and browser.selection().starts_with("20. ")
  browser.press("b")
  expect browser.shows("1 way by blood in all")
    and browser.selection() == "1. second cousin by blood"
}

test "a first cousin who is also one once removed is a first cousin first" {
  var browser = Browser.in_either_order(cousins_twice)
  (pinned, cousin) = each(("ivan", "Ana 1955"), ("ana", "Ivan 1952"))
  (key, count) = each(("", "2 ways in all"), ("b", "2 ways by blood in all"))
  browser.press("{pinned}\rp{key}")
  row = browser.table_rows().find_where(text => text.starts_with(cousin)) else panic("not listed")
  browser.press(down.repeat(row))
  expect browser.selection() == "{cousin} first cousin"
  browser.press("\t")
  expect browser.selection() == "1. first cousin by blood" and browser.shows("mother Stana")
  browser.press(down)
  expect browser.selection() == "2. first cousin once removed by blood"
  expect browser.shows(count)
}

test "a half first cousin comes before a full one once removed" {
  rows = cousins_twice.replace("1925,,,,", "1925,,,rade,").replace("1928,,,,", "1928,,,sima,")
  var browser = Browser.in_either_order("{rows}\nrade,Rade,,M,1895,,,,,,\nsima,Sima,,M,1898,,,,,,")
  browser.press("ivan\rp/ana\t")
  expect browser.selection() == "1. half first cousin by blood"
  browser.press(down)
  expect browser.selection() == "2. first cousin once removed by blood"
  expect browser.shows("2 ways in all")
}

test "a godparent has no chain by blood, and a stranger has none at all" {
  var browser = Browser.new()
  browser.press("anka\rp/dunja\tb")
  expect browser.shows("The register records no blood tie between them.")
  browser.press("/hermit\t")
  expect browser.shows("The register records no tie between them.")
}

test "a chain says why siblings are half siblings, or why that isn't known" {
  var browser = Browser.new()
  browser.press("tica\r{down.repeat(3)}\t")
  expect browser.shows("half siblings: their mothers are Biljana Lazić and Slavica Lazić")
  browser.press("/uros\r{down.repeat(2)}\t")
  expect browser.selection() == "1. sister by blood"
  expect browser.shows("full or half siblings: no father is recorded for either")
  browser.press("{escape}{down}\t")
  expect browser.shows("parents of Iva Savić; no marriage is recorded")
}

test "a chain tells a father who is unknown from one who isn't recorded" {
  (his, hers, words) = each(
    ("", "", "no father is recorded for either"),
    ("?", "?", "the father is unknown for both"),
    ("?", "mihailo", "the father is unknown for Uroš Savić"),
    ("", "?", "the father is unknown for Dunja Savić, and no father is recorded for Uroš Savić"),
  )
  text = river_csv_with([("uros", "father", his), ("dunja", "father", hers)])
  var browser = Browser.new(text)
  browser.press("uros\rp/dunja\t")
  expect browser.selection() == "1. sister by blood"
  expect browser.panel_rows("The chain").join(" ").ends_with("full or half siblings: {words}")
}

test "a chain says child and their of someone whose sex isn't recorded" {
  var browser = Browser.with_rows(["a,Ana,,F,,,,,,,", "s,Saša,,,,,,,a,,", "k,Kata,,F,,,,,,,s"])
  browser.press("ana\rp/kata\t")
  expect browser.selection() == "1. child's goddaughter by godparenthood"
  expect browser.panel_rows("The chain").last_items(2)
    == ["↓ her child Saša", "+ their goddaughter Kata"]
}

test "anyone in a chain can be opened" {
  var browser = Browser.new()
  browser.press("anka\rp/tica\t\t{down}{down}\r")
  expect browser.shows("The family of Olga Kovač")
}

test "keys don't act on a person in the chain until one has gone into it" {
  var browser = Browser.new()
  browser.press("anka\rp/tica\tp\r")
  expect browser.shows("What Tijana Kovač is to Ana Ilić")
  expect browser.selection() == "Ana Ilić “Anka” 1979 Vrelo"
  browser.press("\t")
  expect browser.selection() == "1. first cousin's wife by marriage"
}
