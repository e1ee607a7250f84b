import ./helpers { river }

fn found(query: Str) -> List<Text> {
  register = river()
  Finder.new(register)
    .find(query)
    .map(id => { "{register.people[id].name} {register.people[id].years()}" })
}

test "a name is found without its capitals or accents, and with its words in any order" {
  expect found("milos") == ["Miloš Kovač 1930–2009"]
  expect found("  ILIĆ  an").first() == "Ana Ilić 1979"
  expect found("dorde") == ["Đorđe Marić 1926–2001"]
}

test "any of a person's nicknames finds them" {
  expect found("pera").first_items(2) == ["Petar Babić 1959", "Petar Ilić 1925–2003"]
  expect found("beekeeper") == ["Petar Babić 1959"]
}

test "whole words come first, and namesakes are in order of birth" {
  expect found("mila") == ["Mila Radić 2006", "Milan Lazić 1954", "Radmila Marić 1956"]
  expect found("luka") == ["Luka Kovač 1903–1980", "Luka Kovač 2012"]
}

test "nothing typed finds everyone, and a stranger's name nobody" {
  expect found("").size == river().people.size
  expect found("ana zebedee").is_empty()
}

test "a name is found as the screen writes it, or with the surname first" {
  expect found(each("Ana Ilić “Anka”", "\"anka\"", "Ilić, Anka")) == ["Ana Ilić 1979"]
}
