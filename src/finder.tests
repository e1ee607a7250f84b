import random
import unicode
import ./helpers { accepted, headings, pick, river }

fn found(query: Str) -> List<Text> {
  register = river()
  Finder.new(register)
    .find(query)
    .map(id => { "{register.people[id].name} {register.people[id].years()}" })
}

test "a name is found without its capitals or accents, and with its words in any order" {
  expect found("milos") == ["Miloš Kovač 1930–2009"]
  expect found("  ILIĆ  an").first() == "Ana Ilić 1979"
  expect found("dorde") == ["Đorđe Marić 1926–2001"]
}

test "any of a person's nicknames finds them" {
  expect found("pera").first_items(2) == ["Petar Babić 1959", "Petar Ilić 1925–2003"]
  expect found("beekeeper") == ["Petar Babić 1959"]
}

test "whole words come first, and namesakes are in order of birth" {
  expect found("mila") == ["Mila Radić 2006", "Milan Lazić 1954", "Radmila Marić 1956"]
  expect found("luka") == ["Luka Kovač 1903–1980", "Luka Kovač 2012"]
}

test "nothing typed finds everyone, and a stranger's name nobody" {
  expect found("").size == river().people.size
  expect found("ana zebedee").is_empty()
}

test "a name is found as the screen writes it, or with the surname first" {
  expect found(each("Ana Ilić “Anka”", "Ilić, Anka")) == ["Ana Ilić 1979"]
  expect found("\"anka\"") == ["Ana Ilić 1979", "Desanka Lazić 1931–2020"]
}

// Some are the start or the end of another, so that every kind of fit comes up.
const name_words = ["Ana", "Anastasija", "Stana", "Ilić", "Mila", "Milan"]

// What stands between the words of a name, in a register or as it's typed.
const gaps = [" ", "  ", "\u{a0}", "\n", "-", ", ", ". ", " (", ") ", " “", "” ", "’", " / "]

fn drawn_words(edit rng: random.Rng, count: Int) -> List<Text> {
  List.filled_by(count, _ => pick(edit rng, name_words))
}

// Text that's pasted from elsewhere may also have a soft hyphen inside a word.
fn punctuated(edit rng: random.Rng, words: [Text]) -> Text {
  var text = ""
  for word in words {
    text.add(if rng.below(4) == 0 { "{word[..1]}\u{ad}{word[1..]}" } else { word })
    text.add(pick(edit rng, gaps))
  }

  text
}

fn register_of(people: [(Text, Text)]) -> Register {
  var text: Text = headings
  for id, (name, nickname) in people { text.add("{id},\"{name}\",\"{nickname}\",,,,,,,,\n") }
  accepted(text)
}

test "only the words of a name count, in who is found and in what order" (seed: u64) {
  var rng = random.new(seed)
  people = List.filled_by(6, _ => (drawn_words(edit rng, 2), drawn_words(edit rng, rng.below(2))))
  plain = register_of(people.map(((name, nickname)) => (name.join(" "), nickname.join(" "))))
  written = register_of(
    people.map(((name, nickname)) => (punctuated(edit rng, name), punctuated(edit rng, nickname)))
  )

  finder = Finder.new(written)
  for id: Id, person in written.people { expect finder.find(person.full_name()).has(id) }
  for count in 0..3 {
    typed = drawn_words(edit rng, count)
    expect finder.find(punctuated(edit rng, typed)) == Finder.new(plain).find(typed.join(" "))
  }
}

const d_and_dj = """
  a,Đorđe Marić,Đoka,M,1926,,,,,,
  b,Djordje Babić,,M,1930,,,,,,
  c,Nada Ilić,,F,1957,,,,,,
  d,Nadja Savić,,F,1950,,,,,,
  """

fn found_among(rows: Str, query: Str) -> List<Text> {
  register = Register.from_csv(headings + rows)
  Finder.new(register).find(query).map(id => register.people[id].name)
}

test "đ is found as d or dj, but d and dj stay different" {
  expect found_among(d_and_dj, each("djordje", "đorđe", "ĐORĐE"))
    == ["Djordje Babić", "Đorđe Marić"]
  expect found_among(d_and_dj, each("dorde", "djoka")) == ["Đorđe Marić"]
  expect found_among(d_and_dj, "nada") == ["Nada Ilić"]
  expect found_among(d_and_dj, "nadja") == ["Nadja Savić"]
}

// There are so few letters that one word is often part of another.
fn word_of_letters(edit rng: random.Rng, max_size: Int) -> Text {
  List.filled_by(1 + rng.below(max_size), _ => pick(edit rng, ["a", "j", "d", "dj", "đ"])).join("")
}

// 0 is for a whole word, 1 for its start and 2 for any other part.
fn best_fit(typed: Str, words: [Text]) -> Int? {
  var fits = List<Int>()
  for word in words {
    for (in_word, in_typed) in [("d", "d"), ("d", "dj"), ("dj", "d"), ("dj", "dj")] {
      whole = word.replace("đ", in_word)
      piece = typed.replace("đ", in_typed)
      if whole.find_bytes(piece) is some(at) {
        fits.push(if whole == piece { 0 } else if at == 0 { 1 } else { 2 })
      }
    }
  }

  fits.min()
}

fn in_any_case(edit rng: random.Rng, words: [Text]) -> Text {
  words.map(word => if rng.below(2) == 0 { word } else { unicode.upper(word) }).join(" ")
}

test "each word may take đ as d or as dj, wherever it is, and the best fit counts" (seed: u64) {
  var rng = random.new(seed)
  people = List.filled_by(8, _ => List.filled_by(3, _ => word_of_letters(edit rng, 4)))
  finder = Finder.new(
    register_of(
      people.map(words => (in_any_case(edit rng, words[..2]), in_any_case(edit rng, words[2..])))
    )
  )

  for count in [1, 1, 2, 2] {
    typed = List.filled_by(count, _ => word_of_letters(edit rng, 3))
    fits = people.map(words => typed.filter_map(word => best_fit(word, words)))
    listed = finder.find(in_any_case(edit rng, typed)).map(id => Int(id))
    expect listed.sorted()
      == List.filled_by(people.size, at => at).filter(at => fits[at].size == count)
    expect listed.map(at => fits[at].sum()).is_sorted()
  }
}

test "whatever stands around đ, a name is found by itself and with d or dj" (
  before: Text,
  after: Text,
) {
  name = "{before}đ{after}".replace("\"", "")
  cell = if name.count(",") >= 10 { "({name})" } else { name }  // It mustn't pass for ditto marks.
  finder = Finder.new(register_of([(cell, "")]))
  for letters in ["đ", "d", "dj"] {
    expect finder.find(name.replace("đ", letters).replace("Đ", letters)).size == 1
  }
}

test "namesakes are in order of birth, however their đ is written" {
  spellings = ["Đorđe Đurić", "Djordje Djurić", "Dorde Duric", "Djordje Đurić"]
  elder = each(spellings)
  younger = each(spellings)
  rows = "a,{younger},,,1950,,,,,,\nb,Đorđe Đurić,,,1940,,,,,,\nc,{elder},,,1930,,,,,,"
  expect found_among(rows, each("", "đorđe")) == [elder, "Đorđe Đurić", younger]
}

test "names with a plain d and a plain dj aren't namesakes" {
  rows = "a,Nadja Ilić,,,1930,,,,,,\nb,Nada Savić,,,1940,,,,,,\nc,Nada Ilić,,,1950,,,,,,"
  expect found_among(rows, "nad") == ["Nada Ilić", "Nada Savić", "Nadja Ilić"]
}

const with_punctuation = """
  a,Ana-Marija Ilić,,F,1979,,,,,,
  b,Marija D'Amico,,F,1980,,,,,,
  c,Anamarija Babić,,F,1981,,,,,,
  d,Ana Marija Savić,,F,1982,,,,,,
  e,Đurđa Lazić,Đuka-Mala,F,1983,,,,,,
  """

test "a name is found without the punctuation inside it, but not without its spaces" {
  expect found_among(with_punctuation, "anamarija") == ["Ana-Marija Ilić", "Anamarija Babić"]
  expect found_among(with_punctuation, "ana-marija")
    == ["Ana-Marija Ilić", "Ana Marija Savić", "Anamarija Babić"]
  expect found_among(with_punctuation, each("damico", "amico")) == ["Marija D'Amico"]
  expect found_among(with_punctuation, each("djukamala", "dukamala")) == ["Đurđa Lazić"]
}

test "a name is sorted by its parts, so one that's written as one word isn't its namesake" {
  rows = """
    a,Anamarija Ilić,,F,1950,,,,,,
    b,Ana-Marija Ilić,,F,1980,,,,,,
    c,Ana Marija Ilić,,F,1970,,,,,,
    """
  expect found_among(rows, "ilic") == ["Ana Marija Ilić", "Ana-Marija Ilić", "Anamarija Ilić"]
  expect found_among(rows, "anamarija") == ["Ana-Marija Ilić", "Anamarija Ilić"]
}

const inner_marks = ["-", "'", "’", "ʼ", "´", ".", "–", "/", ".-"]

// Puts a mark between two parts never, half the time or always, for a `chance` of 0, 1 or 2.
fn joined(edit rng: random.Rng, parts: [Text], chance: Int) -> Text {
  var word = copy parts[0]
  for part in parts[1..] {
    if rng.below(2) < chance { word.add(pick(edit rng, inner_marks)) }
    word.add(part)
  }

  word
}

// Each person has a name of two words and two nicknames, and each of those has up to three parts.
fn people_with_marks(edit rng: random.Rng) -> (List<List<List<Text>>>, Finder) {
  people = List.filled_by(6, _ => {
    List.filled_by(4, _ => List.filled_by(1 + rng.below(3), _ => word_of_letters(edit rng, 2)))
  })

  rows = people.map(words => {
    written = words.map(parts => joined(edit rng, parts, chance: 2))
    (in_any_case(edit rng, written[..2]), written[2..].join(";"))
  })

  (people, Finder.new(register_of(rows)))
}

test "everyone is found with all, some or none of their punctuation" (seed: u64) {
  var rng = random.new(seed)
  (people, finder) = people_with_marks(edit rng)
  for at, words in people {
    for chance in 0..=2 {
      typed = words.map(parts => joined(edit rng, parts, chance)).join(" ")
      expect finder.find(typed).any(id => Int(id) == at)
    }
  }
}

test "a word fits as well without its punctuation as its parts do, and no two are joined" (
  seed: u64,
) {
  var rng = random.new(seed)
  (people, finder) = people_with_marks(edit rng)
  for _ in 0..10 {
    typed = word_of_letters(edit rng, 4)
    fits = people.map(words => best_fit(typed, words.flat_map(parts => parts + [parts.join("")])))
    listed = finder.find(typed).map(id => Int(id))
    expect listed.sorted()
      == List.filled_by(people.size, at => at).filter(at => fits[at] is not none)
    expect listed.filter_map(at => fits[at]).is_sorted()
  }
}
