// Finds people by name or nickname, whatever the capitals, accents and punctuation.
import text_search
import unicode
import ./register { Id, Register }
import ./spelling

// The ways to spell one word, folded. If it has đ there are two, first with d and then with dj.
type Spellings = List<Text>

// `words` has each form of each word in a person's name and nicknames.
type Entry { id: Id, words: List<Text> }

// The entries are in order of name, and then of birth.
pub type Finder { entries: List<Entry> }

// From the best to the worst.
type Fit = whole_word | start_of_word | inside_word

pub fn Finder.new(register: Register) -> Finder {
  var entries = List<Entry>(), names_with_stroke = Set<List<Text>>()
  for id: Id, person in register.people {
    names = "{person.name} {person.nicknames.join(" ")}"
    entries.push(Entry { id, words: unicode.words(names).flat_map(word => forms_of(word)) })
    if has_d_with_stroke(person.name) {
      names_with_stroke.add(without_dj(folded_words(person.name)))
    }
  }

  // Djordje is sorted with a namesake who is written Đorđe, so that age decides between them.
  entries.sort_by(entry => {
    person = register.people[entry.id]
    name = folded_words(person.name)
    with_d = without_dj(name)
    (if names_with_stroke.has(with_d) { with_d } else { name }, person.birth_order())
  })

  Finder { entries }
}

// Returns the people who match every word that was typed, in any order. So "ana" finds Ana first,
// then Anastasija, and then Stana.
pub fn Finder.find(self, query: Str) -> List<Id> {
  typed = spellings_of_words(query)
  var found = List<(Int, Id)>()
  for entry in @entries {
    if entry.rank(typed) is some(rank) { found.push((rank, entry.id)) }
  }

  found.sort_by_int(((rank, _)) => rank)
  found.map(((_, id)) => id)
}

// Lower is better, and none isn't a match.
fn Entry.rank(self, typed: [Spellings]) -> Int? {
  var total = 0
  for word in typed { total += Int(try @fit(word)) }
  total
}

fn Entry.fit(self, spellings: Spellings) -> Fit? {
  if spellings.any(typed => @words.has(typed)) { return :whole_word }
  if spellings.any(typed => @words.any(word => word.starts_with(typed))) { return :start_of_word }
  if spellings.any(typed => @words.any(word => word.contains(typed))) { :inside_word } else { none }
}

// A word with punctuation inside it counts as its parts, and also as one word without it.
fn forms_of(word: Str) -> List<Text> {
  parts = spellings_of_words(word)
  var forms = parts.flat_map(spellings => spellings)
  if parts.size > 1 {
    forms.push(parts.map(spellings => spellings[0]).join(""))
    forms.push_unique(parts.map(spellings => spellings[spellings.size - 1]).join(""))
  }

  forms
}

fn spellings_of_words(text: Str) -> List<Spellings> {
  var words: List<Spellings> = folded_words(text).map(word => [word])
  if has_d_with_stroke(text) {
    with_dj = text.replace("đ", "dj").replace("Đ", "dj")
    for at, word in folded_words(with_dj) { words[at].push_unique(word) }
  }

  words
}

fn has_d_with_stroke(text: Str) -> Bool { text.contains("đ") or text.contains("Đ") }

fn without_dj(words: [Text]) -> List<Text> { words.map(word => word.replace("dj", "d")) }

// Folding turns đ into d.
fn folded_words(text: Str) -> List<Text> {
  folded = text_search.fold(spelling.as_seen(text))
  unicode
    .split_where(folded, c => c == ' ' or unicode.is_punctuation_or_symbol(c))
    .filter(word => not word.is_empty())
    .map(word => "{word}")
}
