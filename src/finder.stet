// Finds people by name or nickname, whatever the capitals, accents and punctuation.
import text_search
import unicode
import ./register { Id, Register }
import ./spelling

// `words` are the folded words of a person's name and nicknames.
type Entry { id: Id, words: List<Text> }

// The entries are in order of name, and then of birth.
pub type Finder { entries: List<Entry> }

// From the best to the worst.
type Fit = whole_word | start_of_word | inside_word

pub fn Finder.new(register: Register) -> Finder {
  var entries = List<Entry>()
  for id: Id, person in register.people {
    entries.push(Entry { id, words: folded_words("{person.name} {person.nicknames.join(" ")}") })
  }

  entries.sort_by(entry => {
    person = register.people[entry.id]
    (folded_words(person.name), person.birth_order())
  })

  Finder { entries }
}

// Returns the people who match every word that was typed, in any order. So "ana" finds Ana first,
// then Anastasija, and then Stana.
pub fn Finder.find(self, query: Str) -> List<Id> {
  typed = folded_words(query)
  var found = List<(Int, Id)>()
  for entry in @entries {
    if entry.rank(typed) is some(rank) { found.push((rank, entry.id)) }
  }

  found.sort_by_int(((rank, _)) => rank)
  found.map(((_, id)) => id)
}

// Lower is better, and none isn't a match.
fn Entry.rank(self, typed: [Text]) -> Int? {
  var total = 0
  for word in typed { total += Int(try @fit(word)) }
  total
}

fn Entry.fit(self, typed: Str) -> Fit? {
  if @words.any(word => word == typed) { return :whole_word }
  if @words.any(word => word.starts_with(typed)) { return :start_of_word }
  if @words.any(word => word.contains(typed)) { :inside_word } else { none }
}

fn folded_words(text: Str) -> List<Text> {
  folded = text_search.fold(spelling.as_seen(text))
  unicode
    .split_where(folded, c => c == ' ' or unicode.is_punctuation_or_symbol(c))
    .filter(word => not word.is_empty())
    .map(word => "{word}")
}
