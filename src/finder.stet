// Finds people by name or nickname, whatever the capitals, accents and punctuation.
import ./name_order
import ./register { Id, Register }
import ./spelling { TypedWord }

// `words` has each form of each word in a person's name and nicknames.
type Entry { id: Id, words: List<Text> }

// The entries are in order of name, and then of birth.
pub type Finder { entries: List<Entry> }

// From the best to the worst.
type Fit = whole_word | start_of_word | inside_word

pub fn Finder.new(register: Register) -> Finder {
  entries = name_order.everyone(register).map(id => {
    person = register.people[id]
    Entry { id, words: spelling.words_to_match("{person.name} {person.nicknames.join(" ")}") }
  })

  Finder { entries }
}

// Returns the people who match every word that was typed, in any order. So "ana" finds Ana first,
// then Anastasija, and then Stana.
pub fn Finder.find(self, query: Str) -> List<Id> {
  typed = spelling.typed_words(query)
  var found = List<(Int, Id)>()
  for entry in @entries {
    if entry.rank(typed) is some(rank) { found.push((rank, entry.id)) }
  }

  found.sort_by_int(((rank, _)) => rank)
  found.map(((_, id)) => id)
}

// Lower is better, and none isn't a match.
fn Entry.rank(self, typed: [TypedWord]) -> Int? {
  var total = 0
  for word in typed { total += Int(try @fit(word)) }
  total
}

fn Entry.fit(self, spellings: TypedWord) -> Fit? {
  if spellings.any(typed => @words.has(typed)) { return :whole_word }
  if spellings.any(typed => @words.any(word => word.starts_with(typed))) { return :start_of_word }
  if spellings.any(typed => @words.any(word => word.contains(typed))) { :inside_word } else { none }
}
