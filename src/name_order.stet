// How people are sorted by name, and so who counts as a namesake.
import ./register { Id, Register }
import ./spelling { folded_words, has_d_with_stroke }

// Returns everyone in order of name, and namesakes eldest first.
//
// A name is sorted by its folded words, so Đorđe comes where Dorde would. Djordje joins him there
// if someone in the register has that name with a đ. Otherwise dj is just two letters, as in Nadja.
pub fn everyone(register: Register) -> List<Id> {
  var names_with_stroke = Set<List<Text>>()
  for person in register.people {
    if not has_d_with_stroke(person.name) { continue }
    names_with_stroke.add(with_dj_as_d(folded_words(person.name)))
  }

  var ids = List.filled_by(register.people.size, at => Id.at(register.people, at))
  ids.sort_by(id => {
    person = register.people[id]
    name = folded_words(person.name)
    with_d = with_dj_as_d(name)
    (if names_with_stroke.has(with_d) { with_d } else { name }, person.birth_order())
  })

  ids
}

fn with_dj_as_d(words: [Text]) -> List<Text> { words.map(word => word.replace("dj", "d")) }
