// What every list of people shows.
part of view

const person_columns: List<ui.TableColumn> = [
  ui.TableColumn { title: "Name", width: :weighted(4) },
  ui.TableColumn { title: "Born", width: :fixed(9) },
  ui.TableColumn { title: "Village", width: :at_most(14) },
]

fn person_cell(register: Register, id: Id, column: Size) {
  match column {
    0 => ui.label(register.people[id].full_name())
    1 => ui.label(register.people[id].years(), style: muted)
    else => ui.label(register.village_name(id))
  }
}

// Villages are full of namesakes, who are told apart by their parents.
fn parentage(register: Register, id: Id) -> Text {
  person = register.people[id]
  parents = person.parents.known().map(parent => register.people[parent].name)
  if parents.is_empty() { return "{person.name}, whose parents aren't recorded" }
  "{person.name}, {naming.tie_word(:child, person.sex)} of {parents.join(" and ")}"
}
