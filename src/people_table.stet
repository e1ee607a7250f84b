// The columns that every list of people has.
part of view

const person_columns = [
  ui.TableColumn { title: "Name", width: :weighted(4) },
  ui.TableColumn { title: "Born", width: :fixed(9) },
  ui.TableColumn { title: "Village", width: :at_most(14) },
]

fn person_cell(register: Register, id: Id, column: Size) {
  match column {
    0 => ui.label(register.people[id].full_name())
    1 => ui.label(register.people[id].years(), style: muted)
    else => ui.label(register.village_name(id))
  }
}
