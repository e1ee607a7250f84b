// The screen that shows one person's family.
part of view

const role_column = ui.TableColumn { title: "Family", width: :fit }

fn show_family(register: Register, edit screen: FamilyScreen) -> Action? {
  members = screen.members.value
  ui.panel("The family of {register.people[screen.person].name}", () => {
    columns = [role_column] + person_columns
    screen.selected = ui.table_list(
      "family",
      columns,
      members.size,
      screen.selected,
      cell: (row, column) => {
        if column == 0 {
          ui.label(naming.label(register, members[row]))
        } else {
          person_cell(register, members[row].end(), column - 1)
        }
      },
    )
    ui.separator()
    ui.label(parentage(register, members[screen.selected].end()), style: muted)
  })

  if ui.is_pressed(:enter, help: "family") {
    :open_family(members[screen.selected].end())
  } else {
    none
  }
}
