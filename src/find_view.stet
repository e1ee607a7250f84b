// The screen that finds someone by name or nickname.
part of view

fn show_find(register: Register, finder: Finder, edit screen: FindScreen) {
  ui.panel("Find someone", () => {
    _ = ui.text_input("query", edit screen.query, placeholder: "Type a name or a nickname")
    if ui.has_changed("query", screen.query) { screen = FindScreen.new(finder, screen.query) }
    ui.separator()

    found = screen.found.value
    screen.selected = ui.table_list(
      "found",
      person_columns,
      found.size,
      screen.selected,
      takes_focus: false,
      cell: (row, column) => person_cell(register, found[row], column),
    )
    ui.separator()
    if found.get(screen.selected) is some(id) {
      ui.label(parentage(register, id), style: muted)
    } else {
      ui.label("Nobody has that name or nickname.")
    }
  })

  if ui.is_pressed(:char('q'), mods: :ctrl, help: "quit") { ui.quit() }
}

// Villages are full of namesakes, who are told apart by their parents.
fn parentage(register: Register, id: Id) -> Text {
  person = register.people[id]
  parents = person.parents.known().map(parent => register.people[parent].name)
  if parents.is_empty() { return "{person.name}, whose parents aren't recorded" }
  "{person.name}, {naming.tie_word(:child, person.sex)} of {parents.join(" and ")}"
}
