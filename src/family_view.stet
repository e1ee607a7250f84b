// The screen that shows one person's family.
part of view

fn show_family(register: Register, pin: Viewpoint?, edit screen: FamilyScreen) -> Action? {
  members = screen.members.value
  ui.panel("The family of {register.people[screen.person].name}", () => {
    people_table(register, pin, members.map(chain => chain.end()), edit screen.selected, members)
  })

  person_keys(members[screen.selected].end())
}
