// The screen that lists the pinned person's relatives.
part of view

fn show_relatives(register: Register, edit screen: RelativesScreen) -> Action? {
  pin = screen.pin.value
  shown = screen.shown.value
  title = "{shown.size.with_noun("relative", "relatives")} of {register.people[pin.person()].name}, closest first"
  ui.panel(title, () => {
    people_table(register, pin, shown, edit screen.selected)
    if shown.is_empty() { ui.label("The register records none.") }
  })

  person_keys(try shown.get(screen.selected))
}
