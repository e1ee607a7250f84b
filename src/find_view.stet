// The screen that finds someone by name or nickname.
part of view

fn show_find(
  register: Register,
  pin: Viewpoint?,
  finder: Finder,
  edit screen: FindScreen,
) -> Action? {
  var is_chosen = false
  ui.panel("Find someone", () => {
    ui.row(gap: 2, () => {
      is_chosen =
        ui.text_input("query", edit screen.query, placeholder: "Type a name or a nickname")
      ui.label("enter opens their family", style: muted)
    })

    if ui.has_changed("query", screen.query) { screen = FindScreen.new(finder, screen.query) }
    ui.separator()

    people_table(register, pin, screen.found.value, edit screen.selected, takes_focus: false)
    if screen.found.is_empty() { ui.label("Nobody has that name or nickname.") }
  })

  selected = try screen.found.value.get(screen.selected)
  if pin is not none and ui.is_pressed(:tab, help: "chain") { return :open_ways(selected) }
  if is_chosen { :open_family(selected) } else { none }
}
