// The screen that lists the pinned person's relatives, and narrows them to a village or to blood.
part of view

fn show_relatives(register: Register, edit screen: RelativesScreen) -> Action? {
  ui.panel(relatives_title(register, screen), () => {
    people_table(
      register,
      screen.pin.value,
      screen.shown.value,
      edit screen.selected,
      scope: screen.scope,
    )
    if screen.shown.is_empty() { ui.label("The register records none.") }
  })

  action = if screen.shown.get(screen.selected) is some(id) { person_keys(id) } else { none }
  if ui.is_pressed(:char('v'), help: "village") { screen.open_village_menu() }
  if ui.is_pressed(:char('b'), help: scope_help(screen.scope)) {
    screen.narrow(screen.scope.other(), screen.village)
  }

  if screen.menu_row is some(row) { village_menu(register, edit screen, row) }
  action
}

fn scope_help(scope: Scope) -> Str {
  if scope == :any_tie { "blood" } else { "all" }
}

fn relatives_title(register: Register, screen: RelativesScreen) -> Text {
  noun = if screen.scope == :blood_only { "blood relative" } else { "relative" }
  place = if screen.village is some(village) { " in {register.villages[village]}" } else { "" }
  count = screen.shown.size.with_noun(noun, "{noun}s")
  "{count} of {register.people[screen.pin.person()].name}{place}, closest first"
}

// The first row is for all the villages, and each of the others for one.
fn village_menu(register: Register, edit screen: RelativesScreen, row: Size) {
  village_at = List.filled_by(register.villages.size + 1, at => {
    if at == 0 { none } else { some(Village.at(register.villages, at - 1)) }
  })

  home = register.people[screen.pin.person()].village
  ui.dialog("village", "Relatives in which village?", width: :fixed(44), children: () => {
    selected = ui.list(
      "villages",
      village_at.size,
      row,
      height: :fixed(min(village_at.size, 12)),
      item: at => {
        village = village_at[at]
        name = if village is some(one) { register.villages[one] } else { "All villages" }
        ui.row(gap: 1, () => {
          ui.label(
            if village is not none and village == home { "{name} (home)" } else { name },
            width: :fill,
          )
          ui.label("{screen.count_in(village)}")
        })
      },
    )
    screen.menu_row = selected
    if ui.is_pressed(:enter, help: "choose") { screen.narrow(screen.scope, village_at[selected]) }

    if ui.is_pressed(:escape, help: "cancel") { screen.menu_row = none }
  })
}
