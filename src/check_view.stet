// The screen that checks a couple before a wedding.
part of view

// While a chain is shown, any more have to be scrolled to.
const max_rows_of_doubts = 4

fn show_check(register: Register, edit screen: CheckScreen) -> Action? {
  verdict_panel(register, edit screen)
  check = screen.check
  chain = check.impediment(Ground.all[screen.selected])?.chain
  has_doubts = not check.doubts.is_empty()
  if chain is some(shown) { chain_panel(register, shown, edit screen.selected_person) }
  doubts_panel(
    register,
    check.doubts,
    if chain is none { :fill } else { :at_most(max_rows_of_doubts) },
  )

  // Tab goes from the grounds to the chain, to the doubts and back, and skips what isn't there.
  if ui.has_focus("grounds") and chain is not none {
    if ui.is_pressed(:tab, help: "go into the chain") or ui.is_pressed(:enter) { ui.focus("chain") }
  } else if has_doubts and not ui.has_focus("doubts") {
    if ui.is_pressed(:tab, help: "doubts") { ui.focus("doubts") }
  } else if not ui.has_focus("grounds") and ui.is_pressed(:tab, help: "grounds") {
    ui.focus("grounds")
  }

  if not ui.has_focus("chain") { return none }
  person_keys((try chain).person_at(screen.selected_person), has_label: false)
}

table verdict_color(verdict: Verdict) -> tui.Color {
  :barred                             => :red
  :needs_dispensation or :cannot_tell => :yellow
  :no_impediment                      => :green
}

fn verdict_panel(register: Register, edit screen: CheckScreen) {
  check = screen.check
  ui.panel("Before a wedding", () => {
    couple = "{with_years(register, check.start)} and {with_years(register, check.goal)}"
    ui.column(height: :at_most(2), () => ui.text(couple))
    verdict = check.verdict()
    ui.label(verdict.title, style: Style { bold: true, color: verdict_color(verdict) })
    count = Ground.all.size
    selected = ui.list("grounds", count, screen.selected, height: :fixed(count), item: at => {
      ground_row(register, Ground.all[at], check.impediment(Ground.all[at]))
    })

    if selected != screen.selected { (screen.selected, screen.selected_person) = (selected, 0) }
  })
}

// Only the label gives way when the row is too long.
fn ground_row(register: Register, ground: Ground, found: Impediment?) {
  ui.row(gap: 2, () => {
    ui.label(ground.title, width: :fixed(Ground.godparenthood.title.size))
    if found is some(impediment) {
      ui.styled_text([label_run(register, impediment.chain)], wraps: false, width: :fill)
      degree = impediment.degree.map(number => "degree {number}, ") else ""
      ui.label("{degree}{impediment.gravity.title}")
    } else {
      ui.label("no impediment", style: muted)
    }
  })
}

fn doubts_panel(register: Register, doubts: [Doubt], height: ui.Length) {
  if doubts.is_empty() {
    ui.panel(
      "Doubts",
      height: height,
      children: () => ui.label("There are no doubts.", style: muted),
    )
    return
  }

  ui.panel("{doubts.size.with_noun("doubt", "doubts")} to ask the family about", () => {
    ui.scroll_list("doubts", doubts.size, height: height, item: at => {
      ui.text(doubt_words(register, doubts[at]))
    })
  })
}

fn doubt_words(register: Register, doubt: Doubt) -> Text {
  match doubt {
    :lacks_parent(person) => {
      parents = register.people[person].parents
      blanks = ParentRole.all.filter(role => parents.in_role(role) == :blank)
      missing = blanks.map(role => role.name).join(" or ")
      "{with_years(register, person)} has no recorded {missing}."
    }
    :married(person, spouse) =>
      "{with_years(register, person)} is married to {with_years(register, spouse)}."
  }
}

fn with_years(register: Register, id: Id) -> Text {
  person = register.people[id]
  if person.years().is_empty() { person.name } else { "{person.name} ({person.years()})" }
}
