// The screen that checks a couple before a wedding.
part of view

fn show_check(register: Register, edit screen: CheckScreen) -> Action? {
  var action: Action? = none
  verdict_panel(register, edit screen)
  if screen.check.impediment(Ground.all[screen.selected]) is some(impediment) {
    chain_panel(register, impediment.chain, edit screen.selected_person)
    if ui.has_focus("chain") {
      if ui.is_pressed(:tab, help: "grounds") { ui.focus("grounds") }
      action = person_keys(impediment.chain.person_at(screen.selected_person), has_label: false)
    } else if ui.is_pressed(:tab, help: "go into the chain") or ui.is_pressed(:enter) {
      ui.focus("chain")
    }
  } else {
    ui.spacer()
  }

  action
}

table verdict_color(verdict: Verdict) -> tui.Color {
  :barred                             => :red
  :needs_dispensation or :cannot_tell => :yellow
  :no_impediment                      => :green
}

fn verdict_panel(register: Register, edit screen: CheckScreen) {
  check = screen.check
  ui.panel("Before a wedding", () => {
    couple = "{with_years(register, check.start)} and {with_years(register, check.goal)}"
    ui.column(height: :at_most(2), () => ui.text(couple))
    verdict = check.verdict()
    ui.label(verdict.title, style: Style { bold: true, color: verdict_color(verdict) })
    count = Ground.all.size
    selected = ui.list("grounds", count, screen.selected, height: :fixed(count), item: at => {
      ground_row(register, Ground.all[at], check.impediment(Ground.all[at]))
    })

    if selected != screen.selected { (screen.selected, screen.selected_person) = (selected, 0) }
  })
}

// Only the label gives way when the row is too long.
fn ground_row(register: Register, ground: Ground, found: Impediment?) {
  ui.row(gap: 2, () => {
    ui.label(ground.title, width: :fixed(Ground.godparenthood.title.size))
    if found is some(impediment) {
      ui.styled_text([label_run(register, impediment.chain)], wraps: false, width: :fill)
      degree = impediment.degree.map(number => "degree {number}, ") else ""
      ui.label("{degree}{impediment.gravity.title}")
    } else {
      ui.label("no impediment", style: muted)
    }
  })
}

fn with_years(register: Register, id: Id) -> Text {
  person = register.people[id]
  if person.years().is_empty() { person.name } else { "{person.name} ({person.years()})" }
}
