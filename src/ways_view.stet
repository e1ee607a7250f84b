// The screen behind a label: the ways in which two people are related, and the chain for each.
part of view

const max_rows_of_ways = 5

fn show_ways(register: Register, edit screen: WaysScreen) -> Action? {
  var action: Action? = none
  ways_panel(register, edit screen)
  if screen.ways.found.get(screen.selected) is some(chain) {
    chain_panel(register, chain, edit screen.selected_person)
    if replace(edit screen.resumes_in_chain, false) { ui.focus("chain") }
    if ui.has_focus("chain") {
      if ui.is_pressed(:tab, help: "ways") { ui.focus("ways") }
      action = person_keys(chain.person_at(screen.selected_person), has_label: false)
    } else if ui.is_pressed(:tab, help: "go into the chain") or ui.is_pressed(:enter) {
      ui.focus("chain")
    }
  } else {
    ui.spacer()
  }

  if ui.is_pressed(:char('m'), help: "wedding") {
    screen.resumes_in_chain = ui.has_focus("chain")
    action = :check(screen.goal)
  }

  if ui.is_pressed(:char('b'), help: scope_help(screen.ways.scope())) { screen.switch_scope() }

  action
}

fn ways_panel(register: Register, edit screen: WaysScreen) {
  ui.panel(
    "What {register.people[screen.goal].name} is to {register.people[screen.start].name}",
    () => {
      found = screen.ways.found
      if found.is_empty() {
        noun = if screen.ways.scope() == :blood_only { "blood tie" } else { "tie" }
        ui.label("The register records no {noun} between them.")
        return
      }

      height: ui.Length = :fixed(min(found.size, max_rows_of_ways))
      selected = ui.list("ways", found.size, screen.selected, height: height, item: at => {
        ui.row(gap: 1, () => {
          ui.label("{at + 1}.")
          ui.styled_text([label_run(register, found[at])], wraps: false, width: :fill)
          ui.label(naming.basis(found[at]), style: muted)
        })
      })

      ui.label(ways_count(screen), style: muted, align: :right)
      if selected != screen.selected { screen.select(selected) }
    },
  )
}

fn ways_count(screen: WaysScreen) -> Text {
  count = screen.ways.found.size
  by = if screen.ways.scope() == :blood_only { " by blood" } else { "" }
  if screen.ways.are_all_found() {
    "{count.with_noun("way", "ways")}{by} in all"
  } else {
    "the {count} closest ways{by}; go down to look for more"
  }
}

fn chain_panel(register: Register, chain: Chain, edit selected: Size) {
  ui.panel("The chain", () => {
    ui.column(height: :at_most(3), () => ui.styled_text([label_run(register, chain)]))
    ui.separator()
    selected = ui.list("chain", chain.steps.size + 1, selected, item: position => {
      id = chain.person_at(position)
      ui.row(gap: 1, () => {
        ui.label(link_text(register, chain, position), width: :fixed(21))
        ui.label(register.people[id].full_name(), style: strong, width: :fill)
        ui.label(register.people[id].years(), width: :fixed(9))
        ui.label(register.village_name(id), width: :fixed(14))
      })

      if naming.remark(register, chain, position) is some(remark) {
        ui.column(padding: (4, 0), () => ui.text(remark, style: muted))
      }
    })
  })
}

table arrow(tie: Tie) -> Str {
  :parent                 => "↑"
  :child                  => "↓"
  :sibling                => "→"
  :spouse or :co_parent   => "="
  :godparent or :godchild => "+"
}

fn link_text(register: Register, chain: Chain, position: Size) -> Text {
  if position == 0 { return "" }
  "{arrow(chain.steps[position - 1].tie)} {naming.link_words(register, chain, position)}"
}
