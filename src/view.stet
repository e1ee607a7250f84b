// What the screen shows, and what each key does.
import extra/term_ui as ui
import ./register { Register }

pub fn show(register: Register) {
  ui.panel("Everyone", () => ui.scroll_list("people", register.people.size, at => {
    ui.label(register.people[at].full_name())
  }))

  if ui.is_pressed(:char('q'), mods: :ctrl, help: "quit") { ui.quit() }
  ui.key_help()
}
