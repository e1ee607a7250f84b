// What the screen shows, and what each key does. The view runs several times for each key, so the
// state changes only inside a handler, such as `if ui.is_pressed(…)`.
part family_view, find_view, people_table

import extra/term_ui as ui
import extra/tui { Style }
import ./app { Action, App, FamilyScreen, FindScreen }
import ./finder { Finder }
import ./register { Id, Register }
import ./naming

const muted = Style { dim: true }
const strong = Style { bold: true }

pub fn show(edit app: App) {
  register = app.register.value
  ui.row(padding: (1, 0), style: Style { reverse: true }, () => {
    ui.label("Kin and Godparents", style: strong)
  })

  // Each screen is a component of its own, so that it doesn't inherit another's scroll position.
  var action: Action? = none
  ui.component("screen {app.depth()}", () => {
    action = match edit app.screen {
      :find(screen) => show_find(register, app.finder.value, edit screen)
      :family(screen) => show_family(register, edit screen)
    }
  })

  if common_keys(app) is some(pressed) { action = pressed }
  ui.key_help()
  if action is some(chosen) { app.apply(chosen) }
}

fn common_keys(app: App) -> Action? {
  // While a name is being typed, letters aren't commands.
  is_typing = app.screen is :find(_)
  var action: Action? = none
  if not is_typing and ui.is_pressed(:char('/'), help: "find") { action = :find }
  if app.depth() > 0 and ui.is_pressed(:escape, help: "back") { action = :back }
  if not is_typing and ui.is_pressed(:char('q'), help: "quit") { ui.quit() }
  if ui.is_pressed(:char('q'), mods: :ctrl, help: if is_typing { "quit" } else { "" }) { ui.quit() }
  action
}
