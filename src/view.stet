// What the screen shows, and what each key does. The view runs several times for each key, so the
// state changes only inside a handler, such as `if ui.is_pressed(…)`.
part check_view, family_view, find_view, people_table, relatives_view, ways_view

import extra/term_ui as ui
import extra/tui { Run, Style }
import ./app { Action, App, CheckScreen, FamilyScreen, FindScreen, RelativesScreen, WaysScreen }
import ./finder { Finder }
import ./impediments { Ground, Impediment }
import ./naming
import ./register { Id, ParentRole, Parents, Register, Village }
import ./relatives { Viewpoint }
import ./routes { Scope }
import ./ties { Chain, Tie }
import ./wedding { Doubt, Verdict }

const muted = Style { dim: true }
const strong = Style { bold: true }

pub fn show(edit app: App) {
  register = app.register.value
  pin = app.pin?.value
  title_bar(register, pin)

  // Each screen is a component of its own, so that it doesn't inherit another's scroll position.
  var action: Action? = none
  ui.component("screen {app.depth()}", () => {
    action = match edit app.screen {
      :find(screen) => show_find(register, pin, app.finder.value, edit screen)
      :family(screen) => show_family(register, pin, edit screen)
      :relatives(screen) => show_relatives(register, edit screen)
      :ways(screen) => show_ways(register, edit screen)
      :check(screen) => show_check(register, edit screen)
    }
  })

  if common_keys(app) is some(pressed) { action = pressed }
  ui.key_help()
  if action is some(chosen) { app.apply(chosen) }
}

fn title_bar(register: Register, pin: Viewpoint?) {
  ui.row(gap: 2, padding: (1, 0), style: Style { reverse: true }, () => {
    ui.label("Kin and Godparents", style: strong)
    status = if pin is some(viewpoint) {
      "Pinned: {register.people[viewpoint.person()].full_name()}"
    } else {
      "Nobody is pinned"
    }

    ui.label(status, align: :right, width: :fill)
  })
}

fn common_keys(app: App) -> Action? {
  // While a name is being typed, letters aren't commands.
  is_typing = app.screen is :find(_)
  var action: Action? = none
  if app.pin is not none
      and app.screen is :family(_)
      and ui.is_pressed(:char('r'), help: "relatives") {
    action = :list_relatives
  }

  if not is_typing and ui.is_pressed(:char('/'), help: "find") { action = :find }
  if app.depth() > 0 and ui.is_pressed(:escape, help: "back") { action = :back }
  if not is_typing and ui.is_pressed(:char('q'), help: "quit") { ui.quit() }
  if ui.is_pressed(:char('q'), mods: :ctrl, help: if is_typing { "quit" } else { "" }) { ui.quit() }
  action
}
