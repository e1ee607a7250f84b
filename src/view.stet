// What the screen shows, and what each key does. The view runs several times for each key, so the
// state changes only inside a handler, such as `if ui.is_pressed(…)`.
part find_view, people_table

import extra/term_ui as ui
import extra/tui { Style }
import ./app { App, FindScreen }
import ./finder { Finder }
import ./register { Id, Register }
import ./naming

const muted = Style { dim: true }
const strong = Style { bold: true }

pub fn show(edit app: App) {
  register = app.register.value
  ui.row(padding: (1, 0), style: Style { reverse: true }, () => {
    ui.label("Kin and Godparents", style: strong)
  })

  match edit app.screen {
    :find(screen) => show_find(register, app.finder.value, edit screen)
  }

  ui.key_help()
}
