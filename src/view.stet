// The screen: the sheet, with a line of keys below it.
import extra/term_ui as ui
import extra/tui { Style }
import ./app { App }
import ./grid
import ./keys

// This runs again after every key, so it changes the state only inside a handler.
pub fn show(edit app: App) {
  ui.canvas((edit canvas) => grid.draw(edit canvas, app))
  bottom_line(app)
  ui.on_event(event => {
    :key(key, mods) = event else return false
    app.run(keys.command_for(key, mods) else return false)
    true
  })

  if ui.is_pressed(:char('q')) { ui.quit() }
}

fn bottom_line(app: App) {
  match app.refusal {
    some(reason) => ui.text(reason, style: Style { color: :red, bold: true })
    none => ui.label(keys.hints, style: Style { dim: true })
  }
}
