// The screen: the sheet, with its totals above it, and the cursor's details and the keys below.
import extra/term_ui as ui
import extra/tui { Style }
import ./app { App, Question }
import ./grid
import ./keys
import ./wording

// This runs again after every key, so it changes the state only inside a handler.
pub fn show(edit app: App, title: Str) {
  // The totals are those of the sheet that's being edited.
  claim old app.shows_help or any ui.label(text) returned _ {
    text == wording.totals((old app).sheet, (old app).tally.value)
  }

  if app.shows_help { return help(edit app) }
  ui.row(gap: 3, () => {
    ui.label(wording.totals(app.sheet, app.tally.value), style: Style { bold: true })
    ui.label(title, style: Style { dim: true }, align: :right, width: :fill)
  })

  ui.canvas((edit canvas) => grid.draw(edit canvas, app))
  cursor_details(app)
  match app.question {
    some(question) => ask(edit app, question)
    none => take_commands(edit app)
  }
}

fn help(edit app: App) {
  ui.panel("Keys (Esc to go back)", height: :fill, padding: (1, 0), () => {
    ui.scroll_list("help", keys.help.size, row => ui.row(() => {
      (pressed, meaning) = keys.help[row]
      ui.label(pressed, style: Style { bold: true }, width: :fixed(16))
      ui.label(meaning)
    }))
  })

  if ui.is_pressed(:escape) or ui.is_pressed(:char('?')) or ui.is_pressed(:char('q')) {
    app.shows_help = false
  }
}

fn ask(edit app: App, question: Question) {
  ui.row(gap: 1, () => {
    ui.label(wording.prompt(question), style: Style { bold: true })
    if ui.text_input("answer", edit app.typed) { app.run(:answer(app.typed)) }
  })

  if ui.is_pressed(:escape) { app.run(:cancel) }
}

fn take_commands(edit app: App) {
  bottom_line(app)
  ui.on_event(event => {
    :key(key, mods) = event else return false
    app.run(keys.command_for(key, mods) else return false)
    true
  })

  if ui.is_pressed(:char('?')) { app.shows_help = true }
  if ui.is_pressed(:char('q')) { ui.quit() }
  if ui.is_pressed(:char('P')) {
    app.prints_on_exit = true
    ui.quit()
  }
}

fn cursor_details(app: App) {
  ui.row(gap: 3, () => {
    ui.label(wording.hold_at(app.sheet.layers[app.layer], app.frame))
    picture = wording.picture_at(app.sheet, app.frame)
    ui.label(picture, style: Style { color: :green }, align: :right, width: :fill)
  })
}

fn bottom_line(app: App) {
  match app.refusal {
    some(reason) => warning(reason)
    none => ui.label(keys.hints, style: Style { dim: true })
  }
}

pub fn warning(message: Str) { ui.text(message, style: Style { color: :red, bold: true }) }
