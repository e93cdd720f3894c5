// Helps tests to type keys on the real view, with no terminal, no file and no timers.
import extra/term_ui as ui
import ./app { App }
import ./lane { Frames }
import ./sheet { Sheet }
import ./view

// The editor on a screen of its own.
pub type Desk { pub app: App, session: ui.Session }

pub fn Desk.new(opened: Sheet, columns: Int = 80, rows: Int = 24) -> Desk {
  Desk { app: App.new(opened), session: ui.Session.new((columns, rows)) }
}

// Types these keys, and returns the screen's text.
pub fn Desk.press(edit self, typed: Str) -> Text {
  @session.send_keys(typed)
  @session
    .render((edit provider) => with ui.View = edit provider { view.show(edit @app, "shot.json") })
    .text()
}

// The sheet that a new file starts with.
pub fn new_sheet() -> Sheet { Sheet.new(48, "Layer 1") }

// The cursor starts on this frame of the front layer.
pub fn after(opened: Sheet, frame: Frames, typed: Str) -> App {
  var desk = Desk.new(opened)
  desk.app.run(:step(frame - 1))
  _ = desk.press(typed)
  desk.app
}

pub fn sheet_after(opened: Sheet, typed: Str) -> Sheet { after(opened, 1, typed).sheet }

pub fn lines_after(opened: Sheet, typed: Str, columns: Int = 80, rows: Int = 24) -> List<Text> {
  var desk = Desk.new(opened, columns, rows)
  desk.press(typed).lines().map(line => Text(line))
}

// Returns why these keys were refused, having checked that they changed nothing.
pub fn refusal(opened: Sheet, frame: Frames, typed: Str) -> Text? {
  app = after(opened, frame, typed)
  expect app.sheet == opened and not app.has_been_edited() and app.question is none
  app.refusal
}
