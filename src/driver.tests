// Runs the view with no terminal.
import extra/term_ui as ui
import ./app { App }
import ./show { Show }
import ./view

pub const up = "\x1b[A"
pub const down = "\x1b[B"
pub const left = "\x1b[D"
pub const home = "\x1b[H"
pub const backspace = "\x7f"

pub data Driver { app: App, session: ui.Session }

pub fn Driver.new(take show: Show) -> Driver {
  Driver { app: App(show), session: ui.Session.new((80, 24)) }
}

// Types the keys, and returns what's then on the screen.
pub fn Driver.press(edit self, keys: Str) -> Text {
  @session.send_keys(keys, uses_alt: false)
  @session.render((edit provider) => with ui.View = edit provider { view.show(edit @app) }).text()
}

pub fn screen_after(take show: Show, keys: Str) -> Text {
  var driver = Driver(show)
  driver.press(keys)
}
