// Runs the view with no terminal.
import extra/term_ui as ui
import ./app { App, Page }
import ./sheet
import ./show { Show }
import ./view

// Enter is written as \r, since it ends each field that's typed into a form.
pub const up = "\x1b[A"
pub const down = "\x1b[B"
pub const left = "\x1b[D"
pub const home = "\x1b[H"
pub const backspace = "\x7f"
pub const escape = "\x1b"
pub const tab = "\t"
pub const shift_tab = "\x1b[Z"
pub const ctrl_c = "\x03"

// Ctrl-U, which empties a field.
pub const clear = "\x15"

// The keys that turn from one page to another, by the shorter way round.
pub fn turn(from: Page, to: Page) -> Text {
  ahead = (Int(to) - Int(from)).floor_mod(Page.all.size)
  back = Page.all.size - ahead
  if ahead <= back { tab.repeat(ahead) } else { shift_tab.repeat(back) }
}

// The keys that save a start time, from the Settings page.
pub fn set_start_time(typed: Str) -> Text { "{"\r".repeat(7)}{clear}{typed}\r" }

// Some of these fill in a whole form, since single keys would seldom get through one.
pub const commands = [
  " ",
  "       ",
  "1",
  "2",
  "3",
  "4",
  "r",
  "c",
  "a",
  "p",
  "x",
  "f",
  "u",
  "[",
  "]",
  "d",
  "s",
  "\r",
  tab,
  shift_tab,
  escape,
  up,
  down,
  left,
  home,
  backspace,
  "sAlley\r3\r3\rn\r",
  "owire\r1\r0\r\r",
  "owire\r2\r1\r6\r",
  "ggate\r0\r1\r3\r",
  "ntracks\r1\r2\r",
  "pDance\r2\rUpright\r9\r5\r",
  "aCurl\r3\r2\r0\r0\r9\r1\r1\r",
  "aGreens\r5\r",
  "\r{clear}BOW\r\r\r\r\r\r\r\r",
  "\r{clear}reds\r\r",
  set_start_time("23:59:50"),
]

pub data Driver { app: App, session: ui.Session }

pub fn Driver.new(take show: Show) -> Driver {
  Driver { app: App(show), session: ui.Session.new((80, 24)) }
}

// Types the keys, and returns what's then on the screen.
pub fn Driver.press(edit self, keys: Str) -> Text {
  @session.send_keys(keys, uses_alt: false)
  @session.render((edit provider) => with ui.View = edit provider { view.show(edit @app) }).text()
}

// The same, once it has turned to the page. A driver starts on Rehearse.
pub fn Driver.press_on(edit self, page: Page, keys: Str = "") -> Text {
  @press("{turn(@app.page, page)}{keys}")
}

pub fn Driver.sheet(self) -> Text { sheet.text(@app.editor.run) }

// What the crew is told to do at each cue.
pub fn Driver.instructions(self) -> List<Text> {
  @app.editor.cues.map(cue => sheet.instruction(@app.editor.run, cue))
}

pub fn screen_after(take show: Show, keys: Str) -> Text {
  var driver = Driver(show)
  driver.press(keys)
}

pub fn screen_on(page: Page, take show: Show, keys: Str = "") -> Text {
  screen_after(show, "{turn(:rehearse, page)}{keys}")
}

pub fn last_lines(screen: Str, count: Size) -> List<Text> {
  screen.lines().last_items(count).map(line => "{line.trim()}")
}

// This has the notice, or else the verdict.
pub fn last_line(screen: Str) -> Text { last_lines(screen, 1)[0] }
