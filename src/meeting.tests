// Runs the view with no terminal, on the folder "home" of the test's disk, and reads its screen.
import extra/term_ui as ui
import ./app { App }
import ./cycle { Sitting }
import ./folder
import ./labels { dish_names }
import ./sheets { Sheets }
import ./view

pub const up = "\x1b[A"
pub const down = "\x1b[B"
pub const right = "\x1b[C"
pub const left = "\x1b[D"
pub const escape = "\x1b"
pub const tab = "\t"

// Those that change the menu or read it again, in an open sitting.
pub const changing_keys = ["x", "x", down, left, right, "c", "v", "f", "a\r", "u", "r", "p"]

pub type Keys = List<u8> where it.size <= 30

pub data Meeting { state: App, session: ui.Session }

pub fn Meeting.new(size: (Int, Int) = (80, 24)) -> Meeting {
  Meeting { state: App.new(folder.load("home")), session: ui.Session.new(size) }
}

pub fn meeting_on(sheets: Sheets) -> Meeting {
  sheets.save()
  Meeting.new()
}

// Returns the text on the screen after these keys are typed.
pub fn Meeting.press(edit self, keys: Str) -> Text {
  @session.send_keys(keys, uses_alt: false)
  @session
    .render((edit provider) => with ui.View = edit provider { view.show(edit @state, "home") })
    .text()
}

pub fn screen_after(keys: Str) -> Text {
  var meeting = Meeting.new()
  meeting.press(keys)
}

pub fn saved_dishes(sitting: Sitting) -> Text {
  plan = folder.load("home").into_plan()
  dish_names(plan.home.value, plan.offer(sitting))
}

// The screen's words, without its borders, scroll bars or line breaks.
pub fn words_on(screen: Str) -> Text {
  screen.replace("│", " ").replace("┃", " ").words().list().join(" ")
}

// Reads the lowest panel, pressing Tab for as long as the screen offers it. Returns the text beside
// each heading, with a line break wherever the screen has one.
pub fn Meeting.read_panel(edit self) -> Map<Text, Text> {
  var facts = Map<Text, Text>(), screen = @press("")
  loop {
    lines = screen.lines()
    top = lines.find_last_where(line => line.starts_with("╭")) else panic("there's no panel")
    var heading = ""
    for line in lines[top + 1..] {
      row = line.strip_prefix("│ ") else break
      if row.contains("Tab") { continue }
      if not row[..12].is_blank() { heading = row[..12].trim() }
      text = row[12..].trim_suffix("│").trim()
      if not text.is_empty() { facts.get_or_insert(heading, "").add("{text}\n") }
    }

    if not screen.contains("Tab for more") { return facts }
    screen = @press(tab)
  }
}

pub fn unwrapped(lines: Str) -> Text { lines.lines().join(" ") }

// What page 5 would show now. The meeting stays on the page that it's on.
pub fn Meeting.page_5(self) -> List<Text> {
  var reader = Meeting { state: copy @state, session: ui.Session.new((160, 30)) }
  reader.press("5").lines().filter_map(line => words_on(try line.cut_text("•").1))
}
