// A Session runs the view with no terminal, on the example home.
import system { FakeLog }
import ./fixtures { example_disk }
import ./folder

with Fs, Disk, FileInfo, FileControl = example_disk(), Log = FakeLog.new()

const up = "\x1b[A"
const down = "\x1b[B"
const right = "\x1b[C"
const left = "\x1b[D"
const escape = "\x1b"

type Meeting { state: App, session: ui.Session }

fn Meeting.new(size: (Int, Int) = (80, 24)) -> Meeting {
  Meeting { state: App.new(folder.load("home")), session: ui.Session.new(size) }
}

// Returns the text on the screen after these keys are typed.
fn Meeting.press(edit self, keys: Str) -> Text {
  @session.send_keys(keys, uses_alt: false)
  @session.render((edit provider) => with ui.View = edit provider { show(edit @state) }).text()
}

fn screen_after(keys: Str) -> Text {
  var meeting = Meeting.new()
  meeting.press(keys)
}

test "the grid shows who is left short" {
  screen = screen_after("n")
  expect screen.contains("57 of 84 sittings ok")
  expect screen.contains("Lunch      ok       ok       3 none   ok       3 same   1 same   ok")
  expect screen.contains("Supper     1 same   ok       1 same   empty    ok       ok       3 same")
  expect screen.contains("Week 1 Monday lunch")
  expect screen.contains("Same again  Beryl, Doris, Edna, Ivor (Omelette)")
}

test "the cursor stays in sight on a short screen" {
  var meeting = Meeting.new((80, 12))
  expect meeting.press(up).contains("Supper     1 same   ok       1 same   empty")
}

test "the arrows follow the grid, and carry on across the join" {
  expect screen_after("{down}{down}{down}{right}").contains("Week 2 Tuesday breakfast")
  expect screen_after(up).contains("Week 4 Monday supper")
  expect screen_after(left).contains("Week 4 Sunday breakfast")
}

test "a sitting says why each resident is short, and where a repeat is" {
  screen = screen_after("n\r")
  expect screen.contains("Fish pie: avoids gluten (in white sauce)")
  expect screen.contains("Only Omelette, as at Wk 4 Fri lunch")
  expect screen_after("n\r{escape}").contains("Mon      Tue")
}
