import system { FakeLog }
import ./fixtures { example_disk, pilau_and_risotto }
import ./folder
import ./meeting { Keys, Meeting, down, escape, left, meeting_on, right, screen_after, up }
import ./sheets { all_plain }

with Fs, Disk, FileInfo, FileControl = example_disk(), Log = FakeLog.new()

test "help explains the grid, and takes every key until it's closed" {
  expect screen_after("?n").contains("everyone has a real choice")
  expect screen_after("?n{escape}").contains("Week 1 Monday breakfast")
}

test "a search for the next problem says so if there's none" {
  var sheets = pilau_and_risotto()
  for sitting in 0..sittings { sheets = sheets.serving(["Pilau", "Risotto"], at: sitting) }
  var meeting = meeting_on(sheets)
  expect meeting.press("n").contains("Everyone has a choice at every sitting.")
  expect meeting.press("3\r").contains("Ann has a choice at every sitting.")
}

test "a home with no residents or dishes can be looked around" {
  all_plain(["milk"]).save()
  _ = Fs.files.swap_remove("home/menu.csv")
  expect screen_after("n\rx\r\r{escape}fp2\r3{down}\r4{down}5").contains("Nothing.")
}

const any_keys = [
  up,
  down,
  left,
  right,
  escape,
  "\r",
  "\t",
  "a",
  "x",
  "c",
  "v",
  "f",
  "n",
  "u",
  "r",
  "1",
  "2",
  "3",
  "4",
  "5",
  "?",
]

test "whatever is pressed on any screen, the menu is saved and can be undone" (
  keys: Keys,
  columns: u8,
  rows: u8,
) {
  set_time_limit(120s)
  var meeting = Meeting.new((Int(columns), Int(rows) % 50))
  original = copy meeting.state.current.plan.menu
  for key in keys { _ = meeting.press(any_keys[key % any_keys.size]) }
  expect meeting.state.current.plan.menu == folder.load("home").menu

  _ = meeting.press(escape + escape + "u".repeat(meeting.state.history.size))
  expect folder.load("home").menu == original
}
