// Changing the menu from the screen: each change is saved, and can be undone.
import system { FakeLog }
import ./cycle
import ./fixtures { example_disk, pilau_and_risotto }
import ./meeting {
  Keys, Meeting, changing_keys, down, escape, meeting_on, right, saved_dishes, screen_after,
}
import ./sheets { Sheets, all_plain, edit_text }

with Fs, Disk, FileInfo, FileControl = example_disk(), Log = FakeLog.new()

test "a removal is saved at once, and so is its undo" {
  original = copy Fs.files["home/menu.csv"]
  var meeting = Meeting.new()
  expect meeting.press("n\r{down}x").contains("Removed Fish pie.")
  expect saved_dishes(1) == "Cottage pie · Omelette"
  expect meeting.press("{right}u").contains("Week 1 Monday lunch")
  expect Fs.files["home/menu.csv"] == original
  expect meeting.press("u").contains("There's nothing to undo.")
}

test "a sitting is pasted over another, or into all the empty ones of its meal" {
  expect screen_after("v").contains("Press c to copy")
  _ = screen_after("nc{right}v")
  expect saved_dishes(4) == "Cottage pie · Fish pie · Omelette"

  untouched = saved_dishes(7)
  _ = screen_after("nf")
  expect saved_dishes(cycle.sitting_at(4, :thursday, :lunch)) == saved_dishes(1)
  expect saved_dishes(cycle.sitting_at(4, :thursday, :supper)) == ""
    and saved_dishes(7) == untouched
}

test "a fill is one change, and a second fill is none" {
  var meeting = meeting_on(pilau_and_risotto().serving(["Pilau", "Risotto"]))
  screen = meeting.press("{down}f")
  expect screen.contains("Filled every empty lunch with these dishes. Press u to undo.")
  expect screen.contains(" 28 of 84 sittings ok")
  expect meeting.press("f").contains("That changes nothing.")
  expect meeting.press("u").contains(" 1 of 84 sittings ok")
  expect meeting.press("u").contains("There's nothing to undo.")
}

test "a change that can't be saved isn't shown as made" {
  Fs.free_bytes = 0
  screen = screen_after("n\rx")
  expect screen.contains("Couldn't save that change") and screen.contains("│ Cottage pie")
}

test "an undo that can't be saved isn't made, and can be tried again" {
  var meeting = Meeting.new()
  _ = meeting.press("n\rx")
  room = Fs.free_bytes
  Fs.free_bytes = 0
  screen = meeting.press("u")
  expect screen.contains("Couldn't save that change") and not screen.contains("│ Cottage pie")

  Fs.free_bytes = room
  expect meeting.press("u").contains("Undone.")
  expect saved_dishes(1) == "Cottage pie · Fish pie · Omelette"
}

test "a second meeting can't write over the first's changes" {
  var first = Meeting.new(), second = Meeting.new()
  _ = first.press("n\rx")
  expect second.press("\rx").contains("menu.csv has changed on disk")
  _ = second.press("rx")
  expect saved_dishes(0) == "Fruit salad · Boiled eggs" and saved_dishes(1) == "Fish pie · Omelette"
  expect first.press("ru").contains("There's nothing to undo.")
}

test "printing doesn't stop a change from being undone" {
  _ = screen_after("n\rxpu")
  expect saved_dishes(1) == "Cottage pie · Fish pie · Omelette"
}

test "nor does it when the change took off a dish that's no longer listed" {
  edit_text("menu.csv", "1,Monday,lunch,Cottage pie", "1,Monday,lunch,Shepherd's pie")
  expect screen_after("n\rxpu").contains("Undone.")
  expect saved_dishes(1) == "Shepherd's pie · Fish pie · Omelette"
}

test "while nobody touches the sheets, every change can be undone, whichever dishes are listed" (
  is_listed: [Bool; 3],
  keys: Keys,
) {
  set_time_limit(120s)
  original = "Week,Day,Meal,Dish\n1,Monday,breakfast,Pie\n1,Monday,breakfast,Soup\n"
    + "1,Monday,lunch,Stew\n1,Monday,supper,Pie\n"
  var sheets = Sheets { ..all_plain(["beef", "bread"]), menu: original }.adding_dishes(
    "Toast,,bread"
  ).adding_residents("Ann,,,beef")
  for at, name in ["Pie", "Soup", "Stew"] {
    if is_listed[at] { sheets = sheets.adding_dishes("{name},,beef") }
  }

  var meeting = meeting_on(sheets)
  _ = meeting.press("\r")
  for key in keys {
    _ = meeting.press(changing_keys[key % changing_keys.size])
    if meeting.state.picker is not none { _ = meeting.press(escape) }
  }

  _ = meeting.press("u".repeat(keys.size))
  expect Fs.files["home/menu.csv"] == original
}
