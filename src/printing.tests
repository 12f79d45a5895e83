// What `p` writes in printed/, and when it refuses to.
import system { FakeLog }
import ./fixtures { example_disk, textured, with_sides }
import ./meeting { Meeting, down, meeting_on, screen_after, words_on }
import ./sheets { edit_cell, edit_text }

with Fs, Disk, FileInfo, FileControl = example_disk(), Log = FakeLog.new()

test "what's printed follows the sheets as they are now" {
  var meeting = Meeting.new()
  edit_cell("residents.csv", "Doris", "Avoids", "milk; eggs")
  expect meeting.press("p").contains("Nothing was printed.")
  expect not Fs.files.has("home/printed/kitchen.txt")

  edit_cell("residents.csv", "Doris", "Avoids", "milk; egg")
  expect meeting.press("p").contains("Wrote menus.txt and kitchen.txt")
  expect Fs.files["home/printed/kitchen.txt"].contains("NO OPTION for 1: Doris")
  expect Fs.files["home/printed/menus.txt"].starts_with("MENU FOR WEEK 1")

  Fs.free_bytes = 0
  expect meeting.press("p").contains("Couldn't print")
}

test "a texture that's changed during the meeting is in what's printed" {
  var meeting = meeting_on(textured(["Cottage pie", "Roast chicken", "Toast", "Soup"]))
  edit_cell("residents.csv", "Bob", "Texture", "soft")
  expect meeting.press("p").contains("Wrote menus.txt and kitchen.txt")
  printed = words_on(Fs.files["home/printed/kitchen.txt"].utf8() else panic("it's text"))
  for part in [
    "Cottage pie Keep for: Ann Never for: Di SOFT for Bob: make 0 PUREED",
    "Roast chicken Never for: Ann, Di SOFT for Bob: make 1 PUREED",
    "Toast Never for: Ann, Bob, Cy, Di ",
    "Soup Keep for: Di Never for: Ann, Bob, Cy MINCED",
  ] {
    expect printed.contains(part)
  }
}

test "a side that's put back on during the meeting is in what's printed" {
  var meeting = meeting_on(with_sides())
  edit_cell("dishes.csv", "Roast beef", "On the side", "")
  expect meeting.press("p").contains("Lunch      3 none   empty")
  printed = Fs.files["home/printed/kitchen.txt"]
  expect printed.contains("NO OPTION for 3: Ann, Bob, Cy") and not printed.contains("WITHOUT")
}

test "in the example, Cyril has Sausage and mash without gravy" {
  expect screen_after("p").contains("Wrote menus.txt and kitchen.txt")
  printed = words_on(Fs.files["home/printed/kitchen.txt"].utf8() else panic("it's text"))
  expect printed.contains(
    "Sausage and mash Never for: Beryl, Doris, Edna, Farida, Ivor WITHOUT gravy for Cyril"
  )
}

test "a menu that was changed on disk isn't printed unseen" {
  var meeting = Meeting.new()
  _ = meeting.press("n\rxp")
  printed = copy Fs.files["home/printed/menus.txt"]
  Fs.files["home/menu.csv"] =
    copy each("Week,Day,Meal,Dish", "Week,Day,Meal,Dish\n1,Monday,lunch,Toast").bytes

  screen = meeting.press("p")
  expect screen.contains("Nothing was printed. menu.csv has changed on disk.")
  expect screen.contains("│ Fish pie") and Fs.files["home/printed/menus.txt"] == printed
}

test "the same menu is printed, however its sheets were saved again" {
  var meeting = Meeting.new()
  edit_text("menu.csv", "Porridge\n", "PORRIDGE\r\n")
  edit_text("dishes.csv", "Porridge,", "Kippers,,fish,\nporridge,")
  expect meeting.press("p").contains("Wrote menus.txt")
  expect meeting.press("r").contains("Reloaded. ") and not Fs.files.has("home/menu-kept-1.csv")
}

test "an empty menu isn't printed over the last one" {
  _ = screen_after("p")
  printed = copy Fs.files["home/printed/menus.txt"]
  _ = Fs.files.swap_remove("home/menu.csv")
  expect screen_after("p").contains("Nothing was printed. The menu is empty.")
  expect Fs.files["home/printed/menus.txt"] == printed
}

test "the keys in README.md mend a sitting of the example, and print it" {
  var meeting = Meeting.new()
  expect meeting.press("n").contains("57 of 84 sittings ok")
  expect meeting.press("\r{down}\r").contains("Week 1 Monday lunch: Replace Fish pie")
  expect meeting.press("\r").contains("58 of 84 sittings ok")
  _ = meeting.press("p")
  for paper in ["menus", "kitchen"] {
    monday = Fs.files["home/printed/{paper}.txt"].cut_bytes("Tuesday").0
    expect monday.contains("Lentil dal") and not monday.contains("Fish pie")
  }
}
