import system { FakeLog }
import ./fixtures { example_disk, pilau_and_risotto, textured, with_sides }
import ./meeting { down, meeting_on, screen_after, unwrapped, words_on }
import ./sheets { edit_cell }

with Fs, Disk, FileInfo, FileControl = example_disk(), Log = FakeLog.new()

test "a dish shows all that's in it, and who can't have it" {
  screen = screen_after("4")
  expect screen.contains("Ingredients oats, milk") and screen.contains("Avoided by  Doris, Ivor")
  expect screen_after("4{down}").contains("Within them flour, milk, gluten")
}

test "in the example, fish and nuts stand for their members" {
  edit_cell("residents.csv", "Doris", "Avoids", "cod; almond")
  edit_cell("dishes.csv", "Porridge", "Ingredients", "oats; {each("fish", "nuts")}")
  expect screen_after("4").lines().any(line => line.contains("Avoided by  Doris, "))
}

test "a dish's textures are shown, with their additions" {
  sheets = textured().changing_dish("Roast chicken", "Pureed", "cream; beef; nuts; potato")
  var meeting = meeting_on(sheets)
  _ = meeting.press("4{down}")
  expect unwrapped(meeting.read_panel()["Textures"])
    == "regular, soft, minced (adding gravy), pureed (adding cream, beef, nuts, potato)"
  _ = meeting.press(down)
  expect meeting.read_panel()["Textures"] == "regular\n"
  _ = meeting.press(down + down)
  soup = meeting.read_panel()
  expect soup["Textures"] == "regular, minced\n"
  expect soup["Can't be"] == "pureed: we don't know what's in the thickener that's added\n"
}

test "a dish's sides are shown, if it has any" {
  var meeting = meeting_on(with_sides())
  expect meeting.press("4").contains("│ On the side peas, gravy ")
  expect not meeting.press(down.repeat(3)).contains("On the side")
}

test "a dish that's only on the menu comes last, suits nobody and has no meals" {
  var meeting = meeting_on(pilau_and_risotto().serving(["Hotpot", "Risotto"]))
  expect meeting.press("4").lines()[3..7].map(row => words_on(row)) == [
    "Pilau 1 0 breakfast, lunch, supper",
    "Risotto 1 1 breakfast, lunch, supper",
    "Hotpot 0 1",
    "",
  ]
}
