import system { FakeLog }
import ./fixtures { example_disk, roasts_across_the_join, textured }
import ./meeting { Meeting, down, left, meeting_on, right, screen_after, up, words_on }
import ./sheets { last_lunch }

with Fs, Disk, FileInfo, FileControl = example_disk(), Log = FakeLog.new()

test "the grid shows who is left short" {
  screen = screen_after("n")
  expect screen.contains("57 of 84 sittings ok")
  expect screen.contains("Lunch      ok       ok       3 none   ok       3 same   1 same   ok")
  expect screen.contains("Supper     1 same   ok       1 same   empty    ok       ok       3 same")
  expect screen.contains("Week 1 Monday lunch")
  expect screen.contains("Same again  Beryl, Doris, Edna, Ivor (Omelette)")
}

test "the cursor stays in sight on a short screen" {
  var meeting = Meeting.new((80, 12))
  expect meeting.press(up).contains("Supper     1 same   ok       1 same   empty")
}

test "the arrows follow the grid, and carry on across the join" {
  expect screen_after("{down}{down}{down}{right}").contains("Week 2 Tuesday breakfast")
  expect screen_after(up).contains("Week 4 Monday supper")
  expect screen_after(left).contains("Week 4 Sunday breakfast")
}

test "a dish that's left as the only one in a texture is a repeat, across the join" {
  var meeting = meeting_on(textured(["Soup", "Mash"]).serving(["Soup", "Mash"], at: last_lunch))
  screen = meeting.press(down)
  expect screen.count("2 same") == 2 and screen.contains("Same again  Ann, Cy (Mash)")
  expect words_on(meeting.press("5"))
    .contains("Soup can't be made pureed: we don't know what's in the thickener that's added.")
}

test "a dish with a side left off can be a repeat, across the join" {
  var meeting = meeting_on(roasts_across_the_join())
  screen = meeting.press(down)
  expect screen.count("1 same") == 2 and screen.contains("Same again  Cy (Roast beef)")
}
