import system { FakeLog }
import ./fixtures { example, example_disk, textured }
import ./meeting { down, meeting_on, screen_after }
import ./sheets { Sheets }

with Fs, Disk, FileInfo, FileControl = example_disk(), Log = FakeLog.new()

test "residents are listed worst off first, with the dish that they keep getting" {
  screen = screen_after("3")
  expect screen.lines()[3].contains("Beryl        4     5     0 Omelette ×5")
  expect screen.contains("Same again  Omelette: Wk 1 Mon lunch, Wk 1 Fri lunch")
  expect screen_after("3\r").contains("Week 1 Monday lunch")
}

test "all of a resident's repeats can be read" {
  residents = "Resident,Likes,Dislikes,Avoids\nAnn,oats,leek,milk; egg"
  var meeting = meeting_on(Sheets { ..example(), residents })
  expect meeting.press("3").contains("Tab for more")
  expect meeting.read_panel()["Same again"].count("breakfast") == 28
}

test "a resident's texture is shown" {
  var meeting = meeting_on(textured())
  for (keys, texture) in [("3", "minced"), (down, "pureed"), (down, "regular")] {
    expect meeting.press(keys).contains("│ Texture     {texture} ")
  }
}
