import system { FakeLog }
import ./fixtures { example_disk }
import ./meeting { down, right, screen_after }

with Fs, Disk, FileInfo, FileControl = example_disk(), Log = FakeLog.new()

test "the menus page names every dish, and shares the grid's cursor" {
  screen = screen_after("2")
  expect screen.contains("Wk 1 Mon lunch  4 same") and screen.contains("Cottage pie")
  expect screen_after("2{down}{right}1").contains("Week 1 Tuesday lunch")
}
