import system { FakeLog }
import ./fixtures { example_disk, textured, with_sides }
import ./meeting { down, escape, meeting_on, right, saved_dishes, screen_after, words_on }

with Fs, Disk, FileInfo, FileControl = example_disk(), Log = FakeLog.new()

test "replacements are ranked, and say whom they help and hurt" {
  screen = screen_after("n\r{down}\r")
  expect screen.contains("Replace Fish pie")
  expect screen.contains(
    "Lentil dal                 0    0    0     0     4 Beryl, Doris, Edna, Ivor"
  )
  expect screen_after("n\r{down}\r{down}").contains("Hurts       George (one option)")
}

test "a replacement says who would still have nothing" {
  screen = screen_after("{down.repeat(4)}{right}{right}\r\rjacket")
  expect screen.contains("Replace Chicken casserole") and screen.contains("No option   Ivor")
}

test "a dish is found by typing, and letters aren't commands there" {
  expect screen_after("naQUI").contains("No dish for lunch")
  expect screen_after("naquq\r{escape}").contains("Cottage pie · Fish pie · Omelette")

  _ = screen_after("nahotp\r")
  expect saved_dishes(1) == "Cottage pie · Fish pie · Omelette · Lamb hotpot"
  _ = screen_after("n\r\r{down}{down}dal\r")
  expect saved_dishes(1) == "Lentil dal · Fish pie · Omelette · Lamb hotpot"
}

test "replacements are ranked by the options in each resident's texture" {
  var meeting = meeting_on(textured())
  rows = meeting.press("{down}\r{down}{down}\r").lines()
  expect rows[1].contains("Replace Toast")
  expect rows[5..7].map(row => words_on(row)) == ["Mash 0 0 1 0 2 Ann, Di", "Soup 0 0 2 0 1 Di"]
}

test "replacements are ranked by the options once sides are left off" {
  var meeting = meeting_on(with_sides())
  expect meeting.press("").contains("Lunch      3 one    empty")
  rows = meeting.press("{down}\r{down}\r").lines()
  expect rows[1].contains("Replace Hotpot")
  expect rows[5..7].map(row => words_on(row))
    == ["Mash 0 0 0 0 3 Ann, Bob, Cy", "Roast chicken 0 0 1 0 2 Ann, Bob"]
}
