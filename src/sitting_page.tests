import system { FakeLog }
import ./fixtures { example_disk, gravy_both_ways, textured, with_sides }
import ./meeting { down, escape, meeting_on, screen_after, tab, unwrapped, words_on }

with Fs, Disk, FileInfo, FileControl = example_disk(), Log = FakeLog.new()

test "a sitting says why each resident is short, and where a repeat is" {
  screen = screen_after("n\r")
  expect screen.contains("Fish pie: avoids gluten (in white sauce)")
  expect screen.contains("Only Omelette, as at Wk 4 Fri lunch")
  expect screen_after("n\r{escape}").contains("Mon      Tue")
}

test "a sitting says when the trouble is someone's texture, or what's added for it" {
  var meeting = meeting_on(textured())
  expect meeting.press("").contains("Lunch      1 none   empty")
  screen = meeting.press("{down}\r")
  expect words_on(screen).contains(
    "Ann One option Only Cottage pie Roast chicken: avoids milk (in the cream that's added)"
      + " Toast: can't be made pureed Bob A choice"
  )
  expect words_on(screen).contains("Toast 1 Ann, Cy, Di")
}

test "an open sitting says what's left off each resident's options" {
  var meeting = meeting_on(with_sides())
  screen = words_on(meeting.press("{down}\r"))
  for part in [
    "Ann One option Only Roast beef (without gravy) Hotpot: dislikes onion Bob",
    "Bob One option Only Roast beef (without peas, gravy) Hotpot: dislikes onion Cy",
    "Di A choice Roast beef · Hotpot ╰",
  ] {
    expect screen.contains(part)
  }
}

test "an open sitting doesn't leave off a side that's added for someone's texture" {
  var meeting = meeting_on(gravy_both_ways())
  screen = words_on(meeting.press("{down}\r"))
  for part in [
    "Ed No option Roast chicken: dislikes onion (in the gravy that's added) Cy",
    "Cy One option Only Roast chicken (without peas) Di",
    "Di One option Only Roast chicken (without gravy) ╰",
  ] {
    expect screen.contains(part)
  }
}

test "every reason can be scrolled to, even if one resident's are more than the screen holds" {
  var sheets = textured([])
  for at in 0..9 {
    sheets =
      sheets.adding_dishes("Stew {at},lunch,beef,,gravy,cream; thickener").serving(["Stew {at}"])
  }

  var meeting = meeting_on(sheets), seen = words_on(meeting.press("{down}\r{tab}"))
  for _ in 0..70 { seen.add(words_on(meeting.press(down))) }
  unmade = "can't be made pureed, as we don't know what's in the thickener that's added"
  for at in 0..9 {
    expect seen.contains("Stew {at}: {unmade}; avoids milk (in the cream that's added)")
    expect seen.contains("Stew {at}: avoids flour (in the gravy that's added)")
  }
}

test "however many sides a dish has, they can all be read at 80 by 24" {
  sides = List.filled_by(40, at => "onion relish number {at}")
  var sheets = with_sides(["Mash", "Platter"])
  for side in sides { sheets = sheets.adding_ingredients("{side},onion,") }
  sheets = sheets.adding_dishes("Platter,lunch,beef; {sides.join("; ")},yes,{sides.join("; ")}")
  var meeting = meeting_on(sheets), seen = words_on(meeting.press("{down}\r{tab}"))
  expect seen.contains("Ann A choice Mash · Platter (without {sides[..20].join(", ")}")
  for _ in 0..15 { seen.add(words_on(meeting.press(down))) }
  expect seen.contains("{sides[20..].join(", ")}) Bob A choice")

  _ = meeting.press("4{down.repeat(4)}")
  expect unwrapped(meeting.read_panel()["On the side"]) == sides.join(", ")
}
