import system { FakeLog }
import ./fixtures { example, example_disk }
import ./meeting { down, escape, meeting_on, screen_after, tab, unwrapped }
import ./sheets { Sheets, all_plain, first_breakfast }

with Fs, Disk, FileInfo, FileControl = example_disk(), Log = FakeLog.new()

const surnames = ["Thompson", "Whitaker", "Okafor", "Bell"]

// Lists the example's ten residents four times over.
fn home_of_forty() -> Sheets {
  ten = example()
  rows = ten.residents.lines()
  var residents = "{rows[0]}\n"
  for surname in surnames {
    for row in rows[1..] {
      (name, rest) = row.cut(',')
      residents.add("{name} {surname},{rest else panic("a row has cells")}\n")
    }
  }

  Sheets { ..ten, residents }
}

fn with_surnames(names: [Str]) -> Text {
  surnames.map(surname => names.map(name => "{name} {surname}").join(", ")).join(", ")
}

test "with forty residents, all whom a replacement helps can be read before it's put in" {
  var meeting = meeting_on(home_of_forty())
  first_row = meeting.press("n\r\r").lines()[5]
  facts = meeting.read_panel()
  expect unwrapped(facts["Helps"])
    == "{with_surnames(["Beryl", "Doris", "Edna", "Ivor"])} (a choice)"
  expect unwrapped(facts["Not for"]) == with_surnames(["Alf", "Cyril"])
  expect facts["Helps"].contains("Ivor Bell") and facts["Not for"].contains("Cyril Bell")
  expect first_row.words().list()[1..8] == ["Lentil", "dal", "0", "0", "0", "0", "16"]
  expect meeting.press("\r").contains("Put in Lentil dal.")
}

test "reading a panel leaves the ranking's keys alone, and another dish starts at its top" {
  var meeting = meeting_on(home_of_forty())
  first = meeting.press("n\r\r")
  expect first.contains("Page 1 of 2 · Tab for more")
  expect meeting.press(tab.repeat(3)).contains("Page 2 of 2 · Shift-Tab to go back")
  expect meeting.press("\x1b[Z") == first

  keys = each(down, "\x1b[6~", "hotp")
  expect meeting.press(tab + keys) == screen_after("n\r\r{keys}")
}

const name_endings = ["", " Bell", " van der Berg-Whitaker", ", Mrs", " 田中花子"]

// Soup suits those who avoid beef, and the pie that it would replace suits those who avoid leeks.
type Diet = anything | no_beef | no_leek | neither
data Guest { diet: Diet, ending: u8, is_too_long_for_a_line: Bool }

fn names_of(guests: [Guest]) -> List<Text> {
  List.filled_by(guests.size, at => {
    extra = if guests[at].is_too_long_for_a_line and at % 8 == 0 { 70 } else { 0 }
    "R{at}{"o".repeat(extra)}{name_endings[guests[at].ending % name_endings.size]}"
  })
}

fn home_for(guests: [Guest]) -> Sheets {
  var sheets = all_plain(["beef", "leek"])
    .adding_dishes("Soup,,leek\nPie,,beef")
    .serving(["Pie"], at: first_breakfast)
  for at, name in names_of(guests) {
    avoids = ["", "beef", "leek", "beef; leek"][Int(guests[at].diet)]
    sheets = sheets.adding_residents("\"{name}\",leek,,{avoids}")
  }

  sheets
}

fn unspaced(text: Str) -> Text { text.words().list().join("") }

test "whoever lives there, each list in a panel can be read in full at 80 by 24" (
  drawn: [Guest; 60],
  size: u8,
) {
  set_time_limit(120s)
  guests = drawn[size % 60..]
  names = names_of(guests)
  var meeting = meeting_on(home_for(guests))
  _ = meeting.press("\r\r")
  ranking = meeting.read_panel()
  _ = meeting.press("{escape}4")
  dishes = meeting.read_panel()

  lists: List<(Text?, List<Diet>, Text)> = [
    (ranking.get("No option"), [:no_leek, :neither], ""),
    (ranking.get("Hurts"), [:no_leek], "(no option)"),
    (ranking.get("Helps"), [:no_beef], "(one option)"),
    (ranking.get("Liked by"), [:anything, :no_beef], ""),
    (ranking.get("Not for"), [:no_leek, :neither], ""),
    (dishes.get("Avoided by"), [:no_leek, :neither], ""),
    (dishes.get("Liked by"), [:anything, :no_beef], ""),
  ]

  for (shown, diets, outcome) in lists {
    var meant = List<Text>()
    for at, guest in guests {
      if diets.has(guest.diet) { meant.push(names[at]) }
    }

    expect shown.map(text => unspaced(text))
      == if meant.is_empty() { none } else { some(unspaced(meant.join(",") + outcome)) }
  }
}
