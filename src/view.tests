// A Session runs the view with no terminal, on the example home.
import system { FakeLog }
import ./cycle { Sitting }
import ./fixtures { example_disk, gravy_both_ways, roasts_across_the_join, textured, with_sides }
import ./folder
import ./sheets {
  Sheets, all_plain, edit_cell, edit_text, first_breakfast, first_supper, last_lunch,
}

with Fs, Disk, FileInfo, FileControl = example_disk(), Log = FakeLog.new()

const up = "\x1b[A"
const down = "\x1b[B"
const right = "\x1b[C"
const left = "\x1b[D"
const escape = "\x1b"

type Meeting { state: App, session: ui.Session }

fn Meeting.new(size: (Int, Int) = (80, 24)) -> Meeting {
  Meeting { state: App.new(folder.load("home")), session: ui.Session.new(size) }
}

// Returns the text on the screen after these keys are typed.
fn Meeting.press(edit self, keys: Str) -> Text {
  @session.send_keys(keys, uses_alt: false)
  @session
    .render((edit provider) => with ui.View = edit provider { show(edit @state, "home") })
    .text()
}

fn screen_after(keys: Str) -> Text {
  var meeting = Meeting.new()
  meeting.press(keys)
}

fn saved_dishes(sitting: Sitting) -> Text {
  plan = folder.load("home").plan
  plan.home.dish_names(plan.offer(sitting))
}

test "the grid shows who is left short" {
  screen = screen_after("n")
  expect screen.contains("57 of 84 sittings ok")
  expect screen.contains("Lunch      ok       ok       3 none   ok       3 same   1 same   ok")
  expect screen.contains("Supper     1 same   ok       1 same   empty    ok       ok       3 same")
  expect screen.contains("Week 1 Monday lunch")
  expect screen.contains("Same again  Beryl, Doris, Edna, Ivor (Omelette)")
}

test "the cursor stays in sight on a short screen" {
  var meeting = Meeting.new((80, 12))
  expect meeting.press(up).contains("Supper     1 same   ok       1 same   empty")
}

test "the arrows follow the grid, and carry on across the join" {
  expect screen_after("{down}{down}{down}{right}").contains("Week 2 Tuesday breakfast")
  expect screen_after(up).contains("Week 4 Monday supper")
  expect screen_after(left).contains("Week 4 Sunday breakfast")
}

test "a sitting says why each resident is short, and where a repeat is" {
  screen = screen_after("n\r")
  expect screen.contains("Fish pie: avoids gluten (in white sauce)")
  expect screen.contains("Only Omelette, as at Wk 4 Fri lunch")
  expect screen_after("n\r{escape}").contains("Mon      Tue")
}

test "a removal is saved at once, and so is its undo" {
  original = copy Fs.files["home/menu.csv"]
  var meeting = Meeting.new()
  expect meeting.press("n\r{down}x").contains("Removed Fish pie.")
  expect saved_dishes(1) == "Cottage pie · Omelette"
  expect meeting.press("{right}u").contains("Week 1 Monday lunch")
  expect Fs.files["home/menu.csv"] == original
  expect meeting.press("u").contains("There's nothing to undo.")
}

test "a sitting is pasted over another, or into all the empty ones of its meal" {
  expect screen_after("v").contains("Press c to copy")
  _ = screen_after("nc{right}v")
  expect saved_dishes(4) == "Cottage pie · Fish pie · Omelette"

  untouched = saved_dishes(7)
  _ = screen_after("nf")
  expect saved_dishes(cycle.sitting_at(4, :thursday, :lunch)) == saved_dishes(1)
  expect saved_dishes(cycle.sitting_at(4, :thursday, :supper)) == ""
    and saved_dishes(7) == untouched
}

test "a change that can't be saved isn't shown as made" {
  Fs.free_bytes = 0
  screen = screen_after("n\rx")
  expect screen.contains("Couldn't save that change") and screen.contains("│ Cottage pie")
}

test "an undo that can't be saved isn't made, and can be tried again" {
  var meeting = Meeting.new()
  _ = meeting.press("n\rx")
  room = Fs.free_bytes
  Fs.free_bytes = 0
  screen = meeting.press("u")
  expect screen.contains("Couldn't save that change") and not screen.contains("│ Cottage pie")

  Fs.free_bytes = room
  expect meeting.press("u").contains("Undone.")
  expect saved_dishes(1) == "Cottage pie · Fish pie · Omelette"
}

test "a second meeting can't write over the first's changes" {
  var first = Meeting.new(), second = Meeting.new()
  _ = first.press("n\rx")
  expect second.press("\rx").contains("menu.csv has changed on disk")
  _ = second.press("rx")
  expect saved_dishes(0) == "Fruit salad · Boiled eggs" and saved_dishes(1) == "Fish pie · Omelette"
  expect first.press("ru").contains("There's nothing to undo.")
}

test "a reload takes in a new food to avoid, or says what's wrong" {
  var meeting = Meeting.new()
  edit_cell("residents.csv", "Doris", "Avoids", "milk; eggs")
  expect meeting.press("nr").contains("Couldn't reload")
  edit_cell("residents.csv", "Doris", "Avoids", "milk; egg")
  expect meeting.press("r").contains("No option   Doris")
}

test "a copy is forgotten if the dishes have moved" {
  var meeting = Meeting.new()
  _ = meeting.press("c")
  edit_text("dishes.csv", "Porridge,", "Kippers,,fish,\nPorridge,")
  expect meeting.press("r{right}v").contains("Press c to copy")
}

test "replacements are ranked, and say whom they help and hurt" {
  screen = screen_after("n\r{down}\r")
  expect screen.contains("Replace Fish pie")
  expect screen.contains(
    "Lentil dal                 0    0    0     0     4 Beryl, Doris, Edna, Ivor"
  )
  expect screen_after("n\r{down}\r{down}").contains("Hurts       George (one option)")
}

test "a replacement says who would still have nothing" {
  screen = screen_after("{down.repeat(4)}{right}{right}\r\rjacket")
  expect screen.contains("Replace Chicken casserole") and screen.contains("No option   Ivor")
}

test "a dish is found by typing, and letters aren't commands there" {
  expect screen_after("naQUI").contains("No dish for lunch")
  expect screen_after("naquq\r{escape}").contains("Cottage pie · Fish pie · Omelette")

  _ = screen_after("nahotp\r")
  expect saved_dishes(1) == "Cottage pie · Fish pie · Omelette · Lamb hotpot"
  _ = screen_after("n\r\r{down}{down}dal\r")
  expect saved_dishes(1) == "Lentil dal · Fish pie · Omelette · Lamb hotpot"
}

test "the menus page names every dish, and shares the grid's cursor" {
  screen = screen_after("2")
  expect screen.contains("Wk 1 Mon lunch  4 same") and screen.contains("Cottage pie")
  expect screen_after("2{down}{right}1").contains("Week 1 Tuesday lunch")
}

test "residents are listed worst off first, with the dish that they keep getting" {
  screen = screen_after("3")
  expect screen.lines()[3].contains("Beryl        4     5     0 Omelette ×5")
  expect screen.contains("Same again  Omelette: Wk 1 Mon lunch, Wk 1 Fri lunch")
  expect screen_after("3\r").contains("Week 1 Monday lunch")
}

test "a dish shows all that's in it, and who can't have it" {
  screen = screen_after("4")
  expect screen.contains("Ingredients oats, milk") and screen.contains("Avoided by  Doris, Ivor")
  expect screen_after("4{down}").contains("Within them flour, milk, gluten")
}

test "doubts about the sheets are pointed out at the start" {
  expect screen_after("").contains("Press 5 for 2 things to check")
  expect screen_after("5")
    .contains("Chicken casserole suits nobody: we don't know what's in soup powder.")
}

test "what's printed follows the sheets as they are now" {
  var meeting = Meeting.new()
  edit_cell("residents.csv", "Doris", "Avoids", "milk; eggs")
  expect meeting.press("p").contains("Nothing was printed.")
  expect not Fs.files.has("home/printed/kitchen.txt")

  edit_cell("residents.csv", "Doris", "Avoids", "milk; egg")
  expect meeting.press("p").contains("Wrote menus.txt and kitchen.txt")
  expect Fs.files["home/printed/kitchen.txt"].contains("NO OPTION for 1: Doris")
  expect Fs.files["home/printed/menus.txt"].starts_with("MENU FOR WEEK 1")

  Fs.free_bytes = 0
  expect meeting.press("p").contains("Couldn't print")
}

test "printing doesn't stop a change from being undone" {
  _ = screen_after("n\rxpu")
  expect saved_dishes(1) == "Cottage pie · Fish pie · Omelette"
}

test "nor does it when the change took off a dish that's no longer listed" {
  edit_text("menu.csv", "1,Monday,lunch,Cottage pie", "1,Monday,lunch,Shepherd's pie")
  expect screen_after("n\rxpu").contains("Undone.")
  expect saved_dishes(1) == "Shepherd's pie · Fish pie · Omelette"
}

test "a new food to avoid is taken in after an unlisted dish has left the menu" {
  edit_text("menu.csv", "1,Monday,lunch,Cottage pie", "1,Monday,lunch,Shepherd's pie")
  var meeting = Meeting.new()
  _ = meeting.press("n\rx{escape}")
  edit_cell("residents.csv", "Doris", "Avoids", "milk; lettuce")
  edit_cell("ingredients.csv", "vegetable oil", "Contains", "lettuce")
  expect meeting.press("r").contains("No option   Doris")
}

test "a menu whose file goes missing is put back, and can still be printed and undone" {
  var meeting = Meeting.new()
  _ = meeting.press("n\rxp")
  agreed = copy Fs.files["home/menu.csv"]
  printed = copy Fs.files["home/printed/menus.txt"]
  _ = Fs.files.swap_remove("home/menu.csv")

  screen = meeting.press(each("p", "r", "xr"))
  expect screen.contains("menu.csv had gone missing") and screen.contains("│ Fish pie")
  expect Fs.files["home/menu.csv"] == agreed and Fs.files["home/printed/menus.txt"] == printed
  _ = meeting.press("u")
  expect saved_dishes(1) == "Cottage pie · Fish pie · Omelette"
}

test "a missing menu is put back even while another sheet has a mistake" {
  var meeting = Meeting.new()
  agreed = copy Fs.files["home/menu.csv"]
  _ = Fs.files.swap_remove("home/menu.csv")
  edit_cell("residents.csv", "Doris", "Avoids", "mlik")
  screen = meeting.press(each("r", "p"))
  expect Fs.files.get("home/menu.csv") == agreed
  expect screen.contains("menu.csv had gone missing") and screen.contains("mlik")
}

test "a menu that can't be put back stays on the screen until it can" {
  var meeting = Meeting.new()
  agreed = copy Fs.files["home/menu.csv"]
  room = Fs.free_bytes
  _ = Fs.files.swap_remove("home/menu.csv")
  Fs.free_bytes = 0
  screen = meeting.press("p")
  expect screen.contains("Nothing was printed.") and screen.contains("57 of 84 sittings ok")

  Fs.free_bytes = room
  _ = meeting.press("r")
  expect Fs.files["home/menu.csv"] == agreed
}

test "a menu that was changed on disk isn't printed unseen" {
  var meeting = Meeting.new()
  _ = meeting.press("n\rxp")
  printed = copy Fs.files["home/printed/menus.txt"]
  Fs.files["home/menu.csv"] =
    copy each("Week,Day,Meal,Dish", "Week,Day,Meal,Dish\n1,Monday,lunch,Toast").bytes

  screen = meeting.press("p")
  expect screen.contains("Nothing was printed. menu.csv has changed on disk.")
  expect screen.contains("│ Fish pie") and Fs.files["home/printed/menus.txt"] == printed
}

test "the same menu is printed, however its sheets were saved again" {
  var meeting = Meeting.new()
  edit_text("menu.csv", "Porridge\n", "PORRIDGE\r\n")
  edit_text("dishes.csv", "Porridge,", "Kippers,,fish,\nporridge,")
  expect meeting.press("p").contains("Wrote menus.txt")
  expect meeting.press("r").contains("Reloaded. ") and not Fs.files.has("home/menu-kept-1.csv")
}

test "an empty menu isn't printed over the last one" {
  _ = screen_after("p")
  printed = copy Fs.files["home/printed/menus.txt"]
  _ = Fs.files.swap_remove("home/menu.csv")
  expect screen_after("p").contains("Nothing was printed. The menu is empty.")
  expect Fs.files["home/printed/menus.txt"] == printed
}

test "a spreadsheet that saves a stale menu doesn't lose the meeting's" {
  stale = copy Fs.files["home/menu.csv"]
  var meeting = Meeting.new()
  _ = meeting.press("n\rx")
  agreed = copy Fs.files["home/menu.csv"]
  Fs.files["home/menu.csv"] = stale

  room = Fs.free_bytes
  Fs.free_bytes = 0
  refused = meeting.press("r")
  expect refused.contains("Couldn't reload") and not refused.contains("│ Cottage pie")

  Fs.free_bytes = room
  screen = meeting.press("r")
  expect screen.contains("Reloaded a different menu.") and screen.contains("│ Cottage pie")
  expect Fs.files["home/menu-kept-1.csv"] == agreed
}

test "a spreadsheet that saves twice doesn't lose the meeting's menu either" {
  stale = copy Fs.files["home/menu.csv"]
  var meeting = Meeting.new()
  _ = meeting.press("n\rx")
  agreed = copy Fs.files["home/menu.csv"]
  Fs.files["home/menu.csv"] = stale
  _ = meeting.press("r")
  edit_text("menu.csv", "Porridge", "Toast")
  expect meeting.press("r").contains("The one before is in menu-kept-2.csv.")
  expect Fs.files["home/menu-kept-1.csv"] == agreed
}

test "help explains the grid, and takes every key until it's closed" {
  expect screen_after("?n").contains("everyone has a real choice")
  expect screen_after("?n{escape}").contains("Week 1 Monday breakfast")
}

const any_keys = [
  up,
  down,
  left,
  right,
  escape,
  "\r",
  "\t",
  "a",
  "x",
  "c",
  "v",
  "f",
  "n",
  "u",
  "r",
  "1",
  "2",
  "3",
  "4",
  "5",
  "?",
]

type Keys = List<u8> where it.size <= 30

test "whatever is pressed on any screen, the menu is saved and can be undone" (
  keys: Keys,
  columns: u8,
  rows: u8,
) {
  set_time_limit(120s)
  var meeting = Meeting.new((Int(columns), Int(rows) % 50))
  original = copy meeting.state.plan.menu
  for key in keys { _ = meeting.press(any_keys[key % any_keys.size]) }
  expect meeting.state.plan.menu == folder.load("home").plan.menu

  _ = meeting.press(escape + escape + "u".repeat(meeting.state.history.size))
  expect folder.load("home").plan.menu == original
}

test "a home with no residents or dishes can be looked around" {
  all_plain(["milk"]).save()
  _ = Fs.files.swap_remove("home/menu.csv")
  expect screen_after("n\rx\r\r{escape}fp2\r3{down}\r4{down}5").contains("Nothing.")
}

const changing_keys = ["x", "x", down, left, right, "c", "v", "f", "a\r", "u", "r", "p"]

test "while nobody touches the sheets, every change can be undone, whichever dishes are listed" (
  is_listed: [Bool; 3],
  keys: Keys,
) {
  set_time_limit(120s)
  original = "Week,Day,Meal,Dish\n1,Monday,breakfast,Pie\n1,Monday,breakfast,Soup\n"
    + "1,Monday,lunch,Stew\n1,Monday,supper,Pie\n"
  var sheets = Sheets { ..all_plain(["beef", "bread"]), menu: original }.adding_dishes(
    "Toast,,bread"
  ).adding_residents("Ann,,,beef")
  for at, name in ["Pie", "Soup", "Stew"] {
    if is_listed[at] { sheets = sheets.adding_dishes("{name},,beef") }
  }

  var meeting = meeting_on(sheets)
  _ = meeting.press("\r")
  for key in keys {
    _ = meeting.press(changing_keys[key % changing_keys.size])
    if meeting.state.picker is not none { _ = meeting.press(escape) }
  }

  _ = meeting.press("u".repeat(keys.size))
  expect Fs.files["home/menu.csv"] == original
}

test "in the example, fish and nuts stand for their members" {
  edit_cell("residents.csv", "Doris", "Avoids", "cod; almond")
  edit_cell("dishes.csv", "Porridge", "Ingredients", "oats; {each("fish", "nuts")}")
  expect screen_after("4").lines().any(line => line.contains("Avoided by  Doris, "))
}

const tab = "\t"
const surnames = ["Thompson", "Whitaker", "Okafor", "Bell"]

// Lists the example's ten residents four times over.
fn admit_forty() {
  rows = (Fs.files["home/residents.csv"].utf8() else panic("it's text")).lines()
  var sheet = "{rows[0]}\n"
  for surname in surnames {
    for row in rows[1..] {
      (name, rest) = row.cut(',')
      sheet.add("{name} {surname},{rest else panic("a row has cells")}\n")
    }
  }

  Fs.files["home/residents.csv"] = sheet.into_bytes()
}

fn with_surnames(names: [Str]) -> Text {
  surnames.map(surname => names.map(name => "{name} {surname}").join(", ")).join(", ")
}

// Reads the lowest panel, pressing Tab for as long as the screen offers it. Returns the text beside
// each heading, with a line break wherever the screen has one.
fn Meeting.read_panel(edit self) -> Map<Text, Text> {
  var facts = Map<Text, Text>(), screen = @press("")
  loop {
    lines = screen.lines()
    top = lines.find_last_where(line => line.starts_with("╭")) else panic("there's no panel")
    var heading = ""
    for line in lines[top + 1..] {
      row = line.strip_prefix("│ ") else break
      if row.contains("Tab") { continue }
      if not row[..12].is_blank() { heading = row[..12].trim() }
      text = row[12..].trim_suffix("│").trim()
      if not text.is_empty() { facts.get_or_insert(heading, "").add("{text}\n") }
    }

    if not screen.contains("Tab for more") { return facts }
    screen = @press(tab)
  }
}

fn unwrapped(lines: Str) -> Text { lines.lines().join(" ") }

test "with forty residents, all whom a replacement helps can be read before it's put in" {
  admit_forty()
  var meeting = Meeting.new()
  first_row = meeting.press("n\r\r").lines()[5]
  facts = meeting.read_panel()
  expect unwrapped(facts["Helps"])
    == "{with_surnames(["Beryl", "Doris", "Edna", "Ivor"])} (a choice)"
  expect unwrapped(facts["Not for"]) == with_surnames(["Alf", "Cyril"])
  expect facts["Helps"].contains("Ivor Bell") and facts["Not for"].contains("Cyril Bell")
  expect first_row.words().list()[1..8] == ["Lentil", "dal", "0", "0", "0", "0", "16"]
  expect meeting.press("\r").contains("Put in Lentil dal.")
}

test "reading a panel leaves the ranking's keys alone, and another dish starts at its top" {
  admit_forty()
  var meeting = Meeting.new()
  first = meeting.press("n\r\r")
  expect first.contains("Page 1 of 2 · Tab for more")
  expect meeting.press(tab.repeat(3)).contains("Page 2 of 2 · Shift-Tab to go back")
  expect meeting.press("\x1b[Z") == first

  keys = each(down, "\x1b[6~", "hotp")
  expect meeting.press(tab + keys) == screen_after("n\r\r{keys}")
}

test "all of a resident's repeats can be read" {
  Fs.files["home/residents.csv"] =
    copy "Resident,Likes,Dislikes,Avoids\nAnn,oats,leek,milk; egg".bytes
  var meeting = Meeting.new()
  expect meeting.press("3").contains("Tab for more")
  expect meeting.read_panel()["Same again"].count("breakfast") == 28
}

const name_endings = ["", " Bell", " van der Berg-Whitaker", ", Mrs", " 田中花子"]

// Soup suits those who avoid beef, and the pie that it would replace suits those who avoid leeks.
type Diet = anything | no_beef | no_leek | neither
data Guest { diet: Diet, ending: u8, is_too_long_for_a_line: Bool }

fn names_of(guests: [Guest]) -> List<Text> {
  List.filled_by(guests.size, at => {
    extra = if guests[at].is_too_long_for_a_line and at % 8 == 0 { 70 } else { 0 }
    "R{at}{"o".repeat(extra)}{name_endings[guests[at].ending % name_endings.size]}"
  })
}

fn home_for(guests: [Guest]) -> Sheets {
  var sheets = all_plain(["beef", "leek"])
    .adding_dishes("Soup,,leek\nPie,,beef")
    .serving(["Pie"], at: first_breakfast)
  for at, name in names_of(guests) {
    avoids = ["", "beef", "leek", "beef; leek"][Int(guests[at].diet)]
    sheets = sheets.adding_residents("\"{name}\",leek,,{avoids}")
  }

  sheets
}

test "whoever lives there, each list in a panel can be read in full at 80 by 24" (
  drawn: [Guest; 60],
  size: u8,
) {
  set_time_limit(120s)
  guests = drawn[size % 60..]
  names = names_of(guests)
  var meeting = meeting_on(home_for(guests))
  _ = meeting.press("\r\r")
  ranking = meeting.read_panel()
  _ = meeting.press("{escape}4")
  dishes = meeting.read_panel()

  lists: List<(Text?, List<Diet>, Text)> = [
    (ranking.get("No option"), [:no_leek, :neither], ""),
    (ranking.get("Hurts"), [:no_leek], "(no option)"),
    (ranking.get("Helps"), [:no_beef], "(one option)"),
    (ranking.get("Liked by"), [:anything, :no_beef], ""),
    (ranking.get("Not for"), [:no_leek, :neither], ""),
    (dishes.get("Avoided by"), [:no_leek, :neither], ""),
    (dishes.get("Liked by"), [:anything, :no_beef], ""),
  ]

  for (shown, diets, outcome) in lists {
    var meant = List<Text>()
    for at, guest in guests {
      if diets.has(guest.diet) { meant.push(names[at]) }
    }

    expect shown.map(text => unspaced(text))
      == if meant.is_empty() { none } else { some(unspaced(meant.join(",") + outcome)) }
  }
}

fn unspaced(text: Str) -> Text { text.words().list().join("") }

fn meeting_on(sheets: Sheets) -> Meeting {
  sheets.save()
  Meeting.new()
}

// The screen's words, without its borders, scroll bars or line breaks.
fn words_on(screen: Str) -> Text {
  screen.replace("│", " ").replace("┃", " ").words().list().join(" ")
}

test "a sitting says when the trouble is someone's texture, or what's added for it" {
  var meeting = meeting_on(textured())
  expect meeting.press("").contains("Lunch      1 none   empty")
  screen = meeting.press("{down}\r")
  expect words_on(screen).contains(
    "Ann One option Only Cottage pie Roast chicken: avoids milk (in the cream that's added)"
      + " Toast: can't be made pureed Bob A choice"
  )
  expect words_on(screen).contains("Toast 1 Ann, Cy, Di")
}

test "every reason can be scrolled to, even if one resident's are more than the screen holds" {
  var sheets = textured([])
  for at in 0..9 {
    sheets =
      sheets.adding_dishes("Stew {at},lunch,beef,,gravy,cream; thickener").serving(["Stew {at}"])
  }

  var meeting = meeting_on(sheets), seen = words_on(meeting.press("{down}\r{tab}"))
  for _ in 0..70 { seen.add(words_on(meeting.press(down))) }
  unmade = "can't be made pureed, as we don't know what's in the thickener that's added"
  for at in 0..9 {
    expect seen.contains("Stew {at}: {unmade}; avoids milk (in the cream that's added)")
    expect seen.contains("Stew {at}: avoids flour (in the gravy that's added)")
  }
}

test "replacements are ranked by the options in each resident's texture" {
  var meeting = meeting_on(textured())
  rows = meeting.press("{down}\r{down}{down}\r").lines()
  expect rows[1].contains("Replace Toast")
  expect rows[5..7].map(row => words_on(row)) == ["Mash 0 0 1 0 2 Ann, Di", "Soup 0 0 2 0 1 Di"]
}

test "a dish that's left as the only one in a texture is a repeat, across the join" {
  var meeting = meeting_on(textured(["Soup", "Mash"]).serving(["Soup", "Mash"], at: last_lunch))
  screen = meeting.press(down)
  expect screen.count("2 same") == 2 and screen.contains("Same again  Ann, Cy (Mash)")
  expect words_on(meeting.press("5"))
    .contains("Soup can't be made pureed: we don't know what's in the thickener that's added.")
}

test "a resident's texture is shown, and so are a dish's, with their additions" {
  sheets = textured().changing_dish("Roast chicken", "Pureed", "cream; beef; nuts; potato")
  var meeting = meeting_on(sheets)
  for (keys, texture) in [("3", "minced"), (down, "pureed"), (down, "regular")] {
    expect meeting.press(keys).contains("│ Texture     {texture} ")
  }

  _ = meeting.press("4{down}")
  expect unwrapped(meeting.read_panel()["Textures"])
    == "regular, soft, minced (adding gravy), pureed (adding cream, beef, nuts, potato)"
  _ = meeting.press(down)
  expect meeting.read_panel()["Textures"] == "regular\n"
  _ = meeting.press(down + down)
  soup = meeting.read_panel()
  expect soup["Textures"] == "regular, minced\n"
  expect soup["Can't be"] == "pureed: we don't know what's in the thickener that's added\n"
}

test "a texture that's changed during the meeting is in what's printed" {
  var meeting = meeting_on(textured(["Cottage pie", "Roast chicken", "Toast", "Soup"]))
  edit_cell("residents.csv", "Bob", "Texture", "soft")
  expect meeting.press("p").contains("Wrote menus.txt and kitchen.txt")
  printed = words_on(Fs.files["home/printed/kitchen.txt"].utf8() else panic("it's text"))
  for part in [
    "Cottage pie Keep for: Ann Never for: Di SOFT for Bob: make 0 PUREED",
    "Roast chicken Never for: Ann, Di SOFT for Bob: make 1 PUREED",
    "Toast Never for: Ann, Bob, Cy, Di ",
    "Soup Keep for: Di Never for: Ann, Bob, Cy MINCED",
  ] {
    expect printed.contains(part)
  }
}

test "a dish's sides are shown, if it has any" {
  var meeting = meeting_on(with_sides())
  expect meeting.press("4").contains("│ On the side peas, gravy ")
  expect not meeting.press(down.repeat(3)).contains("On the side")
}

test "replacements are ranked by the options once sides are left off" {
  var meeting = meeting_on(with_sides())
  expect meeting.press("").contains("Lunch      3 one    empty")
  rows = meeting.press("{down}\r{down}\r").lines()
  expect rows[1].contains("Replace Hotpot")
  expect rows[5..7].map(row => words_on(row))
    == ["Mash 0 0 0 0 3 Ann, Bob, Cy", "Roast chicken 0 0 1 0 2 Ann, Bob"]
}

test "a dish with a side left off can be a repeat, across the join" {
  var meeting = meeting_on(roasts_across_the_join())
  screen = meeting.press(down)
  expect screen.count("1 same") == 2 and screen.contains("Same again  Cy (Roast beef)")
}

test "a side that's put back on during the meeting is in what's printed" {
  var meeting = meeting_on(with_sides())
  edit_cell("dishes.csv", "Roast beef", "On the side", "")
  expect meeting.press("p").contains("Lunch      3 none   empty")
  printed = Fs.files["home/printed/kitchen.txt"]
  expect printed.contains("NO OPTION for 3: Ann, Bob, Cy") and not printed.contains("WITHOUT")
}

test "an open sitting says what's left off each resident's options" {
  var meeting = meeting_on(with_sides())
  screen = words_on(meeting.press("{down}\r"))
  for part in [
    "Ann One option Only Roast beef (without gravy) Hotpot: dislikes onion Bob",
    "Bob One option Only Roast beef (without peas, gravy) Hotpot: dislikes onion Cy",
    "Di A choice Roast beef · Hotpot ╰",
  ] {
    expect screen.contains(part)
  }
}

test "however many sides a dish has, they can all be read at 80 by 24" {
  sides = List.filled_by(40, at => "onion relish number {at}")
  var sheets = with_sides(["Mash", "Platter"])
  for side in sides { sheets = sheets.adding_ingredients("{side},onion,") }
  sheets = sheets.adding_dishes("Platter,lunch,beef; {sides.join("; ")},yes,{sides.join("; ")}")
  var meeting = meeting_on(sheets), seen = words_on(meeting.press("{down}\r{tab}"))
  expect seen.contains("Ann A choice Mash · Platter (without {sides[..20].join(", ")}")
  for _ in 0..15 { seen.add(words_on(meeting.press(down))) }
  expect seen.contains("{sides[20..].join(", ")}) Bob A choice")

  _ = meeting.press("4{down.repeat(4)}")
  expect unwrapped(meeting.read_panel()["On the side"]) == sides.join(", ")
}

test "in the example, Cyril has Sausage and mash without gravy" {
  expect screen_after("p").contains("Wrote menus.txt and kitchen.txt")
  printed = words_on(Fs.files["home/printed/kitchen.txt"].utf8() else panic("it's text"))
  expect printed.contains(
    "Sausage and mash Never for: Beryl, Doris, Edna, Farida, Ivor WITHOUT gravy for Cyril"
  )
}

test "an open sitting doesn't leave off a side that's added for someone's texture" {
  var meeting = meeting_on(gravy_both_ways())
  screen = words_on(meeting.press("{down}\r"))
  for part in [
    "Ed No option Roast chicken: dislikes onion (in the gravy that's added) Cy",
    "Cy One option Only Roast chicken (without peas) Di",
    "Di One option Only Roast chicken (without gravy) ╰",
  ] {
    expect screen.contains(part)
  }
}

// What page 5 would show now. The meeting stays on the page that it's on.
fn Meeting.page_5(self) -> List<Text> {
  var reader = Meeting { state: copy @state, session: ui.Session.new((160, 30)) }
  reader.press("5").lines().filter_map(line => words_on(try line.cut_text("•").1))
}

test "a dislike of a renamed dish is reported from the start, and page 5 follows the menu" {
  var meeting = meeting_on(
    all_plain(["lamb", "rice"])
      .adding_dishes("Lamb hotpot,,lamb\nRisotto,,rice")
      .adding_residents("Ann,,Hotpot,")
      .serving(["Hotpot", "Risotto"])
  )

  both: List<Text> = [
    "Hotpot suits nobody: it's on the menu, but not in dishes.csv.",
    `Ann likes or dislikes "hotpot", but no ingredient or dish has that name.`,
  ]

  expect meeting.page_5() == both
  expect meeting.press("{down}\r\r\r").contains("Put in Lamb hotpot.")
  expect meeting.page_5() == both[1..]
  expect meeting.press("5r").contains("Press 5 for 1 thing to check")
  expect meeting.page_5() == both[1..]
  expect meeting.press("u").contains(both[0]) and meeting.page_5() == both
}

const old_names = ["Pie", "Beef tea", "Beef olives", "Leek"]

// Each of the old names raises a doubt besides its own: as a piece, a lookalike or a dislike. The
// menu's rows are out of order.
fn renamed(is_listed: [Bool; 4]) -> Sheets {
  var sheets = all_plain(["beef", "leek", "pie, cold"]).adding_dishes("Leek soup,,beef")
  for at, name in old_names {
    if is_listed[at] { sheets = sheets.adding_dishes("{name},,beef") }
  }

  sheets.adding_residents("Ann,,Pie,beef; leek\nBob,Beef tea,,\"pie, cold\"")
    .serving(["Beef olives", "Pie"], at: first_supper)
    .serving(["PIE", "Beef tea"], at: first_breakfast)
    .serving(["Leek"])
}

test "whatever is done, page 5 says just what it would after a fresh start" (
  is_listed: [Bool; 4],
  keys: Keys,
) {
  set_time_limit(120s)
  var meeting = meeting_on(renamed(is_listed))
  _ = meeting.press("\r")
  for key in keys {
    if changing_keys.get(key % (changing_keys.size + 1)) is some(typed) {
      _ = meeting.press(typed)
      if meeting.state.picker is not none { _ = meeting.press(escape) }
    } else {
      edit_text("menu.csv", "Beef tea", "BEEF TEA")
      _ = meeting.press("r")
    }

    page = meeting.page_5()
    expect page == Meeting.new().page_5()

    // Being on the menu doesn't make a name a listed one, and leaving it ends that doubt.
    expect page.any(line => line.starts_with(`Ann likes or dislikes "pie"`)) == not is_listed[0]
    saved = Fs.files["home/menu.csv"].lower_ascii()
    for at, name in old_names {
      expect page.any(line => line.lower_ascii().starts_with("{name.lower_ascii()} suits nobody"))
        == (not is_listed[at] and saved.contains(",{name.lower_ascii()}\n"))
    }
  }
}
