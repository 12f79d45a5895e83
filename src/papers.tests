// How the papers are laid out. The notes under the kitchen's dishes are in the kitchen_ tests.
import ./fixtures { fish_pie, mystery, omelette, plan_of, soup, textured }
import ./kitchen_reader { fits_the_page, lunch }
import ./sheets { Sheets, all_plain, first_breakfast, first_supper, last_lunch }

fn sample() -> Plan {
  plan_of([(0, [omelette]), (1, [fish_pie, mystery]), (2, [soup, omelette]), (83, [soup])])
}

fn pages(paper: Paper) -> List<Text> {
  paper.render(sample()).split('\x0c').map(page => Text(page))
}

test "the menus have a page for each week, and name nobody" {
  expect pages(:menus).size == 4 and not Paper.menus.render(sample()).contains("Ann")
  expect pages(:menus)[0].lines()[..6] == [
    "MENU FOR WEEK 1",
    "",
    "           Breakfast              Lunch                  Supper",
    "-".repeat(80),
    "Monday     - Omelette             - Fish pie             - Soup",
    "                                  * Mystery bake         - Omelette",
  ]
  expect pages(:menus)[0].ends_with("* We don't know all that's in this dish.\n")
  expect pages(:menus)[3]
    .contains("Sunday     (not planned)          (not planned)          - Soup")
}

test "the wall marks each dish's textures, with a key on just the pages that have marks" {
  sheets = textured(["Soup", "Mash", "Roast chicken", "Toast"])
    .serving(["Toast"], at: sitting_at(2, :monday, :lunch))
    .serving(["Soup"], at: last_lunch)
  wall = Paper.menus.render(sheets.plan())
  expect wall.lines()[4..9].map(line => line[34..].cut_text("   ").0) == [
    "- Soup (M)",
    "- Mash (S M P)",
    "- Roast chicken",
    "  (S M P)",
    "- Toast",
  ]

  key = "\nCan also be made: S = soft, M = minced, P = pureed.\n"
  expect wall.split('\x0c').map(page => page.ends_with(key)) == [true, false, false, true]
  expect ["Ann", "Bob", "Cy", "Di", "*"].all(word => not wall.contains(word))
}

test "the kitchen has a page for each day" {
  expect pages(:kitchen).size == 28
  expect pages(:kitchen)[0] == """
    KITCHEN COUNTS for week 1, Monday: 3 residents
    Make: a forecast. Least: those with no other option. Most: all whom it suits.

    BREAKFAST
      Make Least  Most
         3     3     3  Omelette
                          Keep for: Ann, Bob, Cy

    LUNCH
      Make Least  Most
         1     1     1  Fish pie
                          Keep for: Cy
                          Never for: Ann, Bob
         0     0     0  Mystery bake
                          FOR NOBODY: we don't know what's in packet mix
      NO OPTION for 2: Ann, Bob

    SUPPER
      Make Least  Most
         1     0     2  Soup
         2     1     3  Omelette
                          Keep for: Cy

    """
  expect pages(:kitchen)[27].contains("BREAKFAST\n  NO OPTION for 3: Ann, Bob, Cy\n")
}

test "under a dish come its names, its textures, its sides and then its checks" {
  sheets = Sheets {
    ..all_plain(["beef", "onion", "milk", "peanuts", "peanut oil", "milk, coconut"]),
    dishes: """
      Dish,Meals,Ingredients,Soft,Pureed,On the side
      Roast beef,,beef; peanut oil; gravy,yes,milk,gravy
      """,
    residents: """
      Resident,Likes,Dislikes,Avoids,Texture
      Ann,,onion,"milk, coconut",pureed
      Bob,,,peanuts,soft
      Cy,,,,minced
      Di,,,"milk, coconut",
      """,
  }

  expect lunch(sheets.adding_ingredients("gravy,onion").serving(["Roast beef"])) == [
    "3 3 3 Roast beef",
    "Keep for: Ann, Bob, Di",
    "Never for: Cy",
    "SOFT for Bob: make 1",
    "PUREED for Ann: make 1, adding milk",
    "WITHOUT gravy for Ann",
    `CHECK for Bob: does "peanut oil" contain "peanuts"?`,
    `CHECK for Ann: is "milk" avoided too?`,
    "NO OPTION for 1: Cy",
  ]
}

test "a long name is wrapped, and can't send codes to the printer" {
  name = "Slow-cooked lamb with \x1b[2J rosemary and redcurrant gravy, served with seasonal greens"
  sheets = Sheets {}.adding_dishes("\"{name}\",,").adding_residents("\"{name}\",,,")
  text = each(Paper.all).render(sheets.serving([name], at: first_supper).plan())
  expect text.contains("greens") and not text.contains("\x1b")
  expect text.lines().all(line => line.char_count() <= page_width)
}

test "a name with no spaces stays in its own column, and none of it is lost" {
  name = each("Porridge/cornflakes/muesli/bran/granola/grapefruit", "Z".repeat(90))
  sheets = Sheets {}.adding_dishes("{name},,\nPie,,")
  plan = sheets.serving([name], at: first_breakfast).serving(["Pie"]).plan()
  monday = Paper.menus.render(plan).split_text("-".repeat(80) + "\n").list()[1].lines()
  expect monday[0][34..].starts_with("* Pie")
  expect monday.map(line => Text(line.pad_end(34)[13..34].trim())).join("") == name
  expect fits_the_page(plan)
}
