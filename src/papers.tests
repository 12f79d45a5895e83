import ./fixtures {
  fish_pie, gravy_both_ways, mystery, omelette, plan_of, roasts_across_the_join, soup, textured,
  with_groups, with_pie, with_sides,
}
import ./home { Dish, Resident }
import ./menu { Menu }
import ./pantry { Pantry }
import ./sheets { Sheets, all_plain, first_breakfast, first_lunch, first_supper, last_lunch }

fn sample() -> Plan {
  plan_of([(0, [omelette]), (1, [fish_pie, mystery]), (2, [soup, omelette]), (83, [soup])])
}

fn pages(paper: Paper) -> List<Text> {
  paper.render(sample()).split('\x0c').map(page => Text(page))
}

test "the menus have a page for each week, and name nobody" {
  expect pages(:menus).size == 4 and not Paper.menus.render(sample()).contains("Ann")
  expect pages(:menus)[0].lines()[..6] == [
    "MENU FOR WEEK 1",
    "",
    "           Breakfast              Lunch                  Supper",
    "-".repeat(80),
    "Monday     - Omelette             - Fish pie             - Soup",
    "                                  * Mystery bake         - Omelette",
  ]
  expect pages(:menus)[0].ends_with("* We don't know all that's in this dish.\n")
  expect pages(:menus)[3]
    .contains("Sunday     (not planned)          (not planned)          - Soup")
}

test "the kitchen has a page for each day" {
  expect pages(:kitchen).size == 28
  expect pages(:kitchen)[0] == """
    KITCHEN COUNTS for week 1, Monday: 3 residents
    Make: a forecast. Least: those with no other option. Most: all whom it suits.

    BREAKFAST
      Make Least  Most
         3     3     3  Omelette
                          Keep for: Ann, Bob, Cy

    LUNCH
      Make Least  Most
         1     1     1  Fish pie
                          Keep for: Cy
                          Never for: Ann, Bob
         0     0     0  Mystery bake
                          FOR NOBODY: we don't know what's in packet mix
      NO OPTION for 2: Ann, Bob

    SUPPER
      Make Least  Most
         1     0     2  Soup
         2     1     3  Omelette
                          Keep for: Cy

    """
  expect pages(:kitchen)[27].contains("BREAKFAST\n  NO OPTION for 3: Ann, Bob, Cy\n")
}

test "a long name is wrapped, and can't send codes to the printer" {
  name = "Slow-cooked lamb with \x1b[2J rosemary and redcurrant gravy, served with seasonal greens"
  var menu = Menu.new()
  menu.set(2, [DishId(0)])
  home = Home.new(Pantry {}, [Dish { name }], [Resident { name }])
  text = each(Paper.all).render(Plan.new(Frozen.of(home), menu))
  expect text.contains("greens") and not text.contains("\x1b")
  expect text.lines().all(line => line.char_count() <= page_width)
}

test "a name with no spaces stays in its own column, and none of it is lost" {
  name = each("Porridge/cornflakes/muesli/bran/granola/grapefruit", "Z".repeat(90))
  var menu = Menu.new()
  menu.set(0, [DishId(0)])
  menu.set(1, [DishId(1)])
  plan = Plan.new(Frozen.of(Home.new(Pantry {}, [Dish { name }, Dish { name: "Pie" }], [])), menu)
  monday = Paper.menus.render(plan).split_text("-".repeat(80) + "\n").list()[1].lines()
  expect monday[0][34..].starts_with("* Pie")
  expect monday.map(line => Text(line.pad_end(34)[13..34].trim())).join("") == name
  expect Paper.kitchen.render(plan).lines().all(line => line.size <= page_width)
}

// The kitchen's lines for the first day's dishes, without their indents.
fn monday(plan: Plan) -> List<Text> {
  page = Paper.kitchen.render(plan).cut('\x0c').0
  page.lines()[2..]
    .map(line => line.words().list().join(" "))
    .filter(line => not ["", "BREAKFAST", "LUNCH", "SUPPER", "Make Least Most"].has(line))
}

fn cakes(more_ingredients: Str) -> Sheets {
  with_groups()
    .adding_ingredients(more_ingredients)
    .adding_dishes("Tea cake,,flour; nuts\nCoffee cake,,flour; walnut")
    .adding_dishes("Truffle,,praline\nScone,,flour")
    .adding_residents("Ann,,,almond\nBob,,,nuts")
    .serving(["Tea cake", "Coffee cake", "Truffle", "Scone"])
}

test "a cake of nuts is never for someone who avoids almond, but one of walnut is fine" {
  sheets = cakes(each("", "brittle,nuts; flour,nuts"))
  expect lunch(sheets)[..8] == [
    "0 0 0 Tea cake",
    "Never for: Ann, Bob",
    "1 0 1 Coffee cake",
    "Never for: Bob",
    "0 0 0 Truffle",
    "Never for: Ann, Bob",
    "1 1 2 Scone",
    "Keep for: Bob",
  ]

  plan = sheets.plan()
  expect plan.standing(0, first_lunch) == :choice
  expect plan.options(1, first_lunch) == :only(DishId(3))
}

test "a group with an unknown member is unknown, but its other members aren't" {
  expect lunch(cakes("pecan,,nuts"))[..8] == [
    "0 0 0 Tea cake",
    "FOR NOBODY: we don't know what's in pecan (in nuts)",
    "Never for: Ann, Bob",
    "1 0 1 Coffee cake",
    "Never for: Bob",
    "0 0 0 Truffle",
    "FOR NOBODY: we don't know what's in pecan (in praline)",
    "Never for: Ann, Bob",
  ]
}

test "a group names its members through any depth of groups" {
  sheets = with_groups()
    .adding_dishes("Kedgeree,,fish\nGoujons,,white fish; flour\nMousse,,salmon")
    .adding_residents("Cy,,,cod\nDi,,,salmon\nEd,,,fish\nFlo,,cod,")
    .serving(["Kedgeree", "Goujons", "Mousse"])
  expect lunch(sheets)[..9] == [
    "0 0 0 Kedgeree",
    "Never for: Cy, Di, Ed",
    "1 1 1 Goujons",
    "Keep for: Di",
    "Never for: Cy, Ed",
    "2 2 2 Mousse",
    "Keep for: Cy, Flo",
    "Never for: Di, Ed",
    "NO OPTION for 1: Ed",
  ]
}

fn wok() -> Sheets {
  all_plain(["peanuts", "peanut oil", "rice", "milk"]).adding_ingredients("wok sauce,peanut oil")
}

fn rice_dishes() -> Sheets {
  wok()
    .adding_dishes("Fried rice,,rice; wok sauce\nRice pudding,,rice; milk\nPeanut biscuit,,milk")
    .adding_residents("Ann,,,peanuts; milk\nBob,,,\nCy,,,peanuts; rice")
    .serving(["Fried rice", "Rice pudding"], at: first_breakfast)
    .serving(["Fried rice", "Rice pudding"], at: first_lunch)
}

test "a doubt about a sauce is printed under the dish, each time that it's served" {
  plan = rice_dishes().plan()
  sitting: List<Text> = [
    "1 1 2 Fried rice",
    "Keep for: Ann",
    "Never for: Cy",
    `CHECK for Ann: does "peanut oil" contain "peanuts"?`,
    "1 0 1 Rice pudding",
    "Never for: Ann, Cy",
    "NO OPTION for 1: Cy",
  ]

  expect monday(plan) == sitting + sitting + ["NO OPTION for 3: Ann, Bob, Cy"]
  expect ["Ann", "Bob", "Cy", "CHECK"].all(word => not Paper.menus.render(plan).contains(word))
}

test "a doubt that's been settled isn't printed" {
  plan = rice_dishes().changing_ingredient("peanut oil", "Contains", "peanuts").plan()
  expect monday(plan)[..2] == ["1 0 1 Fried rice", "Never for: Ann, Cy"]
  expect not Paper.kitchen.render(plan).contains("CHECK")
}

test "a doubt about a dish's name is printed, for those who might be given it" {
  plan = rice_dishes().serving(["Peanut biscuit"], at: first_supper).plan()
  expect monday(plan).last_items(5) == [
    "2 2 2 Peanut biscuit",
    "Keep for: Bob, Cy",
    "Never for: Ann",
    `CHECK for Cy: does "peanut biscuit" contain "peanuts"?`,
    "NO OPTION for 1: Ann",
  ]
}

test "a name with a comma that may be two foods is doubted in the kitchen" {
  plan = wok()
    .adding_ingredients(`"milk, coconut",nothing else`)
    .adding_dishes(`Curry,,"milk, coconut"`)
    .adding_residents("Ann,,,milk")
    .serving(["Curry"])
    .plan()
  expect monday(plan).has(`CHECK for Ann: does "milk, coconut" contain "milk"?`)
}

test "each pair of foods has one line, which is wrapped if it's long" {
  names = ["Zoe Whitaker-Thompson", "Abigail Okafor", "Margaret Bell"]
  plan = wok()
    .adding_ingredients("peanut milk,nothing else")
    .adding_dishes("Peanut milk,,peanut milk")
    .adding_residents("{names[0]},,,peanuts\n{names[1]},,,peanuts\n{names[2]},,,peanuts; milk")
    .serving(["Peanut milk"])
    .plan()
  expect monday(plan).join(" ").split_text("CHECK for ").list()[1..].map(text => text.cut('?').0)
    == [
      "{names.join(", ")}: does \"peanut milk\" contain \"peanuts\"",
      `Margaret Bell: does "peanut milk" contain "milk"`,
    ]
  expect Paper.kitchen.render(plan).lines().all(line => line.size <= page_width)
}

test "a doubt is printed about a group's member, a member's group or a food that isn't listed" {
  (listed, doubted) =
    each(("oils", "peanut oil"), ("satay", "peanut dips"), ("peanut dust", "peanut dust"))
  sheets = with_groups()
    .adding_ingredients("peanuts,nothing else,\noils,nothing else,\npeanut oil,nothing else,oils")
    .adding_ingredients("peanut dips,nothing else,\nsatay,flour,peanut dips")
    .adding_dishes("Noodles,,{listed}")
    .adding_residents("Ann,,,peanuts")
    .serving(["Noodles"])
  expect check_lines(sheets) == ["CHECK for Ann: does \"{doubted}\" contain \"peanuts\"?"]
}

// The kitchen's lines for the first lunch, when nothing else is served that day.
fn lunch(sheets: Sheets) -> List<Text> {
  lines = monday(sheets.plan())
  copy lines[1..lines.size - 1]
}

test "under a dish, everyone who needs a texture is on its line or is never to have it" {
  expect lunch(textured()) == [
    "2 1 3 Cottage pie",
    "Keep for: Ann",
    "Never for: Di",
    "PUREED for Ann, Cy: make 2, adding gravy",
    "1 0 2 Roast chicken",
    "Never for: Ann, Di",
    "PUREED for Cy: make 0, adding cream",
    "0 0 1 Toast",
    "Never for: Ann, Cy, Di",
    "NO OPTION for 1: Di",
  ]
}

test "a dish with an unknown addition is still made in its other textures" {
  expect lunch(textured(["Soup", "Mash"])) == [
    "2 0 2 Soup",
    "Never for: Ann, Cy",
    "MINCED for Di: make 1",
    "2 2 4 Mash",
    "Keep for: Ann, Cy",
    "MINCED for Di: make 0",
    "PUREED for Ann, Cy: make 2",
  ]
}

test "someone who dislikes an addition stays on their texture's line" {
  (likes, figures, portions) = each(("", "1 0 1", 0), ("Roast chicken", "2 0 2", 1))
  lines = lunch(textured().changing_tastes("Cy", likes, dislikes: "milk"))
  expect lines[1] == if portions == 0 { "Keep for: Ann, Cy" } else { "Keep for: Ann" }
  expect lines[4..7] == [
    "{figures} Roast chicken",
    "Never for: Ann, Di",
    "PUREED for Cy: make {portions}, adding cream",
  ]
}

test "a dish that's for nobody, or no longer listed, still names all who need a texture" {
  sheets = textured(["Mash", "Stew"])
    .changing_dish("Mash", "Ingredients", "spud")
    .changing_dish("Mash", "Minced", "")
  expect lunch(sheets) == [
    "0 0 0 Mash",
    "FOR NOBODY: we don't know what's in spud",
    "Never for: Di",
    "PUREED for Ann, Cy: make 0",
    "0 0 0 Stew",
    "FOR NOBODY: its ingredients aren't listed",
    "Never for: Ann, Cy, Di",
    "NO OPTION for 4: Ann, Bob, Cy, Di",
  ]
}

test "a texture's line is wrapped, and has the additions in the cell's order" {
  name = "Cynthia Whitaker-Thompson of the Garden Wing"
  sheets = textured(["Mash"])
    .changing_resident("Cy", "Resident", name)
    .changing_dish("Mash", "Minced", "no")
    .changing_dish("Mash", "Pureed", "nuts; gravy; beef")
  expect lunch(sheets)
    .join(" ")
    .contains("PUREED for Ann, {name}: make 2, adding nuts, gravy, beef")
  expect Paper.kitchen.render(sheets.plan()).lines().all(line => line.size <= page_width)
}

// Mash is served alone, and is pureed with almond essence. Bob and Cy avoid just this food.
fn almond_mash(avoided: Str) -> Sheets {
  textured(["Mash"])
    .changing_resident("Bob", "Avoids", avoided)
    .changing_resident("Cy", "Avoids", avoided)
    .changing_dish("Mash", "Pureed", "almond essence")
}

fn check_lines(sheets: Sheets) -> List<Text> {
  monday(sheets.plan()).filter(line => line.starts_with("CHECK"))
}

test "a doubt about an addition is only for those of its texture" {
  sheets = almond_mash(each("almond", "nuts"))
  question = `does "almond essence" contain "almond"?`
  expect check_lines(sheets) == ["CHECK for Cy: {question}"]
  expect check_lines(sheets.changing_dish("Mash", "Ingredients", "potato; almond essence"))
    == ["CHECK for Bob, Cy: {question}"]
  expect check_lines(sheets.changing_dish("Mash", "Pureed", "almond essence; thickener")) == []
  expect checks.doubts(sheets.plan())[0]
    == `Does "almond essence" contain "almond"? The sheets don't say that it does,`
      + " and it's avoided by Bob, Cy."
}

test "a group that's added is never for someone of that texture who avoids a member" {
  expect lunch(almond_mash("almond").changing_dish("Mash", "Pureed", "nuts")) == [
    "3 3 3 Mash",
    "Keep for: Ann, Bob, Di",
    "Never for: Cy",
    "MINCED for Di: make 1",
    "PUREED for Ann: make 1, adding nuts",
    "NO OPTION for 1: Cy",
  ]
}

test "the wall marks each dish's textures, with a key on just the pages that have marks" {
  sheets = textured(["Soup", "Mash", "Roast chicken", "Toast"])
    .serving(["Toast"], at: sitting_at(2, :monday, :lunch))
    .serving(["Soup"], at: last_lunch)
  wall = Paper.menus.render(sheets.plan())
  expect wall.lines()[4..9].map(line => line[34..].cut_text("   ").0) == [
    "- Soup (M)",
    "- Mash (S M P)",
    "- Roast chicken",
    "  (S M P)",
    "- Toast",
  ]

  key = "\nCan also be made: S = soft, M = minced, P = pureed.\n"
  expect wall.split('\x0c').map(page => page.ends_with(key)) == [true, false, false, true]
  expect ["Ann", "Bob", "Cy", "Di", "*"].all(word => not wall.contains(word))
}

test "a doubt about a member isn't printed for someone whose group already rules the dish out" {
  sheets = almond_mash("nuts").changing_ingredient("almond essence", "Kind of", "nuts")
  expect check_lines(sheets) == [] and lunch(sheets).has("Never for: Cy")
}

test "after its textures, a dish has a line for each side that's left off" {
  expect lunch(with_sides()) == [
    "3 3 4 Roast beef",
    "Keep for: Ann, Bob, Cy",
    "PUREED for Cy: make 1",
    "WITHOUT peas for Bob",
    "WITHOUT gravy for Ann, Bob, Cy",
    "1 0 1 Hotpot",
    "PUREED for Cy: make 0",
  ]
}

test "a side's line is there each time, and names those who are forecast to take another dish" {
  page = Paper.kitchen.render(roasts_across_the_join().plan()).split('\x0c').list()[each(0, 27)]
  expect page.words()
    .list()
    .join(" ")
    .contains(
      "2 0 3 Roast chicken PUREED for Cy: make 0, adding gravy WITHOUT gravy for Ann, Bob SUPPER"
    )
}

test "a side is left off a dish that's liked by name, but not off one that isn't an option" {
  sheets = with_sides()
    .changing_resident("Ann", "Likes", "Hotpot")
    .changing_resident("Bob", "Dislikes", "Roast beef; peas")
  expect looks.badge(sheets.plan(), 1).text == "2 one"
  expect lunch(sheets) == [
    "2 1 3 Roast beef",
    "Keep for: Cy",
    "PUREED for Cy: make 1",
    "WITHOUT gravy for Ann, Cy",
    "2 1 3 Hotpot",
    "Keep for: Bob",
    "PUREED for Cy: make 0",
    "WITHOUT gravy for Ann",
  ]
}

test "the forecast goes by a like only if it stays on the plate" {
  (liked, mash, beef) = each(("flour", 1, 0), ("peas", 0, 1))
  sheets = with_sides(["Mash", "Roast beef"]).changing_resident("Cy", "Likes", liked)
  expect lunch(sheets)[..4] == [
    "2 0 4 Mash",
    "PUREED for Cy: make {mash}",
    "2 0 4 Roast beef",
    "PUREED for Cy: make {beef}",
  ]
}

test "a dish has no line for the side of a dish that's in it" {
  sheets = with_pie("chicken", ["Chicken pie", "Mash"])
  expect looks.badge(sheets.plan(), 1).text == "3 one"
  expect lunch(sheets) == [
    "1 0 1 Chicken pie",
    "PUREED for Cy: make 0",
    "3 3 4 Mash",
    "Keep for: Ann, Bob, Cy",
    "PUREED for Cy: make 1",
  ]
}

test "a side that's avoided means never, and one that's doubted is checked even if it's left off" {
  sheets = with_sides(["Roast chicken"])
    .changing_ingredient("gravy", "Contains", "onion; flour; nut oil")
    .adding_ingredients("nut oil,nothing else,\nnut,peas,")
    .changing_resident("Ann", "Avoids", "nut")
    .changing_resident("Bob", "Dislikes", "onion")
    .changing_resident("Bob", "Avoids", "flour")
  expect lunch(sheets) == [
    "2 2 2 Roast chicken",
    "Keep for: Ann, Di",
    "Never for: Bob",
    "PUREED for Cy: make 0, adding gravy",
    "WITHOUT gravy for Ann",
    `CHECK for Ann: does "nut oil" contain "nut"?`,
    "NO OPTION for 2: Bob, Cy",
  ]
}

test "a side's line is wrapped, however long its name, and the wall doesn't change" {
  side = "slow-cooked red onion and thyme gravy, made from the roasting juices"
  name = "Annabel Whitaker-Thompson of the Garden Wing"
  sheets = with_sides(["Roast beef"])
    .adding_ingredients("\"{side}\",onion,")
    .changing_dish("Roast beef", "On the side", "gravy; peas")
    .changing_resident("Ann", "Resident", name)
  long = sheets
    .changing_dish("Roast beef", "Ingredients", "beef; {side}")
    .changing_dish("Roast beef", "On the side", side)
  expect lunch(sheets).last() == "WITHOUT peas for Bob"
  expect lunch(long).join(" ").ends_with("WITHOUT {side} for {name}, Bob, Cy")
  expect Paper.kitchen.render(long.plan()).lines().all(line => line.size <= page_width)
  expect Paper.menus.render(sheets.plan())
    == Paper.menus.render(sheets.changing_dish("Roast beef", "On the side", "").plan())
}

// Jerk chicken lists a dish that has coconut, which Ann avoids.
fn jerk_chicken(served: [Str] = ["Rice, peas", "Jerk chicken"]) -> Sheets {
  Sheets {
    ..all_plain(["rice", "peas", "coconut", "chicken", "ham", "egg"]),
    dishes: """
      Dish,Meals,Ingredients,Pureed
      "Rice, peas",,rice; peas; coconut,
      Jerk chicken,,"chicken; Rice, peas",
      "Ham, egg",,"ham, egg",
      """,
    residents: "Resident,Likes,Dislikes,Avoids,Texture\nAnn,,,coconut,\nBob,,,,",
  }.serving(served)
}

fn page_5(sheets: Sheets) -> List<Text> { checks.doubts(sheets.plan()) }

test "a comma in a dish's name hides nothing from a dish that lists it" {
  expect lunch(jerk_chicken()) == [
    "1 1 1 Rice, peas",
    "Keep for: Bob",
    "Never for: Ann",
    "0 0 0 Jerk chicken",
    "FOR NOBODY: we don't know what's in rice, peas",
    "Never for: Ann",
    "NO OPTION for 1: Ann",
  ]
  expect page_5(jerk_chicken())
    == ["Jerk chicken suits nobody: we don't know what's in rice, peas."]
}

test "nor does it hide an unknown ingredient" {
  lines = lunch(jerk_chicken().changing_dish("Rice, peas", "Ingredients", "rice; peas; stock cube"))
  expect lines[..3]
    == ["0 0 0 Rice, peas", "FOR NOBODY: we don't know what's in stock cube", "0 0 0 Jerk chicken"]
  expect lines[3].starts_with("FOR NOBODY: we don't know what's in rice, peas, stock cube")
}

test "a dish's name counts in an ingredient's Contains" {
  sheets = jerk_chicken(["Jerk chicken"])
    .changing_dish("Jerk chicken", "Ingredients", "chicken; stuffing")
    .adding_ingredients(`stuffing,"Rice, peas"`)
  expect lunch(sheets) == [
    "0 0 0 Jerk chicken",
    "FOR NOBODY: we don't know what's in rice, peas (in",
    "stuffing)",
    "Never for: Ann",
    "NO OPTION for 2: Ann, Bob",
  ]
}

test "a dish's name counts in a texture's cell" {
  sheets = jerk_chicken(["Jerk chicken"])
    .changing_dish("Jerk chicken", "Ingredients", "chicken")
    .changing_dish("Jerk chicken", "Pureed", "Rice, peas")
    .changing_resident("Ann", "Texture", "pureed")
  expect lunch(sheets)
    == ["1 1 1 Jerk chicken", "Keep for: Bob", "Never for: Ann", "NO OPTION for 1: Ann"]
}

test "a dish isn't named by its pieces with a semicolon between them, or in its own row" {
  sheets = jerk_chicken(["Jerk chicken", "Ham, egg"])
    .changing_dish("Jerk chicken", "Ingredients", "chicken; rice; peas")
  expect lunch(sheets) == ["1 0 2 Jerk chicken", "1 0 2 Ham, egg"]
}

// Ann's cell may mean two foods, but coconut has no row, and an ingredient has the whole name.
fn milk_puddings(
  served: [Str] = ["Porridge", "Cheese board", "Flapjack", "Oat pudding"],
) -> Sheets {
  Sheets {
    ..all_plain(["milk", "oats", "milk, coconut"]).adding_ingredients("cheese,milk"),
    dishes: """
      Dish,Meals,Ingredients
      Porridge,,oats; milk
      Cheese board,,cheese
      Flapjack,,oats
      Oat pudding,,"milk; milk, coconut"
      """,
    residents: "Resident,Likes,Dislikes,Avoids\nAnn,,,\"milk, coconut\"",
  }.serving(served)
}

test "someone whose Avoids was read as one name is asked about its pieces" {
  expect lunch(milk_puddings()) == [
    "1 0 1 Porridge",
    `CHECK for Ann: is "milk" avoided too?`,
    "0 0 1 Cheese board",
    `CHECK for Ann: is "milk" avoided too?`,
    "0 0 1 Flapjack",
    "0 0 0 Oat pudding",
    "Never for: Ann",
  ]
  expect page_5(milk_puddings())
    == [`Does Ann avoid "milk" too? "milk, coconut" was read as one name.`]
}

test "they aren't asked about a piece that their Avoids names" {
  sheets = each(
    milk_puddings().changing_resident("Ann", "Avoids", "milk; milk, coconut"),
    milk_puddings().adding_ingredients("coconut,nothing else"),
  )
  expect lunch(sheets) == [
    "0 0 0 Porridge",
    "Never for: Ann",
    "0 0 0 Cheese board",
    "Never for: Ann",
    "1 1 1 Flapjack",
    "Keep for: Ann",
    "0 0 0 Oat pudding",
    "Never for: Ann",
  ]
  expect page_5(sheets).all(doubt => not doubt.contains("too?"))
}

test "each piece has one line, after the other CHECK lines, and a dish off the sheets is no piece" {
  residents = """
    Resident,Likes,Dislikes,Avoids
    Zoe,,,"oats, milk, stew; milk, coconut"
    Bob,,,soya
    Ann,,,"milk, coconut"
    """

  sheets = Sheets { ..milk_puddings(["Porridge", "Stew"]), residents }.adding_ingredients(
    "\"oats, milk, stew\",oats\nsoya,oats\nsoya oil,oats"
  ).changing_dish("Porridge", "Ingredients", "oats; milk; soya oil")
  expect check_lines(sheets) == [
    `CHECK for Bob: does "soya oil" contain "soya"?`,
    `CHECK for Zoe: is "oats" avoided too?`,
    `CHECK for Zoe, Ann: is "milk" avoided too?`,
  ]
  expect page_5(sheets).filter(doubt => doubt.contains("too?")) == [
    `Does Zoe avoid "oats" too? "oats, milk, stew" was read as one name.`,
    `Does Zoe avoid "milk" too? "oats, milk, stew" was read as one name.`,
    `Does Ann avoid "milk" too? "milk, coconut" was read as one name.`,
  ]
}

test "a side that's added for someone's texture isn't left off for them" {
  expect lunch(gravy_both_ways()) == [
    "2 2 2 Roast chicken",
    "Keep for: Cy, Di",
    "PUREED for Cy, Ed: make 1, adding gravy",
    "WITHOUT peas for Cy",
    "WITHOUT gravy for Di",
    "NO OPTION for 1: Ed",
  ]
}

test "a side that's only inside an addition is still left off" {
  sheets = gravy_both_ways()
    .adding_ingredients("sauce,gravy")
    .changing_dish("Roast chicken", "Pureed", "sauce")
  expect lunch(sheets)[2..5] == [
    "PUREED for Cy, Ed: make 1, adding sauce",
    "WITHOUT peas for Cy",
    "WITHOUT gravy for Cy, Di",
  ]
}

fn pilau_and_buttered_rice() -> Sheets {
  Sheets {
    ingredients: """
      Ingredient,Contains,Kind of
      rice,nothing else,
      milk,nothing else,
      milk products,nothing else,
      ghee,nothing else,milk products
      butter,milk,milk products
      """,
    dishes: "Dish,Meals,Ingredients\nPilau,,rice; ghee\nButtered rice,,rice; butter",
    residents: "Resident,Likes,Dislikes,Avoids\nDoris,,,milk",
  }.serving(["Pilau", "Buttered rice"])
}

test "what one member contains doesn't answer a doubt about its group" {
  expect lunch(pilau_and_buttered_rice()) == [
    "1 1 1 Pilau",
    "Keep for: Doris",
    `CHECK for Doris: does "milk products" contain "milk"?`,
    "0 0 0 Buttered rice",
    "Never for: Doris",
  ]
  expect page_5(pilau_and_buttered_rice()) == [
    `Does "milk products" contain "milk"? The sheets don't say that it does,`
      + " and it's avoided by Doris.",
  ]
}

test "what the group itself contains does answer it" {
  sheets = pilau_and_buttered_rice().changing_ingredient("milk products", "Contains", "milk")
  expect lunch(sheets) == [
    "0 0 0 Pilau",
    "Never for: Doris",
    "0 0 0 Buttered rice",
    "Never for: Doris",
    "NO OPTION for 1: Doris",
  ]
  expect page_5(sheets) == []
}

test "a group isn't doubted for sounding like one of its members, at any depth" {
  sheets = Sheets {
    ingredients: """
      Ingredient,Contains,Kind of
      peas and beans,nothing else,
      greens,nothing else,peas and beans
      peas,nothing else,{each("peas and beans", "greens")}
      beans,nothing else,peas and beans
      """,
    dishes: "Dish,Meals,Ingredients\nBean stew,,beans",
    residents: "Resident,Likes,Dislikes,Avoids\nAnn,,,peas",
  }.serving(["Bean stew"])

  expect lunch(sheets) == ["1 1 1 Bean stew", "Keep for: Ann"] and page_5(sheets) == []
}
