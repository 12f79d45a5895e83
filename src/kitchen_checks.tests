// The CHECK lines on the kitchen's sheet.
import ./fixtures {
  almond_mash, bean_stew, dairy_porridge, milk_puddings, pilau_and_buttered_rice, with_groups,
  with_several_pieces,
}
import ./kitchen_reader { check_lines, fits_the_page, lunch, monday }
import ./papers { Paper }
import ./sheets { Sheets, all_plain, first_breakfast, first_lunch, first_supper }

fn wok() -> Sheets {
  all_plain(["peanuts", "peanut oil", "rice", "milk"]).adding_ingredients("wok sauce,peanut oil")
}

fn rice_dishes() -> Sheets {
  wok()
    .adding_dishes("Fried rice,,rice; wok sauce\nRice pudding,,rice; milk\nPeanut biscuit,,milk")
    .adding_residents("Ann,,,peanuts; milk\nBob,,,\nCy,,,peanuts; rice")
    .serving(["Fried rice", "Rice pudding"], at: first_breakfast)
    .serving(["Fried rice", "Rice pudding"], at: first_lunch)
}

test "a doubt about a sauce is printed under the dish, each time that it's served" {
  plan = rice_dishes().plan()
  sitting: List<Text> = [
    "1 1 2 Fried rice",
    "Keep for: Ann",
    "Never for: Cy",
    `CHECK for Ann: does "peanut oil" contain "peanuts"?`,
    "1 0 1 Rice pudding",
    "Never for: Ann, Cy",
    "NO OPTION for 1: Cy",
  ]

  expect monday(plan) == sitting + sitting + ["NO OPTION for 3: Ann, Bob, Cy"]
  expect ["Ann", "Bob", "Cy", "CHECK"].all(word => not Paper.menus.render(plan).contains(word))
}

test "a doubt that's been settled isn't printed" {
  plan = rice_dishes().changing_ingredient("peanut oil", "Contains", "peanuts").plan()
  expect monday(plan)[..2] == ["1 0 1 Fried rice", "Never for: Ann, Cy"]
  expect not Paper.kitchen.render(plan).contains("CHECK")
}

test "a doubt about a dish's name is printed, for those who might be given it" {
  plan = rice_dishes().serving(["Peanut biscuit"], at: first_supper).plan()
  expect monday(plan).last_items(5) == [
    "2 2 2 Peanut biscuit",
    "Keep for: Bob, Cy",
    "Never for: Ann",
    `CHECK for Cy: does "peanut biscuit" contain "peanuts"?`,
    "NO OPTION for 1: Ann",
  ]
}

test "a name with a comma that may be two foods is doubted in the kitchen" {
  plan = wok()
    .adding_ingredients(`"milk, coconut",nothing else`)
    .adding_dishes(`Curry,,"milk, coconut"`)
    .adding_residents("Ann,,,milk")
    .serving(["Curry"])
    .plan()
  expect monday(plan).has(`CHECK for Ann: does "milk, coconut" contain "milk"?`)
}

test "each pair of foods has one line, which is wrapped if it's long" {
  names = ["Zoe Whitaker-Thompson", "Abigail Okafor", "Margaret Bell"]
  plan = wok()
    .adding_ingredients("peanut milk,nothing else")
    .adding_dishes("Peanut milk,,peanut milk")
    .adding_residents("{names[0]},,,peanuts\n{names[1]},,,peanuts\n{names[2]},,,peanuts; milk")
    .serving(["Peanut milk"])
    .plan()
  expect monday(plan).join(" ").split_text("CHECK for ").list()[1..].map(text => text.cut('?').0)
    == [
      "{names.join(", ")}: does \"peanut milk\" contain \"peanuts\"",
      `Margaret Bell: does "peanut milk" contain "milk"`,
    ]
  expect fits_the_page(plan)
}

test "a doubt about an addition is only for those of its texture" {
  sheets = almond_mash(each("almond", "nuts"))
  question = `does "almond essence" contain "almond"?`
  expect check_lines(sheets) == ["CHECK for Cy: {question}"]
  expect check_lines(sheets.changing_dish("Mash", "Ingredients", "potato; almond essence"))
    == ["CHECK for Bob, Cy: {question}"]
  expect check_lines(sheets.changing_dish("Mash", "Pureed", "almond essence; thickener")) == []
}

test "a doubt is printed about a group's member, a member's group or a food that isn't listed" {
  (listed, doubted) =
    each(("oils", "peanut oil"), ("satay", "peanut dips"), ("peanut dust", "peanut dust"))
  sheets = with_groups()
    .adding_ingredients("peanuts,nothing else,\noils,nothing else,\npeanut oil,nothing else,oils")
    .adding_ingredients("peanut dips,nothing else,\nsatay,flour,peanut dips")
    .adding_dishes("Noodles,,{listed}")
    .adding_residents("Ann,,,peanuts")
    .serving(["Noodles"])
  expect check_lines(sheets) == ["CHECK for Ann: does \"{doubted}\" contain \"peanuts\"?"]
}

test "a doubt about a member isn't printed for someone whose group already rules the dish out" {
  sheets = almond_mash("nuts").changing_ingredient("almond essence", "Kind of", "nuts")
  expect check_lines(sheets) == [] and lunch(sheets).has("Never for: Cy")
}

test "what one member contains doesn't answer a doubt about its group" {
  expect lunch(pilau_and_buttered_rice()) == [
    "1 1 1 Pilau",
    "Keep for: Doris",
    `CHECK for Doris: does "milk products" contain "milk"?`,
    "0 0 0 Buttered rice",
    "Never for: Doris",
  ]
}

test "what the group itself contains does answer it" {
  sheets = pilau_and_buttered_rice().changing_ingredient("milk products", "Contains", "milk")
  expect lunch(sheets) == [
    "0 0 0 Pilau",
    "Never for: Doris",
    "0 0 0 Buttered rice",
    "Never for: Doris",
    "NO OPTION for 1: Doris",
  ]
}

test "a group isn't doubted for sounding like one of its members, at any depth" {
  sheets = bean_stew(each("peas and beans", "greens"))
  expect lunch(sheets) == ["1 1 1 Bean stew", "Keep for: Ann"]
}

test "someone whose Avoids was read as one name is asked about its pieces" {
  expect lunch(milk_puddings()) == [
    "1 0 1 Porridge",
    `CHECK for Ann: is "milk" avoided too?`,
    "0 0 1 Cheese board",
    `CHECK for Ann: is "milk" avoided too?`,
    "0 0 1 Flapjack",
    "0 0 0 Oat pudding",
    "Never for: Ann",
  ]
}

test "they aren't asked about a piece that their Avoids names" {
  sheets = each(
    milk_puddings().changing_resident("Ann", "Avoids", "milk; milk, coconut"),
    milk_puddings().adding_ingredients("coconut,nothing else"),
  )
  expect lunch(sheets) == [
    "0 0 0 Porridge",
    "Never for: Ann",
    "0 0 0 Cheese board",
    "Never for: Ann",
    "1 1 1 Flapjack",
    "Keep for: Ann",
    "0 0 0 Oat pudding",
    "Never for: Ann",
  ]
}

test "each piece has one line, after the other CHECK lines, and a dish off the sheets is no piece" {
  expect check_lines(with_several_pieces()) == [
    `CHECK for Bob: does "soya oil" contain "soya"?`,
    `CHECK for Zoe: is "oats" avoided too?`,
    `CHECK for Zoe, Ann: is "milk" avoided too?`,
  ]
}

test "nobody is asked about a piece whose group already rules the dish out for them" {
  expect lunch(dairy_porridge()) == ["0 0 0 Porridge", "Never for: Ann", "NO OPTION for 1: Ann"]
}
