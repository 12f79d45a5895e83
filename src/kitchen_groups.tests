// What the kitchen's sheet says of a dish that has a group, or a member of one.
import ./fixtures { almond_mash, with_groups }
import ./home { DishId }
import ./kitchen_reader { lunch }
import ./sheets { Sheets, first_lunch }

fn cakes(more_ingredients: Str) -> Sheets {
  with_groups()
    .adding_ingredients(more_ingredients)
    .adding_dishes("Tea cake,,flour; nuts\nCoffee cake,,flour; walnut")
    .adding_dishes("Truffle,,praline\nScone,,flour")
    .adding_residents("Ann,,,almond\nBob,,,nuts")
    .serving(["Tea cake", "Coffee cake", "Truffle", "Scone"])
}

test "a cake of nuts is never for someone who avoids almond, but one of walnut is fine" {
  sheets = cakes(each("", "brittle,nuts; flour,nuts"))
  expect lunch(sheets)[..8] == [
    "0 0 0 Tea cake",
    "Never for: Ann, Bob",
    "1 0 1 Coffee cake",
    "Never for: Bob",
    "0 0 0 Truffle",
    "Never for: Ann, Bob",
    "1 1 2 Scone",
    "Keep for: Bob",
  ]

  plan = sheets.plan()
  expect plan.standing(0, first_lunch) == :choice
  expect plan.options(1, first_lunch) == :only(DishId(3))
}

test "a group with an unknown member is unknown, but its other members aren't" {
  expect lunch(cakes("pecan,,nuts"))[..8] == [
    "0 0 0 Tea cake",
    "FOR NOBODY: we don't know what's in pecan (in nuts)",
    "Never for: Ann, Bob",
    "1 0 1 Coffee cake",
    "Never for: Bob",
    "0 0 0 Truffle",
    "FOR NOBODY: we don't know what's in pecan (in praline)",
    "Never for: Ann, Bob",
  ]
}

test "a group names its members through any depth of groups" {
  sheets = with_groups()
    .adding_dishes("Kedgeree,,fish\nGoujons,,white fish; flour\nMousse,,salmon")
    .adding_residents("Cy,,,cod\nDi,,,salmon\nEd,,,fish\nFlo,,cod,")
    .serving(["Kedgeree", "Goujons", "Mousse"])
  expect lunch(sheets)[..9] == [
    "0 0 0 Kedgeree",
    "Never for: Cy, Di, Ed",
    "1 1 1 Goujons",
    "Keep for: Di",
    "Never for: Cy, Ed",
    "2 2 2 Mousse",
    "Keep for: Cy, Flo",
    "Never for: Di, Ed",
    "NO OPTION for 1: Ed",
  ]
}

test "a group that's added is never for someone of that texture who avoids a member" {
  expect lunch(almond_mash("almond").changing_dish("Mash", "Pureed", "nuts")) == [
    "3 3 3 Mash",
    "Keep for: Ann, Bob, Di",
    "Never for: Cy",
    "MINCED for Di: make 1",
    "PUREED for Ann: make 1, adding nuts",
    "NO OPTION for 1: Cy",
  ]
}
