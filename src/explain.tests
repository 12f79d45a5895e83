import ./fixtures {
  ann, bob, cy, fish_pie, mystery, omelette, small_home, soup, textured, with_sides,
}
import ./sheets { Sheets, all_plain }

expect objection(small_home(), ann, fish_pie) == "avoids milk (in white sauce)"
expect objection(small_home(), bob, fish_pie) == "avoids fish"
expect objection(small_home(), cy, soup) == "dislikes leek"
expect objection(small_home(), cy, mystery) == "we don't know what's in packet mix"
expect objection(small_home(), cy, omelette) is none

test "a dish with no ingredients can still be avoided by name" {
  home = Sheets {}.adding_dishes("Stew,,").adding_residents("Ann,,,stew\nBob,,,").home()
  expect objection(home, 0, DishId(0)) == "avoids this dish"
  expect objection(home, 1, DishId(0)) == "its ingredients aren't listed"
}

test "a food that comes by a shared name is traced to that name" {
  home = all_plain(["egg", "milk"])
    .adding_ingredients("custard,milk")
    .adding_dishes("Custard,,egg\nTrifle,,custard")
    .adding_residents("Ann,,,milk; egg")
    .home()
  expect objection(home, 0, DishId(0)) == "avoids milk (in custard), egg"
  expect objection(home, 0, DishId(1)) == "avoids milk (in custard), egg (in custard)"
}

test "an objection says if it's the texture, or something that's added for it" {
  home = textured().changing_resident("Cy", "Dislikes", "gravy; potato").home()
  expect List.filled_by(5, dish => objection(home, 0, DishId(dish)) else "") == [
    "",
    "avoids milk (in the cream that's added)",
    "can't be made pureed",
    "",
    "can't be made pureed, as we don't know what's in the thickener that's added",
  ]
  expect objection(home, 2, DishId(0)) == "dislikes the gravy that's added, potato"
  expect objection(home, 3, DishId(2)) == "can't be made minced; avoids flour"
  expect not_for(home, DishId(2)) == "Ann, Cy, Di"
}

test "an addition isn't blamed for what's in the dish already" {
  home = textured().changing_dish("Roast chicken", "Ingredients", "chicken; milk").home()
  expect objection(home, 0, DishId(1)) == "avoids milk"
}

test "a side is blamed for what's avoided, but not for what's disliked" {
  home = with_sides()
    .changing_resident("Bob", "Dislikes", "Roast beef; peas")
    .changing_resident("Di", "Dislikes", "onion")
    .changing_resident("Di", "Avoids", "flour")
    .changing_dish("Hotpot", "Ingredients", "beef; gravy; stock")
    .adding_ingredients("stock,onion,")
    .home()
  expect objection(home, 0, DishId(1)) == "dislikes onion (in stock)"
  expect objection(home, 1, DishId(0)) == "dislikes this dish"
  expect objection(home, 2, DishId(2)) == "dislikes onion (in the gravy that's added)"
  expect objection(home, 3, DishId(0)) == "avoids flour (in gravy)"
}
