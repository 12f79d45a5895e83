import ./fixtures {
  ann, bob, cy, fish_pie, mystery, omelette, small_home, soup, textured, with_sides,
}
import ./home { Dish, Resident }
import ./pantry { Makeup, Pantry }

expect objection(small_home(), ann, fish_pie) == "avoids milk (in white sauce)"
expect objection(small_home(), bob, fish_pie) == "avoids fish"
expect objection(small_home(), cy, soup) == "dislikes leek"
expect objection(small_home(), cy, mystery) == "we don't know what's in packet mix"
expect objection(small_home(), cy, omelette) is none

test "a dish with no ingredients can still be avoided by name" {
  residents: List<Resident> = [Resident { name: "Ann", avoids: ["stew"] }, Resident { name: "Bob" }]
  home = Home.new(Pantry {}, [Dish { name: "Stew" }], residents)
  expect objection(home, 0, DishId(0)) == "avoids this dish"
  expect objection(home, 1, DishId(0)) == "its ingredients aren't listed"
}

test "a food that comes by a shared name is traced to that name" {
  pantry = Pantry {
    makeups: Map.of_pairs([
      ("egg", Makeup.plain),
      ("milk", Makeup.plain),
      ("custard", Makeup.made_of(["milk"])),
    ]),
  }

  dishes: List<Dish> = [
    Dish { name: "Custard", ingredients: ["egg"] },
    Dish { name: "Trifle", ingredients: ["custard"] },
  ]

  home = Home.new(pantry, dishes, [Resident { name: "Ann", avoids: ["milk", "egg"] }])
  expect objection(home, 0, DishId(0)) == "avoids milk (in custard), egg"
  expect objection(home, 0, DishId(1)) == "avoids milk (in custard), egg (in custard)"
}

test "an objection says if it's the texture, or something that's added for it" {
  home = textured().changing_resident("Cy", "Dislikes", "gravy; potato").plan().home.value
  expect List.filled_by(5, dish => objection(home, 0, DishId(dish)) else "") == [
    "",
    "avoids milk (in the cream that's added)",
    "can't be made pureed",
    "",
    "can't be made pureed, as we don't know what's in the thickener that's added",
  ]
  expect objection(home, 2, DishId(0)) == "dislikes the gravy that's added, potato"
  expect objection(home, 3, DishId(2)) == "can't be made minced; avoids flour"
  expect not_for(home, DishId(2)) == "Ann, Cy, Di"
}

test "an addition isn't blamed for what's in the dish already" {
  home = textured().changing_dish("Roast chicken", "Ingredients", "chicken; milk").plan().home.value
  expect objection(home, 0, DishId(1)) == "avoids milk"
}

test "a side is blamed for what's avoided, but not for what's disliked" {
  home = with_sides()
    .changing_resident("Bob", "Dislikes", "Roast beef; peas")
    .changing_resident("Di", "Dislikes", "onion")
    .changing_resident("Di", "Avoids", "flour")
    .changing_dish("Hotpot", "Ingredients", "beef; gravy; stock")
    .adding_ingredients("stock,onion,")
    .plan().home.value
  expect objection(home, 0, DishId(1)) == "dislikes onion (in stock)"
  expect objection(home, 1, DishId(0)) == "dislikes this dish"
  expect objection(home, 2, DishId(2)) == "dislikes onion (in the gravy that's added)"
  expect objection(home, 3, DishId(0)) == "avoids flour (in gravy)"
}
