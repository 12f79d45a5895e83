import ./fixtures { ann, bob, cy, fish_pie, mystery, omelette, small_home, soup }
import ./home { Dish, Resident }
import ./pantry { Pantry }

expect objection(small_home(), ann, fish_pie) == "avoids milk (in white sauce)"
expect objection(small_home(), bob, fish_pie) == "avoids fish"
expect objection(small_home(), cy, soup) == "dislikes leek"
expect objection(small_home(), cy, mystery) == "we don't know what's in packet mix"
expect objection(small_home(), cy, omelette) is none

test "a dish with no ingredients can still be avoided by name" {
  residents: List<Resident> = [Resident { name: "Ann", avoids: ["stew"] }, Resident { name: "Bob" }]
  home = Home.new(Pantry {}, [Dish { name: "Stew" }], residents)
  expect objection(home, 0, DishId(0)) == "avoids this dish"
  expect objection(home, 1, DishId(0)) == "its ingredients aren't listed"
}
