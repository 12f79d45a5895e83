// The WITHOUT lines on the kitchen's sheet.
import ./fixtures { gravy_both_ways, roasts_across_the_join, with_pie, with_sides }
import ./kitchen_reader { fits_the_page, lunch }
import ./looks
import ./papers { Paper }

test "after its textures, a dish has a line for each side that's left off" {
  expect lunch(with_sides()) == [
    "3 3 4 Roast beef",
    "Keep for: Ann, Bob, Cy",
    "PUREED for Cy: make 1",
    "WITHOUT peas for Bob",
    "WITHOUT gravy for Ann, Bob, Cy",
    "1 0 1 Hotpot",
    "PUREED for Cy: make 0",
  ]
}

test "a side's line is there each time, and names those who are forecast to take another dish" {
  page = Paper.kitchen.render(roasts_across_the_join().plan()).split('\x0c').list()[each(0, 27)]
  expect page.words()
    .list()
    .join(" ")
    .contains(
      "2 0 3 Roast chicken PUREED for Cy: make 0, adding gravy WITHOUT gravy for Ann, Bob SUPPER"
    )
}

test "a side is left off a dish that's liked by name, but not off one that isn't an option" {
  sheets = with_sides()
    .changing_resident("Ann", "Likes", "Hotpot")
    .changing_resident("Bob", "Dislikes", "Roast beef; peas")
  expect looks.badge(sheets.plan(), 1).text == "2 one"
  expect lunch(sheets) == [
    "2 1 3 Roast beef",
    "Keep for: Cy",
    "PUREED for Cy: make 1",
    "WITHOUT gravy for Ann, Cy",
    "2 1 3 Hotpot",
    "Keep for: Bob",
    "PUREED for Cy: make 0",
    "WITHOUT gravy for Ann",
  ]
}

test "the forecast goes by a like only if it stays on the plate" {
  (liked, mash, beef) = each(("flour", 1, 0), ("peas", 0, 1))
  sheets = with_sides(["Mash", "Roast beef"]).changing_resident("Cy", "Likes", liked)
  expect lunch(sheets)[..4] == [
    "2 0 4 Mash",
    "PUREED for Cy: make {mash}",
    "2 0 4 Roast beef",
    "PUREED for Cy: make {beef}",
  ]
}

test "a dish has no line for the side of a dish that's in it" {
  sheets = with_pie("chicken", ["Chicken pie", "Mash"])
  expect looks.badge(sheets.plan(), 1).text == "3 one"
  expect lunch(sheets) == [
    "1 0 1 Chicken pie",
    "PUREED for Cy: make 0",
    "3 3 4 Mash",
    "Keep for: Ann, Bob, Cy",
    "PUREED for Cy: make 1",
  ]
}

test "a side that's avoided means never, and one that's doubted is checked even if it's left off" {
  sheets = with_sides(["Roast chicken"])
    .changing_ingredient("gravy", "Contains", "onion; flour; nut oil")
    .adding_ingredients("nut oil,nothing else,\nnut,peas,")
    .changing_resident("Ann", "Avoids", "nut")
    .changing_resident("Bob", "Dislikes", "onion")
    .changing_resident("Bob", "Avoids", "flour")
  expect lunch(sheets) == [
    "2 2 2 Roast chicken",
    "Keep for: Ann, Di",
    "Never for: Bob",
    "PUREED for Cy: make 0, adding gravy",
    "WITHOUT gravy for Ann",
    `CHECK for Ann: does "nut oil" contain "nut"?`,
    "NO OPTION for 2: Bob, Cy",
  ]
}

test "a side that's added for someone's texture isn't left off for them" {
  expect lunch(gravy_both_ways()) == [
    "2 2 2 Roast chicken",
    "Keep for: Cy, Di",
    "PUREED for Cy, Ed: make 1, adding gravy",
    "WITHOUT peas for Cy",
    "WITHOUT gravy for Di",
    "NO OPTION for 1: Ed",
  ]
}

test "a side that's only inside an addition is still left off" {
  sheets = gravy_both_ways()
    .adding_ingredients("sauce,gravy")
    .changing_dish("Roast chicken", "Pureed", "sauce")
  expect lunch(sheets)[2..5] == [
    "PUREED for Cy, Ed: make 1, adding sauce",
    "WITHOUT peas for Cy",
    "WITHOUT gravy for Cy, Di",
  ]
}

test "a side's line is wrapped, however long its name, and the wall doesn't change" {
  side = "slow-cooked red onion and thyme gravy, made from the roasting juices"
  name = "Annabel Whitaker-Thompson of the Garden Wing"
  sheets = with_sides(["Roast beef"])
    .adding_ingredients("\"{side}\",onion,")
    .changing_dish("Roast beef", "On the side", "gravy; peas")
    .changing_resident("Ann", "Resident", name)
  long = sheets
    .changing_dish("Roast beef", "Ingredients", "beef; {side}")
    .changing_dish("Roast beef", "On the side", side)
  expect lunch(sheets).last() == "WITHOUT peas for Bob"
  expect lunch(long).join(" ").ends_with("WITHOUT {side} for {name}, Bob, Cy")
  expect fits_the_page(long.plan())
  expect Paper.menus.render(sheets.plan())
    == Paper.menus.render(sheets.changing_dish("Roast beef", "On the side", "").plan())
}
