// What the kitchen's sheet says of a dish that lists another, whose name has a comma.
import ./fixtures { jerk_chicken }
import ./kitchen_reader { lunch }

test "a comma in a dish's name hides nothing from a dish that lists it" {
  expect lunch(jerk_chicken()) == [
    "1 1 1 Rice, peas",
    "Keep for: Bob",
    "Never for: Ann",
    "0 0 0 Jerk chicken",
    "FOR NOBODY: we don't know what's in rice, peas",
    "Never for: Ann",
    "NO OPTION for 1: Ann",
  ]
}

test "nor does it hide an unknown ingredient" {
  lines = lunch(jerk_chicken().changing_dish("Rice, peas", "Ingredients", "rice; peas; stock cube"))
  expect lines[..3]
    == ["0 0 0 Rice, peas", "FOR NOBODY: we don't know what's in stock cube", "0 0 0 Jerk chicken"]
  expect lines[3].starts_with("FOR NOBODY: we don't know what's in rice, peas, stock cube")
}

test "a dish's name counts in an ingredient's Contains" {
  sheets = jerk_chicken(["Jerk chicken"])
    .changing_dish("Jerk chicken", "Ingredients", "chicken; stuffing")
    .adding_ingredients(`stuffing,"Rice, peas"`)
  expect lunch(sheets) == [
    "0 0 0 Jerk chicken",
    "FOR NOBODY: we don't know what's in rice, peas (in",
    "stuffing)",
    "Never for: Ann",
    "NO OPTION for 2: Ann, Bob",
  ]
}

test "a dish's name counts in a texture's cell" {
  sheets = jerk_chicken(["Jerk chicken"])
    .changing_dish("Jerk chicken", "Ingredients", "chicken")
    .changing_dish("Jerk chicken", "Pureed", "Rice, peas")
    .changing_resident("Ann", "Texture", "pureed")
  expect lunch(sheets)
    == ["1 1 1 Jerk chicken", "Keep for: Bob", "Never for: Ann", "NO OPTION for 1: Ann"]
}

test "a dish isn't named by its pieces with a semicolon between them, or in its own row" {
  sheets = jerk_chicken(["Jerk chicken", "Ham, egg"])
    .changing_dish("Jerk chicken", "Ingredients", "chicken; rice; peas")
  expect lunch(sheets) == ["1 0 2 Jerk chicken", "1 0 2 Ham, egg"]
}
