const pantry = Pantry {
  makeups: Map.of_pairs([
    ("milk", Makeup.plain),
    ("flour", Makeup.plain),
    ("butter", Makeup.made_of(["milk"])),
    ("white sauce", Makeup.made_of(["butter", "flour"])),
    ("gravy", Makeup.unknown),
    ("starter", Makeup.made_of(["starter", "flour"])),
  ]),
}

test "a sauce is opened all the way down" {
  expect pantry.contents(["white sauce"]) == ["white sauce", "butter", "flour", "milk"]
}

test "a food that's there twice is found once" {
  expect pantry.contents(["milk", "butter", "milk"]) == ["milk", "butter"]
  expect pantry.contents(["starter"]) == ["starter", "flour"]
}

test "a food is unknown unless its makeup is listed" {
  expect pantry.is_known("milk") and pantry.is_known("butter")
  expect not pantry.is_known("gravy") and not pantry.is_known("custard")
}
