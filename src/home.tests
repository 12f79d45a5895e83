import ./pantry { Makeup }

const larder = Pantry {
  makeups: Map.of_pairs([
    ("milk", Makeup.plain),
    ("onion", Makeup.plain),
    ("cod", Makeup.plain),
    ("butter", Makeup.made_of(["milk"])),
    ("white sauce", Makeup.made_of(["butter", "onion"])),
    ("stock cube", Makeup.unknown),
    ("gravy", Makeup.made_of(["onion", "stock cube"])),
  ]),
}

fn verdict_on(ingredients: List<Text>, resident: Resident) -> Verdict {
  Home.new(larder, [Dish { name: "Fish Pie", ingredients }], [resident]).verdict(0, DishId(0))
}

const pie: List<Text> = ["cod", "white sauce"]
const ann = Resident { name: "Ann" }

test "an avoided food in the butter of a sauce rules a dish out, however much it's liked" {
  expect verdict_on(pie, ann) == :fine
  expect verdict_on(pie, Resident { ..ann, avoids: ["milk"] }) == :avoided
  expect verdict_on(pie, Resident { ..ann, avoids: ["milk"], likes: ["fish pie"] }) == :avoided
}

test "a sauce or a whole dish can be avoided, without avoiding its parts" {
  expect verdict_on(pie, Resident { ..ann, avoids: ["white sauce"] }) == :avoided
  expect verdict_on(pie, Resident { ..ann, avoids: ["fish pie"] }) == :avoided
  expect verdict_on(["milk"], Resident { ..ann, avoids: ["white sauce"] }) == :fine
}

test "a dish with anything unknown in it suits nobody" {
  fan = Resident { ..ann, likes: ["fish pie"] }
  expect verdict_on([], fan) == :unknown
  expect verdict_on(["cod", "custard"], fan) == :unknown
  expect verdict_on(["cod", "gravy"], fan) == :unknown
}

test "what's said of the dish comes before what's said of its ingredients" {
  expect verdict_on(pie, Resident { ..ann, likes: ["cod"] }) == :liked
  expect verdict_on(pie, Resident { ..ann, likes: ["cod"], dislikes: ["onion"] }) == :disliked
  expect verdict_on(pie, Resident { ..ann, likes: ["fish pie"], dislikes: ["onion"] }) == :liked
  expect verdict_on(pie, Resident { ..ann, likes: ["fish pie"], dislikes: ["fish pie"] })
    == :disliked
}
