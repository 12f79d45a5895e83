import ./fixtures { textured, with_groups, with_pie, with_sides }
import ./home { DishId }
import ./labels { dish_names }
import ./sheets { Sheets, all_plain }

fn larder() -> Sheets {
  all_plain(["milk", "onion", "cod", "egg"])
    .adding_ingredients("butter,milk\nwhite sauce,butter; onion")
    .adding_ingredients("stock cube,\ngravy,onion; stock cube")
}

fn verdict_on(ingredients: Str, likes: Str = "", dislikes: Str = "", avoids: Str = "") -> Verdict {
  sheets = larder()
    .adding_dishes("Fish Pie,,{ingredients}")
    .adding_residents("Ann,{likes},{dislikes},{avoids}")
  sheets.home().verdict(0, DishId(0))
}

const pie = "cod; white sauce"

test "an avoided food in the butter of a sauce rules a dish out, however much it's liked" {
  expect verdict_on(pie) == :fine
  expect verdict_on(pie, avoids: "milk") == :avoided
  expect verdict_on(pie, likes: "fish pie", avoids: "milk") == :avoided
}

test "a sauce or a whole dish can be avoided, without avoiding its parts" {
  expect verdict_on(pie, avoids: "white sauce") == :avoided
  expect verdict_on(pie, avoids: "fish pie") == :avoided
  expect verdict_on("milk", avoids: "white sauce") == :fine
}

test "a dish with anything unknown in it suits nobody" {
  expect verdict_on("", likes: "fish pie") == :unknown
  expect verdict_on("cod; custard", likes: "fish pie") == :unknown
  expect verdict_on("cod; gravy", likes: "fish pie") == :unknown
}

test "what's said of the dish comes before what's said of its ingredients" {
  expect verdict_on(pie, likes: "cod") == :liked
  expect verdict_on(pie, likes: "cod", dislikes: "onion") == :disliked
  expect verdict_on(pie, likes: "fish pie", dislikes: "onion") == :liked
  expect verdict_on(pie, likes: "fish pie", dislikes: "fish pie") == :disliked
}

// How someone who avoids milk fares with Custard, and with a Trifle that has custard in it.
fn custard_and_trifle(as_ingredient: Str, as_dish: Str) -> List<Verdict> {
  home = larder()
    .adding_ingredients("custard,{as_ingredient}")
    .adding_dishes("Custard,,{as_dish}\nTrifle,,custard")
    .adding_residents("Ann,,,milk")
    .home()
  [0, 1].map(dish => home.verdict(0, DishId(dish)))
}

test "a name that's both a dish and an ingredient holds what either row says" {
  expect custard_and_trifle("egg", "milk; egg") == [:avoided, :avoided]
  expect custard_and_trifle("egg; milk", "egg") == [:avoided, :avoided]
  expect custard_and_trifle("nothing else", "custard; butter") == [:avoided, :avoided]
  expect custard_and_trifle("egg", "egg") == [:fine, :fine]
  expect custard_and_trifle("nothing else", "custard") == [:fine, :fine]
}

test "sharing a name makes nothing known that wasn't" {
  expect custard_and_trifle("", "egg") == [:unknown, :unknown]
  expect custard_and_trifle("egg", "gravy") == [:unknown, :unknown]
  expect custard_and_trifle("egg", "") == [:unknown, :fine]
}

test "what a dish lists counts in another dish, even if the ingredients' sheet doesn't know it" {
  expect custard_and_trifle("", "butter") == [:avoided, :avoided]

  home = larder()
    .adding_dishes("Custard,,butter\nTrifle,,custard")
    .adding_residents("Ann,,,milk\nBob,,,")
    .home()
  expect home.who(DishId(1), :avoided) == [0] and home.who(DishId(1), :unknown) == [1]
  expect home.verdict(1, DishId(0)) == :fine
}

// How one resident fares with each dish.
fn verdicts_with_groups(more_ingredients: Str, dishes: Str, resident: Str) -> List<Verdict> {
  sheets = with_groups().adding_ingredients(more_ingredients).adding_dishes(dishes)
  home = sheets.adding_residents(resident).home()
  List.filled_by(home.dishes.size, dish => home.verdict(0, DishId(dish)))
}

test "a group's members count for likes and dislikes, and so do a member's groups" {
  dishes = "Kedgeree,,fish\nMousse,,salmon"
  expect verdicts_with_groups("", dishes, "Ann,cod,,") == [:liked, :fine]
  expect verdicts_with_groups("", dishes, "Ann,,cod,") == [:disliked, :fine]
  expect verdicts_with_groups("", dishes, "Ann,,fish,") == [:disliked, :disliked]
}

test "a group that's reached from a member still counts in full where it's named" {
  dishes = "Cake,,walnut; praline\nTart,,praline; walnut"
  expect verdicts_with_groups("", dishes, "Ann,,,almond") == [:avoided, :avoided]
}

test "a member brings its other groups, but not their members" {
  more = "pulses,nothing else,\npeanut,nothing else,nuts; pulses\npea,nothing else,pulses"
  expect verdicts_with_groups(more, "Cake,,nuts", "Ann,,,pulses") == [:avoided]
  expect verdicts_with_groups(more, "Cake,,nuts", "Ann,,,pea") == [:fine]
}

test "a member of an unknown group is unknown" {
  expect verdicts_with_groups("seeds,,\nflax,nothing else,seeds", "Bun,,flax", "Ann,,,")
    == [:unknown]
}

test "a dish with a group's name has every member, and doesn't make almond of walnut" {
  dishes = "Nuts,,{each("nuts", "flour")}\nCake,,walnut"
  expect verdicts_with_groups("", dishes, "Ann,,,almond") == [:avoided, :fine]
}

// What each of Ann, Bob, Cy and Di can have at the first lunch.
fn options(sheets: Sheets) -> List<Text> {
  plan = sheets.plan()
  List.filled_by(4, resident => {
    dish_names(
      plan.home.value,
      plan.offer(1).filter(dish => plan.home.verdict(resident, dish).is_option),
    )
  })
}

test "a dish is an option only in one's own texture, with nothing added that one avoids" {
  expect options(textured())
    == ["Cottage pie", "Cottage pie · Roast chicken · Toast", "Cottage pie · Roast chicken", ""]
}

test "no texture stands in for another" {
  dishes = "Dish,Meals,Ingredients,Soft,Pureed\nMash,lunch,potato,yes,yes"
  expect options(Sheets { ..textured(["Mash"]), dishes }) == ["Mash", "Mash", "Mash", ""]
}

test "an unknown addition, at any depth, rules out only its own texture" {
  sheets = textured(["Soup"])
    .adding_ingredients("liquor,milk; thickener,")
    .changing_dish("Soup", "Pureed", each("thickener", "beef; liquor", "unlisted", "toast"))
  expect options(sheets) == ["", "Soup", "", "Soup"]
}

test "an addition that's a group stands for its members, in that texture alone" {
  sheets = textured(["Mash"])
    .changing_resident("Bob", "Avoids", "almond")
    .changing_resident("Cy", "Avoids", "almond")
    .changing_dish("Mash", "Pureed", "nuts")
  expect options(sheets) == ["Mash", "Mash", "", "Mash"]
}

test "an addition doesn't reach a dish that has this one as an ingredient" {
  sheets = textured(["Cottage pie", "Mash"])
    .adding_ingredients("mash,potato,")
    .changing_dish("Cottage pie", "Ingredients", "beef; mash")
    .changing_dish("Mash", "Pureed", "cream")
  expect options(sheets)[..2] == ["Cottage pie", "Cottage pie · Mash"]
  expect sheets.home().never_for(DishId(3)) == [0]
}

test "additions don't make up for a dish that lists no ingredients" {
  sheets = textured(["Cottage pie"]).changing_dish("Cottage pie", "Ingredients", "")
  expect options(sheets) == ["", "", "", ""]
}

test "an addition is liked or disliked as an ingredient is, in that texture alone" {
  (likes, dislikes, pureed, regular) = each<(Str, Str, Verdict, Verdict)>(
    ("milk", "", :liked, :fine),
    ("", "milk", :disliked, :fine),
    ("chicken", "milk", :disliked, :liked),
    ("Roast chicken", "milk", :liked, :liked),
  )
  sheets = textured()
    .changing_tastes("Cy", likes, dislikes)
    .changing_tastes("Bob", likes, dislikes)
    .changing_resident("Bob", "Avoids", "")
  home = sheets.home()
  expect home.verdict(2, DishId(1)) == pureed and home.verdict(1, DishId(1)) == regular
}

test "a dish is judged without the sides that someone dislikes" {
  expect options(with_sides()) == ["Roast beef", "Roast beef", "Roast beef", "Roast beef · Hotpot"]
}

test "what's added for a texture stays on, though the same food is a side" {
  expect options(with_sides(["Roast chicken"]))
    == ["Roast chicken", "Roast chicken", "", "Roast chicken"]
}

fn ann_on_roast_beef(
  sheets: Sheets,
  likes: Str = "",
  dislikes: Str = "",
  avoids: Str = "",
) -> Verdict {
  changed =
    sheets.changing_tastes("Ann", likes, dislikes).changing_resident("Ann", "Avoids", avoids)
  changed.home().verdict(0, DishId(0))
}

test "a like counts only if it's in what stays on the plate" {
  (likes, dislikes, verdict) = each<(Str, Str, Verdict)>(
    ("flour", "", :liked),
    ("flour", "onion", :fine),
    ("gravy", "onion", :fine),
    ("peas", "onion", :liked),
    ("beef", "gravy; peas", :liked),
    ("peas", "beef", :disliked),
    ("", "Roast beef; peas", :disliked),
  )
  expect ann_on_roast_beef(with_sides(), likes, dislikes) == verdict
}

test "a side that's avoided or unknown rules the dish out, even if it would be left off" {
  disliked = each("", "onion")
  expect ann_on_roast_beef(with_sides(), dislikes: disliked, avoids: each("gravy", "flour"))
    == :avoided

  unknown_flour = with_sides().changing_ingredient("flour", "Contains", "")
  expect ann_on_roast_beef(unknown_flour, dislikes: disliked) == :unknown
}

test "a side's groups and members count, for dislikes and for foods to avoid" {
  sheets = with_sides()
    .changing_ingredient("peas", "Kind of", "veg")
    .adding_ingredients("veg,nothing else,\nkale,nothing else,veg")
  named = sheets
    .changing_dish("Roast beef", "Ingredients", "beef; potato; veg")
    .changing_dish("Roast beef", "On the side", "veg")
  expect ann_on_roast_beef(sheets, likes: "peas", dislikes: "veg") == :fine
  expect ann_on_roast_beef(sheets, likes: "peas", dislikes: "kale") == :liked
  expect ann_on_roast_beef(named, likes: "peas", dislikes: "kale") == :fine
  expect ann_on_roast_beef(named, dislikes: "kale", avoids: "kale") == :avoided
}

test "nothing is left off a dish inside another, but it still is when it's served itself" {
  meat = each("chicken", "roast chicken")
  sheets = with_pie(each("chicken", "chicken; gravy"))
    .changing_dish("Roast chicken", "Ingredients", "{meat}; potato; gravy")
  expect options(sheets) == ["Roast chicken", "Roast chicken", "", "Chicken pie · Roast chicken"]
}

test "what else a dish's namesake lists stays in the dish" {
  expect options(with_pie("chicken; onion")) == ["", "", "", "Chicken pie · Roast chicken"]
}

test "a side that has the dish's own name can be left off" {
  sheets = with_sides(["Gravy"]).adding_dishes("Gravy,lunch,potato; gravy,yes,gravy")
  expect options(sheets) == ["Gravy", "Gravy", "Gravy", "Gravy"]
}
