// The homes that the tests of several modules share.
import system { FakeDisk }
import ./cycle { Sitting }
import ./home { DishId, Home }
import ./menu { Menu }
import ./plan { Plan }
import ./sheets { Sheets, all_plain, last_lunch }

pub const omelette = DishId(0)
pub const fish_pie = DishId(1)
pub const soup = DishId(2)
pub const mystery = DishId(3)
pub const salad = DishId(4)

// Ann avoids milk and Bob avoids fish. Cy dislikes leeks and likes eggs.
pub const ann = 0
pub const bob = 1
pub const cy = 2

pub fn small_home() -> Home {
  all_plain(["egg", "fish", "leek", "lettuce", "milk"])
    .adding_ingredients("white sauce,milk")
    .adding_dishes("Omelette,,egg")
    .adding_dishes("Fish pie,lunch; supper,fish; white sauce")
    .adding_dishes("Soup,lunch; supper,leek")
    .adding_dishes("Mystery bake,lunch; supper,egg; packet mix")
    .adding_dishes("Salad,lunch; supper,lettuce")
    .adding_residents("Ann,,,milk\nBob,,,fish\nCy,egg,leek,")
    .home()
}

pub fn plan_of(offers: List<(Sitting, List<DishId>)>) -> Plan {
  var menu = Menu.new()
  for (sitting, offer) in offers { menu.set(sitting, offer) }
  Plan.new(Frozen.of(small_home()), menu)
}

// A home in which three residents need a texture. The dishes are served at the first lunch.
pub fn textured(lunch: [Str] = ["Cottage pie", "Roast chicken", "Toast"]) -> Sheets {
  Sheets {
    ingredients: """
      Ingredient,Contains,Kind of
      beef,nothing else,
      chicken,nothing else,
      potato,nothing else,
      flour,nothing else,
      milk,nothing else,
      nuts,nothing else,
      almond essence,nothing else,
      almond,nothing else,nuts
      gravy,flour,
      cream,milk,
      thickener,,
      """,
    dishes: """
      Dish,Meals,Ingredients,Soft,Minced,Pureed
      Cottage pie,lunch,beef; potato,yes,gravy,gravy
      Roast chicken,lunch,chicken; potato,yes,gravy,cream
      Toast,lunch,flour,,no,
      Mash,lunch,potato,yes,Yes,yes
      Soup,lunch,potato,,yes,thickener
      """,
    residents: """
      Resident,Likes,Dislikes,Avoids,Texture
      Ann,,,milk,pureed
      Bob,,,milk,
      Cy,,,,Puréed
      Di,,,flour,minced
      """,
  }.serving(lunch)
}

// A home in which three residents dislike the onion in the gravy, which is served on the side.
pub fn with_sides(lunch: [Str] = ["Roast beef", "Hotpot"]) -> Sheets {
  Sheets {
    ingredients: """
      Ingredient,Contains,Kind of
      beef,nothing else,
      chicken,nothing else,
      potato,nothing else,
      peas,nothing else,
      onion,nothing else,
      flour,nothing else,
      gravy,onion; flour,
      """,
    dishes: """
      Dish,Meals,Ingredients,Pureed,On the side
      Roast beef,lunch,beef; potato; peas; gravy,yes,peas; gravy
      Hotpot,lunch,beef; onion; gravy,yes,gravy
      Roast chicken,lunch,chicken; potato; gravy,gravy,Gravy
      Mash,lunch,potato,yes,
      """,
    residents: """
      Resident,Likes,Dislikes,Avoids,Texture
      Ann,,onion,,
      Bob,,onion; peas,,
      Cy,,onion,,pureed
      Di,,,,
      """,
  }.serving(lunch)
}

// The same home, with both roasts at the first lunch and at the last.
pub fn roasts_across_the_join() -> Sheets {
  roasts = ["Roast beef", "Roast chicken"]
  with_sides(roasts).serving(roasts, at: last_lunch)
}

// The same home, in which Roast chicken is an ingredient too, of Chicken pie.
pub fn with_pie(roast_chicken: Str, lunch: [Str] = ["Chicken pie", "Roast chicken"]) -> Sheets {
  with_sides(lunch)
    .adding_ingredients("roast chicken,{roast_chicken},")
    .adding_dishes("Chicken pie,lunch,roast chicken; flour,yes,")
}

// Gravy is on the side, and is also what's added to puree the dish. Everyone dislikes its onion.
pub fn gravy_both_ways() -> Sheets {
  Sheets {
    ..all_plain(["chicken", "onion", "peas"]).adding_ingredients("gravy,onion"),
    dishes: """
      Dish,Meals,Ingredients,Pureed,On the side
      Roast chicken,,chicken; peas; gravy,gravy,peas; gravy
      """,
    residents: """
      Resident,Likes,Dislikes,Avoids,Texture
      Cy,Roast chicken,onion; peas,,pureed
      Di,,onion,,
      Ed,,onion,,pureed
      """,
  }.serving(["Roast chicken"])
}

// Nuts and fish are groups, and so is white fish, within fish. There are no dishes or residents.
pub fn with_groups() -> Sheets {
  Sheets {
    ingredients: """
      Ingredient,Contains,Kind of
      flour,nothing else,
      nuts,nothing else,
      almond,nothing else,nuts
      walnut,nothing else,nuts
      praline,nuts,
      fish,nothing else,
      white fish,nothing else,fish
      cod,nothing else,white fish
      salmon,nothing else,fish
      """,
  }
}

// Mash is served alone, and is pureed with almond essence. Bob and Cy avoid just this food.
pub fn almond_mash(avoided: Str) -> Sheets {
  textured(["Mash"])
    .changing_resident("Bob", "Avoids", avoided)
    .changing_resident("Cy", "Avoids", avoided)
    .changing_dish("Mash", "Pureed", "almond essence")
}

// Jerk chicken lists a dish that has coconut, which Ann avoids.
pub fn jerk_chicken(served: [Str] = ["Rice, peas", "Jerk chicken"]) -> Sheets {
  Sheets {
    ..all_plain(["rice", "peas", "coconut", "chicken", "ham", "egg"]),
    dishes: """
      Dish,Meals,Ingredients,Pureed
      "Rice, peas",,rice; peas; coconut,
      Jerk chicken,,"chicken; Rice, peas",
      "Ham, egg",,"ham, egg",
      """,
    residents: "Resident,Likes,Dislikes,Avoids,Texture\nAnn,,,coconut,\nBob,,,,",
  }.serving(served)
}

// Ann's cell may mean two foods, but coconut has no row, and an ingredient has the whole name.
pub fn milk_puddings(
  served: [Str] = ["Porridge", "Cheese board", "Flapjack", "Oat pudding"],
) -> Sheets {
  Sheets {
    ..all_plain(["milk", "oats", "milk, coconut"]).adding_ingredients("cheese,milk"),
    dishes: """
      Dish,Meals,Ingredients
      Porridge,,oats; milk
      Cheese board,,cheese
      Flapjack,,oats
      Oat pudding,,"milk; milk, coconut"
      """,
    residents: "Resident,Likes,Dislikes,Avoids\nAnn,,,\"milk, coconut\"",
  }.serving(served)
}

// The same home, in which two residents may have meant milk. Stew is only on the menu.
pub fn with_several_pieces() -> Sheets {
  residents = """
    Resident,Likes,Dislikes,Avoids
    Zoe,,,"oats, milk, stew; milk, coconut"
    Bob,,,soya
    Ann,,,"milk, coconut"
    """

  Sheets { ..milk_puddings(["Porridge", "Stew"]), residents }.adding_ingredients(
    "\"oats, milk, stew\",oats\nsoya,oats\nsoya oil,oats"
  ).changing_dish("Porridge", "Ingredients", "oats; milk; soya oil")
}

// Doris avoids milk. Ghee and butter are "milk products", but only butter is said to contain milk.
pub fn pilau_and_buttered_rice() -> Sheets {
  Sheets {
    ingredients: """
      Ingredient,Contains,Kind of
      rice,nothing else,
      milk,nothing else,
      milk products,nothing else,
      ghee,nothing else,milk products
      butter,milk,milk products
      """,
    dishes: "Dish,Meals,Ingredients\nPilau,,rice; ghee\nButtered rice,,rice; butter",
    residents: "Resident,Likes,Dislikes,Avoids\nDoris,,,milk",
  }.serving(["Pilau", "Buttered rice"])
}

// Ann avoids peas, which are in this group. Her stew's beans are a kind of "peas and beans".
pub fn bean_stew(group_of_peas: Str) -> Sheets {
  Sheets {
    ingredients: """
      Ingredient,Contains,Kind of
      peas and beans,nothing else,
      greens,nothing else,peas and beans
      peas,nothing else,{group_of_peas}
      beans,nothing else,peas and beans
      """,
    dishes: "Dish,Meals,Ingredients\nBean stew,,beans",
    residents: "Resident,Likes,Dislikes,Avoids\nAnn,,,peas",
  }.serving(["Bean stew"])
}

// Ann avoids dairy, which rules milk out already. She may have meant milk by "milk, coconut" too.
pub fn dairy_porridge() -> Sheets {
  Sheets {
    ingredients: """
      Ingredient,Contains,Kind of
      oats,nothing else,
      dairy,nothing else,
      "milk, coconut",nothing else,
      milk,nothing else,dairy
      """,
    dishes: "Dish,Meals,Ingredients\nPorridge,,oats; milk",
    residents: "Resident,Likes,Dislikes,Avoids\nAnn,,,\"dairy; milk, coconut\"",
  }.serving(["Porridge"])
}

// Peanut stew is only on the menu.
pub fn with_every_doubt() -> Sheets {
  Sheets {
    ..all_plain(["rice", "milk", "peanuts", "peanut oil", "milk, coconut"]),
    dishes: """
      Dish,Meals,Ingredients,Pureed
      Rice,,rice; milk,
      Pasty,,,
      Hot milk,,milk,thickener
      """,
    residents: "Resident,Likes,Dislikes,Avoids\nAnn,,sprouts,\"peanuts; milk, coconut\"",
  }.serving(["Peanut stew"])
}

// Both suit Ann, who is the only resident. Nothing is served.
pub fn pilau_and_risotto() -> Sheets {
  all_plain(["rice"]).adding_dishes("Pilau,,rice\nRisotto,,rice").adding_residents("Ann,,,")
}

const example_files = embed "../example/"

pub fn example() -> Sheets {
  files = Map.of(example_files, ((name, bytes)) => (Text(name), Text(bytes.utf8_lossy())))
  Sheets {
    ingredients: files["ingredients.csv"],
    dishes: files["dishes.csv"],
    residents: files["residents.csv"],
    menu: files["menu.csv"],
  }
}

// A disk that has the example in the folder "home".
pub fn example_disk() -> FakeDisk {
  var disk = FakeDisk.new()
  for (name, bytes) in example_files { disk.files["home/{name}"] = copy bytes }
  disk
}
