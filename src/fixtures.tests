// A small home for the tests of other modules.
import system { FakeDisk }
import ./cycle { Meal, Sitting }
import ./home { Dish, DishId, Home, Resident }
import ./menu { Menu }
import ./menu_sheet
import ./pantry { Makeup, Pantry }
import ./plan { Plan }
import ./records

pub const omelette = DishId(0)
pub const fish_pie = DishId(1)
pub const soup = DishId(2)
pub const mystery = DishId(3)
pub const salad = DishId(4)

// Ann avoids milk and Bob avoids fish. Cy dislikes leeks and likes eggs.
pub const ann = 0
pub const bob = 1
pub const cy = 2

pub fn small_home() -> Home {
  pantry = Pantry {
    makeups: Map.of_pairs([
      ("egg", Makeup.plain),
      ("fish", Makeup.plain),
      ("leek", Makeup.plain),
      ("lettuce", Makeup.plain),
      ("milk", Makeup.plain),
      ("white sauce", Makeup.made_of(["milk"])),
    ]),
  }

  meals: List<Meal> = [:lunch, :supper]
  dishes: List<Dish> = [
    Dish { name: "Omelette", meals: copy Meal.all, ingredients: ["egg"] },
    Dish { name: "Fish pie", meals, ingredients: ["fish", "white sauce"] },
    Dish { name: "Soup", meals, ingredients: ["leek"] },
    Dish { name: "Mystery bake", meals, ingredients: ["egg", "packet mix"] },
    Dish { name: "Salad", meals, ingredients: ["lettuce"] },
  ]

  Home.new(pantry, dishes, [
    Resident { name: "Ann", avoids: ["milk"] },
    Resident { name: "Bob", avoids: ["fish"] },
    Resident { name: "Cy", likes: ["egg"], dislikes: ["leek"] },
  ])
}

pub fn plan_of(offers: List<(Sitting, List<DishId>)>) -> Plan {
  var menu = Menu.new()
  for (sitting, offer) in offers { menu.set(sitting, offer) }
  Plan.new(Frozen.of(small_home()), menu)
}

// Reads a home from its sheets, of which only the first has its headings. Every dish is served at
// the first sitting, unless there are rows for a menu.
pub fn plan_from(
  ingredients: Str,
  dish_rows: Str,
  resident_rows: Str,
  menu_rows: Str = "",
) -> Plan {
  Sheets {
    ingredients,
    dishes: "Dish,Meals,Ingredients\n{dish_rows}",
    residents: "Resident,Likes,Dislikes,Avoids\n{resident_rows}",
    menu: "Week,Day,Meal,Dish\n{menu_rows}",
  }.plan()
}

pub data Sheets { ingredients: Text, dishes: Text, residents: Text, menu: Text }

pub fn Sheets.plan(self) -> Plan {
  pantry = records.read_pantry(@ingredients, @dishes)
  var dishes = records.read_dishes(@dishes, pantry)
  residents = records.read_residents(@residents, records.food_names(pantry, dishes))
  var menu = menu_sheet.read_menu(@menu, edit dishes)
  if menu.is_empty() { menu.set(0, List.filled_by(dishes.size, at => DishId(at))) }
  Plan.new(Frozen.of(Home.new(pantry, dishes, residents)), menu)
}

// Changes the one place in the ingredients, the dishes or the residents that has this text.
pub fn Sheets.changing(self, before: Str, after: Str) -> Sheets {
  require (@ingredients + @dishes + @residents).count(before) == 1

  Sheets {
    ingredients: @ingredients.replace(before, after),
    dishes: @dishes.replace(before, after),
    residents: @residents.replace(before, after),
    menu: @menu,
  }
}

// The menu's sheet, with these dishes at the first lunch and nothing else.
pub fn menu_of(lunch: [Str]) -> Text {
  "Week,Day,Meal,Dish\n" + lunch.map(dish => "1,Monday,lunch,\"{dish}\"\n").join("")
}

// The ingredients' sheet, with a row for each of these that says it's plain.
pub fn all_plain(foods: [Str]) -> Text {
  "Ingredient,Contains\n" + foods.map(food => "\"{food}\",nothing else\n").join("")
}

// A home in which three residents need a texture. The dishes are served at the first lunch.
pub fn textured(lunch: [Str] = ["Cottage pie", "Roast chicken", "Toast"]) -> Sheets {
  Sheets {
    ingredients: """
      Ingredient,Contains,Kind of
      beef,nothing else,
      chicken,nothing else,
      potato,nothing else,
      flour,nothing else,
      milk,nothing else,
      nuts,nothing else,
      almond essence,nothing else,
      almond,nothing else,nuts
      gravy,flour,
      cream,milk,
      thickener,,
      """,
    dishes: """
      Dish,Meals,Ingredients,Soft,Minced,Pureed
      Cottage pie,lunch,beef; potato,yes,gravy,gravy
      Roast chicken,lunch,chicken; potato,yes,gravy,cream
      Toast,lunch,flour,,no,
      Mash,lunch,potato,yes,Yes,yes
      Soup,lunch,potato,,yes,thickener
      """,
    residents: """
      Resident,Likes,Dislikes,Avoids,Texture
      Ann,,,milk,pureed
      Bob,,,milk,
      Cy,,,,Puréed
      Di,,,flour,minced
      """,
    menu: menu_of(lunch),
  }
}

// A home in which three residents dislike the onion in the gravy, which is served on the side.
pub fn with_sides(lunch: [Str] = ["Roast beef", "Hotpot"]) -> Sheets {
  Sheets {
    ingredients: """
      Ingredient,Contains,Kind of
      beef,nothing else,
      chicken,nothing else,
      potato,nothing else,
      peas,nothing else,
      onion,nothing else,
      flour,nothing else,
      gravy,onion; flour,
      """,
    dishes: """
      Dish,Meals,Ingredients,Pureed,On the side
      Roast beef,lunch,beef; potato; peas; gravy,yes,peas; gravy
      Hotpot,lunch,beef; onion; gravy,yes,gravy
      Roast chicken,lunch,chicken; potato; gravy,gravy,Gravy
      Mash,lunch,potato,yes,
      """,
    residents: """
      Resident,Likes,Dislikes,Avoids,Texture
      Ann,,onion,,
      Bob,,onion; peas,,
      Cy,,onion,,pureed
      Di,,,,
      """,
    menu: menu_of(lunch),
  }
}

// Gravy is on the side, and is also what's added to puree the dish. Everyone dislikes its onion.
pub fn gravy_both_ways() -> Sheets {
  Sheets {
    ingredients: all_plain(["chicken", "onion", "peas"]) + "gravy,onion",
    dishes: """
      Dish,Meals,Ingredients,Pureed,On the side
      Roast chicken,,chicken; peas; gravy,gravy,peas; gravy
      """,
    residents: """
      Resident,Likes,Dislikes,Avoids,Texture
      Cy,Roast chicken,onion; peas,,pureed
      Di,,onion,,
      Ed,,onion,,pureed
      """,
    menu: menu_of(["Roast chicken"]),
  }
}

pub const grouped_ingredients = """
  Ingredient,Contains,Kind of
  flour,nothing else,
  nuts,nothing else,
  almond,nothing else,nuts
  walnut,nothing else,nuts
  praline,nuts,
  fish,nothing else,
  white fish,nothing else,fish
  cod,nothing else,white fish
  salmon,nothing else,fish

  """

const example_files = embed "../example/"

// A disk that has the example in the folder "home".
pub fn example_disk() -> FakeDisk {
  var disk = FakeDisk.new()
  for (name, bytes) in example_files { disk.files["home/{name}"] = copy bytes }
  disk
}
