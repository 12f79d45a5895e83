// A small home for the tests of other modules.
import system { FakeDisk }
import ./cycle { Meal, Sitting }
import ./home { Dish, DishId, Home, Resident }
import ./menu { Menu }
import ./menu_sheet
import ./pantry { Makeup, Pantry }
import ./plan { Plan }
import ./records

pub const omelette = DishId(0)
pub const fish_pie = DishId(1)
pub const soup = DishId(2)
pub const mystery = DishId(3)
pub const salad = DishId(4)

// Ann avoids milk and Bob avoids fish. Cy dislikes leeks and likes eggs.
pub const ann = 0
pub const bob = 1
pub const cy = 2

pub fn small_home() -> Home {
  pantry = Pantry {
    makeups: Map.of_pairs([
      ("egg", Makeup.plain),
      ("fish", Makeup.plain),
      ("leek", Makeup.plain),
      ("lettuce", Makeup.plain),
      ("milk", Makeup.plain),
      ("white sauce", Makeup.made_of(["milk"])),
    ]),
  }

  meals: List<Meal> = [:lunch, :supper]
  dishes: List<Dish> = [
    Dish { name: "Omelette", meals: copy Meal.all, ingredients: ["egg"] },
    Dish { name: "Fish pie", meals, ingredients: ["fish", "white sauce"] },
    Dish { name: "Soup", meals, ingredients: ["leek"] },
    Dish { name: "Mystery bake", meals, ingredients: ["egg", "packet mix"] },
    Dish { name: "Salad", meals, ingredients: ["lettuce"] },
  ]

  Home.new(pantry, dishes, [
    Resident { name: "Ann", avoids: ["milk"] },
    Resident { name: "Bob", avoids: ["fish"] },
    Resident { name: "Cy", likes: ["egg"], dislikes: ["leek"] },
  ])
}

pub fn plan_of(offers: List<(Sitting, List<DishId>)>) -> Plan {
  var menu = Menu.new()
  for (sitting, offer) in offers { menu.set(sitting, offer) }
  Plan.new(Frozen.of(small_home()), menu)
}

// Reads a home from its sheets, of which only the first has its headings. Every dish is served at
// the first sitting, unless there are rows for a menu.
pub fn plan_from(
  ingredients: Str,
  dish_rows: Str,
  resident_rows: Str,
  menu_rows: Str = "",
) -> Plan {
  pantry = records.read_pantry(ingredients)
  var dishes = records.read_dishes("Dish,Meals,Ingredients\n{dish_rows}", pantry)
  foods = records.food_names(pantry, dishes)
  residents = records.read_residents("Resident,Likes,Dislikes,Avoids\n{resident_rows}", foods)
  var menu = menu_sheet.read_menu("Week,Day,Meal,Dish\n{menu_rows}", edit dishes)
  if menu.is_empty() { menu.set(0, List.filled_by(dishes.size, at => DishId(at))) }
  Plan.new(Frozen.of(Home.new(pantry, dishes, residents)), menu)
}

pub const grouped_ingredients = """
  Ingredient,Contains,Kind of
  flour,nothing else,
  nuts,nothing else,
  almond,nothing else,nuts
  walnut,nothing else,nuts
  praline,nuts,
  fish,nothing else,
  white fish,nothing else,fish
  cod,nothing else,white fish
  salmon,nothing else,fish

  """

const example_files = embed "../example/"

// A disk that has the example in the folder "home".
pub fn example_disk() -> FakeDisk {
  var disk = FakeDisk.new()
  for (name, bytes) in example_files { disk.files["home/{name}"] = copy bytes }
  disk
}
