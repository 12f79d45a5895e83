// Reads the three sheets that the home keeps: its ingredients, dishes and residents.
import ./cycle { Meal }
import ./groups { Groups }
import ./home { Dish, Resident }
import ./names { Names, key, keys_in, phrases_of, tidy }
import ./pantry { Makeup, Pantry }
import ./sheet { Row }
import ./texture { Texture }

pub const ingredients_file = "ingredients.csv"
pub const dishes_file = "dishes.csv"
pub const residents_file = "residents.csv"

// A plain ingredient has to say so, since a blank may only mean that nobody has read the packet.
pub const plain_mark = "nothing else"

// Returns the keys of the first column, in which every row needs a name of its own.
fn names_of(rows: [Row]) -> Set<Text> {
  var names = Set<Text>()
  for row in rows {
    name = tidy(row.cells[0])
    if name.is_empty() { fail row.problem("this row has no name") }
    if not names.add(key(name)) { fail row.problem("\"{name}\" is listed twice") }
  }

  names
}

// An ingredient may contain a dish, so this needs the names in the dishes' sheet too.
pub fn read_pantry(bytes: [u8], dishes_bytes: [u8]) -> Pantry {
  rows = sheet.read(ingredients_file, bytes, ["Ingredient", "Contains"], optional: ["Kind of"])
  names = names_of(rows).keys()
  foods = Names.new(names + names_of(dish_rows(dishes_bytes)).keys())
  var pantry = Pantry {}
  for row in rows {
    name = key(row.cells[0])

    // Copied into a dish, it would be read as two other foods.
    if not phrases_of(row.cells[0]).any(phrase => key(phrase) == name) {
      fail row.problem("\"{name}\" has a semicolon or a line break in it, which separate names")
    }

    pantry.makeups[name] = makeup_of(keys_in(row.cells[1], foods))
  }

  // "Gravy contains gravy" says nothing about what's in it, and mustn't pass for an answer. This
  // comes before the groups are read, since brittle may contain nuts and be a kind of nuts too.
  for row in rows {
    name = key(row.cells[0])
    if pantry.makeups[name] is :made_of(parts) and pantry.contents(parts).has(name) {
      fail row.problem("\"{name}\" contains itself: list its parts, or write \"{plain_mark}\"")
    }
  }

  pantry.groups = groups_of(rows, Names.new(names))
  pantry
}

fn groups_of(rows: [Row], names: Names) -> Groups {
  var groups = Groups.new()
  for row in rows {
    name = key(row.cells[0])
    for group in keys_in(row.cells[2], names) {
      if not names.has(group) {
        fail row.problem("\"{name}\" is a kind of \"{group}\", which has no row of its own")
      }

      groups.add(name, group)
    }
  }

  for row in rows {
    name = key(row.cells[0])
    if groups.is_kind_of_itself(name) { fail row.problem("\"{name}\" is a kind of itself") }
  }

  groups
}

fn makeup_of(take parts: List<Text>) -> Makeup {
  if parts.is_empty() { :unknown } else if parts == [plain_mark] { :plain } else { :made_of(parts) }
}

fn dish_rows(bytes: [u8]) -> List<Row> {
  sheet.read(dishes_file, bytes, ["Dish", "Meals", "Ingredients"], optional: [
    "Soft", "Minced", "Pureed", "On the side",
  ])
}

pub fn read_dishes(bytes: [u8], pantry: Pantry) -> List<Dish> {
  rows = dish_rows(bytes)
  foods = Names.new(pantry.makeups.keys() + names_of(rows).keys())
  rows.map(row => {
    meals = keys_in(row.cells[1], Names.new([])).map(name => read_meal(row, name))

    // "Ham, egg" may be made of "ham, egg". In its own row, its name counts only as an
    // ingredient's.
    own_name = key(row.cells[0])
    except = if pantry.makeups.has(own_name) { none } else { some(own_name[..]) }
    ingredients = keys_in(row.cells[2], foods, except)
    Dish {
      name: tidy(row.cells[0]),
      meals: if meals.is_empty() { copy Meal.all } else { meals },
      ingredients,
      sides: read_sides(row, row.cells[6], ingredients),
      soft: additions_of(keys_in(row.cells[3], foods, except)),
      minced: additions_of(keys_in(row.cells[4], foods, except)),
      pureed: additions_of(keys_in(row.cells[5], foods, except)),
    }
  })
}

fn read_sides(row: Row, cell: Str, ingredients: [Text]) -> List<Text> {
  sides = keys_in(cell, Names.new(ingredients))
  if sides.first_where(side => not ingredients.has(side)) is some(side) {
    fail row.problem("\"{side}\" is on the side, but isn't one of this row's Ingredients")
  }

  if not sides.is_empty() and ingredients.all(food => sides.has(food)) {
    fail row.problem("all of this row's Ingredients are on the side: at least one must stay on")
  }

  sides
}

// A cell with only a stray semicolon names nothing, and mustn't pass for "yes".
fn additions_of(take words: List<Text>) -> List<Text>? {
  if words.is_empty() or words == ["no"] { return none }
  if words == ["yes"] { List<Text>() } else { words }
}

pub fn read_meal(row: Row, name: Str) -> Meal {
  Meal.from_name(key(name)) else fail row.problem("\"{name}\" isn't breakfast, lunch or supper")
}

// The keys of everything that a resident can like, dislike or avoid. A dish that's only on the menu
// isn't among them.
pub fn food_names(pantry: Pantry, dishes: [Dish]) -> Names {
  listed = dishes.filter(dish => dish.is_listed())
  Names.new(pantry.makeups.keys() + listed.map(dish => key(dish.name)))
}

pub fn read_residents(bytes: [u8], foods: Names) -> List<Resident> {
  rows = sheet.read(residents_file, bytes, ["Resident", "Likes", "Dislikes", "Avoids"], optional: [
    "Texture",
  ])
  _ = names_of(rows)
  rows.map(row => {
    name = tidy(row.cells[0])
    avoids = keys_in(row.cells[3], foods)

    // A misspelled food would match nothing, and every dish would look safe.
    if avoids.first_where(food => not foods.has(food)) is some(food) {
      fail row.problem(
        "{name} avoids \"{food}\", which isn't listed: check its spelling, or add it to {ingredients_file}"
      )
    }

    likes = keys_in(row.cells[1], foods)
    texture = read_texture(row, row.cells[4])
    Resident { name, likes, dislikes: keys_in(row.cells[2], foods), avoids, texture }
  })
}

fn read_texture(row: Row, cell: Str) -> Texture {
  word = key(cell)
  if word.is_empty() { return :regular }
  if word == "puréed" { return :pureed }
  Texture.from_name(word)
    else fail row.problem("\"{tidy(cell)}\" isn't regular, soft, minced or pureed")
}
