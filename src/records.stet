// Reads the three sheets that the home keeps: its ingredients, dishes and residents.
import ./cycle { Meal }
import ./dish { Dish }
import ./groups { Groups }
import ./home { Foods }
import ./names { Names, key, keys_in, phrases_of, tidy }
import ./pantry { Makeup, Pantry }
import ./resident { Resident }
import ./sheet { Row }
import ./texture { Texture }

pub const ingredients_file = "ingredients.csv"
pub const dishes_file = "dishes.csv"
pub const residents_file = "residents.csv"

// A plain ingredient has to say so, since a blank may only mean that nobody has read the packet.
pub const plain_mark = "nothing else"

// Reads a sheet in which each row needs a name of its own, in the first column.
fn read_named_rows(file: Str, bytes: [u8], columns: [Str], optional: [Str]) -> List<Row> {
  rows = sheet.read(file, bytes, columns, optional)
  var seen = Set<Text>()
  for row in rows {
    name = tidy(row.cells[0])
    if name.is_empty() { fail row.problem("this row has no name") }
    if not seen.add(key(name)) { fail row.problem("\"{name}\" is listed twice") }
  }

  rows
}

fn keys_of(rows: [Row]) -> List<Text> { rows.map(row => key(row.cells[0])) }

// The two sheets are read together, since a cell in either may name a row of the other.
pub fn read_foods(ingredients: [u8], dishes: [u8]) -> Foods {
  ingredient_rows = read_named_rows(
    ingredients_file,
    ingredients,
    ["Ingredient", "Contains"],
    optional: ["Kind of"],
  )
  dish_rows = read_named_rows(dishes_file, dishes, ["Dish", "Meals", "Ingredients"], optional: [
    "Soft", "Minced", "Pureed", "On the side",
  ])

  names = Names.new(keys_of(ingredient_rows) + keys_of(dish_rows))
  pantry = read_pantry(ingredient_rows, names)
  Foods { dishes: dish_rows.map(row => read_dish(row, pantry, names)), pantry, names }
}

fn read_pantry(rows: [Row], foods: Names) -> Pantry {
  var pantry = Pantry {}
  for row in rows {
    name = key(row.cells[0])

    // Copied into a dish, it would be read as two other foods.
    if not phrases_of(row.cells[0]).any(phrase => key(phrase) == name) {
      fail row.problem("\"{name}\" has a semicolon or a line break in it, which separate names")
    }

    pantry.makeups[name] = makeup_of(keys_in(row.cells[1], foods))
  }

  // "Gravy contains gravy" says nothing about what's in it, and mustn't pass for an answer. This
  // comes before the groups are read, since brittle may contain nuts and be a kind of nuts too.
  for row in rows {
    name = key(row.cells[0])
    if pantry.makeups[name] is :made_of(parts) and pantry.contents(parts).has(name) {
      fail row.problem("\"{name}\" contains itself: list its parts, or write \"{plain_mark}\"")
    }
  }

  pantry.groups = read_groups(rows)
  pantry
}

fn read_groups(rows: [Row]) -> Groups {
  ingredients = Names.new(keys_of(rows))  // A dish can't be a group.
  var groups = Groups.new()
  for row in rows {
    name = key(row.cells[0])
    for group in keys_in(row.cells[2], ingredients) {
      if not ingredients.has(group) {
        fail row.problem("\"{name}\" is a kind of \"{group}\", which has no row of its own")
      }

      groups.add(name, group)
    }
  }

  for row in rows {
    name = key(row.cells[0])
    if groups.is_kind_of_itself(name) { fail row.problem("\"{name}\" is a kind of itself") }
  }

  groups
}

fn makeup_of(take parts: List<Text>) -> Makeup {
  if parts.is_empty() { :unknown } else if parts == [plain_mark] { :plain } else { :made_of(parts) }
}

fn read_dish(row: Row, pantry: Pantry, foods: Names) -> Dish {
  meals = keys_in(row.cells[1], Names.new([])).map(name => read_meal(row, name))

  // "Ham, egg" may be made of "ham, egg". In its own row, its name counts only as an ingredient's.
  own_name = key(row.cells[0])
  known = if pantry.makeups.has(own_name) { foods } else { foods.without(own_name) }
  ingredients = keys_in(row.cells[2], known)
  Dish {
    name: tidy(row.cells[0]),
    meals: if meals.is_empty() { copy Meal.all } else { meals },
    ingredients,
    sides: read_sides(row, row.cells[6], ingredients),
    soft: additions_of(keys_in(row.cells[3], known)),
    minced: additions_of(keys_in(row.cells[4], known)),
    pureed: additions_of(keys_in(row.cells[5], known)),
  }
}

fn read_sides(row: Row, cell: Str, ingredients: [Text]) -> List<Text> {
  sides = keys_in(cell, Names.new(ingredients))
  if sides.first_where(side => not ingredients.has(side)) is some(side) {
    fail row.problem("\"{side}\" is on the side, but isn't one of this row's Ingredients")
  }

  if not sides.is_empty() and ingredients.all(food => sides.has(food)) {
    fail row.problem("all of this row's Ingredients are on the side: at least one must stay on")
  }

  sides
}

// A cell with only a stray semicolon names nothing, and mustn't pass for "yes".
fn additions_of(take words: List<Text>) -> List<Text>? {
  if words.is_empty() or words == ["no"] { return none }
  if words == ["yes"] { List<Text>() } else { words }
}

pub fn read_meal(row: Row, name: Str) -> Meal {
  Meal.from_name(key(name)) else fail row.problem("\"{name}\" isn't breakfast, lunch or supper")
}

pub fn read_residents(bytes: [u8], foods: Names) -> List<Resident> {
  rows = read_named_rows(
    residents_file,
    bytes,
    ["Resident", "Likes", "Dislikes", "Avoids"],
    optional: ["Texture"],
  )
  rows.map(row => {
    name = tidy(row.cells[0])
    avoids = keys_in(row.cells[3], foods)

    // A misspelled food would match nothing, and every dish would look safe.
    if avoids.first_where(food => not foods.has(food)) is some(food) {
      fail row.problem(
        "{name} avoids \"{food}\", which isn't listed: check its spelling, or add it to {ingredients_file}"
      )
    }

    likes = keys_in(row.cells[1], foods)
    texture = read_texture(row, row.cells[4])
    Resident { name, likes, dislikes: keys_in(row.cells[2], foods), avoids, texture }
  })
}

fn read_texture(row: Row, cell: Str) -> Texture {
  word = key(cell)
  if word.is_empty() { return :regular }
  if word == "puréed" { return :pureed }
  Texture.from_name(word)
    else fail row.problem("\"{tidy(cell)}\" isn't regular, soft, minced or pureed")
}
