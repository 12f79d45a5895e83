import ./fixtures { with_groups }
import ./home { DishId }
import ./sheet { Problem }
import ./sheets { Sheets, all_plain }

fn foods_in(sheets: Sheets) -> Foods { read_foods(sheets.ingredients, sheets.dishes) }
fn pantry_of(rows: Str) -> Pantry { foods_in(Sheets {}.adding_ingredients(rows)).pantry }
fn dishes_of(rows: Str) -> List<Dish> { foods_in(Sheets {}.adding_dishes(rows)).dishes }

fn residents_of(rows: Str) -> List<Resident> {
  read_residents("Resident,Likes,Dislikes,Avoids\n{rows}", Names.new(["egg", "milk"]))
}

test "only an ingredient that says so is plain" {
  pantry = pantry_of("Milk,Nothing else\ngravy,\nsauce,\"MILK, flour\"\n")
  expect pantry.makeups["milk"] == :plain and pantry.makeups["gravy"] == :unknown
  expect pantry.makeups["sauce"] == :made_of(["milk", "flour"])
}

test "an ingredient can't be explained by itself" {
  expect pantry_of("gravy,gravy\n") fails Problem { line: 2, .. }
  expect pantry_of("pie,gravy\ngravy,stock\nstock,gravy\n") fails Problem { line: 3, .. }
}

test "a second row can't replace the first" {
  expect pantry_of("pesto,nuts\nPesto ,nothing else\n") fails Problem { line: 3, .. }
  expect dishes_of("Pie,,egg\npie,,\n") fails Problem { line: 3, .. }
  expect residents_of("Ann,,,egg\nANN,,,\n") fails Problem { line: 3, .. }
  expect residents_of("Ann,,,egg\n,,,milk\n") fails Problem { line: 3, .. }
}

test "a dish is for the meals that it names, or else for all" {
  expect dishes_of("Fish  pie,Lunch; supper,Cod; milk\nToast,,\n") == [
    Dish { name: "Fish pie", meals: [:lunch, :supper], ingredients: ["cod", "milk"] },
    Dish { name: "Toast", meals: [:breakfast, :lunch, :supper] },
  ]
  expect dishes_of("Toast,brunch,\n") fails Problem { line: 2, .. }
}

test "a food to avoid has to be one that's listed" {
  expect residents_of("Ann,jam,Egg,Milk\n")
    == [Resident { name: "Ann", likes: ["jam"], dislikes: ["egg"], avoids: ["milk"] }]
  expect residents_of("Ann,,,milk; eggs\n") fails Problem { file: "residents.csv", line: 2, .. }
}

test "a comma without quotes can't turn a food to avoid into a like" {
  typed = "Resident,Avoids,Likes,Dislikes\nAnn,milk, egg,,\n"
  expect read_residents(typed, Names.new(["egg", "milk"])) fails Problem { line: 2, .. }
}

test "an ingredient can't have a name that a cell would split in two" {
  name = each("\"butter\nbeans\"", "butter; beans")
  expect pantry_of("butter,nothing else\nbeans,nothing else\n{name},soya\n") fails Problem {
    line: 4,
    ..,
  }
}

const joints = [" ", ",", ";", "\n", "\r\n", "\t", "-", "\u{a0}"]

type Joints = List<u8> where it.size <= 3

fn joined_by(picks: [u8]) -> Text { picks.map(pick => joints[pick % joints.size]).join("") }

test "an ingredient that's accepted is found wherever its name is copied" (
  before: Joints,
  between: Joints,
  after: Joints,
) {
  name = "{joined_by(before)}Butter{joined_by(between)}beans{joined_by(after)}"
  sheets = all_plain(["butter", "beans"]).adding_ingredients("\"{name}\",soya")
  pantry = (foods_in(sheets).pantry) catch e {
    expect e.line == 4 and (name.has(';') or name.trim().has('\n'))
    return
  }

  for cell in [name, "beans; {name}", "beans, {name}, butter", "{name}\nbutter"] {
    dishes = foods_in(sheets.adding_dishes("Stew,,\"{cell}\"")).dishes
    expect pantry.contents(dishes[0].ingredients).has("soya")
  }
}

// Rice and peas have rows as ingredients, and mashed has none.
type Piece = rice | peas | mashed
type Pieces = List<Piece> where 1 <= it.size <= 3
type Cell = ingredients | soft | minced | pureed | contains

table Comma | text: Str {
  spaced    | ", "
  tight     | ","
  loose     | " , "
  doubled   | ",, "
}

table Setting | pattern: Str {
  alone       | "#"
  semicolons  | "beef; #; beef"
  own_line    | "beef\n#"
  first       | "#, beef"
  last        | "beef, #"
}

// Stew lists the other dish in this cell, and that dish has coconut, which only Ann avoids.
fn stew_with(dish: Str, cell: Cell, written: Str, more_ingredients: [Str]) -> Sheets {
  row = match cell {
    :ingredients => "\"{written}\",yes,yes,yes"
    :soft => "beef,\"{written}\",,"
    :minced => "beef,,\"{written}\","
    :pureed => "beef,,,\"{written}\""
    :contains => "stuffing,yes,yes,yes"
  }

  texture = if cell is :ingredients | :contains { "" } else { cell.name }
  Sheets {
    ..all_plain(["rice", "peas", "beef", "coconut"] + more_ingredients),
    dishes: "Dish,Meals,Ingredients,Soft,Minced,Pureed\nStew,,{row}\n\"{dish}\",,coconut,,,",
    residents: "Resident,Likes,Dislikes,Avoids,Texture\nAnn,,,coconut,{texture}\nBob,,,,{texture}",
  }.adding_ingredients("stuffing,\"{written}\"").serving(["Stew"])
}

test "a dish is found wherever its name is written, whatever commas are in it or round it" (
  pieces: Pieces,
  commas: [Comma; 2],
  cell: Cell,
  setting: Setting,
  is_whole_cell_an_ingredient: Bool,
) {
  words = pieces.map(piece => piece.name)
  written = setting.pattern.replace("#", words.join(commas[0].text).upper_ascii())
  has_row = is_whole_cell_an_ingredient and setting is :first | :last
  sheets =
    stew_with(words.join(commas[1].text), cell, written, if has_row { [written] } else { [] })
  home = sheets.plan().home
  expect home.verdict(0, DishId(0)) == :avoided

  // A dish in another is unknown, unless it has a row as an ingredient too.
  expect home.verdict(1, DishId(0)).is_option == (pieces is [:rice | :peas])
}

test "in its own row, a dish's name counts only if it's an ingredient's too" {
  ham = Sheets { dishes: "Dish,Meals,Ingredients,Soft\n\"Ham, egg\",,\"ham, egg\",\"Ham,egg\"" }
  dish = foods_in(ham).dishes[0]
  expect dish.ingredients == ["ham", "egg"] and dish.soft == ["ham", "egg"]
  expect foods_in(ham.adding_ingredients(`"ham, egg",pork`)).dishes[0].ingredients == ["ham, egg"]

  curry = all_plain(["milk", "milk, coconut"])
    .adding_dishes("Coconut,,\"milk, coconut\"\nCurry,,\"milk, coconut\"")
  expect foods_in(curry).dishes.map(each => each.ingredients.join("; "))
    == ["milk, coconut", "milk, coconut; milk; coconut"]
}

fn grouped(rows: Str) -> Pantry {
  foods_in(Sheets { ingredients: "Ingredient,Contains,Kind of\n{rows}" }).pantry
}

test "an ingredient holds its groups and all that they hold, but not their other members" {
  more = "salt,nothing else,\ncured,salt,\nbacalao,nothing else,Cod; cured"
  expect foods_in(with_groups().adding_ingredients(more)).pantry.contents(["bacalao"])
    == ["bacalao", "cod", "cured", "white fish", "salt", "fish"]
}

test "a group needs a row of its own" {
  sheets = with_groups().adding_ingredients("hake,nothing else,fish; seafood")
  expect foods_in(sheets) fails Problem { line: 11, .. }
}

test "an ingredient can't be a kind of itself, at any depth" {
  expect grouped("fish,nothing else,fish\n") fails Problem { line: 2, .. }

  // Flour, on line 2, leads into the circle but isn't part of it.
  circular = with_groups()
    .changing_ingredient("fish", "Kind of", "cod")
    .changing_ingredient("flour", "Kind of", "fish")
  expect foods_in(circular) fails Problem { line: 7, .. }
}

test "only Contains can make an ingredient contain itself" {
  expect grouped("gravy,stock,\nstock,gravy,\n") fails Problem { line: 2, .. }
  pantry = grouped(each("nuts,nothing else,\nbrittle,nuts,nuts", "nuts,brittle,\nbrittle,,nuts"))
  expect pantry.contents(["brittle"]) == ["brittle", "nuts"]
}

fn texture_of(cell: Str) -> Texture {
  sheet = "Resident,Texture,Likes,Dislikes,Avoids\nAnn,,,,\nBob,{cell},,,"
  read_residents(sheet, Names.new([]))[1].texture
}

test "a resident has one texture, in any case, and a blank is regular" {
  expect ["", " ", "Regular", "soft ", "MINCED"].map(cell => texture_of(cell))
    == [:regular, :regular, :regular, :soft, :minced]
  expect texture_of(each("pureed", "Puréed", "PURÉED", "pure\u{301}ed")) == :pureed
  expect texture_of(each("liquid", "soft; minced", "puree", "no", ";")) fails Problem {
    line: 3,
    ..,
  }
}

test "a texture's cell says no, yes or what's added" {
  (cell, added) = each<(Str, List<Text>?)>(
    ("", none),
    (" No", none),
    (";", none),
    ("YES", List<Text>()),
    ("Gravy; cream", ["gravy", "cream"]),
    ("\"yes, gravy\"", ["yes", "gravy"]),
  )
  dishes = "Pureed,Dish,Meals,Ingredients,Soft\n{cell},Pie,,beef,milk"
  [dish] = foods_in(Sheets { dishes }).dishes else panic("there's one dish")
  expect dish.pureed == added and dish.soft == ["milk"] and dish.minced is none
}

fn sides_of(ingredients: Str, cell: Str) -> List<Text> {
  dishes = "On the side,Dish,Meals,Ingredients\n,Toast,,\n\"{cell}\",Roast,,\"{ingredients}\""
  copy foods_in(Sheets { ..all_plain(["stock, chicken", "peas, mint"]), dishes }).dishes[1].sides
}

test "the sides are some of a row's ingredients, in the cell's order" {
  expect sides_of("beef; peas; gravy", "Gravy, PEAS; gravy") == ["gravy", "peas"]
  expect sides_of(each("", "beef"), each("", " ; ")) == []
}

test "a comma in the sides is read by the row's own ingredients" {
  expect sides_of("rice; stock, chicken", "stock, chicken") == ["stock, chicken"]
  expect sides_of("lamb; peas; mint", "peas, mint") == ["peas", "mint"]
}

test "the sides can't be anything else, or all of the ingredients" {
  expect sides_of("beef; gravy", each("onion", "gravy; roast", "no", "gravy; Beef")) fails Problem {
    line: 3,
    ..,
  }

  expect sides_of(each("", "gravy", "gravy; Gravy"), "gravy") fails Problem { line: 3, .. }
}
