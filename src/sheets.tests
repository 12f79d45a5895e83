// Builds a home's four sheets for a test, and loads them as the program does.
import csv
import io
import system { FakeDisk }
import ./cycle { Sitting, meal_of, week_of, weekday_of }
import ./folder { Loaded }
import ./home { Home }
import ./plan { Plan }

pub const first_breakfast: Sitting = 0
pub const first_lunch: Sitting = 1
pub const first_supper: Sitting = 2
pub const last_lunch: Sitting = 82

// Each has just its headings, unless it's given.
pub data Sheets {
  ingredients: Text = "Ingredient,Contains",
  dishes: Text = "Dish,Meals,Ingredients",
  residents: Text = "Resident,Likes,Dislikes,Avoids",
  menu: Text = "Week,Day,Meal,Dish",
}

// A home that has these plain ingredients, and nothing else.
pub fn all_plain(foods: [Str]) -> Sheets {
  Sheets {}.adding_ingredients(as_csv(foods.map(food => [food, "nothing else"])))
}

pub fn Sheets.adding_ingredients(self, rows: Str) -> Sheets {
  Sheets { ..self, ingredients: with_rows(@ingredients, rows) }
}

pub fn Sheets.adding_dishes(self, rows: Str) -> Sheets {
  Sheets { ..self, dishes: with_rows(@dishes, rows) }
}

pub fn Sheets.adding_residents(self, rows: Str) -> Sheets {
  Sheets { ..self, residents: with_rows(@residents, rows) }
}

pub fn Sheets.serving(self, dishes: [Str], at: Sitting = first_lunch) -> Sheets {
  (week, day, meal) = ("{week_of(at)}", weekday_of(at).title, meal_of(at).name)
  Sheets { ..self, menu: with_rows(@menu, as_csv(dishes.map(dish => [week, day, meal, dish]))) }
}

fn with_rows(sheet: Str, rows: Str) -> Text { "{sheet.trim_end()}\n{rows}" }

fn as_csv(rows: [List<Text>]) -> Text {
  var writer = csv.Writer.for_programs(',', line_ending: :lf)
  for row in rows { writer.write_row(row) }
  writer.take_text()
}

pub fn Sheets.changing_ingredient(self, name: Str, column: Str, cell: Str) -> Sheets {
  Sheets { ..self, ingredients: with_cell(@ingredients, name, column, cell) }
}

pub fn Sheets.changing_dish(self, name: Str, column: Str, cell: Str) -> Sheets {
  Sheets { ..self, dishes: with_cell(@dishes, name, column, cell) }
}

pub fn Sheets.changing_resident(self, name: Str, column: Str, cell: Str) -> Sheets {
  Sheets { ..self, residents: with_cell(@residents, name, column, cell) }
}

pub fn Sheets.changing_tastes(self, resident: Str, likes: Str, dislikes: Str) -> Sheets {
  @changing_resident(resident, "Likes", likes).changing_resident(resident, "Dislikes", dislikes)
}

fn with_cell(sheet: Str, name: Str, column: Str, cell: Str) -> Text {
  var rows = csv.rows(sheet, ',') catch e { panic("{e}") }
  row = rows.find_where(cells => cells[0] == name) else panic("{name} has no row")
  at = rows[0].find(column) else panic("there's no {column} column")
  rows[row][at] = cell
  as_csv(rows)
}

// Saves them in the folder "home", on the test's disk.
pub fn Sheets.save(self) {
  io.make_folders("home")
  io.save("home/ingredients.csv", @ingredients)
  io.save("home/dishes.csv", @dishes)
  io.save("home/residents.csv", @residents)
  io.save("home/menu.csv", @menu)
}

// This uses a disk of its own, so the test needn't have one.
pub fn Sheets.load(self) -> Loaded {
  with Fs, Disk, FileInfo, FileControl = FakeDisk.new() {
    @save()
    folder.load("home")
  }
}

pub fn Sheets.home(self) -> Home { @plan().home.value }

pub fn Sheets.plan(self) -> Plan { @load().into_plan() }

// Changes one cell of a sheet that's been saved, as someone might during a meeting.
pub fn edit_cell(file: Str, name: Str, column: Str, cell: Str) {
  io.save("home/{file}", with_cell(io.read_text("home/{file}"), name, column, cell))
}

// For an edit that isn't to one cell of a named row. It changes every place that has this text.
pub fn edit_text(file: Str, before: Str, after: Str) {
  io.save("home/{file}", io.read_text("home/{file}").replace(before, after))
}
