// Builds a home's four sheets for a test, and loads them as the program does.
import csv
import io
import system { FakeDisk }
import ./cycle { Sitting, meal_of, week_of, weekday_of }
import ./folder { Loaded }
import ./plan { Plan }

pub const first_breakfast: Sitting = 0
pub const first_lunch: Sitting = 1
pub const first_supper: Sitting = 2
pub const last_lunch: Sitting = 82

// Each has just its headings, unless it's given.
pub data Sheets {
  ingredients: Text = "Ingredient,Contains",
  dishes: Text = "Dish,Meals,Ingredients",
  residents: Text = "Resident,Likes,Dislikes,Avoids",
  menu: Text = "Week,Day,Meal,Dish",
}

// A home that has these plain ingredients, and nothing else.
pub fn all_plain(foods: [Str]) -> Sheets {
  Sheets {}.adding_ingredients(as_csv(foods.map(food => [food, "nothing else"])))
}

pub fn Sheets.adding_ingredients(self, rows: Str) -> Sheets {
  Sheets { ..self, ingredients: with_rows(@ingredients, rows) }
}

pub fn Sheets.adding_dishes(self, rows: Str) -> Sheets {
  Sheets { ..self, dishes: with_rows(@dishes, rows) }
}

pub fn Sheets.adding_residents(self, rows: Str) -> Sheets {
  Sheets { ..self, residents: with_rows(@residents, rows) }
}

pub fn Sheets.serving(self, dishes: [Str], at: Sitting = first_lunch) -> Sheets {
  (week, day, meal) = ("{week_of(at)}", weekday_of(at).title, meal_of(at).name)
  Sheets { ..self, menu: with_rows(@menu, as_csv(dishes.map(dish => [week, day, meal, dish]))) }
}

fn with_rows(sheet: Str, rows: Str) -> Text { "{sheet.trim_end()}\n{rows}" }

fn as_csv(rows: [List<Text>]) -> Text {
  var writer = csv.Writer.for_programs(',', line_ending: :lf)
  for row in rows { writer.write_row(row) }
  writer.take_text()
}

// Changes the one place in the ingredients, the dishes or the residents that has this text.
pub fn Sheets.changing(self, before: Str, after: Str) -> Sheets {
  require (@ingredients + @dishes + @residents).count(before) == 1

  Sheets {
    ingredients: @ingredients.replace(before, after),
    dishes: @dishes.replace(before, after),
    residents: @residents.replace(before, after),
    menu: @menu,
  }
}

// Saves them in the folder "home", on the test's disk.
pub fn Sheets.save(self) {
  io.make_folders("home")
  io.save("home/ingredients.csv", @ingredients)
  io.save("home/dishes.csv", @dishes)
  io.save("home/residents.csv", @residents)
  io.save("home/menu.csv", @menu)
}

// This uses a disk of its own, so the test needn't have one.
pub fn Sheets.load(self) -> Loaded {
  with Fs, Disk, FileInfo, FileControl = FakeDisk.new() {
    @save()
    folder.load("home")
  }
}

pub fn Sheets.plan(self) -> Plan { @load().plan }
