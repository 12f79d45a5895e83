// The menu as a sheet, with a row for each dish at each sitting.
import csv
import ./cycle { Week, Weekday, meal_of, sitting_at, sittings, week_of, weekday_of }
import ./dish { Dish }
import ./home { DishId }
import ./menu { Menu }
import ./names { key, tidy }
import ./records { read_meal }
import ./sheet

pub const menu_file = "menu.csv"

pub fn read_menu(bytes: [u8], listed: [Dish]) -> Menu {
  var ids = Map<Text, DishId>(), menu = Menu.new()
  for at, dish in listed { ids[key(dish.name)] = DishId(at) }

  for row in sheet.read(menu_file, bytes, ["Week", "Day", "Meal", "Dish"]) {
    [week_cell, day_cell, meal_cell, dish_cell] = row.cells else panic("there are four columns")
    bad_week = row.problem("\"{tidy(week_cell)}\" isn't a week from 1 to 4")
    week = Week.of(tidy(week_cell).to_int() else fail bad_week) else fail bad_week
    weekday = Weekday.from_name(key(day_cell))
      else fail row.problem("\"{tidy(day_cell)}\" isn't a day from Monday to Sunday")
    sitting = sitting_at(week, weekday, read_meal(row, tidy(meal_cell)))

    name = tidy(dish_cell)
    if name.is_empty() { fail row.problem("this row has no dish") }
    if not ids.has(key(name)) { ids[key(name)] = menu.add_unlisted(listed, name) }

    var offer = copy menu.offers[sitting]
    offer.push_unique(ids[key(name)])
    menu.set(sitting, offer)
  }

  menu
}

pub fn write_menu(menu: Menu, listed: [Dish]) -> Text {
  var writer = csv.Writer.for_programs(',', line_ending: :lf)
  writer.write_row(["Week", "Day", "Meal", "Dish"])
  for sitting in 0..sittings {
    for dish in menu.offers[sitting] {
      writer.write_row([
        "{week_of(sitting)}",
        weekday_of(sitting).title,
        meal_of(sitting).name,
        menu.name_of(listed, dish),
      ])
    }
  }

  writer.take_text()
}
