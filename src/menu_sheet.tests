import ./cycle { Sitting }
import ./sheet { Problem }

const header = "Week,Day,Meal,Dish\n"

test "a menu reads back as it was written" (name: Text, entries: List<(Sitting, Bool)>) {
  dishes: List<Dish> = [Dish { name: `Ham, egg and "chips"` }, Dish { name: tidy("={name}") }]
  var menu = Menu.new()
  for (sitting, is_first) in entries {
    var offer = copy menu.offers[sitting]
    offer.push_unique(DishId(if is_first { 0 } else { 1 }))
    menu.set(sitting, offer)
  }

  written = write_menu(menu, dishes)
  expect read_menu(written, dishes) == menu and menu.unlisted.is_empty()
}

test "a dish that's no longer listed stays on the menu, once" {
  dishes: List<Dish> = [Dish { name: "Soup", meals: [:lunch] }]
  text = "{header}1,monday,Lunch,Stew\n1,Monday,lunch,SOUP\n1,Monday,lunch,stew\n"
  menu = read_menu(text, dishes)
  expect menu.unlisted == ["Stew"]
  expect write_menu(menu, dishes) == "{header}1,Monday,lunch,Stew\n1,Monday,lunch,Soup\n"
}

test "a row that can't be placed is refused" {
  dishes = List<Dish>()
  row = each(
    "0,Monday,lunch,a",
    "5,Monday,lunch,a",
    "x,Monday,lunch,a",
    "1,Mo,lunch,a",
    "1,Monday,tea,a",
    "1,Monday,lunch,",
  )
  expect read_menu("{header}{row}", dishes) fails Problem { file: "menu.csv", line: 2, .. }
}
