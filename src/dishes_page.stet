// Every dish, with all that's in it and whom it suits.
import extra/term_ui as ui
import ./app { App }
import ./details { Fact }
import ./explain
import ./home { DishId, Home }
import ./labels { resident_names }
import ./looks { style_of }
import ./plan { Plan }
import ./texture { special_textures }

const columns = [
  ui.TableColumn { title: "Dish", width: :at_most(36) },
  ui.TableColumn { title: "Suits", width: :fixed(5), align: :right },
  ui.TableColumn { title: "Served", width: :fixed(6), align: :right },
  ui.TableColumn { title: "Meals" },
]

pub fn show(edit state: App) {
  count = state.current.plan.home.dishes.size
  ui.panel("Dishes", padding: (1, 0), () => {
    state.row = ui.table_list("all dishes", columns, count, state.row, (row, column) => {
      ui.label(cell(state.current.plan, DishId(row), column), align: columns[column].align)
    })
  })

  if state.row < count {
    show_details(state.current.plan.home.value, DishId(state.row))
  }
}

fn cell(plan: Plan, dish: DishId, column: Size) -> Text {
  match column {
    0 => plan.home.dishes[dish].name
    1 => "{plan.home.count_suited(dish)}"
    2 => "{plan.menu.times_served(dish)}"
    else => plan.home.dishes[dish].meals.map(meal => meal.name).join(", ")
  }
}

fn show_details(home: Home, dish: DishId) {
  ingredients = home.dishes[dish].ingredients
  hidden = home.analyses[Int(dish)].whole.contents.filter(food => not ingredients.has(food))
  doubt = explain.what_is_unknown(home, dish) else ""
  avoiders = resident_names(home, home.who(dish, :avoided))
  details.show(home.dishes[dish].name, :percent(40), [
    Fact { heading: "For nobody", text: doubt, style: style_of(:no_option) },
    Fact { heading: "Ingredients", text: ingredients.join(", ") },
    Fact { heading: "On the side", text: home.dishes[dish].sides.join(", ") },
    Fact { heading: "Within them", text: hidden.join(", ") },
    Fact { heading: "Textures", text: textures(home, dish) },
    Fact { heading: "Can't be", text: unknown_textures(home, dish), style: style_of(:no_option) },
    Fact { heading: "Avoided by", text: avoiders, style: style_of(:no_option) },
    Fact { heading: "Disliked by", text: resident_names(home, home.who(dish, :disliked)) },
    Fact { heading: "Liked by", text: resident_names(home, home.who(dish, :liked)) },
  ])
}

// As in "regular, soft, minced (adding gravy)".
fn textures(home: Home, dish: DishId) -> Text {
  var text = "regular"
  for texture in home.textures(dish) {
    additions = home.analyses[Int(dish)].version(texture).added.sources
    text.add(", {texture.name}")
    if not additions.is_empty() { text.add(" (adding {additions.join(", ")})") }
  }

  text
}

// Those that the dish's row offers, but with an addition that nobody can vouch for.
fn unknown_textures(home: Home, dish: DishId) -> Text {
  special_textures
    .filter_map(texture => "{texture.name}: {try explain.unknown_additions(home, dish, texture)}")
    .join("; ")
}
