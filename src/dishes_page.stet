// Every dish, with all that's in it and whom it suits.
import extra/term_ui as ui
import ./app { App }
import ./explain
import ./home { DishId, Home }
import ./looks { fact, style_of }
import ./plan { Plan }

const columns = [
  ui.TableColumn { title: "Dish", width: :at_most(36) },
  ui.TableColumn { title: "Suits", width: :fixed(5), align: :right },
  ui.TableColumn { title: "Served", width: :fixed(6), align: :right },
  ui.TableColumn { title: "Meals" },
]

pub fn show(edit state: App) {
  count = state.plan.home.dishes.size
  ui.panel("Dishes", padding: (1, 0), () => {
    state.row = ui.table_list("all dishes", columns, count, state.row, (row, column) => {
      ui.label(cell(state.plan.value, DishId(row), column), align: columns[column].align)
    })
  })

  if state.row < count { details(state.plan.home.value, DishId(state.row)) }
}

fn cell(plan: Plan, dish: DishId, column: Size) -> Text {
  match column {
    0 => plan.home.dishes[dish].name
    1 => "{plan.home.count_suited(dish)}"
    2 => "{plan.menu.times_served(dish)}"
    else => plan.home.dishes[dish].meals.map(meal => meal.name).join(", ")
  }
}

fn details(home: Home, dish: DishId) {
  ingredients = home.dishes[dish].ingredients
  hidden = home.analyses[Int(dish)].contents.filter(food => not ingredients.has(food))
  ui.panel(home.dishes[dish].name, height: :percent(40), padding: (1, 0), () => {
    if explain.what_is_unknown(home, dish) is some(doubt) {
      fact("For nobody", doubt, style_of(:no_option))
    }

    fact("Ingredients", ingredients.join(", "))
    fact("Within them", hidden.join(", "))
    fact("Avoided by", home.resident_names(home.who(dish, :avoided)), style_of(:no_option))
    fact("Disliked by", home.resident_names(home.who(dish, :disliked)))
    fact("Liked by", home.resident_names(home.who(dish, :liked)))
  })
}
