// One sitting: its dishes, and how each resident fares and why.
import extra/term_ui as ui
import ./app { App }
import ./cycle { Sitting }
import ./explain
import ./home { DishId, Home }
import ./looks { heading_of, muted, strong, style_of }
import ./plan { Plan, Standing }

const dish_columns = [
  ui.TableColumn { title: "Dish", width: :at_most(32) },
  ui.TableColumn { title: "Suits", width: :fixed(5), align: :right },
  ui.TableColumn { title: "Not for" },
]

pub fn show(edit state: App, home_folder: Path) {
  dishes(edit state, home_folder)
  ui.component("{state.cursor}", () => residents(state.current.plan, state.cursor))
  if ui.is_pressed(:left) { state.move(-1) }
  if ui.is_pressed(:right) { state.move(1) }
  if ui.is_pressed(:escape, help: "back") { state.is_sitting_open = false }
}

fn dishes(edit state: App, home_folder: Path) {
  offer = copy state.current.plan.offer(state.cursor)
  height = ui.Length.fixed(min(offer.size, 6) + 4)
  ui.panel(cycle.title(state.cursor), height: height, padding: (1, 0), () => {
    state.slot = ui.table_list(
      "dishes",
      dish_columns,
      offer.size + 1,
      state.slot,
      (row, column) => {
        dish = offer.get(row) else return ui.label(if column == 0 { "+ Add a dish" } else { "" })
        ui.label(
          dish_cell(state.current.plan.home.value, dish, column),
          align: dish_columns[column].align,
        )
      },
    )

    is_on_dish = state.slot < offer.size
    if ui.is_pressed(:enter, help: if is_on_dish { "replace" } else { "add" }) {
      state.open_picker(state.slot)
    }

    if is_on_dish and ui.is_pressed(:char('x'), help: "remove") { state.remove_dish(home_folder) }
  })
}

fn dish_cell(home: Home, dish: DishId, column: Size) -> Text {
  match column {
    0 => home.dishes[dish].name
    1 => "{home.count_suited(dish)}"
    else => explain.not_for(home, dish)
  }
}

fn residents(plan: Plan, sitting: Sitting) {
  worst_first = Standing.all.flat_map(standing => plan.who(sitting, standing))
  ui.panel("Residents (Tab to scroll)", padding: (1, 0), () => {
    ui.scroll_list("residents", worst_first.size, at => resident(plan, sitting, worst_first[at]))
  })
}

fn resident(plan: Plan, sitting: Sitting, who: Size) {
  standing = plan.standing(who, sitting)
  ui.row(gap: 1, () => {
    ui.text(plan.home.residents[who].name, style: strong, width: :fixed(14))
    ui.label(heading_of(standing), style: style_of(standing), width: :fixed(11))
    ui.column(width: :fill, () => {
      if standing is not :no_option { ui.text(their_options(plan, sitting, who)) }
      if standing is :choice { return }
      for dish in plan.offer(sitting) {
        reason = explain.objection(plan.home.value, who, dish) else continue
        ui.text("{plan.home.dishes[dish].name}: {reason}", style: muted)
      }
    })
  })
}

fn their_options(plan: Plan, sitting: Sitting, who: Size) -> Text {
  names = plan.offer(sitting)
    .filter(dish => plan.home.verdict(who, dish).is_option)
    .map(dish => as_served(plan.home.value, who, dish))
    .join(" · ")
  :only(dish) = plan.options(who, sitting) else return names
  others = plan.repeats(who, sitting, dish).map(other => cycle.short_title(other))
  if others.is_empty() { "Only {names}" } else { "Only {names}, as at {others.join(", ")}" }
}

// As in "Roast beef (without peas, gravy)".
fn as_served(home: Home, who: Size, dish: DishId) -> Text {
  var left_off = List<Text>()
  for at, side in home.dishes[dish].sides {
    if home.goes_without(who, dish, at) { left_off.push(side) }
  }

  name = home.dishes[dish].name
  if left_off.is_empty() { name } else { "{name} (without {left_off.join(", ")})" }
}
