// The menu in full, with a row for each day.
import extra/term_ui as ui
import extra/tui { Run }
import ./app { App }
import ./cycle { Sitting, meals_in_day, sittings }
import ./looks { badge, strong }
import ./plan { Plan }

pub fn show(edit state: App) {
  selected = ui.grid(
    "menus",
    sittings,
    state.cursor,
    meals_in_day,
    sitting => tile(state.current.plan, sitting),
  )
  if selected != state.cursor { state.move(selected - state.cursor) }
  if ui.is_pressed(:enter, help: "open") { state.open_sitting() }
}

fn tile(plan: Plan, sitting: Sitting) {
  ui.column(() => {
    ui.styled_text(
      [Run { text: "{cycle.short_title(sitting)}  ", style: strong }, badge(plan, sitting)],
      wraps: false,
    )
    for dish in plan.offer(sitting) { ui.label("  {plan.home.dishes[dish].name}") }
    ui.label("")
  })
}
