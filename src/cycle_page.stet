// All four weeks as a calendar, above a summary of the sitting at the cursor.
import unicode
import extra/term_ui as ui
import extra/tui { Frame, Run, Style }
import ./app { App }
import ./cycle {
  Meal, Sitting, Weekday, days_in_week, meal_of, meals_in_day, sitting_at, week_of, weeks,
}
import ./labels { dish_names, resident_names }
import ./looks { badge, fact, heading_of, muted, strong, style_of }
import ./plan { Plan, Standing }

const margin = 17
const grid_rows = 1 + weeks * meals_in_day

// A cell this wide has room to name its dishes.
const wide_cell = 16

pub fn show(edit state: App) {
  ui.with_size((_, rows) => {
    // The weeks are spaced out on a tall screen, and scroll on a short one.
    gap = if rows >= 2 * grid_rows { 1 } else { 0 }
    height = min(grid_rows + gap * weeks, rows * 2 / 3)
    ui.canvas(height: :fixed(height), (edit frame) => draw_grid(edit frame, state, gap))
    summary(state.current.plan, state.cursor)
  })

  if ui.is_pressed(:left) { state.move(-meals_in_day) }
  if ui.is_pressed(:right) { state.move(meals_in_day) }
  if ui.is_pressed(:up) { state.move_up() }
  if ui.is_pressed(:down) { state.move_down() }
  if ui.is_pressed(:enter, help: "open") { state.open_sitting() }
}

fn draw_grid(edit frame: Frame, state: App, gap: Size) {
  width = max((frame.columns - margin) / days_in_week, 2)
  for day, weekday in Weekday.all {
    frame.put(margin + day * width + 1, 0, weekday.short, strong)
  }

  scroll = max(row_of(state.cursor, gap) - (frame.rows - 1), 0)
  for week in 1..=weeks {
    for meal in Meal.all {
      row = row_of(sitting_at(week, :monday, meal), gap) - scroll
      if row < 1 { continue }
      if meal is :breakfast or row == 1 { frame.put(0, row, "Week {week}", strong) }
      frame.put(7, row, meal.title, muted)
      for day, weekday in Weekday.all {
        frame.put_row(
          margin + day * width,
          row,
          cell(state, sitting_at(week, weekday, meal), width),
        )
      }
    }
  }
}

fn row_of(sitting: Sitting, gap: Size) -> Int {
  1 + (week_of(sitting) - 1) * (meals_in_day + gap) + Int(meal_of(sitting))
}

fn cell(state: App, sitting: Sitting, width: Int) -> List<Run> {
  mark = badge(state.current.plan, sitting)
  reverse_video = sitting == state.cursor
  mark_width = if width >= wide_cell { unicode.display_width(mark.text) + 2 } else { width }
  dishes = dish_names(state.current.plan.home.value, state.current.plan.offer(sitting))
  [
    Run {
      text: unicode.fit(" {mark.text}", mark_width),
      style: Style { ..mark.style, reverse: reverse_video },
    },
    Run { text: unicode.fit(dishes, width - mark_width), style: Style { reverse: reverse_video } },
  ]
}

fn summary(plan: Plan, sitting: Sitting) {
  ui.panel(cycle.title(sitting), height: :fill, padding: (1, 0), () => {
    offer = plan.offer(sitting)
    if offer.is_empty() { return ui.text("No dishes yet, so nobody has an option.") }

    ui.text(dish_names(plan.home.value, offer), style: strong)
    for standing in Standing.all {
      residents = plan.who(sitting, standing)
      fact(heading_of(standing), roll_call(plan, sitting, standing, residents), style_of(standing))
    }
  })
}

fn roll_call(plan: Plan, sitting: Sitting, standing: Standing, residents: [Size]) -> Text {
  match standing {
    :no_option => resident_names(plan.home.value, residents)
    :repeat | :one_option => plan.offer(sitting)
      .filter_map(dish => {
        stuck = residents.filter(resident => plan.options(resident, sitting) == :only(dish))
        if stuck.is_empty() { return none }
        "{resident_names(plan.home.value, stuck)} ({plan.home.dishes[dish].name})"
      })
      .join(", ")
    :choice => "{residents.size} of {plan.home.residents.size.with_noun("resident", "residents")}"
  }
}
