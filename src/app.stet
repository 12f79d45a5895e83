// The state of the interface, and what the user can do to it.
import ./cycle { Sitting, days_in_week, meals_in_day, sittings, step }
import ./folder { Loaded }
import ./plan { Plan }

pub type Page = cycle | sitting

pub data App {
  // The state is copied for every key, so the plan is shared.
  plan: Frozen<Plan>,
  page: Page = :cycle,
  cursor: Sitting = 0,
  // A position among the dishes at the cursor.
  slot: Size = 0,
  // What came of the last key, until the next.
  notice: Text = "",
}

pub fn App.new(take loaded: Loaded) -> App { App { plan: Frozen.of(loaded.plan) } }

pub fn App.move(edit self, steps: Int) {
  @cursor = step(@cursor, steps)
  @slot = 0
}

// On the grid, supper is above the next week's breakfast.
const supper_to_next_week = (days_in_week - 1) * meals_in_day + 1

pub fn App.move_down(edit self) {
  @move(if cycle.meal_of(@cursor) is :supper { supper_to_next_week } else { 1 })
}

pub fn App.move_up(edit self) {
  @move(if cycle.meal_of(@cursor) is :breakfast { -supper_to_next_week } else { -1 })
}

pub fn App.move_to_next_problem(edit self) {
  for steps in 1..=sittings {
    if @plan.needs_work(step(@cursor, steps)) { return @move(steps) }
  }

  @notice = "Everyone has a choice at every sitting."
}
