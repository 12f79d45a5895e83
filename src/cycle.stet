// The 84 sittings of the cycle, which starts again after its fourth week.

pub const weeks = 4
pub const days_in_week = 7
pub const meals_in_day = 3
pub const days = weeks * days_in_week
pub const sittings = days * meals_in_day

// A dish comes round too soon if it's back within this many days.
pub const repeat_days = 7

pub table Meal | title: Str {
  breakfast    | "Breakfast"
  lunch        | "Lunch"
  supper       | "Supper"
}

pub table Weekday | title: Str  | short: Str {
  monday          | "Monday"    | "Mon"
  tuesday         | "Tuesday"   | "Tue"
  wednesday       | "Wednesday" | "Wed"
  thursday        | "Thursday"  | "Thu"
  friday          | "Friday"    | "Fri"
  saturday        | "Saturday"  | "Sat"
  sunday          | "Sunday"    | "Sun"
}

// Sittings are numbered in the order that they're served, from breakfast on the first Monday.
pub type Sitting = Int where 0 <= it < sittings
pub type Week = Int where 1 <= it <= weeks

pub fn sitting_at(week: Week, weekday: Weekday, meal: Meal) -> Sitting {
  ((week - 1) * days_in_week + Int(weekday)) * meals_in_day + Int(meal)
}

pub fn week_of(sitting: Sitting) -> Week { sitting / meals_in_day / days_in_week + 1 }

pub fn weekday_of(sitting: Sitting) -> Weekday {
  Weekday.all[sitting / meals_in_day % days_in_week]
}

pub fn meal_of(sitting: Sitting) -> Meal { Meal.all[sitting % meals_in_day] }

pub fn title(sitting: Sitting) -> Text {
  "Week {week_of(sitting)} {weekday_of(sitting).title} {meal_of(sitting).name}"
}

pub fn short_title(sitting: Sitting) -> Text {
  "Wk {week_of(sitting)} {weekday_of(sitting).short} {meal_of(sitting).name}"
}

// Counts forward, or back if `steps` is negative, and carries on across the join.
pub fn step(sitting: Sitting, steps: Int) -> Sitting { (sitting + steps).floor_mod(sittings) }

// On a calendar where the cycle has already been served once and will be served again, `second` is
// served no more than a week before or after `first`.
pub spec fn within_a_week(first: Int, second: Int) -> Bool {
  gap = second / 3 - first / 3
  -7 <= gap <= 7 or -7 <= gap + 28 <= 7 or -7 <= gap - 28 <= 7
}

pub fn is_near(first: Sitting, second: Sitting) -> Bool {
  claim result == within_a_week(first, second)

  apart = (first / meals_in_day - second / meals_in_day).abs()
  min(apart, days - apart) <= repeat_days
}

// The join is no different from any other night: starting the cycle a day later changes nothing.
pub proof fn the_join_is_not_special(first: Sitting, second: Sitting) {
  claim is_near(first, second) == is_near(step(first, meals_in_day), step(second, meals_in_day))
}
