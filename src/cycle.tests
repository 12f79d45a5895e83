expect title(0) == "Week 1 Monday breakfast"
expect title(83) == "Week 4 Sunday supper"
expect step(83, 1) == 0 and step(1, -3) == 82

test "a sitting is found by its week, day and meal" {
  sitting: Sitting = each(0..sittings)
  expect sitting_at(week_of(sitting), weekday_of(sitting), meal_of(sitting)) == sitting
}

test "seven days is near and eight isn't, at any meal and across the join" {
  friday = sitting_at(4, :friday, :breakfast)
  expect is_near(friday, sitting_at(3, :friday, :breakfast))
  expect not is_near(friday, sitting_at(3, :thursday, :supper))
  expect is_near(friday, sitting_at(1, :friday, :supper))
  expect not is_near(friday, sitting_at(1, :saturday, :breakfast))
}
