import ./cycle { sitting_at }
import ./fixtures { ann, bob, cy, fish_pie, mystery, omelette, plan_of, salad, soup }

fn standings(offer: List<DishId>) -> List<Standing> {
  plan = plan_of([(1, offer)])
  [ann, bob, cy].map(resident => plan.standing(resident, 1))
}

expect standings([]) == [:no_option, :no_option, :no_option]
expect standings([fish_pie, mystery]) == [:no_option, :no_option, :one_option]
expect standings([omelette, soup]) == [:choice, :choice, :one_option]
expect standings([omelette, omelette]) == [:one_option, :one_option, :one_option]

test "a repeat is seen from both sides of the join" {
  last = sitting_at(4, :sunday, :supper)
  first = sitting_at(1, :monday, :lunch)
  plan = plan_of([(last, [omelette, fish_pie]), (first, [omelette, soup, fish_pie])])
  expect plan.standing(ann, last) == :one_option

  repeating = plan_of([(last, [omelette, fish_pie]), (first, [omelette, mystery])])
  expect repeating.standing(ann, last) == :repeat and repeating.standing(ann, first) == :repeat
  expect repeating.standing(cy, first) == :one_option  // Cy had a choice on Sunday.
}

// The model lays three cycles end to end, and looks along the middle one.
test "any two sittings agree with a calendar" {
  for first in 0..sittings {
    for second in 0..first {
      is_close = [0, 28, 56].any(start => (28 + first / 3 - (start + second / 3)).abs() <= 7)
      plan = plan_of([(first, [soup]), (second, [soup])])
      expect (plan.standing(ann, first) == :repeat) == is_close
      expect (plan.standing(ann, second) == :repeat) == is_close
    }
  }
}

test "two different dishes in a row aren't a repeat" {
  expect plan_of([(1, [soup]), (2, [omelette])]).standing(ann, 1) == :one_option
}

test "a sitting is as bad as its worst case, and only those with that case are counted" {
  plan = plan_of([(1, [fish_pie]), (2, [omelette, soup]), (40, [omelette, salad])])
  expect plan.worst(1) == (:no_option, 2) and plan.worst(2) == (:one_option, 1)
  expect plan.worst(40) == (:choice, 3) and plan.count_settled() == 1
}

test "the other sittings of a repeat are named in the order that they're served" {
  plan = plan_of([(1, [soup]), (2, [soup, omelette]), (23, [soup]), (24, [soup]), (83, [soup])])
  expect plan.repeats(ann, 1, soup) == [83, 23]
}
