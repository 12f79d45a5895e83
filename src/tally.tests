import ./fixtures { ann, bob, cy, fish_pie, omelette, plan_of, salad, soup }

test "a tally tells the repeats from the times that are far apart" {
  plan = plan_of([(1, [salad]), (2, [soup]), (40, [soup]), (50, [soup, omelette]), (83, [soup])])
  expect tally_of(plan, ann) == Tally {
    resident: ann,
    no_option: 79,
    repeat: 2,
    one_option: 2,
    fallbacks: [
      Fallback { dish: soup, times: 3, repeats: [2, 83] },
      Fallback { dish: salad, times: 1 },
    ],
  }
}

expect worst_first(plan_of([(1, [soup]), (2, [fish_pie]), (4, [soup])])).map(each => each.resident)
  == [cy, ann, bob]
