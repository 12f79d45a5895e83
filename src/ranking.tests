import ./fixtures { ann, bob, cy, fish_pie, mystery, omelette, plan_of, salad, soup }
import ./sheets { all_plain }

const lunch = 1

fn order(plan: Plan, sitting: Sitting, slot: Size) -> List<DishId> {
  rank(plan, sitting, slot).map(suggestion => suggestion.dish)
}

test "only dishes for this meal are ranked, and an unknown one comes last" {
  expect order(plan_of([]), 0, 0) == [omelette]
  expect order(plan_of([(lunch, [fish_pie])]), lunch, 1) == [omelette, salad, soup, mystery]
}

test "a favorite gives way if it would be a repeat, even from the last week" {
  expect order(plan_of([]), lunch, 0)[..2] == [omelette, salad]
  expect order(plan_of([(83, [omelette])]), lunch, 0)[..2] == [salad, omelette]
}

test "a replacement can help some and hurt others" {
  plan = plan_of([(lunch, [salad, fish_pie])])
  before = standings_with(plan, lunch, plan.offer(lunch))
  with_soup = rank(plan, lunch, 1).first_where(each => each.dish == soup) else panic("no soup")
  expect better_off(before, with_soup.standings) == [ann, bob]
  expect better_off(with_soup.standings, before) == [cy]
}

test "ties go by how many like a dish, then how many it suits, then which is served least" {
  names = ["a", "b", "suits fewer", "served", "unserved", "liked"]
  sheets = all_plain(["egg"])
    .adding_dishes(names.map(name => "{name},lunch,egg").join("\n"))
    .adding_residents("Ann,,suits fewer; liked,\nBob,liked,,")

  // Everyone already has a choice, so no dish helps more than another.
  plan = sheets.serving(["a", "b"], at: lunch).serving(["served"], at: 40).plan()
  expect order(plan, lunch, 2).map(dish => names[Int(dish)])
    == ["liked", "unserved", "served", "suits fewer"]
}

type Pick = Int where 0 <= it < 5
type Day = Int where 0 <= it < 28

test "a forecast is what happens when the change is made" (
  lunches: List<(Day, List<Pick>)>,
  day: Day,
  slot: Pick,
) {
  plan = plan_of(lunches.map(((at, picks)) => (at * 3 + lunch, picks.map(pick => DishId(pick)))))
  sitting = day * 3 + lunch
  for suggestion in rank(plan, sitting, slot) {
    var menu = plan.menu
    menu.set(sitting, suggestion.offer)
    changed = Plan.new(plan.home, menu)
    expect suggestion.standings
      == [ann, bob, cy].map(resident => changed.standing(resident, sitting))
  }
}
