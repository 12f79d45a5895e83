// Ranks the dishes that could go into a sitting, by how the residents would then fare.
import ./cycle { Sitting, meal_of, sittings }
import ./home { DishId }
import ./plan { Plan, Standing, stands }

// `dish` goes in at position `slot`. Past the end, it's added and replaces nothing.
spec fn is_swap(after: [DishId], before: [DishId], slot: Int, dish: DishId) -> Bool {
  if 0 <= slot < before.size {
    after == before[..slot] + [dish] + before[slot + 1..]
  } else {
    after == before + [dish]
  }
}

fn with_dish(offer: [DishId], slot: Size, dish: DishId) -> List<DishId> {
  claim is_swap(result, offer, slot, dish)

  var changed = copy offer
  if slot < changed.size { changed[slot] = dish } else { changed.push(dish) }
  changed
}

pub data Suggestion {
  dish: DishId,
  // What the sitting would offer, and how each resident would stand.
  offer: List<DishId>,
  standings: List<Standing>,
  times_served: Size,
  // Lower is better, and each number only settles ties in those before it.
  cost: (Int, Int, Int, Int, Int, Int),
}

pub fn Suggestion.count(self, standing: Standing) -> Size {
  @standings.count(each => each == standing)
}

pub fn Suggestion.who(self, standing: Standing) -> List<Size> {
  claim result
    == range_list(0, @standings.size).filter(resident => @standings[resident] == standing)

  var found = List<Size>()
  for resident, theirs in @standings {
    if theirs == standing { found.push(resident) }
  }

  found
}

pub fn standings_with(plan: Plan, sitting: Sitting, offer: [DishId]) -> List<Standing> {
  claim is_forecast(result, plan, sitting, offer)

  List.filled_by(plan.home.residents.size, resident => plan.standing_with(resident, sitting, offer))
}

pub spec fn is_forecast(standings: [Standing], plan: Plan, sitting: Int, offer: [DishId]) -> Bool {
  standings.size == plan.home.residents.size
    and every resident, standing in standings { stands(plan, resident, sitting, offer, standing) }
}

// The residents who stand better in `after` than in `before`.
pub fn better_off(before: [Standing], after: [Standing]) -> List<Size> {
  require before.size == after.size
  claim result
    == range_list(0, before.size).filter(resident => Int(after[resident]) > Int(before[resident]))
  claim every resident in 0..before.size {
    result.has(resident) == (Int(after[resident]) > Int(before[resident]))
  }

  var found = List<Size>()
  for resident in 0..before.size {
    if Int(after[resident]) > Int(before[resident]) { found.push(resident) }
  }

  found
}

pub spec fn is_honest(suggestion: Suggestion, plan: Plan, sitting: Int, slot: Int) -> Bool {
  current = plan.menu.offers[sitting]
  is_swap(suggestion.offer, current, slot, suggestion.dish)
    and is_forecast(suggestion.standings, plan, sitting, suggestion.offer)
    and suggestion.cost.0 == how_many(suggestion, :no_option)
    and suggestion.cost.1 == -how_many(suggestion, :choice)
    and suggestion.cost.2 == how_many(suggestion, :repeat)
}

spec fn how_many(suggestion: Suggestion, standing: Standing) -> Int {
  suggestion.standings.count(each => each == standing)
}

// One resident with nothing to eat outweighs any number with one option.
pub spec fn is_no_worse(first: Suggestion, second: Suggestion) -> Bool {
  if how_many(first, :no_option) != how_many(second, :no_option) {
    how_many(first, :no_option) < how_many(second, :no_option)
  } else if how_many(first, :choice) != how_many(second, :choice) {
    how_many(first, :choice) > how_many(second, :choice)
  } else {
    how_many(first, :repeat) <= how_many(second, :repeat)
  }
}

fn suggest(plan: Plan, sitting: Sitting, slot: Size, dish: DishId) -> Suggestion {
  claim result.dish == dish and is_honest(result, plan, sitting, slot)

  offer = with_dish(plan.offer(sitting), slot, dish)
  standings = standings_with(plan, sitting, offer)
  times_served = plan.menu.times_served(dish)
  cost = (
    standings.count(each => each == :no_option),
    -standings.count(each => each == :choice),
    standings.count(each => each == :repeat),
    -plan.home.who(dish, :liked).size,
    -plan.home.count_suited(dish),
    times_served,
  )

  Suggestion { dish, offer, standings, times_served, cost }
}

// Returns every dish for this meal that the sitting doesn't already offer, the most helpful first.
pub fn rank(plan: Plan, sitting: Sitting, slot: Size) -> List<Suggestion> {
  claim every suggestion in result { is_honest(suggestion, plan, sitting, slot) }
  claim every later in 0..result.size {
    every earlier in 0..later { is_no_worse(result[earlier], result[later]) }
  }

  // Nothing else is listed, and nothing twice.
  claim every suggestion in result {
    plan.home.dishes.get(Int(suggestion.dish)) is some(dish)
      and dish.meals.has(meal_of(sitting))
      and not plan.menu.offers[sitting].has(suggestion.dish)
  }

  claim result.all_distinct(suggestion => suggestion.dish)

  claim every id: DishId {
    if plan.home.dishes.get(Int(id)) is some(dish) and dish.meals.has(meal_of(sitting)) {
      plan.menu.offers[sitting].has(id) or any suggestion in result { suggestion.dish == id }
    }
  }

  var suggestions = List<Suggestion>()
  for at, dish in plan.home.dishes {
    invariant suggestions.all_distinct(suggestion => suggestion.dish)
    invariant every suggestion in suggestions { Int(suggestion.dish) < at }

    if dish.meals.has(meal_of(sitting)) and not plan.offer(sitting).has(DishId(at)) {
      suggestions.push(suggest(plan, sitting, slot, DishId(at)))
    }
  }

  suggestions.sort_by(suggestion => suggestion.cost)
  suggestions
}

// A forecast comes true: once the change is made, each resident stands as it said they would.
pub proof fn a_forecast_comes_true(
  before: Plan,
  after: Plan,
  sitting: Sitting,
  slot: Size,
  suggestion: Suggestion,
  resident: Size,
) {
  require is_honest(suggestion, before, sitting, slot), resident < before.home.residents.size
  require identical(after.home, before.home), after.menu.offers[sitting] == suggestion.offer
  require every other in 0..sittings {
    other == sitting or after.menu.offers[other] == before.menu.offers[other]
  }

  claim stands(after, resident, sitting, after.menu.offers[sitting], suggestion.standings[resident])
}
