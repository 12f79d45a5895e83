// Ranks the dishes that could go into a sitting, by how the residents would then fare.
import ./cycle { Sitting, meal_of }
import ./home { DishId }
import ./plan { Plan, Standing, stands }

// `dish` goes in at position `slot`. Past the end, it's added and replaces nothing.
spec fn is_swap(after: [DishId], before: [DishId], slot: Int, dish: DishId) -> Bool {
  if 0 <= slot < before.size {
    after == before[..slot] + [dish] + before[slot + 1..]
  } else {
    after == before + [dish]
  }
}

fn with_dish(offer: [DishId], slot: Size, dish: DishId) -> List<DishId> {
  claim is_swap(result, offer, slot, dish)

  var changed = copy offer
  if slot < changed.size { changed[slot] = dish } else { changed.push(dish) }
  changed
}

pub data Suggestion {
  dish: DishId,
  // What the sitting would offer, and how each resident would stand.
  offer: List<DishId>,
  standings: List<Standing>,
  times_served: Size,
  // Lower is better, and each number only settles ties in those before it.
  cost: (Int, Int, Int, Int, Int, Int),
}

pub fn Suggestion.count(self, standing: Standing) -> Size {
  @standings.count(each => each == standing)
}

pub fn Suggestion.who(self, standing: Standing) -> List<Size> {
  var found = List<Size>()
  for resident, theirs in @standings {
    if theirs == standing { found.push(resident) }
  }

  found
}

pub fn standings_with(plan: Plan, sitting: Sitting, offer: [DishId]) -> List<Standing> {
  claim is_forecast(result, plan, sitting, offer)

  List.filled_by(plan.home.residents.size, resident => plan.standing_with(resident, sitting, offer))
}

spec fn is_forecast(standings: [Standing], plan: Plan, sitting: Int, offer: [DishId]) -> Bool {
  standings.size == plan.home.residents.size
    and every resident, standing in standings { stands(plan, resident, sitting, offer, standing) }
}

// The residents who stand better in `after` than in `before`.
pub fn better_off(before: [Standing], after: [Standing]) -> List<Size> {
  require before.size == after.size
  claim every resident in 0..before.size {
    result.has(resident) == (Int(after[resident]) > Int(before[resident]))
  }

  var found = List<Size>()
  for resident in 0..before.size {
    if Int(after[resident]) > Int(before[resident]) { found.push(resident) }
  }

  found
}

spec fn is_honest(suggestion: Suggestion, plan: Plan, sitting: Int, slot: Int) -> Bool {
  current = plan.menu.offers[sitting]
  is_swap(suggestion.offer, current, slot, suggestion.dish)
    and is_forecast(suggestion.standings, plan, sitting, suggestion.offer)
    and suggestion.cost.0 == how_many(suggestion, :no_option)
    and suggestion.cost.1 == -how_many(suggestion, :choice)
    and suggestion.cost.2 == how_many(suggestion, :repeat)
}

spec fn how_many(suggestion: Suggestion, standing: Standing) -> Int {
  suggestion.standings.count(each => each == standing)
}

// One resident with nothing to eat outweighs any number with one option.
spec fn is_no_worse(first: Suggestion, second: Suggestion) -> Bool {
  if how_many(first, :no_option) != how_many(second, :no_option) {
    how_many(first, :no_option) < how_many(second, :no_option)
  } else if how_many(first, :choice) != how_many(second, :choice) {
    how_many(first, :choice) > how_many(second, :choice)
  } else {
    how_many(first, :repeat) <= how_many(second, :repeat)
  }
}

fn suggest(plan: Plan, sitting: Sitting, slot: Size, dish: DishId) -> Suggestion {
  claim result.dish == dish and is_honest(result, plan, sitting, slot)

  offer = with_dish(plan.offer(sitting), slot, dish)
  standings = standings_with(plan, sitting, offer)
  times_served = plan.menu.times_served(dish)
  cost = (
    standings.count(each => each == :no_option),
    -standings.count(each => each == :choice),
    standings.count(each => each == :repeat),
    -plan.home.who(dish, :liked).size,
    -plan.home.count_suited(dish),
    times_served,
  )

  Suggestion { dish, offer, standings, times_served, cost }
}

// Returns every dish for this meal that the sitting doesn't already offer, the most helpful first.
pub fn rank(plan: Plan, sitting: Sitting, slot: Size) -> List<Suggestion> {
  claim every suggestion in result { is_honest(suggestion, plan, sitting, slot) }
  claim every later in 0..result.size {
    every earlier in 0..later { is_no_worse(result[earlier], result[later]) }
  }

  claim every id: DishId {
    if plan.home.dishes.get(Int(id)) is some(dish) and dish.meals.has(meal_of(sitting)) {
      plan.menu.offers[sitting].has(id) or any suggestion in result { suggestion.dish == id }
    }
  }

  var suggestions = List<Suggestion>()
  for at, dish in plan.home.dishes {
    if dish.meals.has(meal_of(sitting)) and not plan.offer(sitting).has(DishId(at)) {
      suggestions.push(suggest(plan, sitting, slot, DishId(at)))
    }
  }

  suggestions.sort_by(suggestion => suggestion.cost)
  suggestions
}
