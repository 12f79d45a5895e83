// How each resident fares over the whole cycle.
import ./cycle { Sitting, sittings }
import ./home { DishId }
import ./plan { Plan }

// A dish that's a resident's only option, when that is, and which of those times are repeats.
pub data Fallback { dish: DishId, times: Size = 0, repeats: List<Sitting> = [] }

pub data Tally {
  resident: Size,
  no_option: Size = 0,
  repeat: Size = 0,
  one_option: Size = 0,
  // The most repeated comes first.
  fallbacks: List<Fallback> = [],
}

pub fn tally_of(plan: Plan, resident: Size) -> Tally {
  var tally = Tally { resident }, fallbacks = Map<DishId, Fallback>()
  for sitting in 0..sittings {
    standing = plan.standing(resident, sitting)
    match standing {
      :no_option => tally.no_option += 1
      :repeat => tally.repeat += 1
      :one_option => tally.one_option += 1
      :choice => {}
    }

    :only(dish) = plan.options(resident, sitting) else continue
    edit fallback = fallbacks.get_or_insert(dish, Fallback { dish })
    fallback.times += 1
    if standing is :repeat { fallback.repeats.push(sitting) }
  }

  tally.fallbacks = fallbacks.values().sorted_by(each => (-each.repeats.size, -each.times))
  tally
}

pub fn worst_first(plan: Plan) -> List<Tally> {
  var tallies = List.filled_by(plan.home.residents.size, resident => tally_of(plan, resident))
  tallies.sort_by(each => (-each.no_option, -each.repeat, -each.one_option))
  tallies
}
