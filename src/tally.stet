// How each resident fares over the whole cycle.
import ./cycle { Sitting, sittings }
import ./home { DishId }
import ./plan { Plan, Standing, stands }

// A dish that's a resident's only option, when that is, and which of those times are repeats.
pub data Fallback { dish: DishId, times: Size = 0, repeats: List<Sitting> = [] }

pub data Tally {
  resident: Size,
  no_option: Size = 0,
  repeat: Size = 0,
  one_option: Size = 0,
  // The most repeated comes first.
  fallbacks: List<Fallback> = [],
}

// At how many of the sittings before `end` the resident stands this way.
spec fn times_standing(plan: Plan, resident: Int, standing: Standing, end: Int) -> Int {
  range_list(0, end)
    .count(sitting => stands(plan, resident, sitting, plan.menu.offers[sitting], standing))
}

spec fn adds_up(tally: Tally, plan: Plan, end: Int) -> Bool {
  tally.no_option == times_standing(plan, tally.resident, :no_option, end)
    and tally.repeat == times_standing(plan, tally.resident, :repeat, end)
    and tally.one_option == times_standing(plan, tally.resident, :one_option, end)
}

pub fn tally_of(plan: Plan, resident: Size) -> Tally {
  claim result.resident == resident and adds_up(result, plan, sittings)

  var tally = Tally { resident }, fallbacks = Map<DishId, Fallback>()
  for sitting in 0..sittings {
    invariant tally.resident == resident and adds_up(tally, plan, sitting)

    standing = plan.standing(resident, sitting)
    match standing {
      :no_option => tally.no_option += 1
      :repeat => tally.repeat += 1
      :one_option => tally.one_option += 1
      :choice => {}
    }

    :only(dish) = plan.options(resident, sitting) else continue
    edit fallback = fallbacks.get_or_insert(dish, Fallback { dish })
    fallback.times += 1
    if standing is :repeat { fallback.repeats.push(sitting) }
  }

  tally.fallbacks = fallbacks.values().sorted_by(each => (-each.repeats.size, -each.times))
  tally
}

pub fn worst_first(plan: Plan) -> List<Tally> {
  claim result.size == plan.home.residents.size
  claim every resident in 0..plan.home.residents.size {
    any tally in result { tally.resident == resident }
  }

  claim every tally in result { adds_up(tally, plan, sittings) }

  var tallies = List.filled_by(plan.home.residents.size, resident => tally_of(plan, resident))
  tallies.sort_by(each => (-each.no_option, -each.repeat, -each.one_option))
  tallies
}
