// A menu set against a home's residents: who has a real choice at each sitting, and whose only
// option keeps coming round.
import ./cycle { Sitting, is_near, sittings, within_a_week }
import ./dish { Dish }
import ./home { DishId, Home, can_have }
import ./menu { Menu, are_keys_of }

// How a resident fares at a sitting, from worst to best. `repeat` is one option that's also their
// only option at another sitting within a week.
pub type Standing = no_option | repeat | one_option | choice

pub type Options = nothing | only(DishId) | several

pub spec fn has_nothing(home: Home, resident: Int, offer: [DishId]) -> Bool {
  every dish in offer { not can_have(home, resident, dish) }
}

pub spec fn has_only(home: Home, resident: Int, offer: [DishId], dish: DishId) -> Bool {
  offer.has(dish)
    and can_have(home, resident, dish)
    and every other in offer { other == dish or not can_have(home, resident, other) }
}

pub spec fn has_choice(home: Home, resident: Int, offer: [DishId]) -> Bool {
  any first in offer {
    any second in offer {
      first != second and can_have(home, resident, first) and can_have(home, resident, second)
    }
  }
}

spec fn sums_up(options: Options, home: Home, resident: Int, offer: [DishId]) -> Bool {
  match options {
    :nothing => has_nothing(home, resident, offer)
    :only(dish) => has_only(home, resident, offer, dish)
    :several => has_choice(home, resident, offer)
  }
}

fn options_in(home: Home, resident: Size, offer: [DishId]) -> Options {
  claim sums_up(result, home, resident, offer)

  var found = Options.nothing
  for at, dish in offer {
    invariant found is not :several and sums_up(found, home, resident, offer[..at])

    if not home.verdict(resident, dish).is_option { continue }
    if found is :only(first) and first != dish { return :several }
    found = :only(dish)
  }

  found
}

pub type Plan {
  pub readonly home: Frozen<Home>,
  pub readonly menu: Menu,
  // A row for each resident, with their options at each sitting.
  diaries: List<List<Options>>,
}
  claim @diaries.size == @home.residents.size
  claim every resident, diary in @diaries { is_diary(diary, @home.value, resident, @menu) }

spec fn is_diary(diary: [Options], home: Home, resident: Int, menu: Menu) -> Bool {
  diary.size == sittings
    and every sitting, options in diary { sums_up(options, home, resident, menu.offers[sitting]) }
}

fn diary_of(home: Home, resident: Size, menu: Menu) -> List<Options> {
  claim is_diary(result, home, resident, menu)

  menu.offers.map(offer => options_in(home, resident, offer))
}

pub fn Plan.new(home: Frozen<Home>, take menu: Menu) -> Plan {
  claim identical(result.home, home) and result.menu == menu

  diaries = List.filled_by(home.residents.size, resident => diary_of(home.value, resident, menu))
  Plan { home, menu, diaries }
}

// Takes a home and a menu as they were read. The plan's home gains a stand-in for each of the
// menu's unlisted dishes, so that those are shown, rated and printed like any other.
pub fn Plan.with_stand_ins(take home: Home, take menu: Menu) -> Plan {
  claim result.menu == menu and offers_menu(result, (old home).dishes, menu)

  spec listed = home.dishes
  for at, name in menu.unlisted {
    invariant has_stand_ins(home.dishes, listed, menu.unlisted[..at])

    home.add_stand_in(name)
  }

  plan = Plan.new(Frozen.of(home), menu)

  // Each id names the same dish in the home as on the menu, so it has the same key in both.
  prove every sitting in 0..sittings {
    are_keys_of(offered(plan, sitting), plan.menu, listed, sitting)
  } by {
    each_dish_keeps_its_key(plan, listed, sitting)
  }

  plan
}

spec fn has_stand_ins(dishes: [Dish], listed: [Dish], unlisted: [Text]) -> Bool {
  dishes.size == listed.size + unlisted.size and every at, dish in dishes {
    dish.name == if at < listed.size { listed[at].name } else { unlisted[at - listed.size] }
  }
}

proof fn each_dish_keeps_its_key(plan: Plan, listed: [Dish], sitting: Sitting) {
  require has_stand_ins(plan.home.dishes, listed, plan.menu.unlisted)
  claim are_keys_of(offered(plan, sitting), plan.menu, listed, sitting)
}

pub fn Plan.listed_dishes(self) -> [Dish] {
  @home.dishes[..@home.dishes.size - @menu.unlisted.size]
}

pub fn Plan.offer(self, sitting: Sitting) -> [DishId] { @menu.offers[sitting] }

pub fn Plan.options(self, resident: Size, sitting: Sitting) -> Options {
  claim sums_up(result, @home.value, resident, @menu.offers[sitting])

  @diaries[resident][sitting]
}

// The dish is the resident's only option at some other sitting within a week of this one.
pub spec fn comes_round(plan: Plan, resident: Int, sitting: Int, dish: DishId) -> Bool {
  any other in 0..sittings { comes_round_at(plan, resident, sitting, dish, other) }
}

spec fn comes_round_at(plan: Plan, resident: Int, sitting: Int, dish: DishId, other: Int) -> Bool {
  other != sitting
    and within_a_week(sitting, other)
    and has_only(plan.home.value, resident, plan.menu.offers[other], dish)
}

fn Plan.is_repeat(self, resident: Size, sitting: Sitting, dish: DishId) -> Bool {
  claim result == comes_round(self, resident, sitting, dish)

  for other, options in @diaries[resident] {
    if options == :only(dish) and other != sitting and is_near(sitting, other) { return true }
  }

  false
}

pub spec fn stands(
  plan: Plan,
  resident: Int,
  sitting: Int,
  offer: [DishId],
  standing: Standing,
) -> Bool {
  match standing {
    :no_option => has_nothing(plan.home.value, resident, offer)
    :choice => has_choice(plan.home.value, resident, offer)
    :repeat | :one_option => any dish in offer {
      has_only(plan.home.value, resident, offer, dish)
        and comes_round(plan, resident, sitting, dish) == (standing is :repeat)
    }
  }
}

// How the resident would fare if this sitting offered these dishes, and the others stayed the same.
pub fn Plan.standing_with(self, resident: Size, sitting: Sitting, offer: [DishId]) -> Standing {
  claim stands(self, resident, sitting, offer, result)

  match options_in(@home.value, resident, offer) {
    :nothing => :no_option
    :only(dish) => if @is_repeat(resident, sitting, dish) { :repeat } else { :one_option }
    :several => :choice
  }
}

pub fn Plan.standing(self, resident: Size, sitting: Sitting) -> Standing {
  claim stands(self, resident, sitting, @menu.offers[sitting], result)

  @standing_with(resident, sitting, @offer(sitting))
}

// How many sittings later `other` is, by the shorter way round. It's negative if that's earlier.
spec fn offset(sitting: Int, other: Int) -> Int {
  gap = other - sitting
  if gap >= sittings / 2 {
    gap - sittings
  } else if gap < -sittings / 2 {
    gap + sittings
  } else {
    gap
  }
}

// The other sittings within a week at which the dish is the resident's only option, in the order
// that they're served around this one.
pub fn Plan.repeats(self, resident: Size, sitting: Sitting, dish: DishId) -> List<Sitting> {
  claim every other in 0..sittings {
    result.has(other) == comes_round_at(self, resident, sitting, dish, other)
  }

  claim every later in 0..result.size {
    every earlier in 0..later {
      offset(sitting, result[earlier]) < offset(sitting, result[later])
    }
  }

  var found = List<Sitting>()
  for steps in -sittings / 2..sittings / 2 {
    invariant every other in 0..sittings {
      found.has(other)
        == (offset(sitting, other) < steps and comes_round_at(self, resident, sitting, dish, other))
    }

    other = cycle.step(sitting, steps)
    if other != sitting and is_near(sitting, other) and @options(resident, other) == :only(dish) {
      found.push(other)
    }
  }

  found
}

// The residents who stand this way at the sitting.
pub fn Plan.who(self, sitting: Sitting, standing: Standing) -> List<Size> {
  claim result == range_list(0, @home.residents.size)
    .filter(resident => stands(self, resident, sitting, @menu.offers[sitting], standing))
  claim every resident in 0..@home.residents.size {
    result.has(resident) == stands(self, resident, sitting, @menu.offers[sitting], standing)
  }

  var found = List<Size>()
  for resident in 0..@home.residents.size {
    if @standing(resident, sitting) == standing { found.push(resident) }
  }

  found
}

pub spec fn how_many_stand(plan: Plan, sitting: Int, standing: Standing) -> Int {
  range_list(0, plan.home.residents.size)
    .count(resident => stands(plan, resident, sitting, plan.menu.offers[sitting], standing))
}

// There's something on offer, and everyone has a choice.
pub spec fn is_settled(plan: Plan, sitting: Int) -> Bool {
  offer = plan.menu.offers[sitting]
  offer.size > 0 and every resident in 0..plan.home.residents.size {
    has_choice(plan.home.value, resident, offer)
  }
}

// The worst that anyone fares at the sitting, and how many fare that way.
pub fn Plan.worst(self, sitting: Sitting) -> (Standing, Size) {
  claim result.1 == how_many_stand(self, sitting, result.0)
  claim result.1 > 0 or (@home.residents.size == 0 and result.0 is :choice)
  claim every worse: Standing {
    if Int(worse) < Int(result.0) { how_many_stand(self, sitting, worse) == 0 }
  }

  // Nobody who is left short is hidden behind an "ok".
  claim (result.0 is :choice) == every resident in 0..@home.residents.size {
    has_choice(@home.value, resident, @menu.offers[sitting])
  }

  for standing in Standing.all {
    count = @who(sitting, standing).size
    if count > 0 { return (standing, count) }
  }

  (:choice, 0)
}

pub fn Plan.needs_work(self, sitting: Sitting) -> Bool {
  claim result == not is_settled(self, sitting)

  @offer(sitting).is_empty() or @worst(sitting).0 is not :choice
}

pub fn Plan.count_settled(self) -> Size {
  claim result == range_list(0, sittings).count(sitting => is_settled(self, sitting))

  var settled = 0
  for sitting in 0..sittings {
    if not @needs_work(sitting) { settled += 1 }
  }

  settled
}

// The dishes on offer by their keys, which unlike their ids survive an edit of the sheets.
spec fn offered(plan: Plan, sitting: Int) -> [Text] {
  plan.menu.offers[sitting].map(dish => plan.home.analyses.get(Int(dish))?.key else "")
}

pub spec fn is_same_menu(first: Plan, second: Plan) -> Bool {
  every sitting in 0..sittings { offered(first, sitting) == offered(second, sitting) }
}

// The same, for a menu that was read against these dishes and is in no plan yet.
pub spec fn offers_menu(plan: Plan, listed: [Dish], menu: Menu) -> Bool {
  every sitting in 0..sittings { are_keys_of(offered(plan, sitting), menu, listed, sitting) }
}

fn Plan.offered_keys(self, sitting: Sitting) -> List<Text> {
  claim result == offered(self, sitting)

  @offer(sitting).map(dish => @home.analyses[Int(dish)].key)
}

pub fn Plan.has_menu(self, listed: [Dish], menu: Menu) -> Bool {
  claim result == offers_menu(self, listed, menu)

  for sitting, keys in menu.keys(listed) {
    if @offered_keys(sitting) != keys { return false }
  }

  true
}
