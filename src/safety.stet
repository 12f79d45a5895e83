// Proofs of the harm that a home's verdicts never do. Most follow a trail of foods into a dish,
// going by the sheets' own rows and not by the search that the verdicts use.
import ./analysis { is_listed_in }
import ./dish { Dish }
import ./groups { is_kind_of }
import ./helping { Helping, each_source_is_found }
import ./home { DishId, Home, can_have }
import ./names { key }
import ./pantry { Find, are_foods_of, is_closed, is_complete }

// The trail starts at one of a dish's ingredients, or at an ingredient that has its name.
spec fn leads_into(home: Home, dish: Dish, trail: [Text]) -> Bool {
  trail.size > 0
    and (dish.ingredients.has(trail[0])
      or (trail[0] == key(dish.name) and home.pantry.makeups.has(trail[0])))
    and is_trail(home, trail)
}

// Go inward by any row of either sheet, as in trifle, custard, milk, or up to a group, as in
// walnut, nuts. From a group that's named you may also go to any member, as in praline, nuts,
// almond.
spec fn is_trail(home: Home, trail: [Text]) -> Bool {
  every step in 1..trail.size {
    is_listed_in(home.pantry, home.dishes, trail[step - 1], trail[step])
      or is_kind_of(home.pantry.groups, trail[step - 1], trail[step])
      or is_named(home, trail[..step + 1])
  }
}

// The trail's last food is where it starts, or another food lists it, or it's a member of a group
// that's named.
spec fn is_named(home: Home, trail: [Text]) -> Bool {
  if trail.size < 2 { return true }
  (before, last) = (trail[trail.size - 2], trail[trail.size - 1])
  (last != before and is_listed_in(home.pantry, home.dishes, before, last))
    or (is_kind_of(home.pantry.groups, last, before) and is_named(home, trail[..trail.size - 1]))
}

// However far you follow a trail into an option, you find nothing that's avoided or unknown.
pub proof fn an_option_is_safe(home: Home, resident: Size, dish: DishId, trail: [Text]) {
  require resident < home.residents.size, Int(dish) < home.dishes.size
  require leads_into(home, home.dishes[dish], trail)
  claim if can_have(home, resident, dish) {
    food = trail[trail.size - 1]
    home.analyses[Int(dish)].whole.contents.has(food)
      and not home.residents[resident].avoids.has(food)
      and home.pantry.is_known(food)
  }

  no_depth_hides_a_food(home, dish, trail)
}

// Nor is anyone counted for a dish that they refuse by name, or whose ingredients aren't listed.
pub proof fn an_option_is_not_refused(home: Home, resident: Size, dish: DishId) {
  require resident < home.residents.size, Int(dish) < home.dishes.size
  claim if can_have(home, resident, dish) {
    person = home.residents[resident]
    name = key(home.dishes[dish].name)
    not person.avoids.has(name)
      and not person.dislikes.has(name)
      and home.dishes[dish].ingredients.size > 0
  }
}

// The kitchen's "Never for" line misses nobody who avoids something in the dish, at any depth.
pub proof fn the_kitchen_is_warned(home: Home, resident: Size, dish: DishId, trail: [Text]) {
  require resident < home.residents.size, Int(dish) < home.dishes.size
  require leads_into(home, home.dishes[dish], trail)
  claim if home.residents[resident].avoids.has(trail[trail.size - 1]) {
    home.who(dish, :avoided).has(resident) and home.never_for(dish).has(resident)
  }

  no_depth_hides_a_food(home, dish, trail)
}

// Nobody is counted for a dish whose row doesn't offer their own texture, and the kitchen is told.
pub proof fn no_texture_stands_in(home: Home, resident: Size, dish: DishId) {
  require resident < home.residents.size, Int(dish) < home.dishes.size
  claim if can_have(home, resident, dish) or not home.never_for(dish).has(resident) {
    match home.residents[resident].texture {
      :regular => true
      :soft => home.dishes[dish].soft is not none
      :minced => home.dishes[dish].minced is not none
      :pureed => home.dishes[dish].pureed is not none
    }
  }
}

// However far you follow a trail into what's added for someone's texture, anything that they avoid
// or that's unknown rules the dish out for them, and the kitchen is told.
pub proof fn no_addition_does_harm(home: Home, resident: Size, dish: DishId, trail: [Text]) {
  require resident < home.residents.size, Int(dish) < home.dishes.size
  require trail.size > 0, is_trail(home, trail)
  require home.dishes[dish].additions(home.residents[resident].texture) is some(added)
    and added.has(trail[0])
  claim if can_have(home, resident, dish) or not home.never_for(dish).has(resident) {
    food = trail[trail.size - 1]
    not home.residents[resident].avoids.has(food) and home.pantry.is_known(food)
  }

  helping = home.analyses[Int(dish)].versions[Int(home.residents[resident].texture)].added
  each_food_is_found(home, helping.sources, helping.finds, trail)
  prove helping.contents.has(trail[trail.size - 1])
}

// However far you follow a trail into a side, anything that a resident dislikes takes it off their
// option, unless that side is added for their texture.
pub proof fn no_side_hides_a_dislike(
  home: Home,
  resident: Size,
  dish: DishId,
  side: Size,
  trail: [Text],
) {
  require resident < home.residents.size, Int(dish) < home.dishes.size
  require side < home.dishes[dish].sides.size, trail.size > 0, is_trail(home, trail)
  require trail[0] == home.dishes[dish].sides[side], trail[0] != home.analyses[Int(dish)].key
  claim if can_have(home, resident, dish)
      and home.residents[resident].dislikes.has(trail[trail.size - 1]) {
    home.goes_without(resident, dish, side)
      or (home.dishes[dish].additions(home.residents[resident].texture) is some(added)
        and added.has(trail[0]))
  }

  analysis = home.analyses[Int(dish)]
  helping = analysis.sides[side]
  each_source_is_found(
    helping,
    home.pantry,
    home.linked,
    analysis.key,
    home.dishes[dish].sides,
    trail[0],
  )
  no_helping_hides_a_food(home, helping, trail)
}

// Leaving sides off excuses nothing in the other ingredients, even the very food that's in a side.
pub proof fn no_dislike_stays_on(home: Home, resident: Size, dish: DishId, trail: [Text]) {
  require resident < home.residents.size, Int(dish) < home.dishes.size
  require trail.size > 0, is_trail(home, trail), trail[0] != home.analyses[Int(dish)].key
  require home.dishes[dish].ingredients.has(trail[0]), not home.dishes[dish].sides.has(trail[0])
  claim if can_have(home, resident, dish)
      and home.residents[resident].dislikes.has(trail[trail.size - 1]) {
    home.residents[resident].likes.has(home.analyses[Int(dish)].key)
  }

  analysis = home.analyses[Int(dish)]
  if home.dishes[dish].sides.is_empty() {
    no_depth_hides_a_food(home, dish, trail)
  } else {
    no_helping_hides_a_food(home, analysis.rest, trail)
  }
}

// Nor does it excuse anything in what's added for their texture, even if that's a side too.
pub proof fn no_dislike_is_added(home: Home, resident: Size, dish: DishId, trail: [Text]) {
  require resident < home.residents.size, Int(dish) < home.dishes.size
  require trail.size > 0, is_trail(home, trail)
  require home.dishes[dish].additions(home.residents[resident].texture) is some(added)
    and added.has(trail[0])
  claim if can_have(home, resident, dish)
      and home.residents[resident].dislikes.has(trail[trail.size - 1]) {
    home.residents[resident].likes.has(home.analyses[Int(dish)].key)
  }

  helping = home.analyses[Int(dish)].versions[Int(home.residents[resident].texture)].added
  each_food_is_found(home, helping.sources, helping.finds, trail)
  prove helping.contents.has(trail[trail.size - 1])
}

// Every dish can be made regular, and nothing is added to it then.
pub proof fn regular_is_as_listed(home: Home, dish: DishId) {
  require Int(dish) < home.dishes.size
  claim home.analyses[Int(dish)].version(:regular).can_be_made
  claim home.analyses[Int(dish)].version(:regular).added.contents.is_empty()

  version = home.analyses[Int(dish)].version(:regular)
  prove if version.added.finds.size > 0 { version.added.sources.has(version.added.finds[0].food) }
}

// Start at one of a dish's ingredients, and go to any member or part of it, and so on.
spec fn leads_down(home: Home, dish: Dish, trail: [Text]) -> Bool {
  trail.size > 0 and dish.ingredients.has(trail[0]) and every step in 1..trail.size {
    is_kind_of(home.pantry.groups, trail[step], trail[step - 1])
      or is_listed_in(home.pantry, home.dishes, trail[step - 1], trail[step])
  }
}

// A dish that names a group is never for someone who must avoid a member, or anything in one.
pub proof fn a_group_hides_no_member(home: Home, resident: Size, dish: DishId, trail: [Text]) {
  require resident < home.residents.size, Int(dish) < home.dishes.size
  require leads_down(home, home.dishes[dish], trail)
  claim if home.residents[resident].avoids.has(trail[trail.size - 1]) {
    not can_have(home, resident, dish)
  }

  each_member_is_named(home, dish, trail)
}

proof fn each_member_is_named(home: Home, dish: DishId, trail: [Text]) {
  require Int(dish) < home.dishes.size, leads_down(home, home.dishes[dish], trail)
  claim was_found(home, dish, trail[trail.size - 1], true)

  if trail.size > 1 { each_member_is_named(home, dish, trail[..trail.size - 1]) }
}

proof fn no_depth_hides_a_food(home: Home, dish: DishId, trail: [Text]) {
  require Int(dish) < home.dishes.size, leads_into(home, home.dishes[dish], trail)
  claim home.analyses[Int(dish)].whole.contents.has(trail[trail.size - 1])

  analysis = home.analyses[Int(dish)]
  each_food_is_found(home, analysis.whole.sources, analysis.whole.finds, trail)
}

proof fn no_helping_hides_a_food(home: Home, helping: Helping, trail: [Text]) {
  require is_closed(home.linked, helping.finds), are_foods_of(helping.contents, helping.finds)
  require trail.size > 0, is_trail(home, trail)
  require helping.finds.has(Find { food: trail[0], is_named: true })
  claim helping.contents.has(trail[trail.size - 1])

  each_food_is_found(home, trail[..1], helping.finds, trail)
}

proof fn each_food_is_found(home: Home, sources: [Text], finds: [Find], trail: [Text]) {
  require is_complete(home.linked, sources, finds)
  require trail.size > 0, sources.has(trail[0]), is_trail(home, trail)
  claim finds.has(Find { food: trail[trail.size - 1], is_named: true })
    or (not is_named(home, trail)
      and finds.has(Find { food: trail[trail.size - 1], is_named: false }))

  if trail.size > 1 {
    each_food_is_found(home, sources, finds, trail[..trail.size - 1])
  }
}

spec fn was_found(home: Home, dish: DishId, food: Text, is_named: Bool) -> Bool {
  home.analyses.get(Int(dish)) is some(analysis)
    and analysis.whole.finds.has(Find { food, is_named })
}
