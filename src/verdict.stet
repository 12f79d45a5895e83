// Whether a dish is an option for a resident, and which of its sides are left off for them.
import ./analysis { Analysis }
import ./helping { Helping }
import ./resident { Resident }
import ./texture { Texture }

// A dish that's barred is one that the kitchen is told never to give them.
pub table Verdict | is_option: Bool | is_barred: Bool {
  avoided         | false           | true
  wrong_texture   | false           | true
  unknown         | false           | false
  disliked        | false           | false
  fine            | true            | false
  liked           | true            | false
}

// What's said of a dish by name comes before what's said of its ingredients, so someone who
// dislikes onion can still like cottage pie. No liking comes before safety, and safety is judged
// on the whole dish, even a side that would be left off.
pub fn judge(resident: Resident, dish: Analysis) -> Verdict {
  claim is_fair(result, resident, dish)

  texture = resident.texture
  if resident.avoids.any(food => food == dish.key or dish.holds(texture, food)) { return :avoided }
  if not dish.version(texture).can_be_made { return :wrong_texture }
  if not dish.is_known { return :unknown }
  if resident.dislikes.has(dish.key) { return :disliked }
  if resident.likes.has(dish.key) { return :liked }
  if resident.dislikes.any(food => serves(dish, resident, food)) { return :disliked }
  if resident.likes.any(food => serves(dish, resident, food)) { :liked } else { :fine }
}

// Whether the food is in what this resident would be given, once any sides are left off.
fn serves(dish: Analysis, resident: Resident, food: Text) -> Bool {
  dish.rest.contents.has(food)
    or dish.version(resident.texture).added.contents.has(food)
    or dish.sides.any(side => side.contents.has(food) and not leaves_off(side, dish, resident))
}

// A disliked side stays on if it's also added for their texture, since they may need it to swallow.
pub fn leaves_off(side: Helping, dish: Analysis, resident: Resident) -> Bool {
  claim result == is_left_off(side, dish, resident)

  additions = dish.version(resident.texture).added.sources
  side.has_any(resident.dislikes) and not side.sources.any(food => additions.has(food))
}

pub spec fn is_wanted_and_safe(resident: Resident, dish: Analysis) -> Bool {
  dish.is_known
    and not is_never_for(resident, dish)
    and not resident.dislikes.has(dish.key)
    and (resident.likes.has(dish.key) or not is_on_plate(resident.dislikes, dish, resident))
}

pub spec fn is_never_for(resident: Resident, dish: Analysis) -> Bool {
  is_among(resident.avoids, dish, resident.texture)
    or not dish.versions[Int(resident.texture)].can_be_made
}

// The dish is on this list of foods, or something in it is, or in what's added for this texture.
spec fn is_among(foods: [Text], dish: Analysis, texture: Texture) -> Bool {
  foods.has(dish.key)
    or (any food in dish.whole.contents { foods.has(food) })
    or any food in dish.versions[Int(texture)].added.contents { foods.has(food) }
}

pub spec fn is_left_off(side: Helping, dish: Analysis, resident: Resident) -> Bool {
  (any food in side.contents { resident.dislikes.has(food) }) and not any food in side.sources {
    dish.versions[Int(resident.texture)].added.sources.has(food)
  }
}

// The same as is_among, but for just what remains once this resident's sides are left off.
spec fn is_on_plate(foods: [Text], dish: Analysis, resident: Resident) -> Bool {
  foods.has(dish.key)
    or (any food in dish.rest.contents { foods.has(food) })
    or (any food in dish.versions[Int(resident.texture)].added.contents { foods.has(food) })
    or any side in dish.sides {
      not is_left_off(side, dish, resident) and any food in side.contents { foods.has(food) }
    }
}

// Exactly one verdict is fair. Someone who must avoid a dish is said to, even if it's also unknown
// or can't be made in their texture.
pub spec fn is_fair(verdict: Verdict, resident: Resident, dish: Analysis) -> Bool {
  verdict.is_option == is_wanted_and_safe(resident, dish)
    and verdict.is_barred == is_never_for(resident, dish)
    and (verdict is :avoided) == is_among(resident.avoids, dish, resident.texture)
    and (verdict is :unknown) == (not dish.is_known and not is_never_for(resident, dish))
    and (verdict is :liked) == (verdict.is_option and is_on_plate(resident.likes, dish, resident))
}
