// Forecasts who will have which dish at a sitting, and finds for whom a dish has to be checked.
import ./analysis { Analysis }
import ./doubts { Lookalike }
import ./groups { is_kind_of }
import ./home { DishId, Home, can_have }
import ./names { key }
import ./plan { Plan, has_nothing }
import ./resident { Resident }
import ./texture { Texture }
import ./verdict { is_left_off, is_never_for }

// `diners` has the residents who are counted for each dish of the offer. `unserved` has the rest.
pub data Count { diners: List<List<Size>>, unserved: List<Size> }

// Someone takes a dish that they like if there is one. Otherwise the portions are spread evenly.
fn likely_slot(home: Home, resident: Size, offer: [DishId], diners: [List<Size>]) -> Size? {
  claim (result is none) == has_nothing(home, resident, offer)
  claim if result is some(slot) { slot < offer.size and can_have(home, resident, offer[slot]) }

  var best: Size? = none, best_cost = (false, 0)
  for slot, dish in offer {
    verdict = home.verdict(resident, dish)
    cost = (verdict is not :liked, diners[slot].size)
    if verdict.is_option and (best is none or cost < best_cost) { (best, best_cost) = (slot, cost) }
  }

  best
}

pub fn count(home: Home, offer: [DishId]) -> Count {
  claim result.diners.size == offer.size

  // Nobody is counted for a dish that they can't have.
  claim every slot, diners in result.diners {
    every resident in diners { can_have(home, resident, offer[slot]) }
  }

  // Everyone is counted once, or else named as having nothing.
  claim result.diners.sum(diners => diners.size) + result.unserved.size == home.residents.size
  claim every resident in 0..home.residents.size {
    if has_nothing(home, resident, offer) {
      result.unserved.has(resident)
    } else {
      any diners in result.diners { diners.has(resident) }
    }
  }

  var diners = List.filled(offer.size, List<Size>()), unserved = List<Size>()
  for resident in 0..home.residents.size {
    if likely_slot(home, resident, offer, diners) is some(slot) {
      diners[slot].push(resident)
    } else {
      unserved.push(resident)
    }
  }

  Count { diners, unserved }
}

// Those who may be given the dish in this texture, whether or not they'd want it.
pub fn served_as(home: Home, dish: DishId, texture: Texture) -> List<Size> {
  require Int(dish) < home.dishes.size
  claim every resident, person in home.residents {
    result.has(resident)
      == (person.texture == texture and not is_never_for(person, home.analyses[Int(dish)]))
  }

  var found = List<Size>()
  for resident, person in home.residents {
    if person.texture == texture and not home.verdict(resident, dish).is_barred {
      found.push(resident)
    }
  }

  found
}

// Under any dish, everyone is on their own texture's line or under "Never for". They're never in
// both places, nor on another line, and nobody is counted for a portion without being on their
// line.
pub proof fn everyone_is_named_once(home: Home, dish: DishId, resident: Size, other: Texture) {
  require resident < home.residents.size, Int(dish) < home.dishes.size
  claim served_as(home, dish, home.residents[resident].texture).has(resident)
    != home.never_for(dish).has(resident)
  claim if served_as(home, dish, other).has(resident) { other == home.residents[resident].texture }
  claim if can_have(home, resident, dish) {
    served_as(home, dish, home.residents[resident].texture).has(resident)
  }
}

// Those who have the dish as an option with this side left off, whichever dish they may take.
pub fn served_without(home: Home, dish: DishId, side: Size) -> List<Size> {
  require Int(dish) < home.dishes.size, side < home.dishes[dish].sides.size
  claim every resident, person in home.residents {
    result.has(resident)
      == (can_have(home, resident, dish)
        and is_left_off(home.analyses[Int(dish)].sides[side], home.analyses[Int(dish)], person))
  }

  var found = List<Size>()
  for resident in 0..home.residents.size {
    invariant every other in found { other < resident }
    invariant every other in 0..resident {
      found.has(other) == home.goes_without(other, dish, side)
    }

    if home.goes_without(resident, dish, side) { found.push(resident) }
  }

  found
}

// Nobody is on a texture's line that adds a food, and on the WITHOUT line for that same food.
pub proof fn nothing_added_is_left_off(
  home: Home,
  dish: DishId,
  resident: Size,
  texture: Texture,
  side: Size,
) {
  require resident < home.residents.size, Int(dish) < home.dishes.size
  require side < home.dishes[dish].sides.size
  require home.analyses[Int(dish)].version(texture).added.sources.has(home.dishes[dish].sides[side])
  claim not served_as(home, dish, texture).has(resident)
    or not served_without(home, dish, side).has(resident)
}

// What a CHECK line asks.
pub type Question =
  | lookalike(Lookalike)
  | piece(food: Text, unsure: List<Size>)  // With all who may have meant to avoid it.

// The question comes up under each dish that has this food.
fn Question.food(self) -> read Text {
  match self {
    :lookalike(doubt) => doubt.food
    :piece(food, _) => food
  }
}

fn Question.residents(self, home: Home) -> List<Size> {
  match self {
    :lookalike(doubt) => home.who_avoids(doubt.avoided)
    :piece(_, unsure) => unsure
  }
}

// Those about the names of the menu's dishes, and of all that's in them or added, each once.
pub fn questions_on_menu(plan: Plan) -> List<Question> {
  var foods = Set<Text>()
  for offer in plan.menu.offers {
    for dish in offer {
      analysis = plan.home.analyses[Int(dish)]
      foods.add(analysis.key)
      foods.extend(analysis.whole.contents)
      for version in analysis.versions { foods.extend(version.added.contents) }
    }
  }

  var pieces = Map<Text, List<Size>>()
  for piece in doubts.pieces(plan.home.value) {
    if foods.has(piece.food) { pieces.get_or_insert(piece.food, []).push(piece.resident) }
  }

  doubts.lookalikes(plan.home.value, foods.keys()).map(doubt => Question.lookalike(doubt))
    + pieces.map((food, unsure) => Question.piece(food, unsure))
}

// The textures in which the dish is this food, or has it.
fn textures_with(dish: Analysis, food: Text) -> List<Texture> {
  Texture.all.filter(texture => food == dish.key or dish.holds(texture, food))
}

// Returns those whom the answer could keep from this dish, unless it's never for them anyway.
pub fn at_risk(home: Home, dish: DishId, question: Question) -> List<Size> {
  require Int(dish) < home.dishes.size
  claim if question is :lookalike(doubt) {
    every resident, person in home.residents {
      result.has(resident)
        == ((doubt.food == key(home.dishes[dish].name)
            or home.analyses[Int(dish)].holds(person.texture, doubt.food))
          and (any name in home.pantry.groups.lineage(doubt.avoided) { person.avoids.has(name) })
          and not home.never_for(dish).has(resident))
    }
  }

  claim if question is :piece(food, unsure) {
    every resident, person in home.residents {
      result.has(resident)
        == (unsure.has(resident)
          and is_never_for(Resident { ..person, avoids: [food] }, home.analyses[Int(dish)])
          and not is_never_for(person, home.analyses[Int(dish)]))
    }
  }

  textures = textures_with(home.analyses[Int(dish)], question.food())
  if textures.is_empty() { return [] }
  question.residents(home).filter(resident => {
    textures.has(home.residents[resident].texture) and not home.verdict(resident, dish).is_barred
  })
}

// Go from a food up to one of its groups, and so on, as in cod, white fish, fish. If something on a
// resident's plate sounds like the first and they avoid the last, the kitchen is warned about them.
pub proof fn no_group_hides_a_doubt(
  home: Home,
  dish: DishId,
  resident: Size,
  doubt: Lookalike,
  kinds: [Text],
) {
  require resident < home.residents.size, Int(dish) < home.dishes.size
  require kinds.size > 0, kinds[0] == doubt.avoided
  require every step in 1..kinds.size {
    is_kind_of(home.pantry.groups, kinds[step - 1], kinds[step])
  }

  require home.residents[resident].avoids.has(kinds[kinds.size - 1])
  require home.analyses[Int(dish)].holds(home.residents[resident].texture, doubt.food)
  claim if at_risk(home, dish, :lookalike(doubt)) returns named
      and home.pantry.groups.lineage(doubt.avoided) returns _
      and key(home.dishes[dish].name) returns _ {
    named.has(resident) or home.never_for(dish).has(resident)
  }

  groups.each_group_is_found(home.pantry.groups, kinds)
}
