// Puts into words why a dish isn't an option.
import ./helping { Helping }
import ./home { DishId, Home }
import ./labels { resident_names }
import ./texture { Texture }

// Names each of these foods that's in the dish as it's served in this texture, and the ingredient
// that hides it, if one does. An addition is blamed only for what isn't in the dish already.
fn traces(
  home: Home,
  dish: DishId,
  texture: Texture,
  foods: [Text],
  with_sides: Bool = true,
) -> Text {
  analysis = home.analyses[Int(dish)]
  helping = if with_sides { analysis.whole } else { analysis.rest }
  added = analysis.version(texture).added
  foods
    .filter_map(food => {
      if helping.sources.has(food) { return copy food }
      if helping.contents.has(food) { return "{food} (in {carrier(home, helping, food)})" }
      if food == analysis.key { return "this dish" }
      if added.contents.has(food) { trace_addition(home, added, food) } else { none }
    })
    .join(", ")
}

fn trace_addition(home: Home, added: Helping, food: Text) -> Text {
  if added.sources.has(food) { return "the {food} that's added" }
  "{food} (in the {carrier(home, added, food)} that's added)"
}

fn carrier(home: Home, helping: Helping, food: Text) -> Text {
  helping.sources.first_where(source => home.linked.contents([source]).has(food))
    else panic("all that's in a helping comes from its sources")
}

// Returns none if everything in the dish is known.
pub fn what_is_unknown(home: Home, dish: DishId) -> Text? {
  analysis = home.analyses[Int(dish)]
  if analysis.is_known { return none }
  if home.dishes[dish].ingredients.is_empty() { return "its ingredients aren't listed" }

  unknown = analysis.whole.contents.filter(food => not home.pantry.is_known(food))
  "we don't know what's in {traces(home, dish, :regular, unknown)}"
}

// Returns none if all that's added for this texture is known.
pub fn unknown_additions(home: Home, dish: DishId, texture: Texture) -> Text? {
  added = home.analyses[Int(dish)].version(texture).added
  unknown = added.contents.filter(food => not home.pantry.is_known(food))
  if unknown.is_empty() { return none }
  "we don't know what's in {unknown.map(food => trace_addition(home, added, food)).join(", ")}"
}

// Returns none if the dish can be made in this texture.
pub fn why_not_made(home: Home, dish: DishId, texture: Texture) -> Text? {
  if home.analyses[Int(dish)].version(texture).can_be_made { return none }
  refusal = "can't be made {texture.name}"
  if unknown_additions(home, dish, texture) is some(doubt) {
    "{refusal}, as {doubt}"
  } else {
    refusal
  }
}

// Returns none if the dish is an option for the resident.
pub fn objection(home: Home, resident: Size, dish: DishId) -> Text? {
  person = home.residents[resident]
  match home.verdict(resident, dish) {
    :avoided => {
      avoids = "avoids {traces(home, dish, person.texture, person.avoids)}"
      if why_not_made(home, dish, person.texture) is some(why) { "{why}; {avoids}" } else { avoids }
    }
    :wrong_texture => why_not_made(home, dish, person.texture)
    :unknown => what_is_unknown(home, dish)
    // A side with anything that they dislike is left off, or else is blamed as an addition.
    :disliked => "dislikes {traces(home, dish, person.texture, person.dislikes, with_sides: false)}"
    :fine | :liked => none
  }
}

// Names those for whom the dish isn't an option.
pub fn not_for(home: Home, dish: DishId) -> Text {
  if what_is_unknown(home, dish) is some(doubt) { return "Anyone: {doubt}" }
  resident_names(home, (home.never_for(dish) + home.who(dish, :disliked)).sorted())
}
