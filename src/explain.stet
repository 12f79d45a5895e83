// Puts into words why a dish isn't an option.
import ./home { DishId, Home }

// Names each of these foods that's in the dish, and the ingredient that hides it, if one does.
fn traces(home: Home, dish: DishId, foods: [Text]) -> Text {
  analysis = home.analyses[Int(dish)]
  foods
    .filter_map(food => {
      if analysis.sources.has(food) { return copy food }
      if analysis.contents.has(food) {
        carrier = analysis.sources.first_where(
          ingredient => home.linked.contents([ingredient]).has(food)
        ) else panic("all that's in a dish comes from its ingredients")
        return "{food} (in {carrier})"
      }

      if food == analysis.key { "this dish" } else { none }
    })
    .join(", ")
}

// Returns none if everything in the dish is known.
pub fn what_is_unknown(home: Home, dish: DishId) -> Text? {
  analysis = home.analyses[Int(dish)]
  if analysis.is_known { return none }
  if home.dishes[dish].ingredients.is_empty() { return "its ingredients aren't listed" }

  unknown = analysis.contents.filter(food => not home.pantry.is_known(food))
  "we don't know what's in {traces(home, dish, unknown)}"
}

// Returns none if the dish is an option for the resident.
pub fn objection(home: Home, resident: Size, dish: DishId) -> Text? {
  person = home.residents[resident]
  match home.verdict(resident, dish) {
    :avoided => "avoids {traces(home, dish, person.avoids)}"
    :unknown => what_is_unknown(home, dish)
    :disliked => "dislikes {traces(home, dish, person.dislikes)}"
    :fine | :liked => none
  }
}

// Names those for whom the dish isn't an option.
pub fn not_for(home: Home, dish: DishId) -> Text {
  if what_is_unknown(home, dish) is some(doubt) { return "Anyone: {doubt}" }
  home.resident_names((home.who(dish, :avoided) + home.who(dish, :disliked)).sorted())
}
