// The home's dishes and residents, and whether each dish is an option for each resident.
import ./cycle { Meal }
import ./pantry { Pantry, is_complete, is_grounded, is_trail, key, no_depth_hides_a_food }

// `ingredients` holds keys. If it's empty, nobody has said what's in the dish.
pub data Dish { name: Text, meals: List<Meal> = [], ingredients: List<Text> = [] }

// Each list holds the keys of ingredients and of whole dishes.
pub data Resident {
  name: Text,
  likes: List<Text> = [],
  dislikes: List<Text> = [],
  avoids: List<Text> = [],
}

pub table Verdict | is_option: Bool {
  avoided         | false
  unknown         | false
  disliked        | false
  fine            | true
  liked           | true
}

// A name that's both a dish and an ingredient is one food, which holds all that either sheet says.
fn link(pantry: Pantry, dishes: [Dish]) -> Pantry {
  var linked = copy pantry
  for dish in dishes { linked.add_parts(key(dish.name), dish.ingredients) }
  linked
}

// All that's in a dish, which is worked out once for every resident. `sources` is where the search
// for `contents` starts: the dish's ingredients, and any ingredient that has the dish's name.
pub data Analysis { key: Text, sources: List<Text>, contents: List<Text>, is_known: Bool }

pub spec fn describes(analysis: Analysis, pantry: Pantry, dish: Dish) -> Bool {
  analysis.sources
      == (if pantry.makeups.has(analysis.key) {
        dish.ingredients + [analysis.key]
      } else {
        dish.ingredients
      })
    and is_complete(pantry, analysis.sources, analysis.contents)
    and is_grounded(pantry, analysis.sources, analysis.contents)
    and analysis.is_known
      == (dish.ingredients.size > 0 and every food in analysis.contents { pantry.is_known(food) })
}

fn analyze(pantry: Pantry, dish: Dish) -> Analysis {
  claim result.key == key(dish.name) and describes(result, pantry, dish)

  name = key(dish.name)
  var sources = copy dish.ingredients
  if pantry.makeups.has(name) { sources.push(name) }
  contents = pantry.contents(sources)
  is_known = not dish.ingredients.is_empty() and contents.all(food => pantry.is_known(food))
  Analysis { key: name, sources, contents, is_known }
}

// What's said of a dish by name comes before what's said of its ingredients, so someone who
// dislikes onion can still like cottage pie. No liking comes before safety.
fn judge(resident: Resident, dish: Analysis) -> Verdict {
  claim result.is_option == is_wanted_and_safe(resident, dish)

  if resident.avoids.any(food => food == dish.key or dish.contents.has(food)) { return :avoided }
  if not dish.is_known { return :unknown }
  if resident.dislikes.has(dish.key) { return :disliked }
  if resident.likes.has(dish.key) { return :liked }
  if resident.dislikes.any(food => dish.contents.has(food)) { return :disliked }
  if resident.likes.any(food => dish.contents.has(food)) { :liked } else { :fine }
}

pub spec fn is_wanted_and_safe(resident: Resident, dish: Analysis) -> Bool {
  dish.is_known
    and (every food in dish.contents { not resident.avoids.has(food) })
    and not resident.avoids.has(dish.key)
    and not resident.dislikes.has(dish.key)
    and (resident.likes.has(dish.key)
      or every food in dish.contents { not resident.dislikes.has(food) })
}

pub type DishId = index of Home.dishes

// A resident is known by their position in `residents`.
pub type Home {
  pub readonly pantry: Pantry,
  // The pantry, with what the dishes add to the ingredients that share their names.
  pub readonly linked: Pantry,
  pub readonly dishes: List<Dish>,
  pub readonly residents: List<Resident>,
  pub readonly analyses: List<Analysis>,
  // A row for each dish, with a verdict for each resident.
  verdicts: List<List<Verdict>>,
}
  claim @analyses.size == @dishes.size and @verdicts.size == @dishes.size
  claim every at, analysis in @analyses { describes(analysis, @linked, @dishes[at]) }
  claim every at, row in @verdicts { is_judged(row, @residents, @analyses[at]) }

spec fn is_judged(row: [Verdict], residents: [Resident], dish: Analysis) -> Bool {
  row.size == residents.size
    and every at, verdict in row { verdict.is_option == is_wanted_and_safe(residents[at], dish) }
}

pub fn Home.new(
  take pantry: Pantry,
  take dishes: List<Dish>,
  take residents: List<Resident>,
) -> Home {
  claim identical(result.pantry, pantry) and result.dishes == dishes
  claim result.residents == residents

  linked = link(pantry, dishes)
  analyses = dishes.map(dish => analyze(linked, dish))
  verdicts = analyses.map(dish => residents.map(resident => judge(resident, dish)))
  Home { pantry, linked, dishes, residents, analyses, verdicts }
}

pub spec fn can_have(home: Home, resident: Int, dish: DishId) -> Bool {
  home.residents.get(resident) is some(person)
    and home.analyses.get(Int(dish)) is some(analysis)
    and is_wanted_and_safe(person, analysis)
}

pub fn Home.verdict(self, resident: Size, dish: DishId) -> Verdict {
  require resident < @residents.size, Int(dish) < @dishes.size
  claim result.is_option == can_have(self, resident, dish)

  @verdicts[Int(dish)][resident]
}

pub fn Home.is_known(self, dish: DishId) -> Bool { @analyses[Int(dish)].is_known }

// The residents on whom the dish gets this verdict.
pub fn Home.who(self, dish: DishId, verdict: Verdict) -> List<Size> {
  var found = List<Size>()
  for resident in 0..@residents.size {
    if @verdict(resident, dish) == verdict { found.push(resident) }
  }

  found
}

pub fn Home.count_suited(self, dish: DishId) -> Size {
  @verdicts[Int(dish)].count(verdict => verdict.is_option)
}

pub fn Home.dish_names(self, dishes: [DishId]) -> Text {
  dishes.map(dish => @dishes[dish].name).join(" · ")
}

pub fn Home.resident_names(self, residents: [Size]) -> Text {
  residents.map(resident => @residents[resident].name).join(", ")
}

// However far you follow a trail into an option, you find nothing that's avoided or unknown.
pub proof fn an_option_is_safe(home: Home, resident: Size, dish: DishId, trail: [Text]) {
  require resident < home.residents.size, Int(dish) < home.dishes.size
  require is_trail(home.linked, home.analyses[Int(dish)].sources, trail)
  claim if can_have(home, resident, dish) {
    food = trail[trail.size - 1]
    not home.residents[resident].avoids.has(food) and home.linked.is_known(food)
  }

  contents = home.analyses[Int(dish)].contents
  no_depth_hides_a_food(home.linked, home.analyses[Int(dish)].sources, contents, trail)
}
