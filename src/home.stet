// The home's dishes and residents, and whether each dish is an option for each resident.
import ./cycle { Meal }
import ./helping { Helping, is_helping }
import ./names { Names, key }
import ./pantry { Find, Pantry, are_foods_of, foods_of, is_complete, is_grounded, parts }
import ./texture { Texture, special_textures }

// `ingredients` holds keys. If it's empty, nobody has said what's in the dish.
pub data Dish {
  name: Text,
  meals: List<Meal> = [],
  ingredients: List<Text> = [],
  // Those of the ingredients that are served separately.
  sides: List<Text> = [],
  // The keys of what's added to make it so, or none if it isn't made that way.
  soft: List<Text>? = none,
  minced: List<Text>? = none,
  pureed: List<Text>? = none,
}

// A dish that's on the menu but has no row in the dishes' sheet isn't for any meal.
pub fn Dish.is_listed(self) -> Bool { not @meals.is_empty() }

// Returns none if the dish's row doesn't offer that texture.
pub fn Dish.additions(self, texture: Texture) -> List<Text>? {
  match texture {
    :regular => List<Text>()
    :soft => @soft
    :minced => @minced
    :pureed => @pureed
  }
}

// Each list holds the keys of ingredients and of whole dishes.
pub data Resident {
  name: Text,
  likes: List<Text> = [],
  dislikes: List<Text> = [],
  avoids: List<Text> = [],
  texture: Texture = :regular,
}

// A dish that's barred is one that the kitchen is told never to give them.
pub table Verdict | is_option: Bool | is_barred: Bool {
  avoided         | false           | true
  wrong_texture   | false           | true
  unknown         | false           | false
  disliked        | false           | false
  fine            | true            | false
  liked           | true            | false
}

// A row of either sheet, for an ingredient or for a dish, has `part` in `whole`.
pub spec fn is_listed_in(pantry: Pantry, dishes: [Dish], whole: Text, part: Text) -> Bool {
  parts(pantry, whole).has(part)
    or any dish in dishes { key(dish.name) == whole and dish.ingredients.has(part) }
}

// The groups are the same, the same foods are known, and every food has both sheets' parts.
spec fn is_linked(linked: Pantry, pantry: Pantry, dishes: [Dish]) -> Bool {
  identical(linked.groups, pantry.groups)
    and (every food: Text { linked.is_known(food) == pantry.is_known(food) })
    and every whole: Text {
      every part: Text {
        parts(linked, whole).has(part) == is_listed_in(pantry, dishes, whole, part)
      }
    }
}

// A name that's both a dish and an ingredient is one food, which holds all that either sheet says.
fn link(pantry: Pantry, dishes: [Dish]) -> Pantry {
  claim is_linked(result, pantry, dishes)

  var linked = copy pantry
  for dish in dishes { linked.add_parts(key(dish.name), dish.ingredients) }

  linked
}

// A dish as it's made in one texture. `contents` is all that its `additions` hold. They're never
// linked under the dish's name, so they don't reach another dish that has this one in it.
pub data Version {
  additions: List<Text>,
  finds: List<Find>,
  contents: List<Text>,
  can_be_made: Bool,
}

spec fn is_version(version: Version, pantry: Pantry, linked: Pantry, cell: List<Text>?) -> Bool {
  version.additions == (cell else [])
    and is_complete(linked, version.additions, version.finds)
    and is_grounded(linked, version.additions, version.finds)
    and are_foods_of(version.contents, version.finds)
    and version.can_be_made
      == (cell is not none and every food in version.contents { pantry.is_known(food) })
}

fn Version.new(pantry: Pantry, linked: Pantry, cell: List<Text>?) -> Version {
  claim is_version(result, pantry, linked, cell)

  additions = cell else []
  finds = linked.search(additions)
  contents = foods_of(finds)
  can_be_made = cell is not none and contents.all(food => pantry.is_known(food))
  Version { additions, finds, contents, can_be_made }
}

// All that's in a dish, which is worked out once for every resident. `sources` is where the search
// for `contents` starts: the dish's ingredients, and any ingredient that has the dish's name.
// `finds` is what it found, which says how each food got there.
pub data Analysis {
  key: Text,
  sources: List<Text>,
  finds: List<Find>,
  contents: List<Text>,
  is_known: Bool,
  // In the order of Texture.
  versions: [Version; 4],
  // One for each of the dish's sides, in their order.
  sides: List<Helping>,
  // What's left with every side off.
  rest: Helping,
}

pub fn Analysis.version(self, texture: Texture) -> read Version { @versions[Int(texture)] }

// Whether the food is in the dish, as it's served in this texture.
pub fn Analysis.holds(self, texture: Texture, food: Text) -> Bool {
  @contents.has(food) or @version(texture).contents.has(food)
}

// Whether the food is in what this resident would be given, once any sides are left off.
fn Analysis.serves(self, resident: Resident, food: Text) -> Bool {
  @rest.contents.has(food)
    or @version(resident.texture).contents.has(food)
    or @sides.any(side => side.contents.has(food) and not side.has_any(resident.dislikes))
}

pub spec fn describes(analysis: Analysis, pantry: Pantry, linked: Pantry, dish: Dish) -> Bool {
  analysis.sources
      == (if pantry.makeups.has(analysis.key) {
        dish.ingredients + [analysis.key]
      } else {
        dish.ingredients
      })
    and is_complete(linked, analysis.sources, analysis.finds)
    and is_grounded(linked, analysis.sources, analysis.finds)
    and are_foods_of(analysis.contents, analysis.finds)
    and analysis.is_known
      == (dish.ingredients.size > 0 and every food in analysis.contents { pantry.is_known(food) })
    and every texture: Texture {
      is_version(analysis.version(texture), pantry, linked, dish.additions(texture))
    }
}

spec fn is_divided(analysis: Analysis, pantry: Pantry, linked: Pantry, dish: Dish) -> Bool {
  analysis.sides.size == dish.sides.size
    and (every at, side in analysis.sides {
      side.sources == [dish.sides[at]]
        and is_helping(side, pantry, linked, analysis.key, dish.sides)
    })
    and analysis.rest.sources == analysis.sources.filter(food => not dish.sides.has(food))
    and if dish.sides.is_empty() {
      analysis.rest.finds == analysis.finds and analysis.rest.contents == analysis.contents
    } else {
      is_helping(analysis.rest, pantry, linked, analysis.key, dish.sides)
    }
}

fn analyze(pantry: Pantry, linked: Pantry, dish: Dish) -> Analysis {
  claim result.key == key(dish.name) and describes(result, pantry, linked, dish)
  claim is_divided(result, pantry, linked, dish)

  name = key(dish.name)
  var sources = copy dish.ingredients
  if pantry.makeups.has(name) { sources.push(name) }
  finds = linked.search(sources)
  contents = foods_of(finds)
  is_known = not dish.ingredients.is_empty() and contents.all(food => pantry.is_known(food))
  versions = [
    Version.new(pantry, linked, dish.additions(:regular)),
    Version.new(pantry, linked, dish.additions(:soft)),
    Version.new(pantry, linked, dish.additions(:minced)),
    Version.new(pantry, linked, dish.additions(:pureed)),
  ]

  sides = dish.sides.map(side => Helping.new(pantry, linked, name, dish.sides, [side]))
  kept = sources.filter(food => not dish.sides.has(food))
  rest = if dish.sides.is_empty() {
    Helping { sources: kept, finds, contents }
  } else {
    Helping.new(pantry, linked, name, dish.sides, kept)
  }

  Analysis { key: name, sources, finds, contents, is_known, versions, sides, rest }
}

// What's said of a dish by name comes before what's said of its ingredients, so someone who
// dislikes onion can still like cottage pie. No liking comes before safety, and safety is judged
// on the whole dish, even a side that would be left off.
fn judge(resident: Resident, dish: Analysis) -> Verdict {
  claim is_fair(result, resident, dish)

  texture = resident.texture
  if resident.avoids.any(food => food == dish.key or dish.holds(texture, food)) { return :avoided }
  if not dish.version(texture).can_be_made { return :wrong_texture }
  if not dish.is_known { return :unknown }
  if resident.dislikes.has(dish.key) { return :disliked }
  if resident.likes.has(dish.key) { return :liked }
  if resident.dislikes.any(food => dish.serves(resident, food)) { return :disliked }
  if resident.likes.any(food => dish.serves(resident, food)) { :liked } else { :fine }
}

pub spec fn is_wanted_and_safe(resident: Resident, dish: Analysis) -> Bool {
  dish.is_known
    and not is_never_for(resident, dish)
    and not resident.dislikes.has(dish.key)
    and (resident.likes.has(dish.key) or not is_on_plate(resident.dislikes, dish, resident))
}

pub spec fn is_never_for(resident: Resident, dish: Analysis) -> Bool {
  is_among(resident.avoids, dish, resident.texture)
    or not dish.versions[Int(resident.texture)].can_be_made
}

// The dish is on this list of foods, or something in it is, or in what's added for this texture.
spec fn is_among(foods: [Text], dish: Analysis, texture: Texture) -> Bool {
  foods.has(dish.key)
    or (any food in dish.contents { foods.has(food) })
    or any food in dish.versions[Int(texture)].contents { foods.has(food) }
}

spec fn is_unwanted(side: Helping, resident: Resident) -> Bool {
  any food in side.contents { resident.dislikes.has(food) }
}

pub spec fn is_left_off(side: Helping, dish: Analysis, resident: Resident) -> Bool {
  is_unwanted(side, resident)
    and not any food in side.sources { dish.versions[Int(resident.texture)].additions.has(food) }
}

// The same as is_among, but for just what remains once this resident's sides are left off. An
// unwanted side that stays on is there as an addition.
spec fn is_on_plate(foods: [Text], dish: Analysis, resident: Resident) -> Bool {
  foods.has(dish.key)
    or (any food in dish.rest.contents { foods.has(food) })
    or (any food in dish.versions[Int(resident.texture)].contents { foods.has(food) })
    or any side in dish.sides {
      not is_unwanted(side, resident) and any food in side.contents { foods.has(food) }
    }
}

// Exactly one verdict is fair. Someone who must avoid a dish is said to, even if it's also unknown
// or can't be made in their texture.
spec fn is_fair(verdict: Verdict, resident: Resident, dish: Analysis) -> Bool {
  verdict.is_option == is_wanted_and_safe(resident, dish)
    and verdict.is_barred == is_never_for(resident, dish)
    and (verdict is :avoided) == is_among(resident.avoids, dish, resident.texture)
    and (verdict is :unknown) == (not dish.is_known and not is_never_for(resident, dish))
    and (verdict is :liked) == (verdict.is_option and is_on_plate(resident.likes, dish, resident))
}

// `names` has the key of every ingredient, and then of every dish.
pub data Foods { pantry: Pantry, dishes: List<Dish>, names: Names }

pub type DishId = index of Home.dishes

// A resident is known by their position in `residents`.
pub type Home {
  pub readonly pantry: Pantry,
  // The pantry, with what each dish lists added under its name.
  pub readonly linked: Pantry,
  pub readonly dishes: List<Dish>,
  pub readonly food_names: Names,
  pub readonly residents: List<Resident>,
  pub readonly analyses: List<Analysis>,
  // A row for each dish, with a verdict for each resident.
  verdicts: List<List<Verdict>>,
}
  claim @analyses.size == @dishes.size and @verdicts.size == @dishes.size
  claim is_linked(@linked, @pantry, @dishes)
  claim every at, analysis in @analyses { analysis.key == key(@dishes[at].name) }
  claim every at, analysis in @analyses { describes(analysis, @pantry, @linked, @dishes[at]) }
  claim every at, analysis in @analyses { is_divided(analysis, @pantry, @linked, @dishes[at]) }
  claim every at, row in @verdicts { is_judged(row, @residents, @analyses[at]) }

spec fn is_judged(row: [Verdict], residents: [Resident], dish: Analysis) -> Bool {
  row.size == residents.size and every at, verdict in row { is_fair(verdict, residents[at], dish) }
}

pub fn Home.new(take foods: Foods, take residents: List<Resident>) -> Home {
  claim identical(result.pantry, foods.pantry) and result.dishes == foods.dishes
  claim result.residents == residents

  Foods { pantry, dishes, names } = take foods
  linked = link(pantry, dishes)
  analyses = dishes.map(dish => analyze(pantry, linked, dish))
  verdicts = analyses.map(dish => residents.map(resident => judge(resident, dish)))
  Home { pantry, linked, dishes, food_names: names, residents, analyses, verdicts }
}

pub spec fn can_have(home: Home, resident: Int, dish: DishId) -> Bool {
  home.residents.get(resident) is some(person)
    and home.analyses.get(Int(dish)) is some(analysis)
    and is_wanted_and_safe(person, analysis)
}

pub fn Home.verdict(self, resident: Size, dish: DishId) -> Verdict {
  require resident < @residents.size, Int(dish) < @dishes.size
  claim result.is_option == can_have(self, resident, dish)
  claim is_fair(result, @residents[resident], @analyses[Int(dish)])

  @verdicts[Int(dish)][resident]
}

// Whether the dish is an option for the resident with this side left off. `side` is a position in
// the dish's sides. One that's also added for their texture stays, since they may need it to
// swallow.
pub fn Home.goes_without(self, resident: Size, dish: DishId, side: Size) -> Bool {
  require resident < @residents.size, Int(dish) < @dishes.size, side < @dishes[dish].sides.size
  claim result
    == (can_have(self, resident, dish)
      and is_left_off(@analyses[Int(dish)].sides[side], @analyses[Int(dish)], @residents[resident]))

  person = @residents[resident]
  analysis = @analyses[Int(dish)]
  @verdict(resident, dish).is_option
    and analysis.sides[side].has_any(person.dislikes)
    and not analysis.version(person.texture).additions.has(@dishes[dish].sides[side])
}

pub fn Home.is_known(self, dish: DishId) -> Bool { @analyses[Int(dish)].is_known }

// The textures that the dish can be made in, besides regular.
pub fn Home.textures(self, dish: DishId) -> List<Texture> {
  require Int(dish) < @dishes.size
  claim every texture: Texture {
    result.has(texture)
      == (texture is not :regular and @analyses[Int(dish)].versions[Int(texture)].can_be_made)
  }

  special_textures.filter(texture => @analyses[Int(dish)].version(texture).can_be_made)
}

// The residents on whom the dish gets this verdict.
pub fn Home.who(self, dish: DishId, verdict: Verdict) -> List<Size> {
  require Int(dish) < @dishes.size
  claim result == range_list(0, @residents.size)
    .filter(resident => is_fair(verdict, @residents[resident], @analyses[Int(dish)]))
  claim every resident, person in @residents {
    result.has(resident) == is_fair(verdict, person, @analyses[Int(dish)])
  }

  var found = List<Size>()
  for resident in 0..@residents.size {
    if @verdict(resident, dish) == verdict { found.push(resident) }
  }

  found
}

pub fn Home.never_for(self, dish: DishId) -> List<Size> {
  require Int(dish) < @dishes.size
  claim every resident, person in @residents {
    result.has(resident) == is_never_for(person, @analyses[Int(dish)])
  }

  var found = List<Size>()
  for resident in 0..@residents.size {
    if @verdict(resident, dish).is_barred { found.push(resident) }
  }

  found
}

// The residents who have this food under Avoids, or a group that it belongs to at any depth.
pub fn Home.who_avoids(self, food: Text) -> List<Size> {
  claim every resident, person in @residents {
    result.has(resident) == any name in @pantry.groups.lineage(food) { person.avoids.has(name) }
  }

  names = @pantry.groups.lineage(food)
  var found = List<Size>()
  for resident, person in @residents {
    if names.any(name => person.avoids.has(name)) { found.push(resident) }
  }

  found
}

pub fn Home.count_suited(self, dish: DishId) -> Size {
  require Int(dish) < @dishes.size
  claim result == range_list(0, @residents.size).count(resident => can_have(self, resident, dish))

  @verdicts[Int(dish)].count(verdict => verdict.is_option)
}

pub fn Home.listed_dishes(self) -> List<Dish> { @dishes.filter(dish => dish.is_listed()) }
