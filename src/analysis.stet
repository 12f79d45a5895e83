// All that's in a dish: in the whole of it, in each side, and in what's added for each texture.
import ./dish { Dish }
import ./helping { Helping, is_helping }
import ./names { key }
import ./pantry { Find, Pantry, are_foods_of, foods_of, is_complete, is_grounded, parts }
import ./texture { Texture }

// A row of either sheet, for an ingredient or for a dish, has `part` in `whole`.
pub spec fn is_listed_in(pantry: Pantry, dishes: [Dish], whole: Text, part: Text) -> Bool {
  parts(pantry, whole).has(part)
    or any dish in dishes { key(dish.name) == whole and dish.ingredients.has(part) }
}

// The groups are the same, the same foods are known, and every food has both sheets' parts.
pub spec fn is_linked(linked: Pantry, pantry: Pantry, dishes: [Dish]) -> Bool {
  identical(linked.groups, pantry.groups)
    and (every food: Text { linked.is_known(food) == pantry.is_known(food) })
    and every whole: Text {
      every part: Text {
        parts(linked, whole).has(part) == is_listed_in(pantry, dishes, whole, part)
      }
    }
}

// A name that's both a dish and an ingredient is one food, which holds all that either sheet says.
pub fn link(pantry: Pantry, dishes: [Dish]) -> Pantry {
  claim is_linked(result, pantry, dishes)

  var linked = copy pantry
  for dish in dishes { linked.add_parts(key(dish.name), dish.ingredients) }

  linked
}

// A dish as it's made in one texture. `contents` is all that its `additions` hold. They're never
// linked under the dish's name, so they don't reach another dish that has this one in it.
pub data Version {
  additions: List<Text>,
  finds: List<Find>,
  contents: List<Text>,
  can_be_made: Bool,
}

spec fn is_version(version: Version, pantry: Pantry, linked: Pantry, cell: List<Text>?) -> Bool {
  version.additions == (cell else [])
    and is_complete(linked, version.additions, version.finds)
    and is_grounded(linked, version.additions, version.finds)
    and are_foods_of(version.contents, version.finds)
    and version.can_be_made
      == (cell is not none and every food in version.contents { pantry.is_known(food) })
}

fn Version.new(pantry: Pantry, linked: Pantry, cell: List<Text>?) -> Version {
  claim is_version(result, pantry, linked, cell)

  additions = cell else []
  finds = linked.search(additions)
  contents = foods_of(finds)
  can_be_made = cell is not none and contents.all(food => pantry.is_known(food))
  Version { additions, finds, contents, can_be_made }
}

// All that's in a dish, which is worked out once for every resident. `sources` is where the search
// for `contents` starts: the dish's ingredients, and any ingredient that has the dish's name.
// `finds` is what it found, which says how each food got there.
pub data Analysis {
  key: Text,
  sources: List<Text>,
  finds: List<Find>,
  contents: List<Text>,
  is_known: Bool,
  // In the order of Texture.
  versions: [Version; 4],
  // One for each of the dish's sides, in their order.
  sides: List<Helping>,
  // What's left with every side off.
  rest: Helping,
}

pub fn Analysis.version(self, texture: Texture) -> read Version { @versions[Int(texture)] }

// Whether the food is in the dish, as it's served in this texture.
pub fn Analysis.holds(self, texture: Texture, food: Text) -> Bool {
  @contents.has(food) or @version(texture).contents.has(food)
}

pub spec fn describes(analysis: Analysis, pantry: Pantry, linked: Pantry, dish: Dish) -> Bool {
  analysis.sources
      == (if pantry.makeups.has(analysis.key) {
        dish.ingredients + [analysis.key]
      } else {
        dish.ingredients
      })
    and is_complete(linked, analysis.sources, analysis.finds)
    and is_grounded(linked, analysis.sources, analysis.finds)
    and are_foods_of(analysis.contents, analysis.finds)
    and analysis.is_known
      == (dish.ingredients.size > 0 and every food in analysis.contents { pantry.is_known(food) })
    and every texture: Texture {
      is_version(analysis.version(texture), pantry, linked, dish.additions(texture))
    }
}

pub spec fn is_divided(analysis: Analysis, pantry: Pantry, linked: Pantry, dish: Dish) -> Bool {
  analysis.sides.size == dish.sides.size
    and (every at, side in analysis.sides {
      side.sources == [dish.sides[at]]
        and is_helping(side, pantry, linked, analysis.key, dish.sides)
    })
    and analysis.rest.sources == analysis.sources.filter(food => not dish.sides.has(food))
    and if dish.sides.is_empty() {
      analysis.rest.finds == analysis.finds and analysis.rest.contents == analysis.contents
    } else {
      is_helping(analysis.rest, pantry, linked, analysis.key, dish.sides)
    }
}

pub fn analyze(pantry: Pantry, linked: Pantry, dish: Dish) -> Analysis {
  claim result.key == key(dish.name) and describes(result, pantry, linked, dish)
  claim is_divided(result, pantry, linked, dish)

  name = key(dish.name)
  var sources = copy dish.ingredients
  if pantry.makeups.has(name) { sources.push(name) }
  finds = linked.search(sources)
  contents = foods_of(finds)
  is_known = not dish.ingredients.is_empty() and contents.all(food => pantry.is_known(food))
  versions = [
    Version.new(pantry, linked, dish.additions(:regular)),
    Version.new(pantry, linked, dish.additions(:soft)),
    Version.new(pantry, linked, dish.additions(:minced)),
    Version.new(pantry, linked, dish.additions(:pureed)),
  ]

  sides = dish.sides.map(side => Helping.new(pantry, linked, name, dish.sides, [side]))
  kept = sources.filter(food => not dish.sides.has(food))
  rest = if dish.sides.is_empty() {
    Helping { sources: kept, finds, contents }
  } else {
    Helping.new(pantry, linked, name, dish.sides, kept)
  }

  Analysis { key: name, sources, finds, contents, is_known, versions, sides, rest }
}
