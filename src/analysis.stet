// All that's in a dish: in the whole of it, in each side, and in what's added for each texture.
import ./dish { Dish }
import ./helping { Helping, is_helping, is_part_of_dish }
import ./names { key }
import ./pantry { Pantry, parts }
import ./texture { Texture }

// A row of either sheet, for an ingredient or for a dish, has `part` in `whole`.
pub spec fn is_listed_in(pantry: Pantry, dishes: [Dish], whole: Text, part: Text) -> Bool {
  parts(pantry, whole).has(part)
    or any dish in dishes { key(dish.name) == whole and dish.ingredients.has(part) }
}

// The groups are the same, the same foods are known, and every food has both sheets' parts.
pub spec fn is_linked(linked: Pantry, pantry: Pantry, dishes: [Dish]) -> Bool {
  identical(linked.groups, pantry.groups)
    and (every food: Text { linked.is_known(food) == pantry.is_known(food) })
    and every whole: Text {
      every part: Text {
        parts(linked, whole).has(part) == is_listed_in(pantry, dishes, whole, part)
      }
    }
}

// A name that's both a dish and an ingredient is one food, which holds all that either sheet says.
pub fn link(pantry: Pantry, dishes: [Dish]) -> Pantry {
  claim is_linked(result, pantry, dishes)

  var linked = copy pantry
  for dish in dishes { linked.add_parts(key(dish.name), dish.ingredients) }

  linked
}

// A dish as it's made in one texture. What's `added` is never linked under the dish's name, so it
// doesn't reach another dish that has this one in it.
pub data Version { added: Helping, can_be_made: Bool }

spec fn is_version(version: Version, pantry: Pantry, linked: Pantry, cell: List<Text>?) -> Bool {
  version.added.sources == (cell else [])
    and is_helping(version.added, linked)
    and version.can_be_made
      == (cell is not none and every food in version.added.contents { pantry.is_known(food) })
}

fn Version.new(pantry: Pantry, linked: Pantry, cell: List<Text>?) -> Version {
  claim is_version(result, pantry, linked, cell)

  added = Helping.new(linked, cell else [])
  can_be_made = cell is not none and added.contents.all(food => pantry.is_known(food))
  Version { added, can_be_made }
}

// This is worked out once, and used for every resident.
pub data Analysis {
  key: Text,
  // Its sources are the dish's ingredients, and any ingredient that has the dish's name.
  whole: Helping,
  is_known: Bool,
  // In the order of Texture.
  versions: [Version; 4],
  // One for each of the dish's sides, in their order.
  sides: List<Helping>,
  // What's left with every side off.
  rest: Helping,
}

pub fn Analysis.version(self, texture: Texture) -> read Version { @versions[Int(texture)] }

// Whether the food is in the dish, as it's served in this texture.
pub fn Analysis.holds(self, texture: Texture, food: Text) -> Bool {
  @whole.contents.has(food) or @version(texture).added.contents.has(food)
}

pub spec fn describes(analysis: Analysis, pantry: Pantry, linked: Pantry, dish: Dish) -> Bool {
  analysis.whole.sources
      == (if pantry.makeups.has(analysis.key) {
        dish.ingredients + [analysis.key]
      } else {
        dish.ingredients
      })
    and is_helping(analysis.whole, linked)
    and analysis.is_known
      == (dish.ingredients.size > 0
        and every food in analysis.whole.contents { pantry.is_known(food) })
    and every texture: Texture {
      is_version(analysis.version(texture), pantry, linked, dish.additions(texture))
    }
}

pub spec fn is_divided(analysis: Analysis, pantry: Pantry, linked: Pantry, dish: Dish) -> Bool {
  analysis.sides.size == dish.sides.size
    and (every at, side in analysis.sides {
      side.sources == [dish.sides[at]]
        and is_part_of_dish(side, pantry, linked, analysis.key, dish.sides)
    })
    and analysis.rest.sources == analysis.whole.sources.filter(food => not dish.sides.has(food))
    and if dish.sides.is_empty() {
      analysis.rest == analysis.whole
    } else {
      is_part_of_dish(analysis.rest, pantry, linked, analysis.key, dish.sides)
    }
}

pub fn analyze(pantry: Pantry, linked: Pantry, dish: Dish) -> Analysis {
  claim result.key == key(dish.name) and describes(result, pantry, linked, dish)
  claim is_divided(result, pantry, linked, dish)

  name = key(dish.name)
  var sources = copy dish.ingredients
  if pantry.makeups.has(name) { sources.push(name) }
  whole = Helping.new(linked, sources)
  is_known = not dish.ingredients.is_empty() and whole.contents.all(food => pantry.is_known(food))
  versions = [
    Version.new(pantry, linked, dish.additions(:regular)),
    Version.new(pantry, linked, dish.additions(:soft)),
    Version.new(pantry, linked, dish.additions(:minced)),
    Version.new(pantry, linked, dish.additions(:pureed)),
  ]

  sides = dish.sides.map(side => Helping.part_of_dish(pantry, linked, name, dish.sides, [side]))
  rest = if dish.sides.is_empty() {
    // Nothing can be left off most dishes, so this saves searching them a second time.
    whole
  } else {
    kept = whole.sources.filter(food => not dish.sides.has(food))
    Helping.part_of_dish(pantry, linked, name, dish.sides, kept)
  }

  Analysis { key: name, whole, is_known, versions, sides, rest }
}
