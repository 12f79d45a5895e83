// What each ingredient is made of, and everything that a list of ingredients holds once its sauces
// are opened up. Ingredients are known by their `key`.
import unicode
import ./groups { Groups }

// Names that differ only in case or spacing are the same name.
pub fn key(name: Str) -> Text { unicode.words(unicode.name_key(name)).join(" ") }

pub type Makeup =
  | plain                 // It has nothing else in it, as a potato hasn't.
  | made_of(List<Text>)   // Its parts, as milk is of butter.
  | at_least(List<Text>)  // It has these in it, and nobody has said what else.
  | unknown

pub data Pantry { makeups: Map<Text, Makeup> = Map(), groups: Groups = Groups.new() }

// An ingredient that isn't listed could be a sauce, so it isn't taken to be plain.
pub fn Pantry.is_known(self, food: Str) -> Bool {
  claim result == (@makeups.get(food) is some(makeup) and makeup is :plain | :made_of(_))

  match @makeups.get(food) else return false {
    :plain | :made_of(_) => true
    :at_least(_) | :unknown => false
  }
}

pub spec fn parts(pantry: Pantry, whole: Text) -> [Text] {
  if pantry.makeups.get(whole) is some(:made_of(inner) | :at_least(inner)) { inner } else { [] }
}

// Adds to what's in a food. One that's unknown, or isn't listed, stays unknown.
pub fn Pantry.add_parts(edit self, whole: Text, more: [Text]) {
  claim every food: Text { @is_known(food) == (old self).is_known(food) }
  claim every food: Text {
    parts(self, food)
      == if food == whole { parts(old self, food) + more } else { parts(old self, food) }
  }

  edit makeup = @makeups.get_or_insert(whole, :unknown)
  makeup = match makeup {
    :plain => :made_of(copy more)
    :made_of(inner) => :made_of(inner + more)
    :at_least(inner) => :at_least(inner + more)
    :unknown => :at_least(copy more)
  }
}

// Nothing is missed.
pub spec fn is_complete(pantry: Pantry, ingredients: [Text], found: [Text]) -> Bool {
  (every food in ingredients { found.has(food) }) and every whole in found {
    every part in parts(pantry, whole) { found.has(part) }
  }
}

// Nothing is made up.
pub spec fn is_grounded(pantry: Pantry, ingredients: [Text], found: [Text]) -> Bool {
  every at, food in found {
    ingredients.has(food) or any earlier in 0..at { parts(pantry, found[earlier]).has(food) }
  }
}

// Returns the ingredients, their parts, their groups, those of these and so on, each once.
pub fn Pantry.contents(self, ingredients: [Text]) -> List<Text> {
  claim is_complete(self, ingredients, result) and is_grounded(self, ingredients, result)

  var found = List<Text>(), opened = 0
  add_new(edit found, ingredients)
  while opened < found.size {
    // The foods before `opened` have had their parts added.
    invariant every whole in found[..opened] {
      every part in parts(self, whole) { found.has(part) }
    }

    if @makeups.get(found[opened]) is some(:made_of(inner) | :at_least(inner)) {
      add_new(edit found, inner)
    }

    add_new(edit found, @groups.above(found[opened]))
    opened += 1
  }

  found
}

fn add_new(edit found: List<Text>, foods: [Text]) {
  claim found.size >= (old found).size and found[..(old found).size] == old found
  claim every food in foods { found.has(food) }
  claim every at in (old found).size..found.size { foods.has(found[at]) }

  for food in foods { found.push_unique(food) }
}
