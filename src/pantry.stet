// What each ingredient is made of, and everything that a list of ingredients holds once its sauces
// and groups are opened up. Ingredients are known by their keys.
import ./groups { Groups, is_kind_of }

pub type Makeup =
  | plain                 // It has nothing else in it, as a potato hasn't.
  | made_of(List<Text>)   // Its parts, as milk is of butter.
  | at_least(List<Text>)  // It has these in it, and nobody has said what else.
  | unknown

pub data Pantry { makeups: Map<Text, Makeup> = Map(), groups: Groups = Groups.new() }

// An ingredient that isn't listed could be a sauce, so it isn't taken to be plain.
pub fn Pantry.is_known(self, food: Str) -> Bool {
  claim result == (@makeups.get(food) is some(makeup) and makeup is :plain | :made_of(_))

  match @makeups.get(food) else return false {
    :plain | :made_of(_) => true
    :at_least(_) | :unknown => false
  }
}

pub spec fn parts(pantry: Pantry, whole: Text) -> [Text] {
  if pantry.makeups.get(whole) is some(:made_of(inner) | :at_least(inner)) { inner } else { [] }
}

// Adds to what's in a food. One that's unknown, or isn't listed, stays unknown.
pub fn Pantry.add_parts(edit self, whole: Text, more: [Text]) {
  claim identical(@groups, old @groups)
  claim every food: Text { @is_known(food) == (old self).is_known(food) }
  claim every food: Text {
    parts(self, food)
      == if food == whole { parts(old self, food) + more } else { parts(old self, food) }
  }

  edit makeup = @makeups.get_or_insert(whole, :unknown)
  makeup = match makeup {
    :plain => :made_of(copy more)
    :made_of(inner) => :made_of(inner + more)
    :at_least(inner) => :at_least(inner + more)
    :unknown => :at_least(copy more)
  }
}

// A food that's named stands for all of its members too. One that's only there as another's group
// doesn't, so almond isn't walnut.
pub data Find { food: Text, is_named: Bool }

// A dish that lists its own name, as "Nuts" may list nuts, says nothing new about that food.
pub spec fn brings(pantry: Pantry, find: Find, other: Find) -> Bool {
  if other.is_named {
    (other.food != find.food and parts(pantry, find.food).has(other.food))
      or (find.is_named and is_kind_of(pantry.groups, other.food, find.food))
  } else {
    is_kind_of(pantry.groups, find.food, other.food)
  }
}

pub fn Pantry.brought_by(self, find: Find) -> List<Find> {
  claim every other: Find { result.has(other) == brings(self, find, other) }

  var others = List<Find>()
  if @makeups.get(find.food) is some(:made_of(inner) | :at_least(inner)) {
    others.append(finds_of(inner.filter(part => part != find.food), is_named: true))
  }

  if find.is_named {
    others.append(finds_of(@groups.below(find.food), is_named: true))
  }

  others + finds_of(@groups.above(find.food), is_named: false)
}

pub fn finds_of(foods: [Text], is_named: Bool) -> List<Find> {
  claim every find: Find {
    result.has(find) == (find.is_named == is_named and foods.has(find.food))
  }

  foods.map(food => Find { food, is_named })
}

// Nothing is missed.
pub spec fn is_complete(pantry: Pantry, ingredients: [Text], found: [Find]) -> Bool {
  (every food in ingredients { found.has(Find { food, is_named: true }) })
    and is_closed(pantry, found)
}

pub spec fn is_closed(pantry: Pantry, found: [Find]) -> Bool {
  every find in found {
    every other: Find { not brings(pantry, find, other) or found.has(other) }
  }
}

// Nothing is made up.
pub spec fn is_grounded(pantry: Pantry, ingredients: [Text], found: [Find]) -> Bool {
  every at, find in found {
    (find.is_named and ingredients.has(find.food))
      or any earlier in 0..at { brings(pantry, found[earlier], find) }
  }
}

// Returns the ingredients, all that they bring, all that those bring and so on, each once.
pub fn Pantry.search(self, ingredients: [Text]) -> List<Find> {
  claim is_complete(self, ingredients, result) and is_grounded(self, ingredients, result)

  @search_from(finds_of(ingredients, is_named: true))
}

// This has a loop of its own, since with `graph.reachable` it can't be proved to miss nothing: that
// doesn't claim that each call of `brought_by` returned.
pub fn Pantry.search_from(self, starts: [Find]) -> List<Find> {
  claim (every find in starts { result.has(find) }) and is_closed(self, result)
  claim every at, find in result {
    starts.has(find) or any earlier in 0..at { brings(self, result[earlier], find) }
  }

  var found = List<Find>(), opened = 0
  add_new(edit found, starts)
  while opened < found.size {
    // All that the finds before `opened` bring has been added.
    invariant every find in found[..opened] {
      every other: Find { not brings(self, find, other) or found.has(other) }
    }

    add_new(edit found, @brought_by(found[opened]))
    opened += 1
  }

  found
}

fn add_new(edit found: List<Find>, finds: [Find]) {
  claim found.size >= (old found).size and found[..(old found).size] == old found
  claim every find in finds { found.has(find) }
  claim every at in (old found).size..found.size { finds.has(found[at]) }

  for find in finds { found.push_unique(find) }
}

pub spec fn are_foods_of(foods: [Text], found: [Find]) -> Bool {
  (every find in found { foods.has(find.food) }) and every food in foods {
    any find in found { find.food == food }
  }
}

// Each once, though a group may have been found both ways.
pub fn foods_of(found: [Find]) -> List<Text> {
  claim are_foods_of(result, found)

  Set.of(found.map(find => find.food)).into_list()
}

// All the foods that these ingredients hold or stand for.
pub fn Pantry.contents(self, ingredients: [Text]) -> List<Text> { foods_of(@search(ingredients)) }

// What's sure to be in a food. A group doesn't count as its members here, since a dish of ghee has
// "milk products" in it, but no butter.
pub fn Pantry.held_by(self, food: Text) -> List<Text> {
  foods_of(@search_from([Find { food, is_named: false }]))
}
