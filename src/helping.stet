// Some foods, with all that they hold: a whole dish, a part of one, or what's added to one.
import ./pantry {
  Find, Pantry, are_foods_of, brings, finds_of, foods_of, is_closed, is_complete, is_grounded,
}

// `sources` is where the search starts, and `contents` is all that they hold. `finds` says how each
// food got there.
pub data Helping { sources: List<Text>, finds: List<Find>, contents: List<Text> }

pub fn Helping.has_any(self, foods: [Text]) -> Bool { foods.any(food => @contents.has(food)) }

pub spec fn is_helping(helping: Helping, linked: Pantry) -> Bool {
  is_complete(linked, helping.sources, helping.finds)
    and is_grounded(linked, helping.sources, helping.finds)
    and are_foods_of(helping.contents, helping.finds)
}

pub fn Helping.new(linked: Pantry, take sources: List<Text>) -> Helping {
  claim result.sources == sources and is_helping(result, linked)

  finds = linked.search(sources)
  contents = foods_of(finds)
  Helping { sources, finds, contents }
}

// Where the search starts, for a part of the dish that's called `name`. In the linked pantry that
// name holds the whole dish, sides and all, so here it stands only for the rest of its row as an
// ingredient.
spec fn is_start(pantry: Pantry, name: Text, sides: [Text], sources: [Text], find: Find) -> Bool {
  (find.is_named and find.food != name and sources.has(find.food))
    or (sources.has(name)
      and brings(pantry, Find { food: name, is_named: true }, find)
      and not (find.is_named and sides.has(find.food)))
}

// Nothing is missed, and nothing is made up.
pub spec fn is_part_of_dish(
  helping: Helping,
  pantry: Pantry,
  linked: Pantry,
  name: Text,
  sides: [Text],
) -> Bool {
  (every find: Find {
    not is_start(pantry, name, sides, helping.sources, find) or helping.finds.has(find)
  })
    and is_closed(linked, helping.finds)
    and (every at, find in helping.finds {
      is_start(pantry, name, sides, helping.sources, find)
        or any earlier in 0..at { brings(linked, helping.finds[earlier], find) }
    })
    and are_foods_of(helping.contents, helping.finds)
}

// A part that's served separately: one of the dish's sides, or all the rest of it.
pub fn Helping.part_of_dish(
  pantry: Pantry,
  linked: Pantry,
  name: Text,
  sides: [Text],
  take sources: List<Text>,
) -> Helping {
  claim result.sources == sources and is_part_of_dish(result, pantry, linked, name, sides)

  var starts = finds_of(sources.filter(food => food != name), is_named: true)
  if sources.has(name) {
    namesake = pantry.brought_by(Find { food: name, is_named: true })
    starts.append(namesake.filter(find => not (find.is_named and sides.has(find.food))))
  }

  finds = linked.search_from(starts)
  contents = foods_of(finds)
  Helping { sources, finds, contents }
}

pub proof fn each_source_is_found(
  helping: Helping,
  pantry: Pantry,
  linked: Pantry,
  name: Text,
  sides: [Text],
  food: Text,
) {
  require is_part_of_dish(helping, pantry, linked, name, sides),
    helping.sources.has(food),
    food != name
  claim helping.finds.has(Find { food, is_named: true })
}
