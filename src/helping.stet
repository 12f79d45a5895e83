// A part of a dish that's served separately: one of its sides, or all the rest of it.
import ./pantry { Find, Pantry, are_foods_of, brings, finds_of, foods_of, is_closed }

// `sources` are those of the dish's that make up this part, and `contents` is all that they hold.
pub data Helping { sources: List<Text>, finds: List<Find>, contents: List<Text> }

pub fn Helping.has_any(self, foods: [Text]) -> Bool { foods.any(food => @contents.has(food)) }

// Where the search starts, for a dish that's called `name`. In the linked pantry that name holds
// the whole dish, sides and all, so here it stands only for the rest of its row as an ingredient.
spec fn is_start(pantry: Pantry, name: Text, sides: [Text], sources: [Text], find: Find) -> Bool {
  (find.is_named and find.food != name and sources.has(find.food))
    or (sources.has(name)
      and brings(pantry, Find { food: name, is_named: true }, find)
      and not (find.is_named and sides.has(find.food)))
}

// Nothing is missed, and nothing is made up.
pub spec fn is_helping(
  helping: Helping,
  pantry: Pantry,
  linked: Pantry,
  name: Text,
  sides: [Text],
) -> Bool {
  (every find: Find {
    not is_start(pantry, name, sides, helping.sources, find) or helping.finds.has(find)
  })
    and is_closed(linked, helping.finds)
    and (every at, find in helping.finds {
      is_start(pantry, name, sides, helping.sources, find)
        or any earlier in 0..at { brings(linked, helping.finds[earlier], find) }
    })
    and are_foods_of(helping.contents, helping.finds)
}

pub fn Helping.new(
  pantry: Pantry,
  linked: Pantry,
  name: Text,
  sides: [Text],
  take sources: List<Text>,
) -> Helping {
  claim result.sources == sources and is_helping(result, pantry, linked, name, sides)

  var starts = finds_of(sources.filter(food => food != name), is_named: true)
  if sources.has(name) {
    namesake = pantry.brought_by(Find { food: name, is_named: true })
    starts.append(namesake.filter(find => not (find.is_named and sides.has(find.food))))
  }

  finds = linked.search_from(starts)
  contents = foods_of(finds)
  Helping { sources, finds, contents }
}

pub proof fn each_source_is_found(
  helping: Helping,
  pantry: Pantry,
  linked: Pantry,
  name: Text,
  sides: [Text],
  food: Text,
) {
  require is_helping(helping, pantry, linked, name, sides), helping.sources.has(food), food != name
  claim helping.finds.has(Find { food, is_named: true })
}
