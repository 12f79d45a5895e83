// Finds what's doubtful in the sheets, for someone to look into.
import ./explain
import ./home { DishId, Home }
import ./labels { resident_names }
import ./names { key, pieces_of }
import ./plan { Plan }
import ./records { dishes_file }
import ./texture { special_textures }
import ./words { sounds_like, stems_of, words_of }

pub fn doubts(plan: Plan) -> List<Text> { SheetDoubts.new(plan.home.value).with_menu(plan) }

// The doubts that don't depend on the menu, which in a large home are too slow to find at every
// change. They ignore unlisted dishes, since a home keeps those after they've left the menu.
pub type SheetDoubts { unlinked: List<Text>, serious: List<Text>, lesser: List<Text> }

pub fn SheetDoubts.new(home: Home) -> SheetDoubts {
  SheetDoubts {
    unlinked: unlinked_names(home, home.food_names.list()),
    serious: one_name_or_two(home) + namesakes(home) + unknown_dishes(home),
    lesser: unknown_versions(home) + unlisted_tastes(home),
  }
}

// Adds those about the dishes that are only on the menu. The most serious come first.
pub fn SheetDoubts.with_menu(self, plan: Plan) -> List<Text> {
  unlisted = unlisted_dishes(plan)
  @unlinked
    + unlinked_names(plan.home.value, unlisted.map(name => key(name)))
    + @serious
    + unlisted.map(name => "{name} suits nobody: it's on the menu, but not in {dishes_file}.")
    + @lesser
}

// Returns their names in the menu's order, since their ids depend on how menu.csv was first read.
fn unlisted_dishes(plan: Plan) -> List<Text> {
  var names = Set<Text>()
  for offer in plan.menu.offers {
    for dish in offer {
      if not plan.home.dishes[dish].is_listed() { names.add(plan.home.dishes[dish].name) }
    }
  }

  names.into_list()
}

fn unlinked_names(home: Home, names: [Text]) -> List<Text> {
  lookalikes(home, names).filter_map(doubt => {
    residents = concerned(home, doubt)
    if residents.is_empty() { return none }
    question =
      "Does \"{doubt.food}\" contain \"{doubt.avoided}\"? The sheets don't say that it does"
    "{question}, and it's avoided by {resident_names(home, residents)}."
  })
}

// Someone who avoids just a group is left out if the doubted food is ruled out for them anyway. If
// that food is a group, one avoided member isn't enough, since the others can still be served.
fn concerned(home: Home, doubt: Lookalike) -> List<Size> {
  held = home.linked.held_by(doubt.food)
  home.who_avoids(doubt.avoided).filter(resident => {
    avoids = home.residents[resident].avoids
    avoids.has(doubt.avoided) or not avoids.any(food => held.has(food))
  })
}

pub data Lookalike { food: Text, avoided: Text }

// Only the sheets say what contains what. If they list "peanut oil" as plain, it isn't ruled out
// for someone who avoids "peanuts", but the names suggest that it should be. A group such as "peas
// and beans" may sound like its own member.
pub fn lookalikes(home: Home, names: [Text]) -> List<Lookalike> {
  foods = names.map(name => (name[..], words_of(name), home.linked.held_by(name)))
  var found = List<Lookalike>()
  avoids = home.residents.flat_map(resident => resident.avoids)
  for avoided in home.pantry.groups.with_members(avoids) {
    stems = stems_of(avoided)
    lineage = home.pantry.groups.lineage(avoided)
    for (food, words, held) in foods {
      if sounds_like(words, stems) and not held.has(avoided) and not lineage.has(food) {
        found.push(Lookalike { food, avoided })
      }
    }
  }

  found
}

fn one_name_or_two(home: Home) -> List<Text> {
  unnamed_pieces(home).map(piece => {
    question = "Does {home.residents[piece.resident].name} avoid \"{piece.food}\" too?"
    "{question} \"{piece.whole}\" was read as one name."
  })
}

// A resident avoids `whole`, and may have meant `food`, which stands between its commas.
pub data Piece { resident: Size, food: Text, whole: Text }

// "milk, coconut" may be two foods, even if only milk is listed. Returns each listed piece that a
// resident's Avoids doesn't name, once for that resident, in the sheet's order.
pub fn unnamed_pieces(home: Home) -> List<Piece> {
  var found = List<Piece>()
  for resident, person in home.residents {
    var named = Set.of(person.avoids)
    for whole in person.avoids.filter(name => name.has(',')) {
      for food in pieces_of(whole) {
        if home.food_names.has(food) and named.add(food) {
          found.push(Piece { resident, food, whole })
        }
      }
    }
  }

  found
}

// A dish and an ingredient with one name are taken to be one food. If their rows disagree, either
// one is wrong or they're two foods, and then people are kept from dishes that they could have.
fn namesakes(home: Home) -> List<Text> {
  var found = List<Text>()
  for at, dish in home.dishes {
    name = home.analyses[at].key
    if dish.ingredients.is_empty() or not home.pantry.is_known(name) { continue }

    // If it's a group, each member gains what the dish lists, even if that's another member.
    as_group = home.pantry.held_by(name)
    as_dish = home.pantry.contents(dish.ingredients)
    from_dish = home.pantry.contents(dish.ingredients.filter(food => food != name))
      .filter(food => not as_group.has(food))
    from_ingredient = home.pantry.contents([name]).filter(food => not as_dish.has(food))
    disputed = (from_dish + from_ingredient).filter(food => food != name)
    if disputed.is_empty() { continue }
    doubt = "{dish.name} is both a dish and an ingredient, but only one has {disputed.join(", ")}"
    found.push("{doubt}. Both are taken to, until they agree or one is renamed.")
  }

  found
}

fn unknown_dishes(home: Home) -> List<Text> {
  var found = List<Text>()
  for at, dish in home.dishes {
    if not dish.is_listed() { continue }
    doubt = explain.what_is_unknown(home, DishId(at)) else continue
    found.push("{dish.name} suits nobody: {doubt}.")
  }

  found
}

fn unknown_versions(home: Home) -> List<Text> {
  var found = List<Text>()
  for at, dish in home.dishes {
    for texture in special_textures {
      doubt = explain.unknown_additions(home, DishId(at), texture) else continue
      found.push("{dish.name} can't be made {texture.name}: {doubt}.")
    }
  }

  found
}

fn unlisted_tastes(home: Home) -> List<Text> {
  home.residents.flat_map(resident => {
    (resident.dislikes + resident.likes).filter(food => not home.food_names.has(food)).map(food => {
      "{resident.name} likes or dislikes \"{food}\", but no ingredient or dish has that name."
    })
  })
}
