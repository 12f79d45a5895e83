// Finds what's doubtful in the sheets, for someone to look into.
import ./home { DishId, Home }
import ./names { key, pieces_of }
import ./texture { Texture, special_textures }
import ./words { sounds_like, stems_of, words_of }

pub type Doubt =
  | lookalike(Lookalike, residents: List<Size>)
  | piece(Piece)
  | namesake(DishId, disputed: List<Text>)
  | unknown_dish(DishId)
  | unlisted_dish(name: Text)
  | unknown_addition(DishId, Texture)
  | unlisted_taste(resident: Size, food: Text)

// `food` sounds like `avoided`, but the sheets don't say that it contains it.
pub data Lookalike { food: Text, avoided: Text }

// A resident avoids `whole`, and may have meant `food`, which stands between its commas.
pub data Piece { resident: Size, food: Text, whole: Text }

// The doubts that don't depend on the menu.
pub fn about_sheets(home: Home) -> List<Doubt> {
  about_names(home, home.food_names.list())
    + pieces(home).map(piece => Doubt.piece(piece))
    + namesakes(home)
    + unknowns(home)
    + unlisted_tastes(home)
}

// The doubts about these dishes, which are on the menu but have no row.
pub fn about_unlisted(home: Home, dishes: [Text]) -> List<Doubt> {
  about_names(home, dishes.map(name => key(name))) + dishes.map(name => Doubt.unlisted_dish(name))
}

fn about_names(home: Home, names: [Text]) -> List<Doubt> {
  lookalikes(home, names).filter_map(lookalike => {
    residents = concerned(home, lookalike)
    if residents.is_empty() { none } else { Doubt.lookalike(lookalike, residents) }
  })
}

// Only the sheets say what contains what. If they list "peanut oil" as plain, it isn't ruled out
// for someone who avoids "peanuts", but the names suggest that it should be. A group such as "peas
// and beans" may sound like its own member.
pub fn lookalikes(home: Home, names: [Text]) -> List<Lookalike> {
  foods = names.map(name => (name[..], words_of(name), home.linked.held_by(name)))
  var found = List<Lookalike>()
  avoids = home.residents.flat_map(resident => resident.avoids)
  for avoided in home.pantry.groups.with_members(avoids) {
    stems = stems_of(avoided)
    lineage = home.pantry.groups.lineage(avoided)
    for (food, words, held) in foods {
      if sounds_like(words, stems) and not held.has(avoided) and not lineage.has(food) {
        found.push(Lookalike { food, avoided })
      }
    }
  }

  found
}

// Someone who avoids just a group is left out if the doubted food is ruled out for them anyway. If
// that food is a group, one avoided member isn't enough, since the others can still be served.
fn concerned(home: Home, doubt: Lookalike) -> List<Size> {
  held = home.linked.held_by(doubt.food)
  home.who_avoids(doubt.avoided).filter(resident => {
    avoids = home.residents[resident].avoids
    avoids.has(doubt.avoided) or not avoids.any(food => held.has(food))
  })
}

// "milk, coconut" may be two foods, even if only milk is listed. Returns each listed piece that a
// resident's Avoids doesn't name, once for that resident, in the sheet's order.
pub fn pieces(home: Home) -> List<Piece> {
  var found = List<Piece>()
  for resident, person in home.residents {
    var named = Set.of(person.avoids)
    for whole in person.avoids.filter(name => name.has(',')) {
      for food in pieces_of(whole) {
        if home.food_names.has(food) and named.add(food) {
          found.push(Piece { resident, food, whole })
        }
      }
    }
  }

  found
}

// A dish and an ingredient with one name are taken to be one food. If their rows disagree, either
// one is wrong or they're two foods, and then people are kept from dishes that they could have.
fn namesakes(home: Home) -> List<Doubt> {
  var found = List<Doubt>()
  for at, dish in home.dishes {
    name = home.analyses[at].key
    if dish.ingredients.is_empty() or not home.pantry.is_known(name) { continue }

    // If it's a group, each member gains what the dish lists, even if that's another member.
    as_group = home.pantry.held_by(name)
    as_dish = home.pantry.contents(dish.ingredients)
    from_dish = home.pantry.contents(dish.ingredients.filter(food => food != name))
      .filter(food => not as_group.has(food))
    from_ingredient = home.pantry.contents([name]).filter(food => not as_dish.has(food))
    disputed = (from_dish + from_ingredient).filter(food => food != name)
    if not disputed.is_empty() { found.push(:namesake(DishId(at), disputed)) }
  }

  found
}

fn unknowns(home: Home) -> List<Doubt> {
  var found = List<Doubt>()
  for at, analysis in home.analyses {
    if not analysis.is_known { found.push(:unknown_dish(DishId(at))) }
    for texture in special_textures {
      if analysis.version(texture).added.contents.any(food => not home.pantry.is_known(food)) {
        found.push(:unknown_addition(DishId(at), texture))
      }
    }
  }

  found
}

fn unlisted_tastes(home: Home) -> List<Doubt> {
  var found = List<Doubt>()
  for resident, person in home.residents {
    for food in person.dislikes + person.likes {
      if not home.food_names.has(food) { found.push(:unlisted_taste(resident, food)) }
    }
  }

  found
}
