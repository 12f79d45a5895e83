// Small random homes go from their sheets to the screen, and are compared with a plain model. The
// model shares no code with the program. Its dishes and ingredients often share a name.
import random
import system { FakeDisk, FakeLog }
import extra/term_ui as ui
import ./app { App }
import ./folder
import ./view

with Fs, Disk, FileInfo, FileControl = FakeDisk.new(), Log = FakeLog.new()

const foods: List<Text> = ["egg", "milk", "rice", "leek", "sauce", "custard", "mash", "gravy"]
const dish_names: List<Text> = ["custard", "mash", "gravy", "pie", "soup", "stew"]
const people: List<Text> = ["Ann", "Bob", "Cy"]
const days = ["Monday", "Tuesday", "Wednesday", "Thursday", "Friday", "Saturday", "Sunday"]
const meals = ["Breakfast", "Lunch", "Supper"]

data Person { likes: List<Text>, dislikes: List<Text>, avoids: List<Text> }

data Model {
  // A plain ingredient has an empty list, and an unknown one has no entry.
  ingredients: Map<Text, List<Text>> = Map(),
  dishes: Map<Text, List<Text>> = Map(),
  residents: List<Person> = [],
  menu: List<List<Text>> = [],
}

fn some_of(edit rng: random.Rng, names: [Text], one_in: Int) -> List<Text> {
  var picked = List<Text>()
  for name in names {
    if rng.below(one_in) == 0 { picked.push(name) }
  }

  picked
}

fn Model.new(seed: u64) -> Model {
  var rng = random.new(seed), model = Model {}
  for at, food in foods {
    if rng.below(12) > 0 { model.ingredients[food] = some_of(edit rng, foods[..at], 6) }
  }

  for name in dish_names { model.dishes[name] = some_of(edit rng, foods, 5) }
  for _ in people {
    model.residents.push(Person {
      likes: some_of(edit rng, foods + dish_names, 4),
      dislikes: some_of(edit rng, foods + dish_names, 16),
      avoids: some_of(edit rng, foods + dish_names, 12),
    })
  }

  // On a sparse menu, a dish can be someone's only option without being a repeat.
  one_in = 1 + rng.below(12)
  for _ in 0..84 {
    model.menu.push(if rng.below(one_in) == 0 { some_of(edit rng, dish_names, 2) } else { [] })
  }

  model
}

fn Model.write_sheets(self) {
  var ingredients = "Ingredient,Contains\n", dishes = "Dish,Meals,Ingredients\n"
  for food in foods {
    cell: Text = match @ingredients.get(food) {
      none => ""
      some(parts) => if parts.is_empty() { "nothing else" } else { parts.join("; ") }
    }

    ingredients.add("{food.upper_ascii()},{cell}\n")
  }

  for name, parts in @dishes { dishes.add("{name},,\"{parts.join(", ")}\"\n") }

  var residents = "Resident,Avoids,Likes,Dislikes\n", menu = "Week,Day,Meal,Dish\n"
  for at, person in @residents {
    cells = [person.avoids.join(";"), person.likes.join(";"), person.dislikes.join(";")]
    residents.add("{people[at]},{cells.join(",")}\n")
  }

  for at, offer in @menu {
    for dish in offer {
      menu.add("{at / 21 + 1},{days[at / 3 % 7]},{meals[at % 3]},{dish}\n")
    }
  }

  Fs.files["home/ingredients.csv"] = ingredients.into_bytes()
  Fs.files["home/dishes.csv"] = dishes.into_bytes()
  Fs.files["home/residents.csv"] = residents.into_bytes()
  Fs.files["home/menu.csv"] = menu.into_bytes()
}

fn Model.can_have(self, person: Person, dish: Text) -> Bool {
  var inside = Set.of([dish])
  for _ in foods {
    for food in inside.keys() {
      if @ingredients.get(food) is some(parts) { inside.extend(parts) }
      if @dishes.get(food) is some(parts) { inside.extend(parts) }
    }
  }

  is_known = not @dishes[dish].is_empty()
    and inside.all(food => @ingredients.has(food) or not foods.has(food))
  is_disliked = person.dislikes.has(dish)
    or (not person.likes.has(dish) and person.dislikes.any(food => inside.has(food)))
  is_known and not is_disliked and not person.avoids.any(food => inside.has(food))
}

// The grid's word for how this person fares at each sitting.
fn Model.ratings(self, person: Person) -> List<Text> {
  allowed = dish_names.filter(dish => @can_have(person, dish))
  options = @menu.map(offer => offer.filter(dish => allowed.has(dish)))
  List.filled_by(84, at => {
    if options[at].size != 1 {
      return Text(if options[at].is_empty() { "none" } else { "ok" })
    }

    first = (at / 3 + 28 - 7) * 3
    fortnight = List.filled_by(15 * 3, later => (first + later) % 84)
    Text(if fortnight.count(other => options[other] == options[at]) > 1 { "same" } else { "one" })
  })
}

fn who(ratings: [List<Text>], sitting: Size, word: Str) -> List<Text> {
  var names = List<Text>()
  for at, name in people {
    if ratings[at][sitting] == word { names.push(name) }
  }

  names
}

fn badge(model: Model, ratings: [List<Text>], sitting: Size) -> Text {
  if model.menu[sitting].is_empty() { return "empty" }
  for word in ["none", "same", "one"] {
    count = who(ratings, sitting, word).size
    if count > 0 { return "{count} {word}" }
  }

  "ok"
}

// The lines of the screen, with no borders and with one space between words.
fn lines_of(edit state: App) -> List<Text> {
  var session = ui.Session.new((80, 24))
  screen = session
    .render((edit provider) => with ui.View = edit provider { view.show(edit state, "home") })
    .text()
  screen.lines().map(line => line.replace("│", " ").words().list().join(" "))
}

test "the grid, its summary and the residents' totals agree with a model" (seed: u64) {
  set_time_limit(120s)
  model = Model.new(seed)
  model.write_sheets()
  ratings = model.residents.map(person => model.ratings(person))
  badges = List.filled_by(84, sitting => badge(model, ratings, sitting))

  var state = App.new(folder.load("home"))
  state.cursor = model.menu.find_where(offer => not offer.is_empty()) else 0
  grid = lines_of(edit state)
  expect grid[0].ends_with(" {badges.count(each => each == "ok")} of 84 sittings ok")
  for row in 0..12 {
    cells = List.filled_by(7, day => badges[row / 3 * 21 + day * 3 + row % 3])
    expect grid[2 + row].ends_with("{meals[row % 3]} {cells.join(" ")}")
  }

  if not model.menu[state.cursor].is_empty() {
    for (word, heading) in [("none", "No option"), ("same", "Same again"), ("one", "One option")] {
      line = grid.first_where(each => each.starts_with(heading)) else ""
      expect people.filter(name => line.contains(name)) == who(ratings, state.cursor, word)
    }
  }

  state.turn_to(:residents)
  totals = lines_of(edit state)
  for at, name in people {
    counts = ["none", "same", "one"].map(word => "{ratings[at].count(each => each == word)}")
    expect totals.any(line => "{line} ".starts_with("{name} {counts.join(" ")} "))
  }
}
