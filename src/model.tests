// Small random homes go from their sheets to the screen, and are compared with a plain model. The
// model shares no code with the program. Its dishes and ingredients often share a name, and some
// sound like another food.
import random
import system { FakeDisk, FakeLog }
import extra/term_ui as ui
import ./app { App }
import ./folder
import ./papers { Paper }
import ./sheets { Sheets }
import ./view

with Fs, Disk, FileInfo, FileControl = FakeDisk.new(), Log = FakeLog.new()

const foods: List<Text> = [
  "egg", "milk", "rice", "buttermilk", "sauce", "custard", "eggnog", "gravy",
]

const dish_names: List<Text> = ["custard", "eggnog", "gravy", "ricecake", "soup", "stew"]
const people: List<Text> = ["Ann", "Bob", "Cy"]
const days = ["Monday", "Tuesday", "Wednesday", "Thursday", "Friday", "Saturday", "Sunday"]
const meals = ["Breakfast", "Lunch", "Supper"]

const textures: List<Text> = ["soft", "minced", "pureed"]

data Person {
  likes: List<Text>,
  dislikes: List<Text>,
  avoids: List<Text>,
  // More that they avoid: plain ingredients that are in no dish, and have names such as "egg, stew,
  // fresh". These are the pieces before "fresh", which isn't listed.
  avoids_as_one: List<List<Text>> = [],
  // It's blank if it's regular.
  texture: Text = "",
}

fn as_one(pieces: [Text]) -> Text { "{pieces.join(", ")}, fresh" }

fn Person.may_avoid(self, food: Text) -> Bool {
  @avoids_as_one.any(pieces => pieces.has(food)) and not @avoids.has(food)
}

data Model {
  // A plain ingredient has an empty list, and an unknown one has no entry.
  ingredients: Map<Text, List<Text>> = Map(),
  kind_of: Map<Text, List<Text>> = Map(),
  dishes: Map<Text, List<Text>> = Map(),
  // By dish and texture. There's no entry if the dish isn't made that way.
  additions: Map<(Text, Text), List<Text>> = Map(),
  sides: Map<Text, List<Text>> = Map(),
  residents: List<Person> = [],
  menu: List<List<Text>> = [],
}

fn some_of(edit rng: random.Rng, names: [Text], one_in: Int) -> List<Text> {
  var picked = List<Text>()
  for name in names {
    if rng.below(one_in) == 0 { picked.push(name) }
  }

  picked
}

fn Model.new(seed: u64) -> Model {
  var rng = random.new(seed), model = Model {}
  for at, food in foods {
    if rng.below(12) > 0 { model.ingredients[food] = some_of(edit rng, foods[..at], 6) }
  }

  // A group may come before or after its members, so it may contain them, or they may contain it.
  // Some homes have no groups, and their sheet has two columns.
  if rng.below(4) > 0 {
    var order = copy foods
    rng.shuffle(edit order)
    for at, food in order { model.kind_of[food] = some_of(edit rng, order[..at], 7) }
  }

  for name in dish_names { model.dishes[name] = some_of(edit rng, foods, 5) }
  for _ in people {
    model.residents.push(Person {
      likes: some_of(edit rng, foods + dish_names, 4),
      dislikes: some_of(edit rng, foods + dish_names, 16),
      avoids: some_of(edit rng, foods + dish_names, 12),
    })
  }

  // On a sparse menu, a dish can be someone's only option without being a repeat.
  one_in = 1 + rng.below(12)
  for _ in 0..84 {
    model.menu.push(if rng.below(one_in) == 0 { some_of(edit rng, dish_names, 2) } else { [] })
  }

  // Some homes have no textures, and their sheets have no columns for them.
  if rng.below(3) > 0 { model.add_textures(edit rng) }
  if rng.below(3) > 0 { model.add_sides(edit rng) }
  for edit person in model.residents {
    for _ in 0..rng.below(3) {
      pieces = some_of(edit rng, foods + dish_names[3..], 6)
      if not pieces.is_empty() { person.avoids_as_one.push(pieces) }
    }
  }

  model
}

fn Model.add_textures(edit self, edit rng: random.Rng) {
  for dish in dish_names {
    for texture in textures {
      if rng.below(5) == 0 { continue }
      var added = some_of(edit rng, foods, 7) + some_of(edit rng, ["soup"], 20)
      rng.shuffle(edit added)
      @additions[(dish, texture)] = added
    }
  }

  for edit person in @residents { person.texture = textures.get(rng.below(4)) else "" }
}

fn Model.add_sides(edit self, edit rng: random.Rng) {
  for dish in dish_names {
    var sides = some_of(edit rng, foods[..5], 4) + some_of(edit rng, foods[5..], 10)
    rng.shuffle(edit sides)
    if @dishes[dish].all(food => sides.has(food)) { sides.clear() }
    for side in sides { @dishes[dish].push_unique(side) }
    @sides[dish] = sides
  }

  for edit person in @residents { person.dislikes.append(some_of(edit rng, foods[..5], 4)) }
}

fn Model.sides_of(self, dish: Text) -> List<Text> { @sides.get(dish) else [] }

fn Model.texture_cell(self, dish: Text, texture: Text) -> Text {
  added = @additions.get((dish, texture)) else return if texture == "soft" { "" } else { "No" }
  if added.is_empty() { "yes" } else { added.join("; ") }
}

fn Model.sheets(self) -> Sheets {
  var ingredients = "Ingredient,Contains{if @kind_of.is_empty() { "" } else { ",Kind of" }}\n"
  has_textures = not @additions.is_empty()
  var dishes = "Dish,Meals,Ingredients{if has_textures { ",Pureed,Minced,Soft" } else { "" }}"
  dishes.add(if @sides.is_empty() { "\n" } else { ",On the side\n" })
  for food in foods {
    cell: Text = match @ingredients.get(food) {
      none => ""
      some(parts) => if parts.is_empty() { "nothing else" } else { parts.join("; ") }
    }

    ingredients.add("{food.upper_ascii()},{cell}")
    if @kind_of.get(food) is some(groups) { ingredients.add(",{groups.join(";")}") }
    ingredients.add("\n")
  }

  for pieces in Set.of(@residents.flat_map(person => person.avoids_as_one)) {
    ingredients.add(
      "\"{as_one(pieces)}\",nothing else{if @kind_of.is_empty() { "" } else { "," }}\n"
    )
  }

  for name, parts in @dishes {
    dishes.add("{name},,\"{parts.join(", ")}\"")
    if has_textures {
      for texture in reverse textures { dishes.add(",{@texture_cell(name, texture)}") }
    }

    if @sides.get(name) is some(sides) { dishes.add(",{sides.join("; ")}") }
    dishes.add("\n")
  }

  var residents = "Resident,Avoids,Likes,Dislikes{if has_textures { ",Texture" } else { "" }}\n"
  var menu = "Week,Day,Meal,Dish\n"
  for at, person in @residents {
    avoids = person.avoids_as_one.map(pieces => as_one(pieces)) + person.avoids
    cells = ["\"{avoids.join(";")}\"", person.likes.join(";"), person.dislikes.join(";")]
    residents.add("{people[at]},{cells.join(",")}")
    residents.add(if has_textures { ",{person.texture}\n" } else { "\n" })
  }

  for at, offer in @menu {
    for dish in offer {
      menu.add("{at / 21 + 1},{days[at / 3 % 7]},{meals[at % 3]},{dish}\n")
    }
  }

  Sheets { ingredients, dishes, residents, menu }
}

// To name these foods is to name all of their members too.
fn Model.with_members(self, names: [Text]) -> List<Text> {
  var all = Set.of(names), size_before = 0
  while all.size > size_before {
    size_before = all.size
    for food, groups in @kind_of {
      if groups.any(group => all.has(group)) { all.add(food) }
    }
  }

  all.keys()
}

fn Model.inside(self, name: Text) -> Set<Text> { @opened(@with_members([name])) }

fn Model.opened(self, names: [Text]) -> Set<Text> {
  var inside = Set.of(names), size_before = 0
  while inside.size > size_before {
    size_before = inside.size
    for food in inside.keys() {
      if @kind_of.get(food) is some(groups) { inside.extend(groups) }
      if @ingredients.get(food) is some(parts) { inside.extend(@with_members(parts)) }
      if @dishes.get(food) is some(parts) {
        inside.extend(@with_members(parts.filter(part => part != food)))
      }
    }
  }

  inside
}

fn Model.can_be_made(self, dish: Text, texture: Text) -> Bool {
  if texture == "" { return true }
  added = @additions.get((dish, texture)) else return false
  added.all(addition => @inside(addition).all(food => @ingredients.has(food)))
}

// What one of a dish's ingredients puts on the plate. Its own name brings what the ingredients'
// sheet says of that, but not the sides over again.
fn Model.portion(self, dish: Text, food: Text) -> Set<Text> {
  if food != dish { return @inside(food) }
  members = foods.filter(member => @kind_of.get(member) is some(groups) and groups.has(dish))
  parts: List<Text> = @ingredients.get(dish) else []
  groups: List<Text> = @kind_of.get(dish) else []
  @opened(@with_members((parts + members).filter(part => not @sides_of(dish).has(part))) + groups)
}

fn Model.left_off(self, person: Person, dish: Text) -> List<Text> {
  added: List<Text> = @additions.get((dish, person.texture)) else []
  @sides_of(dish).filter(side => {
    not added.has(side) and @portion(dish, side).any(food => person.dislikes.has(food))
  })
}

// What's on this person's plate once their sides are left off.
fn Model.remains(self, person: Person, dish: Text) -> Set<Text> {
  left_off = @left_off(person, dish)
  var inside = Set<Text>()
  for food in @dishes[dish] + [dish] {
    if not left_off.has(food) { inside.add_all(@portion(dish, food)) }
  }

  @with_additions(inside, person, dish)
}

// All that's on this person's plate, if nothing is left off.
fn Model.plate(self, person: Person, dish: Text) -> Set<Text> {
  @with_additions(@inside(dish), person, dish)
}

fn Model.with_additions(self, take inside: Set<Text>, person: Person, dish: Text) -> Set<Text> {
  if @additions.get((dish, person.texture)) is some(added) {
    for addition in added { inside.add_all(@inside(addition)) }
  }

  inside
}

fn Model.is_barred(self, person: Person, dish: Text) -> Bool {
  inside = @plate(person, dish)
  not @can_be_made(dish, person.texture) or person.avoids.any(food => inside.has(food))
}

fn Model.can_have(self, person: Person, dish: Text) -> Bool {
  inside = @remains(person, dish)
  is_known = not @dishes[dish].is_empty()
    and @inside(dish).all(food => @ingredients.has(food) or not foods.has(food))
  is_disliked = person.dislikes.has(dish)
    or (not person.likes.has(dish) and person.dislikes.any(food => inside.has(food)))
  is_known and not is_disliked and not @is_barred(person, dish)
}

// The grid's word for how this person fares at each sitting.
fn Model.ratings(self, person: Person) -> List<Text> {
  allowed = dish_names.filter(dish => @can_have(person, dish))
  options = @menu.map(offer => offer.filter(dish => allowed.has(dish)))
  List.filled_by(84, at => {
    if options[at].size != 1 {
      return Text(if options[at].is_empty() { "none" } else { "ok" })
    }

    first = (at / 3 + 28 - 7) * 3
    fortnight = List.filled_by(15 * 3, later => (first + later) % 84)
    Text(if fortnight.count(other => options[other] == options[at]) > 1 { "same" } else { "one" })
  })
}

fn Model.all_ratings(self) -> List<List<Text>> { @residents.map(person => @ratings(person)) }

fn who(ratings: [List<Text>], sitting: Size, word: Str) -> List<Text> {
  var names = List<Text>()
  for at, name in people {
    if ratings[at][sitting] == word { names.push(name) }
  }

  names
}

fn badge(model: Model, ratings: [List<Text>], sitting: Size) -> Text {
  if model.menu[sitting].is_empty() { return "empty" }
  for word in ["none", "same", "one"] {
    count = who(ratings, sitting, word).size
    if count > 0 { return "{count} {word}" }
  }

  "ok"
}

// Starts the program on the model's sheets, at the first sitting that has a dish.
fn Model.open(self) -> App {
  @sheets().save()
  var state = App.new(folder.load("home"))
  state.cursor = @menu.find_where(offer => not offer.is_empty()) else 0
  state
}

// The lines of the screen, with no borders and with one space between words.
fn lines_of(edit state: App, columns: Int = 100) -> List<Text> {
  var session = ui.Session.new((columns, 40))
  screen = session
    .render((edit provider) => with ui.View = edit provider { view.show(edit state, "home") })
    .text()
  screen.lines().map(line => line.replace("│", " ").words().list().join(" "))
}

test "the grid, its summary and the residents' totals agree with a model" (seed: u64) {
  set_time_limit(120s)
  model = Model.new(seed)
  ratings = model.all_ratings()
  badges = List.filled_by(84, sitting => badge(model, ratings, sitting))

  var state = model.open()
  grid = lines_of(edit state)
  expect grid[0].ends_with(" {badges.count(each => each == "ok")} of 84 sittings ok")
  rows = grid.filter(line => not line.is_empty())[2..]
  for row in 0..12 {
    cells = List.filled_by(7, day => badges[row / 3 * 21 + day * 3 + row % 3])
    expect rows[row].ends_with("{meals[row % 3]} {cells.join(" ")}")
  }

  if not model.menu[state.cursor].is_empty() {
    for (word, heading) in [("none", "No option"), ("same", "Same again"), ("one", "One option")] {
      line = grid.first_where(each => each.starts_with(heading)) else ""
      expect people.filter(name => line.contains(name)) == who(ratings, state.cursor, word)
    }
  }

  state.turn_to(:residents)
  totals = lines_of(edit state)
  for at, name in people {
    counts = ["none", "same", "one"].map(word => "{ratings[at].count(each => each == word)}")
    expect totals.any(line => "{line} ".starts_with("{name} {counts.join(" ")} "))
  }
}

fn Model.as_served(self, person: Person, dish: Text) -> Text {
  left_off = @left_off(person, dish)
  if left_off.is_empty() { dish } else { "{dish} (without {left_off.join(", ")})" }
}

test "an open sitting gives each resident's options, as the model does" (seed: u64) {
  set_time_limit(120s)
  model = Model.new(seed)
  var state = model.open()
  state.open_sitting()
  lines = lines_of(edit state, columns: 400)  // So that nobody's options are wrapped.
  offer = model.menu[state.cursor]
  for at, person in model.residents {
    options = offer.filter(dish => model.can_have(person, dish))
    line = lines.first_where(each => each.starts_with(people[at])) else panic("no such resident")
    served = options.map(dish => model.as_served(person, dish))
    match served[..] {
      [] => expect line.starts_with("{people[at]} No option")
      [dish] => expect line.cut_text(", as at ").0.ends_with(" Only {dish}")
      else => expect line == "{people[at]} A choice {served.join(" · ")}"
    }

    for dish in offer {
      row = lines.first_where(each => each.starts_with("{dish} ")) else panic("no such dish")
      expect (row.contains(people[at]) or row.contains("Anyone")) == not options.has(dish)
    }
  }
}

const worst_to_best: List<Text> = ["none", "same", "one", "ok"]

fn moved_up(before: [List<Text>], after: [List<Text>], sitting: Size) -> List<Text> {
  var names = List<Text>()
  for at, name in people {
    from = worst_to_best.find(before[at][sitting]) else panic("no such rating")
    if worst_to_best[from + 1..].has(after[at][sitting]) { names.push(name) }
  }

  names
}

fn named_in(line: Str) -> List<Text> { people.filter(name => line.contains(name)) }

test "each replacement on the screen does what it would do to the model" (
  seed: u64,
  is_searched: Bool,
) {
  set_time_limit(120s)
  model = Model.new(seed)
  var state = model.open()
  sitting = state.cursor
  search = if is_searched { "s" } else { "" }
  state.open_picker(0)
  if edit state.picker is some(picker) { picker.search = search }
  lines = lines_of(edit state)

  before = model.all_ratings()
  now = worst_to_best.map(word => who(before, sitting, word).size)
  expect lines.any(
    line => line.starts_with("Now: {now[0]} none, {now[1]} same again, {now[2]} one ")
  )

  // In the panel below, a line that's wrapped may begin with a dish's name too.
  table_end = lines.find_where(line => line.starts_with("╰")) else panic("there's no panel")
  rows = lines[..table_end].filter(line => dish_names.has(line.cut(' ').0))
  expect rows.map(row => Text(row.cut(' ').0)).sorted()
    == dish_names
      .filter(dish => dish.contains(search) and not model.menu[sitting].has(dish))
      .sorted()

  var left_with_nothing = List<Size>()
  for place, row in rows {
    dish = row.cut(' ').0
    var changed = copy model
    if changed.menu[sitting].is_empty() {
      changed.menu[sitting].push(dish)
    } else {
      changed.menu[sitting][0] = dish
    }

    after = changed.all_ratings()
    counts = worst_to_best.map(word => who(after, sitting, word).size)
    hurt = moved_up(after, before, sitting)
    helped = moved_up(before, after, sitting)
    expect "{row} ".starts_with(
      "{dish} {counts[..3].map(count => "{count}").join(" ")} {hurt.size} {helped.size} "
    )
    expect named_in(row) == helped
    left_with_nothing.push(counts[0])

    if place > 0 { continue }
    for (heading, names) in [
      ("No option", who(after, sitting, "none")),
      ("Hurts", hurt),
      ("Helps", helped),
    ] {
      expect named_in(lines.first_where(line => line.starts_with(heading)) else "") == names
    }
  }

  expect left_with_nothing.is_sorted()
}

test "the wall menus have each dish under its own week, day and meal, with its marks" (seed: u64) {
  model = Model.new(seed)
  var printed = List.filled(84, List<Text>())
  for week, page in Paper.menus.render(model.open().current.plan).split('\x0c').list() {
    for day, block in page.split_text("-".repeat(80) + "\n").list()[1..8] {
      expect block.starts_with(days[day])
      for line in block.lines() {
        for meal in 0..3 {
          cell = line.pad_end(80)[11 + 23 * meal..34 + 23 * meal].trim()
          if cell.starts_with("- ") or cell.starts_with("* ") {
            printed[week * 21 + day * 3 + meal].push(cell[2..])
          }
        }
      }
    }
  }

  expect printed == model.menu.map(offer => offer.map(dish => model.marked(dish)))
}

fn Model.marked(self, dish: Text) -> Text {
  marks = textures
    .filter(texture => @can_be_made(dish, texture))
    .map(texture => texture[..1].upper_ascii())
  if marks.is_empty() { dish } else { "{dish} ({marks.join(" ")})" }
}

// Of the model's names, these are all that sound like another.
const alike: List<(Text, Text)> = [("buttermilk", "milk"), ("eggnog", "egg"), ("ricecake", "rice")]

fn Model.names_where(self, is_meant: fn(Person) -> Bool) -> Text {
  var names = List<Text>()
  for at, person in @residents {
    if is_meant(person) { names.push(people[at]) }
  }

  names.join(", ")
}

// What the kitchen is told under a dish about who mustn't have it, or perhaps mustn't, and whose
// has to be specially made or go without a side. The forecasts are left out.
fn Model.warnings(self, dish: Text) -> List<Text> {
  barred = @names_where(person => @is_barred(person, dish))
  var lines = List<Text>()
  if not barred.is_empty() { lines.push("Never for: {barred}") }
  for texture in textures {
    served = @names_where(person => person.texture == texture and not @is_barred(person, dish))
    if served.is_empty() { continue }
    added = @additions[(dish, texture)]
    adding: Text = if added.is_empty() { "" } else { ", adding {added.join(", ")}" }
    lines.push("{texture.upper_ascii()} for {served}{adding}")
  }

  for side in @sides_of(dish) {
    names = @names_where(person => @can_have(person, dish) and @left_off(person, dish).has(side))
    if not names.is_empty() { lines.push("WITHOUT {side} for {names}") }
  }

  // Sheets that answer a doubt bar the dish. So anyone who's still served is asked about, unless
  // the name is just a group's that mentions a member.
  for (food, avoided) in alike {
    at_risk = @names_where(person => {
      @plate(person, dish).has(food)
        and @with_members(person.avoids).has(avoided)
        and not @is_barred(person, dish)
    })

    if not @with_members([food]).has(avoided) and not at_risk.is_empty() {
      lines.push("CHECK for {at_risk}: does \"{food}\" contain \"{avoided}\"?")
    }
  }

  for piece in foods + dish_names[3..] {
    unsure = @names_where(person => {
      person.may_avoid(piece)
        and @is_barred(Person { ..person, avoids: [piece] }, dish)
        and not @is_barred(person, dish)
    })

    if not unsure.is_empty() {
      lines.push("CHECK for {unsure}: is \"{piece}\" avoided too?")
    }
  }

  lines.sorted()
}

fn expect_warnings(model: Model) {
  var printed = List<(Text, List<Text>)>()

  // Only a long list of additions is wrapped, and the rest of it is indented furthest.
  var sheet = Paper.kitchen.render(model.open().current.plan)
  for indent in [33, 31] { sheet = sheet.replace("\n{" ".repeat(indent)}", " ") }
  for line in sheet.lines() {
    note = line.trim()
    if line.size > 20 and dish_names.has(line[20..]) { printed.push((line[20..], [])) }
    if ["Never for", "WITHOUT", "CHECK"].any(heading => note.starts_with(heading)) {
      printed[printed.size - 1].1.push(note)
    }

    if note.cut_text(": make ") is (names, some(rest)) {
      printed[printed.size - 1].1.push("{names}{rest[1..]}")
    }
  }

  warnings = Map.of(dish_names, dish => (copy dish, model.warnings(dish)))
  expect printed.map(((dish, notes)) => (copy dish, notes.sorted()))
    == model.menu.flat_map(offer => offer.map(dish => (copy dish, copy warnings[dish])))
}

test "wherever a dish is served, the kitchen is told who is or may be at risk" (seed: u64) {
  set_time_limit(120s)
  var model = Model.new(seed), rng = random.new(seed)
  for edit person in model.residents {
    for food in some_of(edit rng, foods[..3], 3) { person.avoids.push_unique(food) }
  }

  expect_warnings(model)
}

type Link = unlinked | contains | is_kind_of | has_member

test "however a doubted group and its members are linked to milk, the kitchen is told" {
  var model = Model { menu: [["soup", "stew"]] }
  for food in foods { (model.ingredients[food], model.kind_of[food]) = ([], []) }
  for dish in dish_names { model.dishes[dish] = [] }
  model.dishes["soup"] = ["rice"]
  model.dishes["stew"] = ["buttermilk"]
  model.residents = [Person { likes: [], dislikes: [], avoids: ["milk"] }]
  for (member, group) in [("rice", "buttermilk"), ("sauce", "buttermilk"), ("egg", "sauce")] {
    model.kind_of[member].push(group)
  }

  linked = each("buttermilk", "rice", "sauce", "egg")
  match each(Link.all) {
    :unlinked => {}
    :contains => model.ingredients[linked].push("milk")
    :is_kind_of => model.kind_of[linked].push("milk")
    :has_member => model.kind_of["milk"].push(linked)
  }

  expect_warnings(model)
}

test "page 5 asks each resident once about each piece that they may have meant" (seed: u64) {
  model = Model.new(seed)
  var questions = List<Text>()
  for at, person in model.residents {
    for piece in (foods + dish_names[3..]).filter(food => person.may_avoid(food)) {
      name = as_one(person.avoids_as_one.filter(pieces => pieces.has(piece))[0])
      questions.push("Does {people[at]} avoid \"{piece}\" too? \"{name}\" was read as one name.")
    }
  }

  expect model.open().current.checks.filter(doubt => doubt.contains("too?")).sorted()
    == questions.sorted()
}
