// What's printed, as plain text that's 80 columns wide, with a form feed between pages.
import printf
import unicode
import ./cycle { Meal, Sitting, Week, Weekday, days, meals_in_day, sitting_at, weeks }
import ./explain
import ./home { DishId, Home }
import ./kitchen { Question }
import ./labels { resident_names }
import ./looks { wrap }
import ./plan { Plan }
import ./texture { special_textures }

const page_width = 80
const day_width = 11
const meal_width = (page_width - day_width) / meals_in_day

pub type Paper = menus | kitchen

pub fn Paper.render(self, plan: Plan) -> Text {
  pages = match self {
    :menus => List.filled_by(weeks, week => week_page(plan, week + 1))
    :kitchen => {
      questions = kitchen.questions_on_menu(plan)
      List.filled_by(days, day => kitchen_page(plan, day * meals_in_day, questions))
    }
  }

  pages
    .map(lines => lines.map(line => "{printf.replace_control_chars(line.trim_end())}\n").join(""))
    .join("\x0c")
}

// Wraps the text to a width, with `first` before its first line and as many spaces before the rest.
fn hanging(first: Str, text: Str, width: Int) -> List<Text> {
  indent = unicode.display_width(first)
  var lines = wrap(text, width - indent)
  for at, edit line in lines {
    line.insert(0, if at == 0 { first } else { " ".repeat(indent) })
  }

  lines
}

// This one is for the wall, so it names no resident.
fn week_page(plan: Plan, week: Week) -> List<Text> {
  rule = "-".repeat(page_width)
  var lines: List<Text> = [
    "MENU FOR WEEK {week}",
    "",
    menu_line("", Meal.all.map(meal => Text(meal.title))),
  ]
  var has_unknown = false, has_marks = false
  for weekday in Weekday.all {
    offers = Meal.all.map(meal => copy plan.offer(sitting_at(week, weekday, meal)))
    has_unknown =
      has_unknown or offers.any(offer => offer.any(dish => not plan.home.is_known(dish)))
    has_marks =
      has_marks or offers.any(offer => offer.any(dish => not plan.home.textures(dish).is_empty()))
    cells = offers.map(offer => menu_cell(plan.home.value, offer))
    lines.push(rule)
    for row in 0..(cells.map(cell => cell.size).max() else panic("a day has meals")) {
      day = if row == 0 { weekday.title } else { "" }
      lines.push(menu_line(day, cells.map(cell => cell.get(row) else "")))
    }
  }

  lines.push(rule)
  if has_unknown { lines.push("* We don't know all that's in this dish.") }
  if has_marks {
    marks = special_textures.map(texture => "{texture.mark} = {texture.name}")
    lines.push("Can also be made: {marks.join(", ")}.")
  }

  lines
}

fn menu_cell(home: Home, offer: [DishId]) -> List<Text> {
  if offer.is_empty() { return ["(not planned)"] }
  offer.flat_map(dish => menu_entry(home, dish))
}

fn menu_entry(home: Home, dish: DishId) -> List<Text> {
  width = meal_width - 1
  var lines = hanging(if home.is_known(dish) { "- " } else { "* " }, home.dishes[dish].name, width)
  textures = home.textures(dish)
  if textures.is_empty() { return lines }

  // The marks stay together, so that none is overlooked on a line of its own.
  marks = "({textures.map(texture => texture.mark).join(" ")})"
  if edit lines.last() is some(line) and unicode.display_width("{line} {marks}") <= width {
    line.add(" {marks}")
  } else {
    lines.push("  {marks}")
  }

  lines
}

fn menu_line(day: Str, cells: [Text]) -> Text {
  unicode.pad_end(day, day_width)
    + cells.map(cell => unicode.pad_end("{cell} ", meal_width)).join("")
}

fn kitchen_page(plan: Plan, breakfast: Sitting, questions: [Question]) -> List<Text> {
  diners = plan.home.residents.size.with_noun("resident", "residents")
  day = "week {cycle.week_of(breakfast)}, {cycle.weekday_of(breakfast).title}"
  var lines: List<Text> = [
    "KITCHEN COUNTS for {day}: {diners}",
    "Make: a forecast. Least: those with no other option. Most: all whom it suits.",
  ]

  for sitting in breakfast..breakfast + meals_in_day {
    lines.append(kitchen_sitting(plan, sitting, questions))
  }

  lines
}

fn kitchen_sitting(plan: Plan, sitting: Sitting, questions: [Question]) -> List<Text> {
  home = plan.home.value
  offer = plan.offer(sitting)
  count = kitchen.count(home, offer)
  var lines: List<Text> = ["", cycle.meal_of(sitting).title.upper_ascii()]
  if not offer.is_empty() { lines.push(figures("Make", "Least", "Most")) }

  for slot, dish in offer {
    diners = count.diners[slot]
    stuck = diners.filter(resident => plan.options(resident, sitting) == :only(dish))
    numbers = figures("{diners.size}", "{stuck.size}", "{home.count_suited(dish)}")
    lines.append(hanging(numbers, home.dishes[dish].name, page_width))
    notes = dish_notes(home, dish, stuck)
      + dish_textures(home, dish, diners)
      + dish_sides(home, dish)
      + dish_checks(home, dish, questions)
    for (heading, text) in notes {
      if not text.is_empty() {
        lines.append(hanging("{figures("", "", "")}  {heading} ", text, page_width))
      }
    }
  }

  if not count.unserved.is_empty() {
    lines.append(
      hanging(
        "  NO OPTION for {count.unserved.size}: ",
        resident_names(home, count.unserved),
        page_width,
      )
    )
  }

  lines
}

fn figures(make: Str, least: Str, most: Str) -> Text {
  "{make.pad_start(6)}{least.pad_start(6)}{most.pad_start(6)}  "
}

fn dish_notes(home: Home, dish: DishId, stuck: [Size]) -> List<(Text, Text)> {
  [
    ("FOR NOBODY:", explain.what_is_unknown(home, dish) else ""),
    ("Keep for:", resident_names(home, stuck)),
    ("Never for:", resident_names(home, home.never_for(dish))),
  ]
}

fn dish_textures(home: Home, dish: DishId, diners: [Size]) -> List<(Text, Text)> {
  special_textures.filter_map(texture => {
    residents = kitchen.served_as(home, dish, texture)
    if residents.is_empty() { return none }
    portions = diners.count(resident => home.residents[resident].texture == texture)
    additions = home.analyses[Int(dish)].version(texture).added.sources
    var text = "{resident_names(home, residents)}: make {portions}"
    if not additions.is_empty() { text.add(", adding {additions.join(", ")}") }
    (Text("{texture.name.upper_ascii()} for"), text)
  })
}

fn dish_sides(home: Home, dish: DishId) -> List<(Text, Text)> {
  var lines = List<(Text, Text)>()
  for at, side in home.dishes[dish].sides {
    residents = kitchen.served_without(home, dish, at)
    if residents.is_empty() { continue }
    lines.push(("WITHOUT", "{side} for {resident_names(home, residents)}"))
  }

  lines
}

fn dish_checks(home: Home, dish: DishId, questions: [Question]) -> List<(Text, Text)> {
  questions.filter_map(question => {
    residents = kitchen.at_risk(home, dish, question)
    if residents.is_empty() { return none }
    asked: Text = match question {
      :lookalike(doubt) => "does \"{doubt.food}\" contain \"{doubt.avoided}\"?"
      :piece(food, _) => "is \"{food}\" avoided too?"
    }

    (Text("CHECK for"), "{resident_names(home, residents)}: {asked}")
  })
}
