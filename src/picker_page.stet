// The dishes that could go into a sitting, the most helpful first.
import extra/term_ui as ui
import ./app { App, Picker }
import ./details { Fact }
import ./explain
import ./home { Home }
import ./labels { resident_names }
import ./looks { count_cell, muted, style_of }
import ./plan { Standing }
import ./ranking { Suggestion }
import ./cycle

const columns = [
  ui.TableColumn { title: "Dish", width: :at_most(28) },
  ui.TableColumn { title: "None", width: :fixed(4), align: :right },
  ui.TableColumn { title: "Same", width: :fixed(4), align: :right },
  ui.TableColumn { title: "One", width: :fixed(4), align: :right },
  ui.TableColumn { title: "Hurts", width: :fixed(5), align: :right },
  ui.TableColumn { title: "Helps", width: :fixed(5), align: :right },
  ui.TableColumn { title: "Who is helped" },
]

pub fn show(edit state: App, home_folder: Path) {
  current = copy state.current
  plan = current.plan
  edit picker = state.picker else return
  action: Text = if picker.replaces is some(dish) {
    "Replace {plan.home.dishes[dish].name}"
  } else {
    "Add a dish"
  }

  var is_entered = false, chosen: Size? = none
  ui.panel("{cycle.title(state.cursor)}: {action}", padding: (1, 0), () => {
    is_entered = ui.text_input("search", edit picker.search, placeholder: "Type to find a dish")
    if ui.has_changed("search", picker.search) { picker.selected = 0 }
    ui.label(tally(picker.standings_now), style: muted)

    matches = picker.matches(plan)
    picker.selected = ui.table_list(
      "ranked",
      columns,
      matches.size,
      picker.selected,
      takes_focus: false,
      (row, column) => {
        cell(plan.home.value, picker, picker.ranked.value[matches[row]], column)
      },
    )
    chosen = matches.get(picker.selected)
  })

  if chosen is some(at) {
    suggestion = copy picker.ranked.value[at]
    show_details(plan.home.value, picker, suggestion)
    if is_entered { state.accept(home_folder, suggestion) }
  } else {
    ui.label("No dish for {cycle.meal_of(state.cursor).name} is left to choose by that name.")
  }

  if ui.is_pressed(:escape, help: "cancel  ↑↓ choose  enter put it in") { state.picker = none }
}

fn tally(standings: [Standing]) -> Text {
  none_count = standings.count(each => each is :no_option)
  same = standings.count(each => each is :repeat)
  one = standings.count(each => each is :one_option)
  "Now: {none_count} none, {same} same again, {one} one option. Each dish would leave:"
}

fn cell(home: Home, picker: Picker, suggestion: Suggestion, column: Size) {
  match column {
    0 => ui.label(home.dishes[suggestion.dish].name)
    1 => count_cell(suggestion.count(:no_option), :no_option)
    2 => count_cell(suggestion.count(:repeat), :repeat)
    3 => count_cell(suggestion.count(:one_option), :one_option)
    4 => count_cell(picker.hurt_by(suggestion).size, :no_option)
    5 => count_cell(picker.helped_by(suggestion).size, :choice)
    _ if not home.is_known(suggestion.dish) => ui.label("(unknown ingredients)", style: muted)
    else => ui.label(resident_names(home, picker.helped_by(suggestion)))
  }
}

fn show_details(home: Home, picker: Picker, suggestion: Suggestion) {
  title = "{home.dishes[suggestion.dish].name}, now served {suggestion.times_served.with_noun("time", "times")} in the cycle"
  hurt = picker.hurt_by(suggestion)
  helped = picker.helped_by(suggestion)
  left_out = resident_names(home, suggestion.who(:no_option))
  details.show(title, :percent(30), [
    Fact { heading: "No option", text: left_out, style: style_of(:no_option) },
    Fact { heading: "Hurts", text: outcomes(home, hurt, suggestion), style: style_of(:no_option) },
    Fact { heading: "Helps", text: outcomes(home, helped, suggestion), style: style_of(:choice) },
    Fact { heading: "Liked by", text: resident_names(home, home.who(suggestion.dish, :liked)) },
    Fact { heading: "Not for", text: explain.not_for(home, suggestion.dish) },
  ])
}

// Groups the residents by how they would stand, as in "Ann, Bob (a choice)".
fn outcomes(home: Home, residents: [Size], suggestion: Suggestion) -> Text {
  Standing.all
    .filter_map(standing => {
      group = residents.filter(resident => suggestion.standings[resident] == standing)
      if group.is_empty() { return none }
      "{resident_names(home, group)} ({looks.heading_of(standing).lower_ascii()})"
    })
    .join(", ")
}
