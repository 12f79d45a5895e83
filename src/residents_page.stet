// Every resident over the whole cycle, with those who fare worst at the top.
import extra/term_ui as ui
import ./app { App }
import ./cycle
import ./details { Fact }
import ./home { Home }
import ./looks { count_cell, style_of }
import ./tally { Fallback, Tally }

const columns = [
  ui.TableColumn { title: "Resident", width: :at_most(28) },
  ui.TableColumn { title: "None", width: :fixed(5), align: :right },
  ui.TableColumn { title: "Same", width: :fixed(5), align: :right },
  ui.TableColumn { title: "One", width: :fixed(5), align: :right },
  ui.TableColumn { title: "Left with only" },
]

pub fn show(edit state: App) {
  tallies = tally.worst_first(state.current.plan)
  ui.panel("Sittings without a choice", padding: (1, 0), () => {
    state.row = ui.table_list("tallies", columns, tallies.size, state.row, (row, column) => {
      cell(state.current.plan.home.value, tallies[row], column)
    })
  })

  selected = tallies.get(state.row) else return
  show_details(state.current.plan.home.value, selected)
  if ui.is_pressed(:enter, help: "their next problem") {
    state.open_next_problem_of(selected.resident)
  }
}

fn cell(home: Home, counts: Tally, column: Size) {
  match column {
    0 => ui.label(home.residents[counts.resident].name)
    1 => count_cell(counts.no_option, :no_option)
    2 => count_cell(counts.repeat, :repeat)
    3 => count_cell(counts.one_option, :one_option)
    else => ui.label(
      counts.fallbacks.map(each => "{home.dishes[each.dish].name} ×{each.times}").join(", ")
    )
  }
}

fn show_details(home: Home, counts: Tally) {
  resident = home.residents[counts.resident]
  var facts: List<Fact> = [
    Fact { heading: "Texture", text: resident.texture.name },
    Fact { heading: "Avoids", text: resident.avoids.join(", ") },
    Fact { heading: "Dislikes", text: resident.dislikes.join(", ") },
    Fact { heading: "Likes", text: resident.likes.join(", ") },
  ]

  for fallback in counts.fallbacks {
    facts.push(Fact {
      heading: "Same again",
      text: repeats(home, fallback),
      style: style_of(:repeat),
    })
  }

  details.show(resident.name, :percent(40), facts)
}

fn repeats(home: Home, fallback: Fallback) -> Text {
  if fallback.repeats.is_empty() { return "" }
  "{home.dishes[fallback.dish].name}: {fallback.repeats.map(each => cycle.short_title(each)).join(", ")}"
}
