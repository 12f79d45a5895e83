// The frame around the pages, and the keys that work on all of them.
import extra/term_ui as ui
import extra/tui { Style }
import ./app { App, Page }
import ./checks_page
import ./cycle { sittings }
import ./cycle_page
import ./dishes_page
import ./help
import ./menus_page
import ./picker_page
import ./residents_page
import ./sitting_page

// This runs several times for each key, so the state may change only inside a handler.
pub fn show(edit state: App, home_folder: Path) {
  ui.intercept_keys(_ => {
    state.notice.clear()
    false
  })

  title_bar(state)
  if state.picker is none {
    page(edit state, home_folder)
  } else {
    picker_page.show(edit state, home_folder)
  }

  if not state.notice.is_empty() {
    ui.text(state.notice, style: Style { color: :cyan, bold: true })
  }

  ui.key_help()
  if state.is_help_open { help.show(edit state) }
}

fn page(edit state: App, home_folder: Path) {
  match state.page {
    _ if state.is_sitting_open => sitting_page.show(edit state, home_folder)
    :cycle => cycle_page.show(edit state)
    :menus => menus_page.show(edit state)
    :residents => residents_page.show(edit state)
    :dishes => dishes_page.show(edit state)
    :checks => checks_page.show(state.current.checks)
  }

  // These act on the sitting at the cursor, so they work only where that can be seen.
  if state.is_sitting_open or state.page is :cycle | :menus { menu_keys(edit state, home_folder) }

  for other in Page.all {
    if ui.is_pressed(:char(other.key)) { state.turn_to(other) }
  }

  if ui.is_pressed(:char('u')) { state.undo(home_folder) }
  if ui.is_pressed(:char('r')) { state.reload(home_folder) }
  if ui.is_pressed(:char('p'), help: "print") { state.print(home_folder) }
  if ui.is_pressed(:char('?'), help: "help") { state.is_help_open = true }
  if ui.is_pressed(:char('q'), help: "quit") { ui.quit() }
}

fn menu_keys(edit state: App, home_folder: Path) {
  if ui.is_pressed(:char('a'), help: "add") { state.open_picker_to_add() }
  if ui.is_pressed(:char('n'), help: "next") { state.move_to_next_problem() }
  if ui.is_pressed(:char('c')) { state.copy_sitting() }
  if ui.is_pressed(:char('v')) { state.paste_sitting(home_folder) }
  if ui.is_pressed(:char('f')) { state.fill_empty_sittings(home_folder) }
}

fn title_bar(state: App) {
  ui.row(() => {
    for tab in Page.all {
      ui.label(" {tab.key} {tab.title} ", style: Style { reverse: tab == state.page })
    }

    ui.spacer()
    ui.label("{state.current.plan.count_settled()} of {sittings} sittings ok")
  })
}
