// The keys, and what the words on the grid mean.
import extra/term_ui as ui
import ./app { App }
import ./cycle { repeat_days }
import ./looks { fact, strong, style_of }

const keys = [
  ("arrows", "move around"),
  ("Enter", "open a sitting, or rank replacements for one of its dishes"),
  ("n", "go to the next sitting that leaves someone short"),
  ("a  x", "add a dish; remove one from an open sitting"),
  ("c  v", "copy a sitting; paste it over another"),
  ("f", "fill every empty sitting of this meal with these dishes"),
  ("u", "undo (every change is saved as it's made)"),
  ("r", "read the sheets again, after editing them"),
  ("p", "write the menus and kitchen counts, ready to print"),
  ("Tab", "read more of the lower panel, if it doesn't all fit"),
  ("1 to 5", "turn to another page"),
  ("Esc  q", "go back; quit"),
]

pub fn show(edit state: App) {
  ui.dialog("help", "Help", width: :fixed(76), () => {
    fact("2 none", "two residents can have nothing that's offered", style_of(:no_option))
    fact(
      "2 same",
      "two have one option, and it's their only one again within {repeat_days} days",
      style_of(:repeat),
    )
    fact("2 one", "two have just one option", style_of(:one_option))
    fact("ok", "everyone has a real choice", style_of(:choice))
    ui.text("Each sitting on the grid shows its worst case.")
    ui.text("An option is never avoided, disliked, unknown or in the wrong texture.")
    ui.separator()
    for (key, action) in keys { fact(key, action, strong) }

    is_closed = ui.is_pressed(:escape) or ui.is_pressed(:char('?')) or ui.is_pressed(:char('q'))
    if is_closed { state.is_help_open = false }
  })
}
