// The doubts about the sheets, for someone to look into.
import extra/term_ui as ui

pub fn show(checks: [Text]) {
  ui.panel("To check in the sheets (press r once they're mended)", padding: (1, 0), () => {
    if checks.is_empty() { ui.label("Nothing.") }
    ui.scroll_list("checks", checks.size, at => ui.row(gap: 1, () => {
      ui.label("•")
      ui.text(checks[at], width: :fill)
    }))
  })
}
