// The words and colors that every page shares. A color never says anything that the words don't.
import extra/term_ui as ui
import extra/tui { Run, Style }
import ./cycle { Sitting }
import ./plan { Plan, Standing, is_settled }

pub const strong = Style { bold: true }
pub const muted = Style { dim: true }

pub table style_of(standing: Standing) -> Style {
  :no_option  => Style { color: :red, bold: true }
  :repeat     => Style { color: :magenta, bold: true }
  :one_option => Style { color: :yellow }
  :choice     => Style { color: :green }
}

pub table heading_of(standing: Standing) -> Str {
  :no_option  => "No option"
  :repeat     => "Same again"
  :one_option => "One option"
  :choice     => "A choice"
}

// A sitting at a glance, as in "2 none".
pub fn badge(plan: Plan, sitting: Sitting) -> Run {
  claim (result.text == "ok") == is_settled(plan, sitting)

  if plan.offer(sitting).is_empty() { return Run { text: "empty", style: muted } }

  (worst, count) = plan.worst(sitting)
  text: Text = match worst {
    :no_option => "{count} none"
    :repeat => "{count} same"
    :one_option => "{count} one"
    :choice => "ok"
  }

  Run { text, style: style_of(worst) }
}

pub fn wrap(text: Str, width: Size) -> List<Text> {
  tui.wrap([Run { text }], width).map(row => Text(row.map(run => run.text).join("").trim_end()))
}

pub const heading_width = 12

// A heading with its text beside it, or nothing if there's no text.
pub fn fact(heading: Str, text: Str, style: Style = muted) {
  if text.is_empty() { return }
  ui.row(() => {
    ui.label(heading, style: style, width: :fixed(heading_width))
    ui.text(text, width: :fill)
  })
}

pub fn count_cell(count: Size, colored_as: Standing) {
  ui.label("{count}", style: if count == 0 { muted } else { style_of(colored_as) }, align: :right)
}
