// The panel under a table, about its selected row. What doesn't fit goes on further pages.
import bytes { encode_to, try_decode }
import extra/term_ui as ui
import extra/tui { Style }
import ./looks { heading_width, muted, strong, wrap }

// One with no text is left out.
pub data Fact { heading: Text, text: Text, style: Style = muted }

type Line { fact: Size, text: Text }

// Tab turns the page and leaves the focus alone, so the table's keys go on working. A panel with
// another title starts at its first page.
pub fn show(title: Str, height: ui.Length, facts: [Fact]) {
  ui.with_state("details", title, 0, try_decode<Int>, encode_to<Int>, (edit turned) => {
    ui.panel(title, height: height, padding: (1, 0), () => {
      ui.with_size((columns, rows) => show_page(facts, edit turned, columns, rows))
    })
  })
}

// `turned` may be past the last page, if the screen has grown.
fn show_page(facts: [Fact], edit turned: Int, columns: Size, rows: Size) {
  lines = lines_of(facts, max(columns - heading_width, 1))
  if lines.size <= rows { return draw(facts, lines) }

  // The last row says how to turn the page.
  per_page = max(rows - 1, 1)
  last = (lines.size - 1) / per_page
  page = min(turned, last)
  draw(facts, lines[page * per_page..].first_items(per_page))
  ui.spacer()
  ui.label(footer(page, last), style: strong, align: :right)
  if ui.is_pressed(:tab) { turned = min(page + 1, last) }
  if ui.is_pressed(:tab, mods: :shift) { turned = max(page - 1, 0) }
}

fn footer(page: Size, last: Size) -> Text {
  var parts: List<Text> = ["Page {page + 1} of {last + 1}"]
  if page > 0 { parts.push("Shift-Tab to go back") }
  if page < last { parts.push("Tab for more") }
  parts.join(" · ")
}

// A list that runs on to another page has its heading there too.
fn draw(facts: [Fact], lines: [Line]) {
  for at, line in lines {
    fact = facts[line.fact]
    heading = if at > 0 and lines[at - 1].fact == line.fact { "" } else { fact.heading[..] }
    ui.row(() => {
      ui.label(heading, style: fact.style, width: :fixed(heading_width))
      ui.label(line.text, width: :fill)
    })
  }
}

// Breaks after commas, so that a name is split only if it's too long for a line.
fn lines_of(facts: [Fact], width: Size) -> List<Line> {
  var lines = List<Line>()
  for at, fact in facts {
    for item in fact.text.replace(", ", ",\n").lines() {
      if edit lines.last() is some(line)
          and line.fact == at
          and wrap("{line.text} {item}", width).size == 1 {
        line.text.add(" {item}")
      } else {
        for text in wrap(item, width) { lines.push(Line { fact: at, text }) }
      }
    }
  }

  lines
}
