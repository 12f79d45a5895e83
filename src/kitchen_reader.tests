// Reads the kitchen's printed sheet back, for a test.
import ./papers { Paper }
import ./plan { Plan }
import ./sheets { Sheets }

// The kitchen's lines for the first day's dishes, without their indents.
pub fn monday(plan: Plan) -> List<Text> {
  page = Paper.kitchen.render(plan).cut('\x0c').0
  page.lines()[2..]
    .map(line => line.words().list().join(" "))
    .filter(line => not ["", "BREAKFAST", "LUNCH", "SUPPER", "Make Least Most"].has(line))
}

// The kitchen's lines for the first lunch, when nothing else is served that day.
pub fn lunch(sheets: Sheets) -> List<Text> {
  lines = monday(sheets.plan())
  copy lines[1..lines.size - 1]
}

pub fn check_lines(sheets: Sheets) -> List<Text> {
  monday(sheets.plan()).filter(line => line.starts_with("CHECK"))
}

pub fn fits_the_page(plan: Plan) -> Bool {
  Paper.kitchen.render(plan).lines().all(line => line.size <= 80)
}
