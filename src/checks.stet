// What page 5 says: each doubt in words, the most serious first.
import ./doubts { Doubt }
import ./explain
import ./home { Home }
import ./labels { resident_names }
import ./menu { Menu }
import ./records { dishes_file }

type Line { rank: Int, text: Text }

// The lines that don't depend on the menu, which in a large home are too slow to find at every
// change.
pub type SheetChecks { lines: List<Line> }

pub fn SheetChecks.new(home: Home) -> SheetChecks {
  SheetChecks { lines: lines_of(home, doubts.about_sheets(home)) }
}

// Returns the whole page. Those about the dishes that are only on the menu come last of their kind.
pub fn SheetChecks.with_unlisted(self, home: Home, dishes: [Text]) -> List<Text> {
  var lines = copy @lines
  lines.append(lines_of(home, doubts.about_unlisted(home, dishes)))
  lines.sort_by(line => line.rank)
  lines.map(line => copy line.text)
}

pub fn page_of(home: Home, menu: Menu) -> List<Text> {
  SheetChecks.new(home).with_unlisted(home, menu.unlisted_on_offer(home.dishes))
}

fn lines_of(home: Home, found: [Doubt]) -> List<Line> {
  found.map(doubt => Line { rank: rank_of(doubt), text: in_words(home, doubt) })
}

table rank_of(doubt: Doubt) -> Int {
  :lookalike(_, _)        => 1
  :piece(_)               => 2
  :namesake(_, _)         => 3
  :unknown_dish(_)        => 4
  :unlisted_dish(_)       => 5
  :unknown_addition(_, _) => 6
  :unlisted_taste(_, _)   => 7
}

fn in_words(home: Home, doubt: Doubt) -> Text {
  match doubt {
    :lookalike(pair, residents) => {
      "Does \"{pair.food}\" contain \"{pair.avoided}\"? The sheets don't say that it does,"
        + " and it's avoided by {resident_names(home, residents)}."
    }
    :piece(piece) => {
      "Does {home.residents[piece.resident].name} avoid \"{piece.food}\" too?"
        + " \"{piece.whole}\" was read as one name."
    }
    :namesake(dish, disputed) => {
      "{home.dishes[dish].name} is both a dish and an ingredient, but only one has"
        + " {disputed.join(", ")}. Both are taken to, until they agree or one is renamed."
    }
    :unknown_dish(dish) => {
      why = explain.what_is_unknown(home, dish) else panic("something in it is unknown")
      "{home.dishes[dish].name} suits nobody: {why}."
    }
    :unlisted_dish(name) => "{name} suits nobody: it's on the menu, but not in {dishes_file}."
    :unknown_addition(dish, texture) => {
      why = explain.unknown_additions(home, dish, texture) else panic("an addition is unknown")
      "{home.dishes[dish].name} can't be made {texture.name}: {why}."
    }
    :unlisted_taste(resident, food) => {
      "{home.residents[resident].name} likes or dislikes \"{food}\","
        + " but no ingredient or dish has that name."
    }
  }
}
