// The state of the interface, and what the user can do to it.
import text_search
import ./cycle { Sitting, days_in_week, meals_in_day, sittings, step }
import ./folder { Loaded }
import ./home { DishId }
import ./menu { Menu }
import ./menu_sheet { menu_file }
import ./plan { Plan, Standing, is_same_menu, is_settled, offers_menu }
import ./ranking { Suggestion, better_off, is_forecast, is_honest, is_no_worse }
import ./snapshot { Snapshot }

pub table Page | title: Str  | key: Char {
  cycle        | "Cycle"     | '1'
  menus        | "Menus"     | '2'
  residents    | "Residents" | '3'
  dishes       | "Dishes"    | '4'
  checks       | "Checks"    | '5'
}

// The menu and the cursor as they were before a change.
pub type Earlier { menu: Frozen<Menu>, cursor: Sitting }

// A dish is being chosen for the sitting at the cursor. The plan doesn't change while this is open.
pub data Picker {
  replaces: DishId?,
  standings_now: List<Standing>,
  ranked: Frozen<List<Suggestion>>,
  search: Text = "",
  // A position among the matches.
  selected: Size = 0,
}

pub data App {
  // The state is copied for every key, so this is shared.
  current: Frozen<Snapshot>,
  history: List<Earlier> = [],
  copied: List<DishId>? = none,
  page: Page = :cycle,
  cursor: Sitting = 0,
  // The sitting at the cursor covers the page.
  is_sitting_open: Bool = false,
  // A position among the dishes at the cursor, or the one after them, where a dish is added.
  slot: Size = 0,
  picker: Picker? = none,
  is_help_open: Bool = false,
  // The selected row of a page that's a list.
  row: Size = 0,
  // What came of the last key, until the next.
  notice: Text = "",
}

pub fn App.new(take loaded: Loaded) -> App {
  menu = copy loaded.menu
  current = Frozen.of(Snapshot.new(loaded, menu))
  App { current, notice: checks_notice(current.checks) }
}

fn checks_notice(checks: [Text]) -> Text {
  if checks.is_empty() { return "" }
  "Press {Page.checks.key} for {checks.size.with_noun("thing", "things")} to check in the sheets."
}

pub fn App.turn_to(edit self, page: Page) {
  @page = page
  @is_sitting_open = false
  @row = 0
}

pub fn App.open_sitting(edit self) {
  @is_sitting_open = true
  @slot = 0
}

pub fn App.move(edit self, steps: Int) {
  @cursor = step(@cursor, steps)
  @slot = 0
}

// On the grid, supper is above the next week's breakfast.
const supper_to_next_week = (days_in_week - 1) * meals_in_day + 1

pub fn App.move_down(edit self) {
  @move(if cycle.meal_of(@cursor) is :supper { supper_to_next_week } else { 1 })
}

pub fn App.move_up(edit self) {
  @move(if cycle.meal_of(@cursor) is :breakfast { -supper_to_next_week } else { -1 })
}

// Going forward, and across the join. Coming back to the same sitting takes a whole cycle.
spec fn steps_to(from: Int, to: Int) -> Int {
  if to > from { to - from } else { to + sittings - from }
}

pub fn App.move_to_next_problem(edit self) {
  // It stops at a sitting that needs work if there is one, and passes over none.
  claim if any sitting in 0..sittings { not is_settled(old @current.plan, sitting) } {
    not is_settled(old @current.plan, @cursor)
  }

  claim every sitting in 0..sittings {
    if steps_to(old @cursor, sitting) < steps_to(old @cursor, @cursor) {
      is_settled(old @current.plan, sitting)
    }
  }

  for steps in 1..sittings + 1 {
    invariant every sitting in 0..sittings {
      if steps_to(@cursor, sitting) < steps { is_settled(@current.plan, sitting) }
    }

    if @current.plan.needs_work(step(@cursor, steps)) { return @move(steps) }
  }

  @notice = "Everyone has a choice at every sitting."
}

pub fn App.open_next_problem_of(edit self, resident: Size) {
  for steps in 1..=sittings {
    if @current.plan.standing(resident, step(@cursor, steps)) is not :choice {
      @move(steps)
      return @open_sitting()
    }
  }

  @notice = "{@current.plan.home.residents[resident].name} has a choice at every sitting."
}

// Every change to the menu comes through here. It's shown only once it's saved, so there's never
// anything to lose by quitting. Returns whether it was saved.
fn App.adopt(edit self, home_folder: Path, take menu: Menu) -> Bool {
  claim if result {
    @current.plan.menu == menu
      and any folder.save_menu(_, saved, _) returned _ { saved.menu == menu }
  } else {
    identical(@current, old @current)
  }

  plan = Plan.new(@current.plan.home, menu)
  var seen = @current.seen
  folder.save_menu(home_folder, plan, edit seen) catch e {
    @notice = "Couldn't save that change: {e.message}. Press r to reload."
    return false
  }

  @current = Frozen.of(@current.after_save(plan, seen))
  true
}

fn App.change(edit self, home_folder: Path, take menu: Menu, notice: Str) {
  if menu == @current.plan.menu { return @notice.add("That changes nothing.") }

  earlier = Earlier { menu: Frozen.of(@current.plan.menu), cursor: @cursor }
  if not @adopt(home_folder, menu) { return }
  @history.push(earlier)
  @notice = "{notice} Press u to undo."
}

fn App.change_offer(edit self, home_folder: Path, offer: [DishId], notice: Str) {
  var menu = @current.plan.menu
  menu.set(@cursor, offer)
  @change(home_folder, menu, notice)
}

pub fn App.undo(edit self, home_folder: Path) {
  earlier = @history.last() else return @notice.add("There's nothing to undo.")
  if not @adopt(home_folder, earlier.menu.value) { return }
  @cursor = earlier.cursor
  @notice = "Undone."
  _ = @history.pop()
}

pub fn App.remove_dish(edit self, home_folder: Path) {
  var offer = copy @current.plan.offer(@cursor)
  if @slot >= offer.size { return }
  removed = offer.remove(@slot)
  @change_offer(home_folder, offer, "Removed {@current.plan.home.dishes[removed].name}.")
}

pub fn App.open_picker(edit self, slot: Size) {
  // The picker is about the sitting at the cursor, as it stands now.
  claim @picker is some(picker)
    and is_forecast(
      picker.standings_now,
      @current.plan,
      @cursor,
      @current.plan.menu.offers[@cursor],
    )
    and every suggestion in picker.ranked.value {
      is_honest(suggestion, @current.plan, @cursor, slot)
        and is_no_worse(picker.ranked.value[picker.selected], suggestion)
    }

  offer = @current.plan.offer(@cursor)
  @picker = Picker {
    replaces: offer.get(slot),
    standings_now: ranking.standings_with(@current.plan, @cursor, offer),
    ranked: Frozen.of(ranking.rank(@current.plan, @cursor, slot)),
  }
}

pub fn App.open_picker_to_add(edit self) { @open_picker(@current.plan.offer(@cursor).size) }

pub fn Picker.helped_by(self, suggestion: Suggestion) -> List<Size> {
  claim every resident, now in @standings_now {
    result.has(resident) == (Int(suggestion.standings[resident]) > Int(now))
  }

  better_off(@standings_now, suggestion.standings)
}

pub fn Picker.hurt_by(self, suggestion: Suggestion) -> List<Size> {
  claim every resident, now in @standings_now {
    result.has(resident) == (Int(suggestion.standings[resident]) < Int(now))
  }

  better_off(suggestion.standings, @standings_now)
}

// The positions in `ranked` of the dishes whose names have the search in them.
pub fn Picker.matches(self, plan: Plan) -> List<Size> {
  wanted = text_search.fold(@search.trim())
  var found = List<Size>()
  for at, suggestion in @ranked.value {
    if text_search.fold(plan.home.dishes[suggestion.dish].name).contains(wanted) { found.push(at) }
  }

  found
}

pub fn App.accept(edit self, home_folder: Path, suggestion: Suggestion) {
  @picker = none
  @change_offer(
    home_folder,
    suggestion.offer,
    "Put in {@current.plan.home.dishes[suggestion.dish].name}.",
  )
}

pub fn App.copy_sitting(edit self) {
  @copied = copy @current.plan.offer(@cursor)
  @notice = "Copied {cycle.title(@cursor)}. Press v to paste it."
}

pub fn App.paste_sitting(edit self, home_folder: Path) {
  copied = @copied else return @notice.add("Press c to copy a sitting first.")
  @change_offer(home_folder, copied, "Pasted.")
}

// Breakfast is often the same every day.
pub fn App.fill_empty_sittings(edit self, home_folder: Path) {
  meal = cycle.meal_of(@cursor)
  var menu = @current.plan.menu
  for sitting in 0..sittings {
    if cycle.meal_of(sitting) == meal and menu.offers[sitting].is_empty() {
      menu.set(sitting, @current.plan.offer(@cursor))
    }
  }

  @change(home_folder, menu, "Filled every empty {meal.name} with these dishes.")
}

pub fn App.reload(edit self, home_folder: Path) {
  // The menu on the screen stays, or else a copy of it has been saved.
  claim is_same_menu(@current.plan, old @current.plan)
    or any folder.keep_menu(_, kept) returned _ { identical(kept, old @current.plan) }

  loaded = @read_again(home_folder) else return
  if @current.plan.has_menu(loaded.home.dishes, loaded.menu) {
    @notice.add("Reloaded. ")
  } else {
    // A spreadsheet may have saved a stale menu, and then the screen has the only agreed one.
    kept_in = folder.keep_menu(home_folder, @current.plan) catch e {
      return @notice.add("Couldn't reload, as the menu on the screen can't be kept: {e.message}")
    }

    @notice.add("Reloaded a different menu. The one before is in {kept_in}. ")
  }

  @take_in(loaded)
  @notice.add(checks_notice(@current.checks))
}

// Returns none, and says why, if the sheets can't be read.
fn App.read_again(edit self, home_folder: Path) -> Loaded? {
  (loaded, is_put_back) = folder.reload(home_folder, @current.seen) catch e {
    @notice = "Couldn't reload, so the screen may be out of date: {e.message}"
    return none
  }

  @notice = if is_put_back { "{folder.put_back_notice} " } else { "" }
  loaded
}

fn App.take_in(edit self, take loaded: Loaded) {
  claim offers_menu(@current.plan, loaded.home.dishes, loaded.menu)

  listed = loaded.home.dishes
  is_unchanged = listed == @current.plan.listed_dishes()
    and loaded.menu.keys(listed) == @current.plan.menu.keys(listed)
  if not is_unchanged {
    // An id may now stand for another dish, and an undo would take back someone else's changes.
    @history.clear()
    @copied = none
  }

  // An undo or a paste needs the ids that the screen's menu gave its unlisted dishes.
  menu = if is_unchanged { copy @current.plan.menu } else { copy loaded.menu }
  @current = Frozen.of(Snapshot.new(loaded, menu))
}

// Reloads first, since a food to avoid may have been added to the sheets during the meeting.
pub fn App.print(edit self, home_folder: Path) {
  claim is_same_menu(@current.plan, old @current.plan)
  claim before folder.save_papers(_, printed) {
    is_same_menu(printed, old @current.plan) and any offer in printed.menu.offers { offer.size > 0 }
  }

  loaded = @read_again(home_folder) else return @notice.insert(0, "Nothing was printed. ")
  if not @current.plan.has_menu(loaded.home.dishes, loaded.menu) {
    return @notice.add("Nothing was printed. {menu_file} has changed on disk. Press r to reload.")
  }

  // The printed menus may be all that's left of a menu whose file was lost.
  if loaded.menu.is_empty() {
    return @notice.add("Nothing was printed. The menu is empty.")
  }

  @take_in(loaded)
  folder.save_papers(home_folder, @current.plan) catch e {
    return @notice.add("Couldn't print: {e.message}")
  }

  @notice.add(
    "Wrote menus.txt and kitchen.txt in {folder.printed_folder}/. {checks_notice(@current.checks)}"
  )
}
