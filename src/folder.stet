// The folder that holds a home's sheets. Of those, only the menu is ever written.
import io
import ./home { Home }
import ./menu { Menu }
import ./menu_sheet { menu_file, read_menu, write_menu }
import ./papers { Paper }
import ./plan { Plan }
import ./records { dishes_file, ingredients_file, residents_file }
import ./sheet

pub const printed_folder = "printed"

// How long a save waits for another copy of the program to finish its own.
const time_to_wait = 2s

pub data Failure { message: Text }

// What the menu's file held when it was last read or written, or none if there was no such file.
pub type Seen { bytes: List<u8>? }

pub data Loaded { home: Home, menu: Menu, seen: Seen }

pub fn Loaded.into_plan(take self) -> Plan { Plan.with_stand_ins(@home, @menu) }

pub fn load(folder: Path) -> Loaded {
  read_sheets(folder) catch e {
    fail Failure {
      message: match e {
        io.Error(error) => "can't read {error.unquoted()}"
        sheet.Problem(problem) => "{problem.file}, line {problem.line}: {problem.message}"
      },
    }
  }
}

// Loads the sheets during a meeting, and says whether the menu's file had to be put back. A missing
// file is an empty menu only in a home that hasn't had one.
pub fn reload(folder: Path, seen: Seen) -> (Loaded, Bool) {
  claim if succeeds and seen.bytes is not none { result.0.seen.bytes is not none }

  // Nothing that's wrong with the sheets can stop it from seeing to the menu.
  claim if fails { put_menu_back called }

  is_put_back = put_menu_back(folder, seen)
  loaded = load(folder) catch e {
    fail if is_put_back { Failure { message: "{e.message}. {put_back_notice}" } } else { e }
  }

  if loaded.seen.bytes is none and seen.bytes is not none {
    fail Failure { message: "{menu_file} is missing" }
  }

  (loaded, is_put_back)
}

pub const put_back_notice = "{menu_file} had gone missing, and has been put back."

// Writes the menu's file as it was last seen, if it has gone missing. Returns whether it had.
fn put_menu_back(folder: Path, seen: Seen) -> Bool {
  bytes = seen.bytes else return false
  path: Path = "{folder}/{menu_file}"
  {
    if io.exists(path) { return false }
    io.save_new(path, bytes)
  } catch error {
    fail Failure {
      message: "{menu_file} may be missing, and can't be put back: {error.unquoted()}",
    }
  }

  true
}

fn read_sheets(folder: Path) -> Loaded {
  foods =
    records.read_foods(io.read("{folder}/{ingredients_file}"), io.read("{folder}/{dishes_file}"))
  residents = records.read_residents(io.read("{folder}/{residents_file}"), foods.names)

  bytes = read_if_there("{folder}/{menu_file}")
  menu = if bytes is some(saved) { read_menu(saved, foods.dishes) } else { Menu.new() }
  Loaded { home: Home.new(foods, residents), menu, seen: Seen { bytes } }
}

fn read_if_there(path: Path) -> List<u8>? {
  io.read(path) catch io.Error { reason: :missing, .. } { return none }
}

// Refuses to write over a menu that a spreadsheet or another copy of the program has changed.
pub fn save_menu(folder: Path, plan: Plan, edit seen: Seen) {
  bytes = write_menu(plan.menu, plan.listed_dishes()).into_bytes()
  io.update("{folder}/{menu_file}", wait: time_to_wait, current => {
    if current != seen.bytes { fail Failure { message: "{menu_file} has changed on disk" } }
    copy bytes
  }) catch io.Error(error) {
    fail Failure { message: error.unquoted() }
  }

  seen.bytes = bytes
}

// Keeps a copy of a menu that something else has written over. Returns the name of the new file.
pub fn keep_menu(folder: Path, plan: Plan) -> Text {
  // It writes over nothing, since any file may be the last copy of another menu.
  claim never uses files except [io.save_new]
  claim if succeeds { io.save_new returned _ }

  text = write_menu(plan.menu, plan.listed_dishes())
  var number = 0
  loop {
    number += 1
    name = "menu-kept-{number}.csv"
    io.save_new("{folder}/{name}", text, wait: time_to_wait) catch error {
      if error.reason is :exists { continue }
      fail Failure { message: error.unquoted() }
    }

    return name
  }
}

// The end of a meeting is the last chance to keep its menu. Says what that took, if anything.
pub fn leave_menu(folder: Path, plan: Plan, seen: Seen) -> Text? {
  claim if succeeds and any offer in plan.menu.offers { offer.size > 0 } {
    (any is_on_disk(_, found) returned true { identical(found, plan) })
      or any keep_menu(_, kept) returned _ { identical(kept, plan) }
  }

  // If it can't be put back, as when another meeting got there first, a copy will do.
  is_put_back = put_menu_back(folder, seen) catch _ { false }
  if plan.menu.is_empty() or is_on_disk(folder, plan) {
    return if is_put_back { put_back_notice } else { none }
  }

  warning = "{menu_file} no longer holds the menu that was on the screen"
  kept_in = keep_menu(folder, plan) catch e {
    fail Failure { message: "{warning}, and a copy can't be saved: {e.message}" }
  }

  "{warning}, so that's been kept in {kept_in}."
}

// Whether the menu's file can be read and has this menu, however it's been saved since.
fn is_on_disk(folder: Path, plan: Plan) -> Bool {
  listed = plan.listed_dishes()
  saved = read_menu(io.read("{folder}/{menu_file}"), listed) catch _ { return false }
  plan.has_menu(listed, saved)
}

pub fn save_papers(folder: Path, plan: Plan) {
  {
    io.make_folders("{folder}/{printed_folder}")
    for paper in Paper.all {
      io.save("{folder}/{printed_folder}/{paper.name}.txt", paper.render(plan))
    }
  } catch error {
    fail Failure { message: error.unquoted() }
  }
}
