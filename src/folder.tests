import sim
import system { FakeLog }
import tasks
import ./fixtures { example_disk }
import ./home { DishId }
import ./sheets { Sheets }

with Fs, Disk, FileInfo, FileControl = example_disk(), Log = FakeLog.new()

fn with_first_offer(plan: Plan, dish: Size) -> Plan {
  var menu = plan.menu
  menu.set(0, [DishId(dish)])
  Plan.new(plan.home, menu)
}

// Returns whether it was saved.
fn try_save(loaded: Loaded, dish: Size) -> Bool {
  var seen = copy loaded.seen
  save_menu("home", with_first_offer(loaded.into_plan(), dish), edit seen) catch _ { return false }
  true
}

test "a home starts with an empty menu, which is saved again and again" {
  _ = Fs.files.swap_remove("home/menu.csv")
  var loaded = load("home")
  expect loaded.menu == Menu.new() and loaded.into_plan().home.residents.size == 10
  for dish in 0..2 {
    save_menu("home", with_first_offer(loaded.into_plan(), dish), edit loaded.seen)
  }

  expect Fs.files["home/menu.csv"] == "Week,Day,Meal,Dish\n1,Monday,breakfast,Toast\n"
}

test "a failure to load says where to look" {
  Fs.files["home/menu.csv"] = copy "Week,Day,Meal,Dish\n9,Monday,lunch,Toast\n".bytes
  expect load("home") fails Failure { message: `menu.csv, line 2: "9" isn't a week from 1 to 4` }
  expect load("away") fails Failure {
    message: "can't read away/ingredients.csv: no such file or folder",
  }
}

test "of two meetings that save at once, one is told that it didn't" {
  loaded = load("home")
  saved = tasks.map([0, 1], dish => try_save(loaded, dish))
  expect saved[0] != saved[1]
  expect load("home").into_plan().offer(0) == [DishId(if saved[0] { 0 } else { 1 })]
}

// A simulation loads the sheets for every fault, so with short ones it has time for more faults.
fn load_a_tiny_home() -> Loaded {
  Sheets {}.adding_dishes("Porridge,,\nToast,,").serving(["Porridge"]).save()
  load("home")
}

test "whatever fails, the menu is the old one or the new, and the new if it was said to be saved" {
  loaded = load_a_tiny_home()
  is_saved = simulate(() => sim.with_crashes(() => try_save(loaded, 1)))
  Disk.restart(Sim.below(9))

  menu = load("home").menu
  expect menu == with_first_offer(loaded.into_plan(), 1).menu
    or (not is_saved and menu == loaded.menu)
}

test "whatever fails, a missing menu is put back whole or not at all, and is never taken as empty" {
  loaded = load_a_tiny_home()
  io.remove("home/menu.csv")
  is_put_back = simulate(() => sim.with_crashes(() => {
    (again, is_said) = reload("home", loaded.seen) catch _ { return false }
    expect again.menu == loaded.menu
    is_said
  }))

  Disk.restart(Sim.below(9))

  // Only a reload that says it put the file back has synced it. One that just read it hasn't.
  saved = read_if_there("home/menu.csv")
  expect saved == loaded.seen.bytes or (not is_put_back and saved is none)
}

test "of two meetings that put a menu back at once, one does, and neither writes over it" {
  first = load("home")
  expect try_save(first, 1)
  seen = [first.seen, load("home").seen]
  io.remove("home/menu.csv")
  did = simulate(only: [], () => tasks.map(seen, each => put_menu_back("home", each) catch _ {
    false
  }))

  expect did[0] != did[1]
  expect read_if_there("home/menu.csv") == seen[if did[0] { 0 } else { 1 }].bytes
}

test "two meetings that keep their menus at once each get a file of their own" {
  plan = load_a_tiny_home().into_plan()
  plans = [with_first_offer(plan, 0), with_first_offer(plan, 1)]
  names = simulate(only: [], () => tasks.map(plans, each => keep_menu("home", each)))
  for at, name in names {
    expect Fs.files["home/{name}"] == write_menu(plans[at].menu, plan.home.dishes)
  }
}

test "no copy is left of a menu that was only saved again, or that's empty" {
  loaded = load_a_tiny_home()
  io.save("home/menu.csv", "\u{feff}Week,Day,Meal,Dish\r\n1,monday,Lunch,PORRIDGE\r\n")
  plan = each(loaded.into_plan(), Plan.new(loaded.into_plan().home, Menu.new()))
  expect leave_menu("home", plan, loaded.seen) is none and not io.exists("home/menu-kept-1.csv")
}

test "whatever fails, a menu that's said to have been left is on the disk" {
  loaded = load_a_tiny_home()
  io.save("home/menu.csv", "Week,Day")
  is_left = simulate(() => sim.with_crashes(() => {
    _ = leave_menu("home", loaded.into_plan(), loaded.seen) catch _ { return false }
    true
  }))

  Disk.restart(Sim.below(9))
  agreed = write_menu(loaded.menu, loaded.home.dishes)
  expect not is_left or Fs.files.any((_, bytes) => bytes == agreed)
}

test "two meetings that end at once, with menu.csv missing, both keep their menus" {
  first = load_a_tiny_home()
  expect try_save(first, 1)
  meetings = [first, load("home")]
  io.remove("home/menu.csv")
  _ = simulate(
    only: [],
    () => tasks.map(meetings, each => leave_menu("home", each.into_plan(), each.seen)),
  )
  for meeting in meetings {
    text = write_menu(meeting.menu, meeting.home.dishes)
    expect Fs.files.any((_, bytes) => bytes.trim() == text.trim())
  }
}
