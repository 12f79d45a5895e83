// These tests run the real main on a fake terminal. Time is simulated, so waiting takes no time.
import sockets { FakeSignals }
import system { FakeEnv, FakeLog, FakeStdin, FakeStdout }
import tasks
import unix { FakeTerminal }
import ./fixtures { example_disk, textured, with_every_doubt, with_groups, with_sides }
import ./meeting { meeting_on }
import ./sheets { Sheets, all_plain }

with Env = FakeEnv { vars: Map(), arguments: ["home"] },
  Fs, Disk, FileInfo, FileControl = example_disk(),
  Log = FakeLog.new(),
  Signals = FakeSignals.new(),
  Stdin = FakeStdin { input: [], stays_open: true },
  Stdout, Console = FakeStdout.new(),
  Terminal = FakeTerminal.new()

test "q quits, and the terminal is put back" {
  // If the q were lost, the program would rightly keep running.
  run_as_written()
  Stdin.after(2s, "q")
  expect main() == 0 and Terminal.mode is :normal
  expect Stdout.out.contains("Monday")
}

test "Ctrl-C isn't a success" {
  run_as_written()
  Stdin.after(1s, "\x03")
  expect main() == 130
}

test "the terminal is put back after SIGTERM" {
  run_as_written()  // If the signal were lost, the program would rightly keep running.
  Signals.after(1s, :term)
  _ = main()
  expect Terminal.mode is :normal and Signals.exit_signal == :term
}

fn lose_the_menu() {
  _ = tasks.sleep(1s)
  io.remove("home/menu.csv")
}

test "a menu whose file goes missing is put back on the way out" {
  run_as_written()
  agreed = copy Fs.files["home/menu.csv"]
  (keys, expected) = each(("q", 0), ("\x03", 130))
  Stdin.after(2s, keys)
  (code, _) = tasks.all(() => main(), () => lose_the_menu())
  expect code == expected and Fs.files["home/menu.csv"] == agreed
  expect Log.lines == ["menucycle: menu.csv had gone missing, and has been put back."]
}

test "quitting isn't a success if a missing menu can't be put back" {
  run_as_written()
  Stdin.after(2s, "q")
  (code, _) = tasks.all(
    () => main(),
    () => {
      lose_the_menu()
      Fs.free_bytes = 0
    },
  )
  expect code == 1 and Log.lines[0].contains("a copy can't be saved")
}

test "quitting doesn't lose a menu that a spreadsheet has written over" {
  run_as_written()
  stale = copy Fs.files["home/menu.csv"]
  agreed = stale.replace("1,Monday,breakfast,Porridge\n", "")
  Stdin.after(500ms, "\rx")
  Stdin.after(2s, "q")
  (code, _) = tasks.all(
    () => main(),
    () => {
      _ = tasks.sleep(1s)
      expect Fs.files["home/menu.csv"] == agreed
      io.save("home/menu.csv", stale)
    },
  )
  expect code == 0 and Fs.files["home/menu.csv"] == stale
  expect Fs.files.get("home/menu-kept-1.csv") == agreed
  expect Log.lines[0].ends_with("on the screen, so that's been kept in menu-kept-1.csv.")
}

// What may happen to menu.csv, or be pressed, once the menu is agreed.
type Incident = removed | stale | cut_short(u8) | not_text | reload | print
type Incidents = List<Incident> where it.size <= 6
type Exit = quit | ctrl_c | terminated | hung_up

const stale_menu = "Week,Day,Meal,Dish\n1,Monday,breakfast,Porridge\n1,Monday,breakfast,Toast\n"
const agreed_menu = "Week,Day,Meal,Dish\n1,Monday,breakfast,Toast\n"

// There's an incident each second.
fn meddle(incidents: [Incident]) {
  for incident in incidents {
    _ = tasks.sleep(1s)
    match incident {
      :removed => io.remove("home/menu.csv")
      :stale => io.save("home/menu.csv", stale_menu)
      :cut_short(size) => io.save("home/menu.csv", agreed_menu[..size % (agreed_menu.size - 1)])
      :not_text => io.save("home/menu.csv", [0xff])
      :reload | :print => {}
    }
  }
}

test "whatever befalls its file, and however the meeting ends, the agreed menu is in the folder" (
  incidents: Incidents,
  exit: Exit,
) {
  set_time_limit(120s)
  run_as_written()
  Fs.files["home/menu.csv"] = copy stale_menu.bytes
  Stdin.after(500ms, "\rx")
  for at, incident in incidents {
    if incident is :reload { Stdin.after(1s * (at + 1), "r") }
    if incident is :print { Stdin.after(1s * (at + 1), "p") }
  }

  match exit {
    :quit => Stdin.after(10s, "q")
    :ctrl_c => Stdin.after(10s, "\x03")
    :terminated => Signals.after(10s, :term)
    :hung_up => Signals.after(10s, :hup)
  }

  _ = tasks.all(() => main(), () => meddle(incidents))
  expect Fs.files.any((_, bytes) => bytes == agreed_menu)
}

test "a home that has no menu yet is left without one" {
  run_as_written()
  io.remove("home/menu.csv")
  Stdin.after(1s, "rq")
  expect main() == 0 and Log.lines.is_empty() and not Fs.files.has("home/menu.csv")
}

test "a bad command line exits with 2" {
  run_as_written()
  Env.arguments = ["home", "--print", "bills"]
  expect main() == 2
}

test "it says so if there's no terminal" {
  Terminal.attached = false
  expect main() == 1 and Log.lines.any(line => line.contains("can't use the terminal"))
}

test "it doesn't start if someone avoids a food that can't be checked" {
  run_as_written()
  all_plain(["peanuts"]).adding_residents("Ann,,,peenuts").save()
  expect main() == 1
  expect Log.lines[0].starts_with(`menucycle: residents.csv, line 2: Ann avoids "peenuts"`)
}

test "--print refuses a group that has no row, or that's a kind of itself" {
  run_as_written()
  (sheets, message) = each(
    (
      with_groups().adding_ingredients("hake,nothing else,seafood"),
      `line 11: "hake" is a kind of "seafood", which has no row of its own`,
    ),
    (
      with_groups().changing_ingredient("fish", "Kind of", "cod"),
      `line 7: "fish" is a kind of itself`,
    ),
  )
  sheets.save()
  Env.arguments = ["home", "--print", "kitchen"]
  expect main() == 1 and Stdout.out.is_empty()
  expect Log.lines == ["menucycle: ingredients.csv, {message}"]
}

test "a dish isn't a group, and one that's listed twice is reported before that" {
  run_as_written()
  (dishes, message) = each(
    (
      "Pilau,,rice",
      `ingredients.csv, line 3: "basmati" is a kind of "pilau", which has no row of its own`,
    ),
    ("Pilau,,rice\nPILAU,,rice", `dishes.csv, line 3: "PILAU" is listed twice`),
  )
  ingredients = "Ingredient,Contains,Kind of\nrice,nothing else,\nbasmati,nothing else,Pilau"
  Sheets { ingredients }.adding_dishes(dishes).save()
  Env.arguments = ["home", "--print", "kitchen"]
  expect main() == 1 and Stdout.out.is_empty() and Log.lines == ["menucycle: {message}"]
}

test "--print refuses a texture that isn't just one of the four" {
  run_as_written()
  texture = each("liquid", "soft; minced")
  textured().changing_resident("Di", "Texture", texture).save()
  Env.arguments = ["home", "--print", "kitchen"]
  expect main() == 1 and Stdout.out.is_empty()
  expect Log.lines
    == ["menucycle: residents.csv, line 5: \"{texture}\" isn't regular, soft, minced or pureed"]
}

test "--print refuses a side that isn't one of the row's ingredients, or is all of them" {
  run_as_written()
  (dish, sides, message) = each(
    (
      "Roast beef",
      "onion",
      `line 2: "onion" is on the side, but isn't one of this row's Ingredients`,
    ),
    (
      "Mash",
      "potato",
      "line 5: all of this row's Ingredients are on the side: at least one must stay on",
    ),
  )
  with_sides().changing_dish(dish, "On the side", sides).save()
  Env.arguments = ["home", "--print", "kitchen"]
  expect main() == 1 and Stdout.out.is_empty()
  expect Log.lines == ["menucycle: dishes.csv, {message}"]
}

test "--print needs no terminal, and warns of what's doubtful" {
  run_as_written()
  Terminal.attached = false
  Env.arguments = ["home", "--print", "kitchen"]
  expect main() == 0 and Stdout.out.starts_with("KITCHEN COUNTS for week 1, Monday: 10 residents")
  expect Log.lines[0].starts_with("menucycle: Chicken casserole suits nobody")
}

test "its warnings are just what page 5 shows" {
  run_as_written()
  page = meeting_on(with_every_doubt()).page_5()
  Env.arguments = ["home", "--print", "kitchen"]
  expect main() == 0 and page.size == 8 and Log.lines == page.map(doubt => "menucycle: {doubt}")
}

const textured_files = embed "../example-textures/"

test "the example with textures prints what the README shows" {
  run_as_written()
  for (name, bytes) in textured_files { Fs.files["home/{name}"] = copy bytes }
  Env.arguments = ["home", "--print", "kitchen"]
  sample = """
    2     0     4  Roast chicken
                     Never for: Ann, Di
                     SOFT for Ed: make 0
                     PUREED for Cy: make 1, adding gravy, cream
    """

  expect main() == 0 and Stdout.out.contains(sample.replace("\n", "\n     "))
}
