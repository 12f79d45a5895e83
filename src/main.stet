// menucycle FOLDER [--print menus|kitchen]
//
// Plans a care home's four-week menu, and shows who is left without a real choice.
import cli
import io
import screen_io { ScreenIo }
import system
import terminal
import extra/term_ui as ui
import ./app { App }
import ./checks
import ./folder { Loaded }
import ./papers { Paper }
import ./view

// Nothing else can write to the home's folder.
claim never uses files except [
  files.read,
  folder.save_menu,
  folder.put_menu_back,
  folder.keep_menu,
  folder.save_papers,
]

// Plans a four-week menu. FOLDER holds ingredients.csv, dishes.csv and residents.csv.
data Options {
  folder: cli.File,
  print: Paper?,  // print this to standard output, and don't open the screen
}

Options is cli.Cli { folder as "FOLDER", print as "--print" }

// How long the program has to finish after a signal such as SIGTERM.
const time_to_stop = 5s

// Takes over the terminal, runs the view until it ends, and then puts the terminal back.
fn run_on_screen(edit app: App, home_folder: Path) -> ui.Ending {
  (ending, received) = terminal.full_screen(time_to_stop, screen => with ScreenIo = screen.io() {
    options = ui.Options { uses_mouse: false, uses_alt: false }
    ui.run(edit app, options, (edit draft, edit provider) => with ui.View = edit provider {
      view.show(edit draft, home_folder)
    })
  })

  // If a signal stopped the program, it exits by that signal once main has returned.
  if received is some(signal) { Signals.exit_with_signal(signal) }
  ending
}

// Returns the exit code.
fn hold_meeting(edit app: App, home_folder: Path) -> u8 {
  // However it ends, the menu on the screen is seen to, or else that's reported as a failure.
  claim folder.leave_menu called
  claim result == 1
    or any folder.leave_menu(_, left, _) returned _ { identical(left, app.current.plan) }

  exit_code: u8 = {
    match run_on_screen(edit app, home_folder) {
      :quit => 0
      :interrupted => 130  // as a shell reports Ctrl-C
    }
  } catch e {
    io.report(1, "menucycle: can't use the terminal: {e}")
  }

  notice = folder.leave_menu(home_folder, app.current.plan, app.current.seen) catch e {
    return io.report(1, "menucycle: {system.unquoted_line(e.message)}")
  }

  if notice is some(text) { Log.line("menucycle: {system.unquoted_line(text)}") }
  exit_code
}

fn print_paper(paper: Paper, take loaded: Loaded) -> u8 {
  for doubt in checks.page_of(loaded.home, loaded.menu) {
    Log.line("menucycle: {system.unquoted_line(doubt)}")
  }

  text = paper.render(loaded.into_plan())
  io.write_stdout(text) catch e { return io.report(1, "menucycle: can't print: {e}") }
  0
}

fn main() -> u8 {
  options = cli.read<Options>("menucycle") catch e { return cli.report(e) }
  home_folder = options.folder.path()
  loaded = folder.load(home_folder) catch e {
    return io.report(1, "menucycle: {system.unquoted_line(e.message)}")
  }

  if options.print is some(paper) { return print_paper(paper, loaded) }

  var app = App.new(loaded)
  hold_meeting(edit app, home_folder)
}
