// Types into the built program, PROGRAM, on a terminal of its own, and checks what it draws.
//
// It adds a dish, prints and quits. Whole screens are tested through src/meeting.tests.
import exec
import io
import net
import settings
import tasks
import extra/tui

const example_files = embed "../example/"

// Plays the program's output on `screen`, which is a terminal emulator, until that shows `text`.
fn wait_for(terminal: net.Conn, edit screen: tui.Pane, text: Str) {
  while not screen.frame(0).text().contains(text) {
    output = tasks.limit_waits(10s, () => terminal.next()) catch _ { none }
    _ = screen.push(output else panic("it didn't show {text}, but {screen.frame(0).text()}"))
  }
}

fn main() {
  program = settings.program("PROGRAM") else panic("PROGRAM isn't set")
  options = exec.Start {
    input: :terminal,
    output: :terminal,
    rows: 24,
    columns: 80,
    input_permit: exec.any_input(),
  }

  io.make_folders("home")
  for (name, bytes) in example_files { io.save("home/{name}", bytes) }
  :started(child) = exec.start("{program} home", options) else panic("it didn't start")
  terminal = Exec.stream(child, :input) else panic("it has no terminal")
  var screen = tui.Pane.new(80, 24, 0)
  wait_for(terminal, edit screen, "Week 1 Monday breakfast")
  terminal.add("n".bytes)
  wait_for(terminal, edit screen, "Week 1 Monday lunch")
  terminal.add("adal\r".bytes)
  wait_for(terminal, edit screen, "Put in Lentil dal.")
  terminal.add("pq".bytes)

  // Read to the end, since it can't end while the terminal's buffer is full.
  while tasks.limit_waits(10s, () => terminal.next()) is not none {}
  if not exec.wait_for_end(child) is :exited(0) { panic("it didn't end cleanly") }

  menu = io.read_text("home/menu.csv")
  if not menu.contains("1,Monday,lunch,Lentil dal") { panic("it didn't save the new dish") }
  if not io.exists("home/printed/kitchen.txt") { panic("it didn't print") }
}
