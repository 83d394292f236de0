// Types into the built program, PROGRAM, on a terminal of its own, and checks what it draws.
// It clears one of the largest jams by hints, which also shows that the searches are quick enough.
// Then it runs a search to its real limit.
import exec
import net
import settings
import tasks
import extra/tui

// A message may be wrapped over several lines.
fn shows(screen: tui.Pane, text: Str) -> Bool {
  screen.frame(0).text().words().list().join(" ").contains(text)
}

// Plays the program's output on `screen`, which is a terminal emulator, until that shows `text`.
fn wait_for(terminal: net.Conn, edit screen: tui.Pane, text: Str, patience: Duration = 10s) {
  while not shows(screen, text) {
    output = tasks.limit_waits(patience, () => terminal.next()) catch _ { none }
    _ = screen.push(output else panic("it didn't show {text}, but {screen.frame(0).text()}"))
  }
}

// Starts the program on this gridlock jam, plays it, and quits.
fn run<E>(jam: Int, play: fn(net.Conn, edit tui.Pane) fails E) {
  program = settings.program("PROGRAM") else panic("PROGRAM isn't set")
  options = exec.Start {
    input: :terminal,
    output: :terminal,
    rows: 24,
    columns: 80,
    input_permit: exec.any_input(),
  }

  :started(child) = exec.start("{program} gridlock {jam}", options) else panic("it didn't start")
  terminal = Exec.stream(child, :input) else panic("it has no terminal")
  var screen = tui.Pane.new(80, 24, 0)
  play(terminal, edit screen)
  terminal.add("q".bytes)

  // Read to the end, since it can't end while the terminal's buffer is full.
  while tasks.limit_waits(10s, () => terminal.next()) is not none {}
  if not exec.wait_for_end(child) is :exited(0) { panic("it didn't end cleanly") }
}

fn clear_by_hints(terminal: net.Conn, edit screen: tui.Pane) {
  wait_for(terminal, edit screen, "Jam 9 · gridlock · shortest 20")
  terminal.add("3\x1b[C ".bytes)
  wait_for(terminal, edit screen, "Swapped rose for daisy with cart 1, then rose for iris")
  terminal.add("u".bytes)
  wait_for(terminal, edit screen, "Took back a move.")
  for to_go in reverse 1..=20 {
    terminal.add("h".bytes)
    wait_for(terminal, edit screen, " {to_go} to go")
    terminal.add("h".bytes)
  }

  wait_for(terminal, edit screen, "Every order delivered in 20 moves!")
  terminal.add("n".bytes)
  wait_for(terminal, edit screen, "Jam 10 · gridlock")
}

// Few positions need so long a search. This one was found by making random moves.
fn run_the_search_out(terminal: net.Conn, edit screen: tui.Pane) {
  wait_for(terminal, edit screen, "Jam 30 · gridlock · shortest 18")
  var keys = "1> 5< 5> 8< 8< 1< 6>> 8> 2vv 1> 8> 1<< 5< 5> 1> "
  keys.add("2^ 5< 1< 8< 8< 1> 8>> 2v 1< 8< 5> 5< 3< 8> 4< ")
  for (sign, arrow) in [("^", "A"), ("v", "B"), (">", "C"), ("<", "D")] {
    keys = keys.replace(sign, "\x1b[{arrow}")
  }

  terminal.add(keys.bytes)
  wait_for(terminal, edit screen, "moves 30")
  terminal.add("h".bytes)
  wait_for(terminal, edit screen, "The search ran out after 2,000,000 positions", patience: 60s)
}

fn main() {
  run(9, clear_by_hints)
  run(30, run_the_search_out)
}
