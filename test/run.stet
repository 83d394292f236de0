// Clears one of the largest jams by hints, which also shows that the searches are quick enough.
// Then it runs a search to its real limit, and interrupts the longest waits.
import exec
import io
import net
import extra/tui
import ./typing { with_arrows }
import ./window { expect_silence, press_timed, run_program, shows, wait_for }

// Runs the program with an empty book.
fn run<E>(
  jam: Int,
  play: fn(net.Conn, edit tui.Pane) fails E,
  last_key: Str = "q",
  status: Int = 0,
) -> Duration {
  io.remove_tree("carts")
  run_program(jam, play, last_key, status)
}

fn clear_by_hints(terminal: net.Conn, edit screen: tui.Pane) {
  wait_for(terminal, edit screen, "Jam 9 · gridlock · shortest 20")
  terminal.add("3\x1b[C ".bytes)
  wait_for(terminal, edit screen, "Swapped rose for daisy with cart 1, then rose for iris")
  terminal.add("u".bytes)
  wait_for(terminal, edit screen, "Took back a move.")
  for to_go in reverse 1..=20 {
    terminal.add("h".bytes)
    wait_for(terminal, edit screen, " {to_go} to go")
    terminal.add("h".bytes)
  }

  wait_for(terminal, edit screen, "Every order delivered in 20 moves!")
  terminal.add("n".bytes)
  wait_for(terminal, edit screen, "Jam 10 · gridlock")
}

// Few positions need so long a search. This one was found by making random moves.
fn reach_long_position(terminal: net.Conn, edit screen: tui.Pane) {
  wait_for(terminal, edit screen, "Jam 30 · gridlock · shortest 18")
  var keys = "1> 5< 5> 8< 8< 1< 6>> 8> 2vv 1> 8> 1<< 5< 5> 1> "
  keys.add("2^ 5< 1< 8< 8< 1> 8>> 2v 1< 8< 5> 5< 3< 8> 4< ")
  terminal.add(with_arrows(keys).bytes)
  wait_for(terminal, edit screen, "moves 30")
}

fn start_long_search(terminal: net.Conn, edit screen: tui.Pane) {
  reach_long_position(terminal, edit screen)
  press_timed(terminal, edit screen, "h", "Looking for a way out")
}

fn start_slow_jam(terminal: net.Conn, edit screen: tui.Pane) {
  wait_for(terminal, edit screen, "Jam 113 · gridlock")
  press_timed(terminal, edit screen, "n", "Wedging carts")
}

fn call_off_then_run_the_search_out(terminal: net.Conn, edit screen: tui.Pane) {
  start_long_search(terminal, edit screen)
  board = screen.frame(0).text().cut_text("Looking").0
  press_timed(terminal, edit screen, "\x1b", "Cart 4")
  expect_silence(terminal, edit screen, 2s)
  if not screen.frame(0).text().starts_with(board) { panic("Esc changed the board") }

  press_timed(terminal, edit screen, "h", "Looking for a way out")
  wait_for(terminal, edit screen, "The search ran out after 2,000,000 positions", patience: 60s)
}

fn undo_then_repeat_h_during_searches(terminal: net.Conn, edit screen: tui.Pane) {
  start_long_search(terminal, edit screen)
  press_timed(terminal, edit screen, "u", "Took back a move.")
  expect_silence(terminal, edit screen, 2s)
  wait_for(terminal, edit screen, "moves 29")

  press_timed(terminal, edit screen, "uh", "Looking for a way out")
  terminal.add("hh".bytes)
  hint = "Hint: roll cart 3 left through its gate. 17 to go; h plays it."
  wait_for(terminal, edit screen, hint, patience: 60s)
  wait_for(terminal, edit screen, "moves 28")
  press_timed(terminal, edit screen, "h", "Cart 3 rolls away with 1 rose.")
  wait_for(terminal, edit screen, "moves 29")
}

fn call_off_a_new_jam(terminal: net.Conn, edit screen: tui.Pane) {
  wait_for(terminal, edit screen, "Jam 113 · gridlock")
  terminal.add("1\x1b[C ".bytes)
  wait_for(terminal, edit screen, "Swapped iris for lily with cart 3.")
  press_timed(terminal, edit screen, "n", "Wedging carts")
  press_timed(terminal, edit screen, "\x1b", "Cart 1")
  expect_silence(terminal, edit screen, 4s)
  if not shows(screen, "Jam 113") or not shows(screen, "moves 1") { panic("Esc lost the game") }
  press_timed(terminal, edit screen, "u", "Took back a move.")
}

fn call_off_then_wait_for_the_jam(terminal: net.Conn, edit screen: tui.Pane) {
  call_off_a_new_jam(terminal, edit screen)
  terminal.add("n".bytes)
  wait_for(terminal, edit screen, "Jam 114 · gridlock · shortest 19", patience: 60s)
}

fn type_during_a_new_jam(terminal: net.Conn, edit screen: tui.Pane) {
  start_slow_jam(terminal, edit screen)
  terminal.add("hh1".bytes)

  // The emulator forgets what it showed, so that only a redraw can bring the message back.
  screen = tui.Pane.new(80, 24, 0)
  press_timed(terminal, edit screen, "\x0c", "Wedging carts")
  _ = Exec.resize(terminal, 10, 40)
  press_timed(terminal, edit screen, "", "The crossing needs")
  _ = Exec.resize(terminal, 24, 80)
  press_timed(terminal, edit screen, "", "Wedging carts")

  wait_for(terminal, edit screen, "Jam 114 · gridlock · shortest 19 · moves 0", patience: 60s)
  expect_silence(terminal, edit screen, 500ms)
  if not shows(screen, "Choose a cart by its number") { panic("a key was kept for the new jam") }
}

fn main() {
  _ = run(9, clear_by_hints)
  _ = run(30, call_off_then_run_the_search_out)
  _ = run(30, undo_then_repeat_h_during_searches)
  _ = run(113, type_during_a_new_jam)
  for (key, status) in [("q", 0), ("\x03", 130)] {
    _ = run(30, start_long_search, key, status)
    _ = run(113, start_slow_jam, key, status)
  }

  // A jam that went on being made after Esc would cost as much as one that's waited for.
  (called_off, made) = (run(113, call_off_a_new_jam), run(113, call_off_then_wait_for_the_jam))
  if called_off > made / 2 {
    panic("calling off a jam took {called_off}, and making it {made}")
  }
}
