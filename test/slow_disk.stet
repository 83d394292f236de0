// Plays on a disk that's slow, which strace imitates by delaying some system calls.
import exec { any_argument }
import io
import net
import settings
import tasks
import extra/tui
import ./typing { short_way, with_arrows }
import ./window { press_timed, run_command, shows, wait_for }

// A key may wait for 200 ms, and strace and the other scripts add to that. src/autosave.tests has
// the exact limit.
const about_a_quarter_second = 400ms

const behind = "Saving is behind"

// Gentle 1, with each of these calls delayed.
fn delaying(calls: Str, delay: Duration) -> exec.Command {
  program = settings.path("PROGRAM") else panic("PROGRAM isn't set")
  injection = "{calls}:delay_enter={delay.ms()}ms"
  "strace -f -qq --seccomp-bpf -o /dev/null --trace={any_argument(calls)} --inject={any_argument(injection)} {any_argument(program)} gentle 1"
}

fn on_usual_disk() -> exec.Command {
  program = settings.program("PROGRAM") else panic("PROGRAM isn't set")
  "{program} gentle 1"
}

fn begin_book(keys: Str, text: Str) {
  io.remove_tree("carts")
  _ = run_command(on_usual_disk(), time_to_end: 10s, play: (terminal, edit screen) => {
    wait_for(terminal, edit screen, "moves 0")
    terminal.add(with_arrows(keys).bytes)
    wait_for(terminal, edit screen, text)
  })
}

fn expect_saved(moves: Int) {
  _ = run_command(on_usual_disk(), (terminal, edit screen) => {
    wait_for(terminal, edit screen, "moves {moves}")
  })
}

fn make_four_moves(terminal: net.Conn, edit screen: tui.Pane) {
  wait_for(terminal, edit screen, "moves 0", patience: 30s)
  press_timed(terminal, edit screen, "1\x1b[B ", "moves 1", about_a_quarter_second)
  _ = tasks.sleep(100ms)
  for (key, text) in [
    ("3", "Cart 3"),
    ("\x1b[A", "Press Space"),
    (" ", "moves 2"),
    ("\x1b[A", "moves 3"),
    ("4\x1b[A ", "moves 4"),
    ("h", "Hint:"),
  ] {
    press_timed(terminal, edit screen, key, text, about_a_quarter_second)
  }

  if not shows(screen, behind) { panic("it didn't say that saving is behind") }
}

fn quit_after_four_moves(terminal: net.Conn, edit screen: tui.Pane) {
  make_four_moves(terminal, edit screen)
  terminal.add("q".bytes)
  wait_for(terminal, edit screen, "Saving the book. Press Ctrl-C to give up.")
}

// The book takes longer to read than a key may wait, and each key comes long after the hint.
fn share_help_with_slow_window(terminal: net.Conn, edit screen: tui.Pane) {
  wait_for(terminal, edit screen, "Picked up", patience: 30s)
  _ = tasks.sleep(2s)
  _ = run_command(on_usual_disk(), time_to_end: 10s, play: (other, edit its_screen) => {
    wait_for(other, edit its_screen, "Picked up")
    other.add("h".bytes)
    wait_for(other, edit its_screen, "Hint:")
  })

  _ = tasks.sleep(2s)
  press_timed(terminal, edit screen, "u", "Took back the restart.", about_a_quarter_second)
  terminal.add(with_arrows(short_way.trim_prefix("1v ")).bytes)
  wait_for(terminal, edit screen, "You had help.")
}

fn main() {
  probe = exec.run("strace -f -qq -o /dev/null true").output_if_ok() catch _ { none }
  if probe is none {
    io.save(settings.path("SKIP_FILE") else panic("strace doesn't run"), "strace doesn't run here")
    return
  }

  for (calls, delay) in [("/^rename", 1s), ("/^openat", 100ms), ("/^openat", 200ms)] {
    begin_book("1v u", "Took back a move.")
    _ = run_command(delaying(calls, delay), make_four_moves, time_to_end: 30s)
    expect_saved(moves: 4)
  }

  begin_book("1v r", "Restarted.")
  _ = run_command(delaying("/^openat", 300ms), share_help_with_slow_window, time_to_end: 60s)

  io.remove_tree("carts")
  _ = run_command(delaying("fsync", 3s), quit_after_four_moves, last_key: "", time_to_end: 60s)
  expect_saved(moves: 4)
}
