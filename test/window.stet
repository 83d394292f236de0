// Types into the built program, PROGRAM, on a terminal of its own, and checks what it draws.
// Its book is in the folder carts.
import exec
import net
import settings
import tasks
import extra/tui
import ./typing { squeezed }

// How long a key may take to act, even during a wait.
const promptly = 250ms

pub fn shows(screen: tui.Pane, text: Str) -> Bool {
  squeezed(screen.frame(0).text()).contains(text)
}

// Plays the program's output on `screen`, which is a terminal emulator, until that shows `text`.
pub fn wait_for(terminal: net.Conn, edit screen: tui.Pane, text: Str, patience: Duration = 10s) {
  while not shows(screen, text) {
    output = tasks.limit_waits(patience, () => terminal.next()) catch _ { none }
    _ = screen.push(output else panic("it didn't show {text}, but {screen.frame(0).text()}"))
  }
}

// Types the keys, and fails unless the screen then shows `text` promptly.
pub fn press_timed(
  terminal: net.Conn,
  edit screen: tui.Pane,
  keys: Str,
  text: Str,
  limit: Duration = promptly,
) {
  typed_at = Clock.monotonic()
  terminal.add(keys.bytes)
  wait_for(terminal, edit screen, text)
  if Clock.monotonic() - typed_at > limit { panic("it was slow to show {text}") }
}

// Fails if the program draws anything in this time, which should be what the job would have taken.
pub fn expect_silence(terminal: net.Conn, edit screen: tui.Pane, time: Duration) {
  while (tasks.limit_waits(100ms, () => terminal.next()) catch _ { none }) is some(output) {
    _ = screen.push(output)  // This is the rest of the last frame.
  }

  if shows(screen, "Esc calls it off") { panic("it's still waiting") }
  if (tasks.limit_waits(time, () => terminal.next()) catch _ { none }) is not none {
    panic("it drew something later")
  }
}

// Starts the program on this gridlock jam, or with no arguments, plays it, and quits with
// `last_key`. Returns the processor time that it used.
pub fn run_program<E>(
  jam: Int?,
  play: fn(net.Conn, edit tui.Pane) fails E,
  last_key: Str = "q",
  status: Int = 0,
) -> Duration {
  program = settings.program("PROGRAM") else panic("PROGRAM isn't set")
  command: exec.Command = if jam is some(number) { "{program} gridlock {number}" } else { program }
  run_command(command, play, last_key, status)
}

pub fn run_command<E>(
  command: exec.Command,
  play: fn(net.Conn, edit tui.Pane) fails E,
  last_key: Str = "q",
  status: Int = 0,
  time_to_end: Duration = promptly,
) -> Duration {
  options = exec.Start {
    settings: [exec.EnvVar { name: "CARTS_HOME", value: "carts" }],
    input: :terminal,
    output: :terminal,
    rows: 24,
    columns: 80,
    input_permit: exec.any_input(),
  }

  :started(child) = exec.start(command, options) else panic("it didn't start")
  terminal = Exec.stream(child, :input) else panic("it has no terminal")
  var screen = tui.Pane.new(80, 24, 0)
  play(terminal, edit screen)
  typed_at = Clock.monotonic()
  terminal.add(last_key.bytes)

  // Read to the end, since it can't end while the terminal's buffer is full.
  while tasks.limit_waits(10s + time_to_end, () => terminal.next()) is not none {}
  _ = Exec.wait_without_reaping(child)
  if Clock.monotonic() - typed_at > time_to_end { panic("it was slow to end") }

  :ok(user, system, _) = Exec.resource_usage(child) else panic("its processor time isn't known")
  if exec.wait_for_end(child) != :exited(status) { panic("it didn't end with status {status}") }
  1us * (user + system)
}
