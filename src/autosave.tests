// These tests run copies of the whole program, in windows on a simulated machine.
import extra/tui
import server/scenarios { HostProcess, becomes_true, start_command, wait }
import ./main

fn on_machine(scene: fn()) {
  scenarios.run(main.main, autostart: false, settings: ["CARTS_HOME=carts"], scene)
}

// What's on the screen, with a single space between words.
fn screen(window: HostProcess) -> Text {
  var pane = tui.Pane.new(80, 24, 0)
  _ = pane.push(window.terminal_output().bytes)
  pane.frame(0).text().words().list().join(" ")
}

// Types the keys, in which < > ^ and v are the arrows, and waits until all these texts are shown.
fn press(window: HostProcess, keys: Str, texts: [Str]) {
  window.type_text(
    keys.replace("^", "\x1b[A").replace("v", "\x1b[B").replace(">", "\x1b[C").replace("<", "\x1b[D")
  )
  _ = becomes_true(5s, () => texts.all(text => screen(window).contains(text)))
  for text in texts { expect screen(window).contains(text) }
}

fn open_window(arguments: Str, texts: [Str] = []) -> HostProcess {
  window = start_command(arguments, has_terminal: true)
  press(window, "", ["Flower Carts"])
  for text in texts { expect screen(window).contains(text) }
  window
}

fn quit(window: HostProcess) {
  window.type_text("q")
  expect window.wait_for_exit(5s) == 0
}

const picked_up = "Picked up where you left off."

test "a jam comes back with every undo, however the game ended" with scenarios {
  on_machine(() => {
    first = open_window("gentle 1")
    start = screen(first).cut_text("moves 0").1?.cut_text("Choose a cart").0 else panic("no board")
    press(first, "1v 3^ ^4^", ["moves 3", "Press Space to stop here"])
    match each("q", "Ctrl-C", "hangup", "kill") {
      "q" => first.type_text("q")
      "Ctrl-C" => first.type_text("\x03")
      "hangup" => first.signal(:hup)
      else => {
        wait(1s)
        first.signal(:kill)
      }
    }

    expect first.wait_for_exit(5s) is not none
    second = open_window("gentle 1", ["Jam 1 · gentle", "moves 3", picked_up, "3 ✓ delivered"])
    press(second, "u", ["moves 2", "3 wants ✿rose ❀lily"])
    press(second, "uu", ["moves 0", start])
  })
}
