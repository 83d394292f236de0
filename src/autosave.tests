// These tests run copies of the whole program, in windows on a simulated machine.
import extra/tui
import server/scenarios { HostProcess, becomes_true, start_command, wait }
import ./main

fn on_machine(scene: fn()) {
  scenarios.run(main.main, autostart: false, settings: ["CARTS_HOME=carts"], scene)
}

// What's on the screen, with a single space between words.
fn screen(window: HostProcess) -> Text {
  var pane = tui.Pane.new(80, 24, 0)
  _ = pane.push(window.terminal_output().bytes)
  pane.frame(0).text().words().list().join(" ")
}

// Types the keys, in which < > ^ and v are the arrows, and waits until all these texts are shown.
fn press(window: HostProcess, keys: Str, texts: [Str]) {
  window.type_text(
    keys.replace("^", "\x1b[A").replace("v", "\x1b[B").replace(">", "\x1b[C").replace("<", "\x1b[D")
  )
  _ = becomes_true(5s, () => texts.all(text => screen(window).contains(text)))
  for text in texts { expect screen(window).contains(text) }
}

fn open_window(arguments: Str, texts: [Str] = []) -> HostProcess {
  window = start_command(arguments, has_terminal: true)
  press(window, "", ["Flower Carts"])
  for text in texts { expect screen(window).contains(text) }
  window
}

fn quit(window: HostProcess) {
  window.type_text("q")
  expect window.wait_for_exit(5s) == 0
}

const picked_up = "Picked up where you left off."

test "a jam comes back with every undo, however the game ended" with scenarios {
  on_machine(() => {
    first = open_window("gentle 1")
    start = screen(first).cut_text("moves 0").1?.cut_text("Choose a cart").0 else panic("no board")
    press(first, "1v 3^ ^4^", ["moves 3", "Press Space to stop here"])
    match each("q", "Ctrl-C", "hangup", "kill") {
      "q" => first.type_text("q")
      "Ctrl-C" => first.type_text("\x03")
      "hangup" => first.signal(:hup)
      else => {
        wait(1s)
        first.signal(:kill)
      }
    }

    expect first.wait_for_exit(5s) is not none
    second = open_window("", ["Jam 1 · gentle", "moves 3", picked_up, "3 ✓ delivered"])
    press(second, "u", ["moves 2", "3 wants ✿rose ❀lily"])
    press(second, "uu", ["moves 0", start])
  })
}

// These clear gentle 1, in 8 moves and in 10.
const short_way = "1v 3^ ^4^ 5>>>1vv2<<<4^^^"
const long_way = "4^ v {short_way}"

test "best scores are kept, and a cleared jam is followed by the next" with scenarios {
  on_machine(() => {
    window = open_window("gentle 1")
    press(window, long_way, ["Every order delivered in 10 moves!", "You did it alone. A new best!"])
    press(window, "r{short_way}", ["in 8 moves!", "You did it alone. A new best!"])
    press(window, "r{long_way}", ["in 10 moves!", "You did it alone. Press"])
    press(window, "b", [
      "1 jam cleared · 1 cleared alone in its shortest",
      "gentle 1 shortest 8 alone 8 with help - Up/Down",
    ])
    quit(window)

    second = open_window("", ["Jam 2 · gentle", "moves 0", "Choose a cart"])
    press(second, "2v ", ["moves 1"])
    press(second, "b", ["▶ gentle 2"])
    press(second, "v\r", ["Jam 1 · gentle", "moves 0"])
    press(second, short_way, ["You did it alone. Press"])
    quit(second)

    // The jam that follows may be in the book too.
    _ = open_window("", ["Jam 2 · gentle", "moves 1", picked_up])
  })
}

test "a rating alone, or an empty book, gives a random jam" with scenarios {
  on_machine(() => {
    quit(open_window("", ["gentle", "moves 0"]))
    window = open_window("gentle 4294967295")
    press(window, "h", ["Hint:"])
    quit(window)
    expect not screen(open_window("gentle", ["moves 0"])).contains("Jam 4294967295")
  })
}
