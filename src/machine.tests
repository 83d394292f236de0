// Helpers that run copies of the whole program, in windows on a simulated machine.
import extra/tui
import server/scenarios { HostProcess, becomes_true, start_command, wait }
import /test/typing { squeezed, with_arrows }
import ./main

pub const not_saved = "isn't being saved"

pub fn on_machine(scene: fn()) {
  scenarios.run(main.main, autostart: false, settings: ["CARTS_HOME=carts"], scene)
}

// What's on the screen, with a single space between words.
pub fn screen(window: HostProcess) -> Text {
  var pane = tui.Pane.new(80, 24, 0)
  _ = pane.push(window.terminal_output().bytes)
  squeezed(pane.frame(0).text())
}

pub fn has_printed(window: HostProcess, text: Str) -> Bool {
  window.terminal_output().contains(text)
}

// Types the keys, in which < > ^ and v are the arrows, and waits until all these texts are shown.
pub fn press(window: HostProcess, keys: Str, texts: [Str]) {
  window.type_text(with_arrows(keys))
  _ = becomes_true(5s, () => texts.all(text => screen(window).contains(text)))
  for text in texts { expect screen(window).contains(text) }
}

pub fn open_window(arguments: Str, texts: [Str] = []) -> HostProcess {
  window = start_command(arguments, has_terminal: true)
  press(window, "", ["Flower Carts"])
  for text in texts { expect screen(window).contains(text) }
  window
}

pub fn quit(window: HostProcess) {
  window.type_text("q")
  expect window.wait_for_exit(5s) == 0
}

// Nothing on the screen says that a play has reached the disk, but this is ample on a quick one.
pub fn wait_for_saving() { wait(1s) }
