// The wait for the book to be saved, once the game has been quit.
import tasks
import extra/term_ui as ui
import ./autosave

const time_to_save = 1m
const time_to_say_so = 1s

// Returns false if the player gave up, or the time ran out. After a signal it returns true, since
// that sets a limit of its own.
pub fn wait_for_saving() -> Bool {
  autosave.finish(time_to_say_so)
    or tasks.is_canceled()
    or tasks.cancel_when(() => autosave.finish(time_to_save - time_to_say_so), offer_to_give_up)
    or tasks.is_canceled()
}

// Returns at Ctrl-C, or when it's canceled.
fn offer_to_give_up() {
  var nothing = ()
  options = ui.Options { uses_mouse: false, uses_alt: false }
  ending = ui.run(edit nothing, options, (_, edit provider) => with ui.View = edit provider {
    ui.text("Saving the book. Press Ctrl-C to give up.")
    if ui.is_pressed(:char('c'), mods: :ctrl) { ui.quit() }
  })

  // Closing the terminal isn't giving up.
  if ending is :interrupted { _ = tasks.sleep(forever) }
}
