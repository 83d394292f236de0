// What happens once play is over: the last save, the wait for it, and the exit status.
import io
import tasks
import extra/term_ui as ui
import ./book_file { BookFile }
import ./saver { Saver }
import ./shelf { Store }

const time_to_save = 1m
const time_to_say_so = 1s

// How long the program has to finish after a signal such as SIGTERM.
pub const time_after_signal = 5s

const last_save_ended = tasks.Notify.new()

pub locked port LastSave = Progress { mark_ended, has_ended }

pub type Progress { has_ended: Bool = false }

pub fn Progress.new() -> Progress { Progress {} }

fn Progress.mark_ended(edit self) {
  @has_ended = true
  last_save_ended.wake_all()
}

fn Progress.has_ended(self) -> Bool { @has_ended }

// Stops the saving thread, waits for its last save, and returns the exit status.
pub fn wind_up(ending: ui.Ending) -> u8 {
  status = exit_status(ending)
  Saver.ask_to_stop()
  if not wait_for_last_save() { give_up(status) }
  status
}

table exit_status(ending: ui.Ending) -> u8 {
  :quit        => 0
  :interrupted => 130  // as a shell reports Ctrl-C
}

// The saving thread ends with this. `failure` is that of its latest update.
pub fn make_last_save(edit file: BookFile, take failure: io.Error?) {
  is_owed = failure is not none and file.has_to_save(Store.unsaved().plays)
  if is_owed or Saver.is_update_wanted() { failure = saver.update(edit file) }
  if failure is some(reason) and file.has_to_save(Store.unsaved().plays) {
    Log.line("carts: the book wasn't saved: {reason}")
  }

  report_damage()
  LastSave.mark_ended()
}

// Returns false if the player gave up, or the time ran out. After a signal it returns true, since
// that sets a limit of its own.
fn wait_for_last_save() -> Bool {
  ends_within(time_to_say_so)
    or tasks.is_canceled()
    or tasks.cancel_when(() => ends_within(time_to_save - time_to_say_so), offer_to_give_up)
    or tasks.is_canceled()
}

fn ends_within(time: Duration) -> Bool {
  last_save_ended.wait_until(time, () => LastSave.has_ended())
}

// Returns at Ctrl-C, or when it's canceled.
fn offer_to_give_up() {
  var nothing = ()
  options = ui.Options { uses_mouse: false, uses_alt: false }
  ending = ui.run(edit nothing, options, (_, edit provider) => with ui.View = edit provider {
    ui.text("Saving the book. Press Ctrl-C to give up.")
    if ui.is_pressed(:char('c'), mods: :ctrl) { ui.quit() }
  })

  // Closing the terminal isn't giving up.
  if ending is :interrupted { _ = tasks.sleep(forever) }
}

// Ends the program at once, since a call that's waiting for the disk can't always be called off.
fn give_up(status: u8) -> never {
  Log.line("carts: the book wasn't saved, because the disk was too slow")
  report_damage()
  tasks.quit(status)
}

// The last save may have found the damage, too late for the screen.
fn report_damage() {
  if Store.condition().was_set_aside {
    Log.line("carts: the book was damaged, and has been set aside")
  }
}
