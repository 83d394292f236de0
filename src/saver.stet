// The saving thread, and how the view's thread asks it for work.
import cores
import io
import tasks
import ./book_file { BookFile }
import ./patience { longest_wait }
import ./shelf { Store }

const retry_interval = 1s

const asked = tasks.Notify.new()
pub const update_ended = tasks.Notify.new()

pub locked port Saver = Handshake {
  ask_for_update,
  is_update_wanted,
  is_idle,
  begin_update,
  end_update,
  ask_to_stop,
  is_stop_wanted,
}

// What the view has asked of the saving thread, and whether that's at work.
pub type Handshake {
  is_update_wanted: Bool = false,
  is_updating: Bool = false,
  is_stop_wanted: Bool = false,
}

pub fn Handshake.new() -> Handshake { Handshake {} }

// Returns false if this update has to wait for an earlier one.
pub fn Handshake.ask_for_update(edit self) -> Bool {
  was_idle = @is_idle()
  @is_update_wanted = true
  asked.wake_all()
  was_idle
}

pub fn Handshake.is_update_wanted(self) -> Bool { @is_update_wanted }

pub fn Handshake.is_idle(self) -> Bool { not @is_update_wanted and not @is_updating }

fn Handshake.begin_update(edit self) { (@is_update_wanted, @is_updating) = (false, true) }

fn Handshake.end_update(edit self) {
  @is_updating = false
  update_ended.wake_all()
}

pub fn Handshake.ask_to_stop(edit self) {
  @is_stop_wanted = true
  asked.wake_all()
}

fn Handshake.is_stop_wanted(self) -> Bool { @is_stop_wanted }

// Updates the book on request, until it's asked to stop. Returns the last update's failure, if any.
pub fn keep_up(edit file: BookFile) -> io.Error? {
  var failure: io.Error? = none, pause = forever
  loop {
    was_asked = asked.wait_until(pause, () => Saver.is_update_wanted() or Saver.is_stop_wanted())
    if Saver.is_stop_wanted() { return failure }

    began = Clock.monotonic()
    if was_asked or failure is not none {
      failure = update(edit file)
    } else {
      read_between_keys(edit file)
    }

    pause = pause_after(Clock.monotonic() - began, has_failed: failure is not none)
  }
}

// How long to wait before going on unasked. A failed update is tried again, and while the disk is
// too slow for a key to wait for, the book is read between keys.
fn pause_after(time_taken: Duration, has_failed: Bool) -> Duration {
  if has_failed {
    retry_interval
  } else if time_taken >= longest_wait {
    longest_wait
  } else {
    forever
  }
}

// Reads the book, mends it and saves the unsaved plays. Returns the failure, if there is one.
pub fn update(edit file: BookFile) -> io.Error? {
  Saver.begin_update()
  batch = Store.unsaved()
  var failure: io.Error? = none
  file.update(batch.plays, before_saving: read => Store.copy_from(read)) catch e { failure = e }

  Store.copy_from(file)
  if failure is none { Store.mark_saved(batch.count) } else { Store.mark_failed() }
  Saver.end_update()
  failure
}

// Reads the book and mends nothing. It gives way to an update, which will meet any trouble again.
fn read_between_keys(edit file: BookFile) {
  file = tasks.cancel_on_wake(asked, () => cores.without_blocking(() => {
    var later = copy file
    _ = later.read()
    later
  })) catch _ {
    return
  }

  Store.copy_from(file)
}
