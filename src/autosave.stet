// Saves each play, and fetches what other windows have saved, on a thread beside the view's.
import cores
import io
import tasks
import ./book { Book }
import ./book_file { BookFile }
import ./patience { KeyWaits, longest_wait }
import ./shelf { Store }

// A play may always wait this long, since not even a held key comes as often.
const time_between_keys = 25ms

const retry_interval = 1s

const update_wanted = tasks.Notify.new()
const update_ended = tasks.Notify.new()

pub locked port Saver = Handshake {
  ask_for_update,
  is_update_wanted,
  is_idle,
  begin_update,
  end_update,
  close,
  is_closed,
  finish,
  has_finished,
}

locked port Savers = cores.Crew<()>

// Play ends first, and then the saving of it.
type Stage = open | closed | finished

// What the view has asked of the saving thread, and whether that's at work.
pub type Handshake {
  is_update_wanted: Bool = false,
  is_updating: Bool = false,
  stage: Stage = :open,
}

pub fn Handshake.new() -> Handshake { Handshake {} }

// Returns false if this update has to wait for an earlier one.
fn Handshake.ask_for_update(edit self) -> Bool {
  was_idle = @is_idle()
  @is_update_wanted = true
  update_wanted.wake_all()
  was_idle
}

fn Handshake.is_update_wanted(self) -> Bool { @is_update_wanted }

fn Handshake.is_idle(self) -> Bool { not @is_update_wanted and not @is_updating }

fn Handshake.begin_update(edit self) { (@is_update_wanted, @is_updating) = (false, true) }

fn Handshake.end_update(edit self) {
  @is_updating = false
  update_ended.wake_all()
}

fn Handshake.close(edit self) {
  if @stage is :open { @stage = :closed }
  update_wanted.wake_all()
}

fn Handshake.is_closed(self) -> Bool { @stage is not :open }

fn Handshake.finish(edit self) {
  @stage = :finished
  update_ended.wake_all()
}

fn Handshake.has_finished(self) -> Bool { @stage is :finished }

// Asks for what other windows have saved, and waits for it unless an earlier update is in the way.
// While saving fails, the thread's own retries do that.
pub fn refresh() {
  if Store.condition().saving is :failing { return }
  if Saver.ask_for_update() { wait_briefly(0ms, () => Saver.is_idle()) }
}

// Returns at once, unless the play before this one hasn't been saved yet.
pub fn save(play: Book) {
  Store.add_play(play)
  _ = Saver.ask_for_update()
  wait_briefly(time_between_keys, () => not Store.holds_up_play())
  Store.fall_behind()
}

fn wait_briefly(at_least: Duration, is_done: nonblocking fn() -> Bool) {
  began = Clock.monotonic()
  _ = update_ended.wait_until(max(KeyWaits.left_at(began), at_least), is_done)
  KeyWaits.spend(began, Clock.monotonic())
}

// Keeps the book while `play` runs. That takes a thread, since even under `cores.without_blocking`
// a rename holds up the other tasks.
pub fn keep_during<R: Copy + Owned>(file: BookFile, play: concurrent fn() -> R) -> R {
  with Savers = cores.Crew<()>.new(max_threads: 1) {
    cores.with_threads(
      Savers,
      () => {
        if not Savers.start(()) { panic("there's no thread to save the book on") }
        outcome = play()
        Saver.close()
        outcome
      },
      // A signal ends `play`, but mustn't throw away a save that's under way.
      _ => tasks.uncanceled(forever, () => keep(file)),
    )
  }
}

// Call this once play is over. It returns false if saving hasn't ended within this time.
pub fn finish(time: Duration) -> Bool {
  Saver.close()
  update_ended.wait_until(time, () => Saver.has_finished())
}

// Ends the program at once, since a call that's waiting for the disk can't always be called off.
pub fn give_up(status: u8) -> never {
  Log.line("carts: the book wasn't saved, because the disk was too slow")
  report_damage()
  tasks.quit(status)
}

// Runs until the store is closed, and then saves what's left.
fn keep(take file: BookFile) {
  var failure: io.Error? = none, pause = forever
  loop {
    is_wanted = update_wanted.wait_until(pause, () => Saver.is_update_wanted() or Saver.is_closed())
    if Saver.is_closed() { break }

    began = Clock.monotonic()
    if is_wanted or failure is not none {
      failure = update(edit file)
    } else {
      read_between_keys(edit file)
    }

    // While the disk is too slow for a key to wait for, the book is read between keys too.
    is_slow = Clock.monotonic() - began >= longest_wait
    pause = if failure is not none {
      retry_interval
    } else if is_slow {
      longest_wait
    } else {
      forever
    }
  }

  is_owed = failure is not none and file.has_to_save(Store.unsaved().plays)
  if is_owed or Saver.is_update_wanted() { failure = update(edit file) }
  if failure is some(reason) and file.has_to_save(Store.unsaved().plays) {
    Log.line("carts: the book wasn't saved: {reason}")
  }

  report_damage()
  Saver.finish()
}

// The last save may have found the damage, too late for the screen.
fn report_damage() {
  if Store.condition().was_set_aside {
    Log.line("carts: the book was damaged, and has been set aside")
  }
}

// Reads the book, mends it and saves the unsaved plays. Returns the failure, if there is one.
fn update(edit file: BookFile) -> io.Error? {
  Saver.begin_update()
  batch = Store.unsaved()
  var failure: io.Error? = none
  file.update(batch.plays, before_saving: read => Store.copy_from(read)) catch e { failure = e }

  Store.copy_from(file)
  if failure is none { Store.mark_saved(batch.count) } else { Store.mark_failed() }
  Saver.end_update()
  failure
}

// Reads the book and mends nothing. It gives way to an update, which will meet any trouble again.
fn read_between_keys(edit file: BookFile) {
  file = tasks.cancel_on_wake(update_wanted, () => cores.without_blocking(() => {
    var later = copy file
    _ = later.read()
    later
  })) catch _ {
    return
  }

  Store.copy_from(file)
}
