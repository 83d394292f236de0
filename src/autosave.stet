// Saves each play, and fetches what other windows have saved, on a thread beside the view's.
import cores
import io
import tasks
import ./background
import ./book { Book }
import ./book_file { BookFile }
import ./patience { KeyWaits, longest_wait }

// A play may always wait this long, since not even a held key comes as often.
const time_between_keys = 25ms

const retry_interval = 1s

const update_wanted = tasks.Notify.new()
const update_ended = tasks.Notify.new()

pub type Saving = keeping_up | behind | failing

// What the player has to be told about the book.
pub data Condition { saving: Saving = :keeping_up, was_set_aside: Bool = false }

pub locked port Store = Shelf {
  current,
  condition,
  add,
  ask_to_look,
  is_busy,
  holds_up_play,
  fall_behind,
  wants_update,
  batch,
  begin_update,
  see,
  end_update,
  close,
  is_closed,
  finish,
  has_finished,
}

locked port Savers = cores.Crew<()>

// Plays that haven't been saved. Several of one jam make one entry, so they're counted too.
type Batch { plays: Book = Book.new(), count: Size = 0 }

// Play ends first, and then the saving of it.
type Stage = open | closed | finished

pub type Shelf {
  book: Book,  // what's saved, and what's still to be
  unsaved: Batch = Batch {},
  is_update_wanted: Bool = false,
  is_updating: Bool = false,
  stage: Stage = :open,
  state: Condition = Condition {},
}

pub fn Shelf.new(take book: Book) -> Shelf { Shelf { book } }

pub fn Shelf.current(self) -> Book { @book }

pub fn Shelf.condition(self) -> Condition { @state }

fn Shelf.add(edit self, play: Book) {
  @book.add_all(play)
  @unsaved.plays.add_all(play)
  @unsaved.count += 1
  @is_update_wanted = true
  update_wanted.wake_all()
}

// Returns false if the look isn't worth waiting for, since it has to follow another update.
fn Shelf.ask_to_look(edit self) -> Bool {
  if @state.saving is :failing { return false }
  was_busy = @is_busy()
  @is_update_wanted = true
  update_wanted.wake_all()
  not was_busy
}

fn Shelf.is_busy(self) -> Bool { @is_update_wanted or @is_updating }

// A kill may lose one play, but no more unless the screen warns of it.
fn Shelf.holds_up_play(self) -> Bool { @unsaved.count > 1 and @state.saving is :keeping_up }

fn Shelf.fall_behind(edit self) {
  if @holds_up_play() { @state.saving = :behind }
}

fn Shelf.wants_update(self) -> Bool { @is_update_wanted }

fn Shelf.batch(self) -> Batch { @unsaved }

fn Shelf.begin_update(edit self) -> Batch {
  (@is_update_wanted, @is_updating) = (false, true)
  @unsaved
}

fn Shelf.see(edit self, take stored: Book, was_set_aside: Bool) {
  stored.add_all(@unsaved.plays)
  @book = stored
  if replace(edit @state.was_set_aside, was_set_aside) != was_set_aside {
    background.news.wake_all()
  }
}

// `saved_count` is how many plays the update saved, or none if it failed.
fn Shelf.end_update(edit self, saved_count: Size?) {
  @unsaved.count -= saved_count else 0
  if @unsaved.count == 0 { @unsaved = Batch {} }

  saving: Saving = if saved_count is none {
    :failing
  } else if @unsaved.count > 0 and @state.saving is not :keeping_up {
    :behind
  } else {
    :keeping_up
  }

  if replace(edit @state.saving, saving) != saving { background.news.wake_all() }
  @is_updating = false
  update_ended.wake_all()
}

fn Shelf.close(edit self) {
  if @stage is :open { @stage = :closed }
  update_wanted.wake_all()
}

fn Shelf.is_closed(self) -> Bool { @stage is not :open }

fn Shelf.finish(edit self) {
  @stage = :finished
  update_ended.wake_all()
}

fn Shelf.has_finished(self) -> Bool { @stage is :finished }

// Waits to hear of what other windows have saved.
pub fn look() {
  if Store.ask_to_look() { wait_briefly(0ms, () => not Store.is_busy()) }
}

// Returns at once, unless the play before this one hasn't been saved yet.
pub fn save(play: Book) {
  Store.add(play)
  wait_briefly(time_between_keys, () => not Store.holds_up_play())
  Store.fall_behind()
}

fn wait_briefly(at_least: Duration, is_done: nonblocking fn() -> Bool) {
  began = Clock.monotonic()
  _ = update_ended.wait_until(max(KeyWaits.left_at(began), at_least), is_done)
  KeyWaits.spend(began, Clock.monotonic())
}

// Keeps the book while `play` runs. That takes a thread, since even under `cores.without_blocking`
// a rename holds up the other tasks.
pub fn keep_during<R: Copy + Owned>(file: BookFile, play: concurrent fn() -> R) -> R {
  with Savers = cores.Crew<()>.new(max_threads: 1) {
    cores.with_threads(
      Savers,
      () => {
        if not Savers.start(()) { panic("there's no thread to save the book on") }
        outcome = play()
        Store.close()
        outcome
      },
      // A signal ends `play`, but mustn't throw away a save that's under way.
      _ => tasks.uncanceled(forever, () => keep(file)),
    )
  }
}

// Call this once play is over. It returns false if saving hasn't ended within this time.
pub fn finish(time: Duration) -> Bool {
  Store.close()
  update_ended.wait_until(time, () => Store.has_finished())
}

// Ends the program at once, since a call that's waiting for the disk can't always be called off.
pub fn give_up(status: u8) -> never {
  Log.line("carts: the book wasn't saved, because the disk was too slow")
  report_damage()
  tasks.quit(status)
}

// Runs until the store is closed, and then saves what's left.
fn keep(take file: BookFile) {
  var failure: io.Error? = none, pause = forever
  loop {
    is_wanted = update_wanted.wait_until(pause, () => Store.wants_update() or Store.is_closed())
    if Store.is_closed() { break }

    began = Clock.monotonic()
    if is_wanted or failure is not none {
      failure = update(edit file)
    } else {
      read_ahead(edit file)
    }

    // While the disk is too slow for a key to wait for, the book is read between keys too.
    is_slow = Clock.monotonic() - began >= longest_wait
    pause = if failure is not none {
      retry_interval
    } else if is_slow {
      longest_wait
    } else {
      forever
    }
  }

  is_owed = failure is not none and file.has_to_save(Store.batch().plays)
  if is_owed or Store.wants_update() { failure = update(edit file) }
  if failure is some(reason) and file.has_to_save(Store.batch().plays) {
    Log.line("carts: the book wasn't saved: {reason}")
  }

  report_damage()
  Store.finish()
}

// The last save may have found the damage, too late for the screen.
fn report_damage() {
  if Store.condition().was_set_aside {
    Log.line("carts: the book was damaged, and has been set aside")
  }
}

// Returns the failure, if there is one.
fn update(edit file: BookFile) -> io.Error? {
  batch = Store.begin_update()
  file.update(batch.plays, before_saving: pass_on) catch failure {
    pass_on(file)
    Store.end_update(none)
    return failure
  }

  pass_on(file)
  Store.end_update(batch.count)
  none
}

// Reads the book and mends nothing. It gives way to an update, which will meet any trouble again.
fn read_ahead(edit file: BookFile) {
  file = tasks.cancel_on_wake(update_wanted, () => cores.without_blocking(() => {
    var later = copy file
    _ = later.read()
    later
  })) catch _ {
    return
  }

  pass_on(file)
}

fn pass_on(file: BookFile) { Store.see(file.book, file.was_set_aside) }
