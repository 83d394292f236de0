// Saves each play, and fetches what other windows have saved, in a task beside the view.
import io
import tasks
import ./background
import ./book { Book }
import ./book_file { BookFile }

// The longest that a key waits for the disk.
const patience = 200ms

const retry_interval = 1s

const update_wanted = tasks.Notify.new()
const update_ended = tasks.Notify.new()

pub type Saving = keeping_up | behind | failing

// What the player has to be told about the book.
pub data Condition { saving: Saving = :keeping_up, was_set_aside: Bool = false }

pub shared port Store = Shelf {
  current,
  condition,
  add,
  ask_to_look,
  is_looking,
  holds_up_play,
  fall_behind,
  has_work,
  batch,
  end_update,
}

// Plays that haven't been saved. Several of one jam make one entry, so they're counted too.
type Batch { plays: Book = Book.new(), count: Size = 0 }

pub type Shelf {
  book: Book,  // what's saved, and what's still to be
  unsaved: Batch = Batch {},
  wants_look: Bool = false,
  state: Condition = Condition {},
}

pub fn Shelf.new(take book: Book) -> Shelf { Shelf { book } }

pub fn Shelf.current(self) -> Book { @book }

pub fn Shelf.condition(self) -> Condition { @state }

fn Shelf.add(edit self, play: Book) {
  @book.add_all(play)
  @unsaved.plays.add_all(play)
  @unsaved.count += 1
  update_wanted.wake_all()
}

// Returns false if there's no need, since an update is already on its way.
fn Shelf.ask_to_look(edit self) -> Bool {
  if @has_work() or @state.saving is :failing { return false }
  @wants_look = true
  update_wanted.wake_all()
  true
}

fn Shelf.is_looking(self) -> Bool { @wants_look }

// A kill may lose one play, but no more unless the screen warns of it.
fn Shelf.holds_up_play(self) -> Bool { @unsaved.count > 1 and @state.saving is :keeping_up }

fn Shelf.fall_behind(edit self) { @state.saving = :behind }

fn Shelf.has_work(self) -> Bool { @wants_look or @unsaved.count > 0 }

fn Shelf.batch(self) -> Batch { @unsaved }

// `saved_count` is how many plays the update saved, or none if it failed.
fn Shelf.end_update(edit self, take stored: Book, was_set_aside: Bool, saved_count: Size?) {
  @unsaved.count -= saved_count else 0
  if @unsaved.count == 0 { @unsaved = Batch {} }

  stored.add_all(@unsaved.plays)
  (@book, @wants_look) = (stored, false)

  saving: Saving = if saved_count is none {
    :failing
  } else if @unsaved.count > 1 and @state.saving is not :keeping_up {
    :behind
  } else {
    :keeping_up
  }

  state = Condition { saving, was_set_aside }
  if replace(edit @state, state) != state { background.news.wake_all() }
  update_ended.wake_all()
}

// Waits to hear of what other windows have saved.
pub fn look() {
  if Store.ask_to_look() {
    _ = update_ended.wait_until(patience, () => not Store.is_looking())
  }
}

// Returns at once, unless the play before this one hasn't been saved yet.
pub fn save(play: Book) {
  Store.add(play)
  if not update_ended.wait_until(patience, () => not Store.holds_up_play()) { Store.fall_behind() }
}

// Runs until it's canceled, and then saves what's left.
pub fn keep(take file: BookFile) {
  while update_wanted.wait_until(() => Store.has_work()) and not tasks.is_canceled() {
    while update(edit file) is not none and not tasks.is_canceled() {
      _ = update_wanted.wait(retry_interval)
    }
  }

  if file.has_to_save(Store.batch().plays)
      and as_cleanup(() => update(edit file)) is some(failure) {
    Log.line("carts: the book wasn't saved: {failure}")
  }

  // The last save may have found the damage, too late for the screen.
  if file.was_set_aside {
    Log.line("carts: the book was damaged, and has been set aside")
  }
}

// Returns the failure, if there is one.
fn update(edit file: BookFile) -> io.Error? {
  batch = Store.batch()
  file.update(batch.plays) catch failure {
    Store.end_update(file.book, file.was_set_aside, none)
    return failure
  }

  Store.end_update(file.book, file.was_set_aside, batch.count)
  none
}
