// This window's copy of the book, and the plays that are still to be saved. The view puts plays on
// the shelf, and the saving thread takes them off.
import ./background
import ./book { Book }
import ./book_file { BookFile }

pub type Saving = keeping_up | behind | failing

// What the player has to be told about the book.
pub data Condition { saving: Saving = :keeping_up, was_set_aside: Bool = false }

// Several plays of one jam make one entry, so they're counted too.
pub data Batch { plays: Book = Book.new(), count: Size = 0 }

pub locked port Store = Shelf {
  book,
  condition,
  unsaved,
  add_play,
  holds_up_play,
  fall_behind,
  copy_from,
  mark_saved,
  mark_failed,
}

pub type Shelf {
  book: Book,  // what's saved, and what's still to be
  unsaved: Batch = Batch {},
  condition: Condition = Condition {},
}

pub fn Shelf.new(take book: Book) -> Shelf { Shelf { book } }

pub fn Shelf.book(self) -> Book { @book }

pub fn Shelf.condition(self) -> Condition { @condition }

pub fn Shelf.unsaved(self) -> Batch { @unsaved }

pub fn Shelf.add_play(edit self, play: Book) {
  @book.add_all(play)
  @unsaved.plays.add_all(play)
  @unsaved.count += 1
}

// A kill may lose one play, but no more unless the screen warns of it.
pub fn Shelf.holds_up_play(self) -> Bool { @unsaved.count > 1 and @condition.saving is :keeping_up }

// Gives that warning if it's needed, so that play can go on.
pub fn Shelf.fall_behind(edit self) {
  if @holds_up_play() { @condition.saving = :behind }
}

// Takes in all that the saving thread has read or saved so far.
pub fn Shelf.copy_from(edit self, file: BookFile) {
  @book = file.book
  @book.add_all(@unsaved.plays)
  @announce(Condition { ..@condition, was_set_aside: file.was_set_aside })
}

// The earliest `count` of the unsaved plays have been saved. A warning stays until all have.
pub fn Shelf.mark_saved(edit self, count: Size) {
  @unsaved.count -= count
  if @unsaved.count == 0 { @unsaved = Batch {} }

  is_behind = @unsaved.count > 0 and @condition.saving is not :keeping_up
  @announce(Condition { ..@condition, saving: if is_behind { :behind } else { :keeping_up } })
}

pub fn Shelf.mark_failed(edit self) { @announce(Condition { ..@condition, saving: :failing }) }

fn Shelf.announce(edit self, condition: Condition) {
  if replace(edit @condition, condition) != condition { background.news.wake_all() }
}
