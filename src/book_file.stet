// The book on the disk, which other windows may be changing too.
import io
import settings
import ./book { Book, loses_nothing }
import ./book_format

// A save usually holds the lock for a few milliseconds. One on a slow disk may hold it for longer
// than this, but that can't be told from a suspended window, so the save that's waiting fails.
const lock_wait = 1s

pub type BookFile {
  folder: Path?,                         // none if there's no home folder
  pub readonly book: Book = Book.new(),  // all that has been read or saved there
  has_lost: Bool = false,                // whether the file lacked some of that when it was read
  contents: List<u8>? = none,            // the file's bytes if they're sound, to decode them once
  pub readonly was_set_aside: Bool = false,
}

pub fn chosen_folder() -> Path? {
  settings.path("CARTS_HOME") else settings.path("HOME/.local/share/flower-carts")
}

pub fn BookFile.new(take folder: Path?) -> BookFile { BookFile { folder } }

fn BookFile.known_folder(self) -> Path { @folder else fail io.error("$HOME", :missing) }

// Returns false if the book is damaged. That reads as an empty one, as a missing one does.
// It needs no lock, since a save replaces the whole file at once.
pub fn BookFile.read(edit self) -> Bool {
  claim loses_nothing(old @book, @book)

  folder = @known_folder()
  found: List<u8>? = io.read("{folder}/book") catch io.Error { reason: :missing, .. } { none }

  if found == @contents { return true }

  decoded = if found is some(contents) { book_format.decode(contents) } else { some(Book.new()) }
  is_sound = decoded is not none
  stored = take decoded else Book.new()
  @has_lost = @book.has_more_than(stored)
  @book.add_all(stored)
  @contents = if is_sound { found } else { none }
  is_sound
}

// Reads the book, sets it aside if it's damaged, puts back what it has lost, and adds these plays.
// Saving may be slow, so `before_saving` is told what has been read.
pub fn BookFile.update(edit self, plays: Book, before_saving: fn(BookFile)) {
  // Only a book that has just been read whole, under the lock, is replaced.
  claim before io.save(_, _) { last BookFile.read returned true and io.lock returned _ }
  claim never uses files except [files.read, io.make_folders, io.lock, io.rename_new, io.save]

  if @read() and not @has_to_save(plays) { return }

  folder = @known_folder()
  if @contents is none { io.make_folders(folder) }
  _lock = io.lock("{folder}/", lock_wait)
  while not @read() {
    set_aside(folder)
    @was_set_aside = true
  }

  if not @has_to_save(plays) { return }

  before_saving(self)
  var book = copy @book
  book.add_all(plays)
  contents = book_format.encode(book)
  io.save("{folder}/book", contents)
  (@book, @has_lost, @contents) = (book, false, contents)
}

pub fn BookFile.has_to_save(self, plays: Book) -> Bool { @has_lost or not plays.entries.is_empty() }

fn set_aside(folder: Path) {
  var number = 1
  while io.exists("{folder}/book.damaged-{number}") { number += 1 }
  io.rename_new("{folder}/book", "{folder}/book.damaged-{number}")
}
