import sim
import system { FakeDisk }
import tasks
import ./entry { Entry }
import ./samples { Play, book_of, courier_entry, courier_solution }

with Fs, Disk, FileInfo, FileControl = FakeDisk.new()

fn new_window() -> BookFile { BookFile.new("carts") }

// These tests have no screen to tell what has been read.
fn BookFile.update_with(edit self, plays: Book) {
  @update(plays, before_saving: _ => {})
}

// A book with one play, which clears this jam.
fn victory(number: u32, detours: Size = 0) -> Book {
  book_of([courier_entry(courier_solution(detours), number, number: number)])
}

// Each saved jam's number and best score.
fn saved_scores() -> List<(u32, Size?)> {
  var file = new_window()
  expect file.read()
  file.book.most_recent_first().map(each => (each.puzzle.number, each.best_alone?.size))
}

test "the folder is made only when there's something to save, and again if it's removed" {
  var file = new_window()
  file.update_with(Book.new())
  expect not Fs.is_folder("carts")

  file.update_with(victory(1))
  expect saved_scores() == [(1, 6)] and not file.was_set_aside

  io.remove_tree("carts")
  file.update_with(victory(2))
  expect saved_scores() == [(2, 6), (1, 6)]
}

fn try_to_save(edit file: BookFile, plays: Book) -> Bool {
  file.update_with(plays) catch _ { return false }
  true
}

test "windows that save at once lose none of each other's entries or scores" {
  failed = simulate(() => tasks.map_index(3, window => {
    var file = new_window()
    [victory(9, detours: window), victory(u32(window))].filter(
      plays => not try_to_save(edit file, plays)
    )
  }))

  // Only the saves that said they had failed are made again.
  var later = new_window()
  for plays in failed.join([]) { later.update_with(plays) }
  expect not later.was_set_aside
  expect saved_scores() == [(9, 6), (2, 6), (1, 6), (0, 6)]
}

test "a power cut during a save leaves the old book or the new" {
  var file = new_window()
  file.update_with(victory(1))
  Disk.power_loss_after = Disk.changes_tried + each(0..10)
  file.update_with(victory(2)) catch _ {}
  Disk.restart(each(0..10))
  expect saved_scores() == [(1, 6)] or saved_scores() == [(2, 6), (1, 6)]
}

test "each damaged book is set aside under a name of its own" {
  var file = new_window()
  file.update_with(victory(1))
  half = copy Fs.files["carts/book"][..40]
  Fs.files["carts/book"] = half
  file.update_with(Book.new())
  expect file.was_set_aside and saved_scores() == [(1, 6)]

  Fs.files["carts/book"] = []
  file.update_with(victory(2))
  expect saved_scores() == [(2, 6), (1, 6)]
  expect Fs.files["carts/book.damaged-1"] == half and Fs.files["carts/book.damaged-2"] == []
}

type Step = play(window: u8, Play) | look(window: u8) | spoil | delete | bring_back_old_copy(u8)

type Steps = List<Step> where it.size <= 30

test "whatever befalls the book, a window's next look puts back all that it has seen" (
  steps: Steps,
) {
  // The model lists the plays that went into the file, and into each window's readings.
  var on_disk = List<Frozen<Entry>>(), seen = List.filled(3, on_disk)
  var windows = List.filled_by(3, _ => new_window()), copies = List.filled(1, on_disk)
  for turn, step in steps {
    match step {
      :play(number, _) | :look(number) => {
        window = number % 3
        played: List<Frozen<Entry>> = if step is :play(_, play) {
          [play.entry(turn, jam_count: 2)]
        } else {
          []
        }

        windows[window].update_with(book_of(played))

        for each in seen[window] + played { on_disk.push_unique(each) }
        seen[window] = on_disk
        copies.push(on_disk)

        var newcomer = new_window()
        expect newcomer.read() and newcomer.book == book_of(on_disk)
        expect windows[window].book == newcomer.book
      }
      :spoil => (Fs.files["carts/book"], on_disk) = (copy "spoilt".bytes, [])
      :delete => {
        io.remove_tree("carts")
        on_disk = []
      }
      :bring_back_old_copy(age) => {
        on_disk = copies[age % copies.size]
        Fs.files["carts/book"] = book_format.encode(book_of(on_disk))
      }
    }
  }
}

test "two windows that hold different games of the same length don't go on saving them" {
  var windows = [new_window(), new_window()], moves = courier_solution()
  for edit window in windows {
    io.remove_tree("carts")
    window.update_with(book_of([courier_entry(moves, 1)]))
    moves.swap(4, 5)
  }

  changes = Disk.changes_tried
  for edit window in windows { window.update_with(Book.new()) }
  expect Disk.changes_tried == changes
}

test "a book that can't be read, or set aside, is left alone" {
  Fs.files["carts/book"] = [1, 2, 3]
  Fs.denied = [each("carts/book", "carts/book.damaged-1")]
  var file = new_window()
  expect file.update_with(victory(1)) fails io.Error { reason: :denied, .. }
  expect Fs.files["carts/book"] == [1, 2, 3] and not file.was_set_aside
}

test "a save gives up if another window keeps the lock, but reading goes on" {
  var first = new_window(), second = new_window()
  first.update_with(victory(1))
  _lock = io.lock("carts/")
  second.update_with(Book.new())
  expect second.book == first.book
  expect second.update_with(victory(2)) fails io.Error { reason: :busy, .. }
}
