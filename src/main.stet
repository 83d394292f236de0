// carts [RATING [NUMBER]]
//
// Plays Flower Carts at the Crossing on the terminal.
import cli
import io
import screen_io { ScreenIo }
import tasks
import terminal
import extra/term_ui as ui
import ./app { App }
import ./autosave
import ./background { Desk, Work }
import ./book { Book, JamName, name_of }
import ./book_file { BookFile }
import ./generator
import ./keys
import ./patience { KeyWaits, Patience }
import ./quitting { LastSave, Progress }
import ./rating { Rating }
import ./saver { Handshake, Saver }
import ./shelf { Shelf, Store }
import ./view

// A sliding block puzzle, in which carts trade flowers until each can leave with its order.
data Options {
  rating: Rating?,  // gentle, busy, tangled or gridlock; leave it out to go on from the last jam
  jam: u32?,        // the first jam's number, which is otherwise random
}

Options is cli.Cli { rating as "RATING", jam as "NUMBER" }

// A random jam's number is kept short, so that it's easy to pass on.
const random_jam_count = 100_000

// Each pass of the view starts from the latest book. After it, the background is told what the
// player is now waiting for, and what has been played.
fn run_view(take app: App) -> ui.Ending {
  options = ui.Options {
    uses_mouse: false,
    uses_alt: false,
    redraw_on: background.news,
    frame_interval: 0ms,
  }

  autosave.refresh()
  ui.run(edit app, options, (edit draft, edit provider) => with ui.View = edit provider {
    // A refresh on the way out would put back a book that the player has just deleted.
    ui.intercept_keys(event => {
      if not keys.press_of(event).is_way_out(draft.shows_rules) { autosave.refresh() }
      false
    })

    draft.catch_up(Store.book(), Clock.now())
    view.show(edit draft, Work.finished(), Store.condition())
    Work.want(draft.job)
    if draft.hand_over_play() is some(play) { autosave.save(play) }
  })
}

// Takes over the terminal, runs the view until it ends, waits for the book to be saved, and then
// puts the terminal back. Returns the exit status.
fn run_on_screen(app: App, file: BookFile) -> u8 {
  (outcome, received) = terminal.full_screen(quitting.time_after_signal, screen => {
    with Store = Shelf.new(file.book), Saver = Handshake.new(), LastSave = Progress.new() {
      autosave.keep_during(
        file,
        () => with ScreenIo = screen.io(), Work = Desk.new(), KeyWaits = Patience.new() {
          quitting.wind_up(tasks.cancel_when(() => run_view(app), background.do_jobs))
        },
      )
    }
  })

  // If a signal stopped the program, it exits by that signal once main has returned.
  if received is some(signal) { Signals.exit_with_signal(signal) }
  outcome
}

fn first_jam(options: Options, book: Book) -> JamName {
  if options.rating is none and book.played_last() is some(last) {
    (rated, number) = name_of(last.puzzle)
    return (rated, if last.is_cleared { generator.next_number(number) } else { number })
  }

  (options.rating else :gentle, options.jam else u32(Random.below(random_jam_count)))
}

pub fn main() -> u8 {
  options = cli.read<Options>("carts") catch e { return cli.report(e) }

  // Any trouble with the book is met again once there's a screen to say so on.
  var file = BookFile.new(book_file.chosen_folder())
  _ = file.read() catch _ {}

  name = first_jam(options, file.book)
  app = App.new(file.book.puzzle_named(name) else generator.generate(name.0, name.1), file.book)
  run_on_screen(app, file) catch e { io.report(1, "carts: can't use the terminal: {e}") }
}
