// carts [RATING [NUMBER]]
//
// Plays Flower Carts at the Crossing on the terminal.
import cli
import io
import screen_io { ScreenIo }
import tasks
import terminal
import extra/term_ui as ui
import ./app { App }
import ./background { Desk, Work }
import ./generator
import ./rating { Rating }
import ./view

// A sliding block puzzle, in which carts trade flowers until each can leave with its order.
data Options {
  rating: Rating = :gentle,  // gentle (the default), busy, tangled or gridlock
  jam: u32?,                 // the first jam's number, which is otherwise random
}

Options is cli.Cli { rating as "RATING", jam as "NUMBER" }

// A random jam's number is kept short, so that it's easy to pass on.
const random_jam_count = 100_000

// How long the program has to finish after a signal such as SIGTERM.
const time_to_stop = 5s

// After each pass of the view, the background is told what the player is now waiting for.
fn run_view(edit app: App) -> ui.Ending {
  options = ui.Options {
    uses_mouse: false,
    uses_alt: false,
    redraw_on: background.job_finished,
    frame_interval: 0ms,
  }

  ui.run(edit app, options, (edit draft, edit provider) => with ui.View = edit provider {
    view.show(edit draft, Work.finished())
    Work.want(draft.job)
  })
}

// Takes over the terminal, runs the view until it ends, and then puts the terminal back.
fn run_on_screen(edit app: App) -> ui.Ending {
  (ending, received) = terminal.full_screen(time_to_stop, screen => with ScreenIo = screen.io() {
    with Work = Desk.new() {
      tasks.cancel_when(() => run_view(edit app), background.do_jobs)
    }
  })

  // If a signal stopped the program, it exits by that signal once main has returned.
  if received is some(signal) { Signals.exit_with_signal(signal) }
  ending
}

fn main() -> u8 {
  options = cli.read<Options>("carts") catch e { return cli.report(e) }
  number = options.jam else u32(Random.below(random_jam_count))
  var app = App.new(generator.generate(options.rating, number))
  ending = run_on_screen(edit app) catch e {
    return io.report(1, "carts: can't use the terminal: {e}")
  }

  match ending {
    :quit => 0
    :interrupted => 130  // as a shell reports Ctrl-C
  }
}
