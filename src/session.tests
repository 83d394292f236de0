// Helpers that play the game in a `ui.Session`, which runs the view with no terminal and no disk.
import extra/term_ui as ui
import /test/typing { squeezed, with_arrows }
import ./app { App }
import ./generator
import ./jobs { Finished }
import ./samples { courier_puzzle }
import ./shelf { Condition }
import ./view

// The first clears the courier jam in 6 moves, and the second wastes two.
pub const solution = "1>> 2<< 1<< <2<3<"
pub const detour = "3> < "

pub const no_move = "There's no move to take back."
pub const picked_up = "Picked up where you left off."

pub fn courier_app() -> App { App.new(courier_puzzle()) }

pub fn gentle_app() -> App { App.new(generator.generate(:gentle, 1)) }

// The same jam, as another run of the game would open it.
pub fn reopened(state: App) -> App { App.new(state.game.puzzle, state.keeper.book) }

// The smallest window that the game fits in.
pub fn new_session() -> ui.Session { ui.Session.new((80, 23)) }

pub fn render(
  edit session: ui.Session,
  edit state: App,
  finished: Finished? = none,
  condition: Condition = Condition {},
) -> Text {
  session
    .render((edit provider) => with ui.View = edit provider {
      view.show(edit state, finished, condition)
    })
    .text()
}

pub fn do_job(state: App) -> Finished? { jobs.run(try state.job) }

// Types these keys, in which < > ^ and v are the arrows, and returns what's on the screen. At each
// period, and at the end, the player waits for a hint or a new jam.
pub fn type_keys(edit state: App, keys: Str) -> Text {
  var session = new_session()
  for burst in keys.split('.') {
    session.send_keys(with_arrows(burst), uses_alt: false)
    _ = render(edit session, edit state)
    finished = do_job(state)
    _ = render(edit session, edit state, finished)
    session.advance(1s)
    _ = render(edit session, edit state, finished)
  }

  render(edit session, edit state)
}

pub fn screen_after(keys: Str) -> Text {
  var state = courier_app()
  type_keys(edit state, keys)
}

pub fn expect_after(edit state: App, keys: Str, texts: [Str]) {
  screen = squeezed(type_keys(edit state, keys))
  for text in texts { expect screen.contains(text) }
}

// Each jam in the book, most recently played first, as its number and its latest attempt's moves.
pub fn attempts(state: App) -> List<(u32, Size)> {
  state.keeper.book.most_recent_first().map(each => (each.puzzle.number, each.latest.moves.size))
}

pub fn has_had_help(state: App) -> Bool { state.keeper.has_had_help(state.game.puzzle) }

pub fn scores(state: App) -> (Size?, Size?) {
  kept = state.keeper.book.entry_for(state.game.puzzle) else panic("it isn't in the book")
  (kept.best_alone?.size, kept.best_with_help?.size)
}
