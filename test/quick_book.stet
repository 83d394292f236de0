// Comes back to a jam that's slow to make, and plays with a book of 2,000 jams.
import io
import net
import extra/tui
import /src/book { Book }
import /src/book_format
import /src/entry { Attempt, Entry }
import /src/game { Game }
import /src/generator { Puzzle }
import /src/solver
import ./window { press_timed, run_program, wait_for }

fn play_slow_jam(terminal: net.Conn, edit screen: tui.Pane) {
  wait_for(terminal, edit screen, "Jam 114 · gridlock", patience: 60s)
  terminal.add("1\x1b[C ".bytes)
  wait_for(terminal, edit screen, "Swapped daisy for lily with cart 3.")
}

fn pick_up_slow_jam(terminal: net.Conn, edit screen: tui.Pane) {
  wait_for(terminal, edit screen, "Jam 114 · gridlock · shortest 19 · moves 1", patience: 1s)
  wait_for(terminal, edit screen, "Picked up where you left off.")
}

// Jams 1 to 2,000 all have gridlock 9's carts, both scores, and an attempt that's one move short.
fn save_large_book() {
  model = generator.generate(:gridlock, 9)
  :plan(moves) = solver.solve(model.start, 1_000_000) else panic("it has no solution")
  var book = Book.new()
  for number in 1..=2000 {
    for turn, (count, had_help) in [(20, false), (20, true), (19, false)] {
      game = Game.replay(Puzzle { ..model, number: u32(number) }, moves[..count])
        else panic("the plan is legal")
      at = Moment.from_seconds(3 * number + turn)
      attempt = Attempt { begun_at: at, played_at: at, moves: game.moves }
      book.add(Frozen.of(Entry.new(game, attempt, had_help)))
    }
  }

  io.save("carts/book", book_format.encode(book))
}

fn play_with_large_book(terminal: net.Conn, edit screen: tui.Pane) {
  wait_for(terminal, edit screen, "Jam 2000 · gridlock · shortest 20 · moves 19", patience: 1s)
  for moves in reverse 10..19 { press_timed(terminal, edit screen, "u", "moves {moves}") }
  press_timed(terminal, edit screen, "r", "Restarted. Press u to take that back.")
  press_timed(terminal, edit screen, "u", "moves 10")

  press_timed(
    terminal,
    edit screen,
    "b",
    "2,000 jams cleared · 2,000 cleared alone in their shortest",
  )
  press_timed(terminal, edit screen, "\x1b[B".repeat(30), "▶ gridlock 1970 ")
  press_timed(terminal, edit screen, "\x1b[F", "▶ gridlock 1 ")
  press_timed(terminal, edit screen, "\r", "Jam 1 · gridlock · shortest 20 · moves 19")
  press_timed(terminal, edit screen, "n", "Jam 2 · gridlock · shortest 20 · moves 19")
}

fn main() {
  _ = run_program(114, play_slow_jam)
  for jam in [none, some(114)] { _ = run_program(jam, pick_up_slow_jam) }

  save_large_book()
  _ = run_program(none, play_with_large_book)
}
