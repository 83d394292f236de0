// What the screen shows, and what each key does.
import extra/term_ui as ui
import extra/tui { Style }
import ./app { App, Command, Reading }
import ./board
import ./book_page
import ./jobs { Finished }
import ./orders
import ./shelf { Condition }
import ./wording

const page_width = 80
const page_height = 23

const bindings: List<(tui.Key, Command)> = [
  (:left, :roll(:left)),
  (:right, :roll(:right)),
  (:up, :roll(:up)),
  (:down, :roll(:down)),
  (:tab, :choose_next),
  (:char(' '), :stop),
  (:enter, :stop),
  (:escape, :put_back),
  (:char('u'), :undo),
  (:char('U'), :undo),
  (:backspace, :undo),
  (:char('h'), :hint),
  (:char('H'), :hint),
  (:char('r'), :restart),
  (:char('R'), :restart),
  (:char('?'), :toggle_rules),
  (:char('b'), :open_book),
  (:char('B'), :open_book),
  (:char('n'), :new_jam(:same)),
  (:char('N'), :new_jam(:same)),
  (:char('+'), :new_jam(:harder)),
  (:char('='), :new_jam(:harder)),
  (:char('-'), :new_jam(:easier)),
]

// This runs again after every key or timer, so only a handler may change the state.
pub fn show(edit state: App, finished: Finished?, book: Condition) {
  ui.with_size((columns, rows) => {
    if columns < page_width or rows < page_height {
      ui.text(
        "The crossing needs {page_width} columns and {page_height} rows. Make the window larger, or press q to quit."
      )
    } else {
      ui.column(
        padding: ((columns - page_width) / 2, (rows - page_height) / 2),
        () => page(edit state, finished, book),
      )
    }
  })

  if ui.is_pressed(:char('q')) or ui.is_pressed(:char('Q')) { ui.quit() }
}

// While the rules are showing, q only closes them.
pub fn quits(state: App, event: tui.Event) -> Bool {
  event is :key(:char('c'), :ctrl) or (event is :key(:char('q' | 'Q'), _) and not state.shows_rules)
}

fn page(edit state: App, finished: Finished?, book: Condition) {
  if state.reading is some(reading) { return open_book(edit state, reading, book) }

  if finished is some(work) and state.job == work.job {
    // Keys that have already been typed are handled before this frame is painted, and they belong
    // to the wait. So the answer is drawn from a copy, and the game takes it at a timer, which
    // fires after the frame and before any later key. A delay of 0 would fire at once.
    var answered = copy state
    answered.finish_job(work)
    draw(answered, book)
    if ui.after("answer drawn", 1us) { state = answered }
  } else {
    draw(state, book)
  }

  handle_keys(edit state)
  if state.shows_rules { rules_dialog(edit state) }
}

fn open_book(edit state: App, reading: Reading, book: Condition) {
  ui.column(height: :fixed(page_height), () => {
    chosen = book_page.show(reading)
    if chosen != reading.chosen { state.browse(:choose_line(chosen)) }
    warning_line(book)
    ui.label("Up/Down choose   Enter open   Esc or b close   q quit", style: Style { dim: true })
  })

  if ui.is_pressed(:enter) or ui.is_pressed(:char('j'), mods: :ctrl) { state.browse(:open_chosen) }
  for key in [tui.Key.escape, :char('b'), :char('B')] {
    if ui.is_pressed(key) { state.browse(:close) }
  }
}

fn draw(state: App, book: Condition) {
  title_line(state)
  carts = state.shown_carts()
  ui.row(height: :fixed(board.height), gap: 1, () => {
    ui.canvas(
      width: :fixed(board.width),
      (edit frame) => board.draw(edit frame, carts, state.selected),
    )
    ui.column(width: :fill, () => orders.show(carts, state.selected))
  })

  footer(wording.status(state), carts.size, book)
}

// Few messages need three rows. If one does and there's a warning too, the list of keys gives way.
fn footer(message: Str, cart_count: Size, book: Condition) {
  ui.column(height: :fixed(5), () => {
    ui.text(message, style: Style { bold: true })
    warning_line(book)
    ui.column(height: :fill, style: Style { dim: true }, () => {
      ui.spacer()
      ui.label("1-{cart_count}/Tab choose   Arrows roll   Space stop   Esc put back   u undo")
      ui.label("h hint   r restart   n new jam   + harder   - easier   b book   ? rules   q quit")
    })
  })
}

fn warning_line(book: Condition) {
  if wording.warning(book) is some(warning) {
    ui.label(warning, style: Style { color: :red, bold: true })
  }
}

fn rules_dialog(edit state: App) {
  ui.dialog("rules", "Flower Carts at the Crossing", width: :fixed(74), gap: 1, () => {
    ui.text(wording.rules)
    ui.label("Press any key to go back.", style: Style { dim: true })
  })

  ui.intercept_keys(event => {
    // Interrupting, redrawing and suspending are left to term_ui.
    if event is not :key(_, _) or event is :key(:char('c' | 'l' | 'z'), :ctrl) { return false }
    state.perform(:toggle_rules)
    true
  })
}

fn title_line(state: App) {
  puzzle = state.game.puzzle
  ui.row(() => {
    ui.label("✿ Flower Carts", style: Style { color: :magenta, bold: true })
    ui.spacer()
    ui.label(
      "Jam {puzzle.number} · {puzzle.rating()} · shortest {puzzle.shortest} · moves {state.game.moves_made()}"
    )
  })
}

fn handle_keys(edit state: App) {
  for (key, command) in bindings {
    if ui.is_pressed(key) { state.perform(command) }
  }

  // Some terminals send Backspace as Ctrl-H, and an Enter that's typed ahead arrives as Ctrl-J.
  if ui.is_pressed(:char('h'), mods: :ctrl) { state.perform(:undo) }
  if ui.is_pressed(:char('j'), mods: :ctrl) { state.perform(:stop) }

  for index, digit in "123456789".bytes {
    if ui.is_pressed(:char(Char(digit))) { state.perform(:choose(index)) }
  }
}
