// What the screen shows, and which page takes the keys.
import extra/term_ui as ui
import extra/tui { Style }
import ./app { App, Reading }
import ./board
import ./book_page
import ./jobs { Finished }
import ./keys { press_of }
import ./orders
import ./shelf { Condition }
import ./wording

const page_width = 80
const page_height = 23

// This runs again after every key or timer, so only a handler may change the state.
pub fn show(edit state: App, finished: Finished?, condition: Condition) {
  ui.with_size((columns, rows) => {
    if columns < page_width or rows < page_height {
      ui.text(
        "The crossing needs {page_width} columns and {page_height} rows. Make the window larger, or press q to quit."
      )
    } else {
      ui.column(
        padding: ((columns - page_width) / 2, (rows - page_height) / 2),
        () => page(edit state, finished, condition),
      )
    }
  })

  ui.on_event(event => {
    if press_of(event) is not :quit { return false }
    ui.quit()
    true
  })
}

fn page(edit state: App, finished: Finished?, condition: Condition) {
  if state.reading is some(reading) { return show_book(edit state, reading, condition) }

  if finished is some(work) and state.job == work.job {
    // Keys that have already been typed are handled before this frame is painted, and they belong
    // to the wait. So the answer is drawn from a copy, and the game takes it at a timer, which
    // fires after the frame and before any later key. A delay of 0 would fire at once.
    var answered = copy state
    answered.finish_job(work)
    draw(answered, condition)
    if ui.after("answer drawn", 1us) { state = answered }
  } else {
    draw(state, condition)
  }

  ui.on_event(event => {
    state.perform(press_of(event).game_command() else return false)
    true
  })

  if state.shows_rules { rules_dialog(edit state) }
}

fn show_book(edit state: App, reading: Reading, condition: Condition) {
  ui.column(height: :fixed(page_height), () => {
    chosen = book_page.show(reading)
    if chosen != reading.chosen { state.browse(:choose_line(chosen)) }
    warning_line(condition)
    ui.label("Up/Down choose   Enter open   Esc or b close   q quit", style: Style { dim: true })
  })

  ui.on_event(event => {
    state.browse(press_of(event).book_command() else return false)
    true
  })
}

fn draw(state: App, condition: Condition) {
  title_line(state)
  carts = state.shown_carts()
  ui.row(height: :fixed(board.height), gap: 1, () => {
    ui.canvas(
      width: :fixed(board.width),
      (edit frame) => board.draw(edit frame, carts, state.selected),
    )
    ui.column(width: :fill, () => orders.show(carts, state.selected))
  })

  footer(wording.status(state), carts.size, condition)
}

// Few messages need three rows. If one does and there's a warning too, the list of keys gives way.
fn footer(message: Str, cart_count: Size, condition: Condition) {
  ui.column(height: :fixed(5), () => {
    ui.text(message, style: Style { bold: true })
    warning_line(condition)
    ui.column(height: :fill, style: Style { dim: true }, () => {
      ui.spacer()
      ui.label("1-{cart_count}/Tab choose   Arrows roll   Space stop   Esc put back   u undo")
      ui.label("h hint   r restart   n new jam   + harder   - easier   b book   ? rules   q quit")
    })
  })
}

fn warning_line(condition: Condition) {
  if wording.warning(condition) is some(warning) {
    ui.label(warning, style: Style { color: :red, bold: true })
  }
}

fn rules_dialog(edit state: App) {
  ui.dialog("rules", "Flower Carts at the Crossing", width: :fixed(74), gap: 1, () => {
    ui.text(wording.rules)
    ui.label("Press any key to go back.", style: Style { dim: true })
  })

  ui.intercept_keys(event => {
    if not press_of(event).closes_rules() { return false }
    state.perform(:toggle_rules)
    true
  })
}

fn title_line(state: App) {
  puzzle = state.game.puzzle
  ui.row(() => {
    ui.label("✿ Flower Carts", style: Style { color: :magenta, bold: true })
    ui.spacer()
    ui.label(
      "Jam {puzzle.number} · {puzzle.rating()} · shortest {puzzle.shortest} · moves {state.game.moves_made()}"
    )
  })
}
