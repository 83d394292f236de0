// The list beside the board, of what each cart has and wants.
import extra/term_ui as ui
import extra/tui { Run, Style }
import ./board
import ./cart { Cart, Flower }

pub fn show(carts: [Cart], selected: Size?) {
  ui.label("Orders", style: Style { bold: true })
  for index, shown in carts { show_order(shown, index + 1, selected == index) }
}

fn show_order(shown: Cart, number: Int, is_selected: Bool) {
  faint = Style { dim: true }
  if shown.has_left {
    ui.styled_text(
      [Run { text: "{number} ✓ delivered ", style: faint }] + shown.bunches.map(bunch => Run {
        text: "{board.blossom(bunch)} ",
        style: board.flower_style(bunch),
      }),
      wraps: false,
    )
    ui.label("")
    return
  }

  name = Run { text: "{number}", style: Style { bold: true, reverse: is_selected } }
  ui.styled_text(
    [name, Run { text: " wants", style: Style { bold: is_selected } }] + tags(shown.order),
    wraps: false,
  )

  load = shown.bunches.map(bunch => "{bunch}")
  if shown.has_order() {
    ui.label("  ✓ ready to leave", style: Style { color: :green })
  } else {
    ui.label("  has   {load.join(", ")}", style: Style { dim: not is_selected })
  }
}

// They're sorted, so that they don't suggest an arrangement.
fn tags(order: [Flower]) -> List<Run> {
  var runs = List<Run>()
  for flower in order.sorted_by(each => Int(each)) {
    runs.push(Run { text: " " })
    runs.push(Run {
      text: "{board.blossom(flower)}{flower}".pad_end(6),
      style: board.flower_style(flower),
    })
  }

  runs
}
