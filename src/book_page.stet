// The open book, with a line for each jam.
import extra/term_ui as ui
import extra/tui { Style }
import ./app { Reading }
import ./entry { Entry, Score }

// Returns the line that's chosen, which the list's own keys may have changed.
pub fn show(reading: Reading) -> Size {
  ui.row(() => {
    ui.label("✿ Book of jams", style: Style { color: :magenta, bold: true })
    ui.spacer()
    ui.label(heading(reading.lines))
  })

  ui.label("")
  if reading.lines.is_empty() {
    ui.label("The book is empty. A jam enters it when you first play it.")
    ui.spacer()
    return 0
  }

  ui.list("jams", reading.lines.size, reading.chosen, index => {
    marker = if index == reading.chosen { "▶" } else { " " }
    ui.label("{marker} {line(reading.lines[index].value)}")
  })
}

fn heading(lines: [Frozen<Entry>]) -> Text {
  cleared = lines.count(each => each.best_alone is not none or each.best_with_help is not none)
  perfect = lines.count(each => each.is_cleared_alone_in_shortest())
  whose = if cleared == 1 or perfect == 1 { "its" } else { "their" }
  "{cleared.with_noun("jam", "jams")} cleared · {perfect.with_commas()} cleared alone in {whose} shortest"
}

fn line(kept: Entry) -> Text {
  puzzle = kept.puzzle
  [
    "{puzzle.rating()} {puzzle.number}".pad_end(19),
    "shortest {puzzle.shortest}".pad_end(11),
    "alone {score(kept.best_alone)}".pad_end(9),
    "with help {score(kept.best_with_help)}".pad_end(13),
    if kept.is_cleared { "" } else { "at move {kept.latest.moves.size}" },
  ].join("  ")
}

fn score(best: Score) -> Text {
  if best is some(moves) { "{moves.size}" } else { "-" }
}
