import ./entry { Attempt }
import ./game { Game }
import ./samples { Play, book_of, courier_entry, courier_puzzle }

const jam_count = 3

test "the book has each jam's last attempt and best scores, in whatever order they arrive" (
  plays: List<Play>,
  arrivals: List<u8>,
) {
  entries = List.filled_by(plays.size, turn => plays[turn].entry(turn, jam_count))

  // Some come early, and so come twice.
  book = book_of(arrivals.filter_map(turn => entries.get(turn % 8)) + entries)
  expect book == book_of(entries.reversed())

  var recent = List<u32>()
  for play in reverse plays { recent.push_unique(play.jam(jam_count)) }
  expect book.most_recent_first().map(each => each.puzzle.number) == recent
  expect book.played_last()?.puzzle.number == recent.first()

  for _, kept in book.entries {
    own = plays.filter(play => play.jam(jam_count) == kept.puzzle.number)
    last = own[own.size - 1]
    expect (kept.latest.moves.size, kept.is_cleared, kept.lists_help_for(kept.latest))
      == (last.move_count(), last.is_finished, last.had_help)

    for (score, had_help) in [(kept.best_alone?.size, false), (kept.best_with_help?.size, true)] {
      wins = own.filter(play => play.is_finished and play.had_help == had_help)
      expect score == wins.map(play => play.move_count()).min()
    }
  }
}

test "help stays with an attempt, though a window that didn't see it plays on" {
  begun_at = Moment.from_seconds(1)
  attempt = Attempt { begun_at, played_at: begun_at + 9s, moves: [] }
  unaware = Entry.new(Game.new(courier_puzzle()), attempt, had_help: false)
  book = book_of([courier_entry([], 1, had_help: true), courier_entry([], 2), Frozen.of(unaware)])
  expect book.played_last() is some(kept)
    and kept.latest == unaware.latest
    and kept.lists_help_for(kept.latest)
}

test "a play comes after every other, even if the clock has been put back" {
  book = book_of([courier_entry([], 100)])
  expect book.time_for_play(Moment.from_seconds(200)) == Moment.from_seconds(200)
  expect book.time_for_play(Moment.from_seconds(each(5, 100))) > Moment.from_seconds(100)
}
