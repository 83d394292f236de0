import ./cart { Cart }
import ./entry { Attempt }
import ./jam { Move }
import ./samples { courier_entry, courier_solution }

fn sample_book() -> Book {
  var book = Book.new()
  book.add(courier_entry(courier_solution(detours: 1), 1))
  book.add(courier_entry(courier_solution(), 2, had_help: true))
  book.add(courier_entry(courier_solution()[..4], 3, had_help: true))
  book.add(courier_entry(courier_solution(), 4, number: u32.max_value()))
  book
}

test "a book reads back as it was written" {
  book = each(Book.new(), sample_book())
  expect decode(encode(book)) == book
}

test "a book that's cut short, added to or changed in any bit is damaged" {
  contents = encode(sample_book())
  expect decode(contents + [0]) is none and decode(List.filled(contents.size, u8(0))) is none
  for at in 0..contents.size {
    expect decode(contents[..at]) is none
    for bit in 0..8 {
      var changed = copy contents
      changed[at] ^= u8(1 << bit)
      expect decode(changed) is none
    }
  }
}

test "play that the rules forbid is refused, even with the right checksum" {
  fair = courier_entry(courier_solution(), 1).to_saved()
  illegal: List<Move> = [each(Move.leave(0), :leave(3), :slide(0, 4), :slide(0, 0))]
  unfinished = copy courier_solution()[..5]
  for forged in [
    SavedEntry { ..fair, latest: Attempt { ..fair.latest, moves: illegal } },
    SavedEntry { ..fair, best_alone: illegal + courier_solution() },
    SavedEntry { ..fair, best_alone: unfinished },
    SavedEntry { ..fair, best_with_help: unfinished },
    SavedEntry { ..fair, carts: fair.carts + [fair.carts[0]] },
    SavedEntry { ..fair, carts: fair.carts.map(each => Cart { ..each, has_left: true }) },
  ] {
    expect decode(with_checksum(SavedBook { entries: [fair, forged] })) is none
  }

  expect decode(with_checksum(SavedBook { entries: [fair] })) is not none
}
