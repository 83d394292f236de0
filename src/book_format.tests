import codec
import ./cart { Cart }
import ./entry { Attempt, ThrownAway }
import ./jam { Move }
import ./samples { courier_entry, courier_solution }

fn sample_book() -> Book {
  var book = Book.new()
  book.add(courier_entry(courier_solution(detours: 1), 1))
  book.add(courier_entry(courier_solution(), 2, had_help: true))
  book.add(courier_entry(courier_solution()[..4], 3, had_help: true))
  book.add(courier_entry(courier_solution(), 4, number: u32.max_value()))
  book
}

test "a book reads back as it was written" {
  book = each(Book.new(), sample_book())
  expect decode(encode(book)) == book
}

test "a book from before restarts could be taken back still opens" {
  hex = [
    "2c7b223281abeda20736031827f036884c766bc978ae80833407b0c854ee64c277b20002c277b20100c277b2",
    "0000c1b394001ac0c62d1ac0c62d0668c277b20201c277b20200c277b20002c277b20100c277b20000c1b394",
    "00c1b39401c1b3940266c277b20002c277b20100c277b20000c1b39400c1b39401c1b3940201621a80841e1a",
    "c0c62da3080037c5569f60bb63856d5d88c5b565be61c04408000061c00faa00c03afe020061c0c40a010261",
    "c0c40a00c03afe020061c00faa020061c0440800c03afe0200833407b0c854ee66c277b20002c277b20100c2",
    "77b20000c1b39400c1b39401c1b394021a00093d1a00093d0666c277b20002c277b20100c277b20000c1b394",
    "00c1b39401c1b39402e01bffffffff60a3080037c5569f60bb63856d5d88c5b565be61c04408000061c00faa",
    "00c03afe020061c0c40a010261c0c40a00c03afe020061c00faa020061c0440800c03afe0200",
  ].join("")
  expect decode(codec.from_hex(hex) else panic("it isn't hex")) == sample_book()
}

test "a book that's cut short, added to or changed in any bit is damaged" {
  contents = encode(sample_book())
  expect decode(contents + [0]) is none and decode(List.filled(contents.size, u8(0))) is none
  for at in 0..contents.size {
    expect decode(contents[..at]) is none
    for bit in 0..8 {
      var changed = copy contents
      changed[at] ^= u8(1 << bit)
      expect decode(changed) is none
    }
  }
}

test "play that the rules forbid is refused, even with the right checksum" {
  fair = courier_entry(courier_solution(), 1).to_saved()
  illegal: List<Move> = [each(Move.leave(0), :leave(3), :slide(0, 4), :slide(0, 0))]
  unfinished = copy courier_solution()[..5]
  for forged in [
    SavedEntry { ..fair, latest: Attempt { ..fair.latest, moves: illegal } },
    SavedEntry { ..fair, best_alone: illegal + courier_solution() },
    SavedEntry { ..fair, best_alone: unfinished },
    SavedEntry { ..fair, best_with_help: unfinished },
    SavedEntry { ..fair, carts: fair.carts + [fair.carts[0]] },
    SavedEntry { ..fair, carts: fair.carts.map(each => Cart { ..each, has_left: true }) },
  ] {
    expect decode(with_checksum(SavedBook { entries: [fair, forged] })) is none
  }

  expect decode(with_checksum(SavedBook { entries: [fair] })) is not none
}

// An entry whose latest attempt has these moves, and began with a restart that threw others away.
fn restarted_entry(moves: [Move], thrown_away: [Move]) -> SavedEntry {
  saved = courier_entry(moves, 2).to_saved()
  earlier = ThrownAway { begun_at: Moment.from_seconds(1), had_help: true, moves: thrown_away }
  SavedEntry { ..saved, latest: Attempt { ..saved.latest, thrown_away: earlier } }
}

test "a restart reads back, unless the rules forbid taking it back" {
  fair = with_checksum(SavedBook { entries: [restarted_entry([], courier_solution())] })
  expect decode(fair).map(book => encode(book)) == fair

  for forged in [
    restarted_entry([], [each(Move.leave(0), :leave(3), :slide(0, 4), :slide(0, 0))]),
    restarted_entry([:slide(0, 1)], courier_solution()),
  ] {
    expect decode(with_checksum(SavedBook { entries: [forged] })) is none
  }
}
