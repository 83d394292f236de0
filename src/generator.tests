import ./samples { cart_at }

// Drives off each cart whose way is clear, whatever it carries, and says whether any is left.
fn needs_to_make_way(start: Jam) -> Bool {
  var crossing = Jam.of(start.carts.map(each => Cart { ..each, order: each.bunches }))
  for _ in start.carts {
    for mover in 0..start.carts.size {
      crossing.leave(mover) catch _ {}
    }
  }

  not crossing.is_cleared()
}

test "carts have to make way only if they block each other in a ring" {
  (first, second) = (cart_at(:left, depth: 3), cart_at(:up, lane: 2, wants: "i"))
  expect not needs_to_make_way(Jam.of([first, second]))
  expect needs_to_make_way(Jam.of([first, cart_at(:right, depth: 3)]))
}

fn expect_fair(puzzle: Puzzle) {
  carts = puzzle.start.carts
  :plan(moves) = solver.solve(puzzle.start, 1_000_000) else panic("it has no solution")
  expect moves.size == puzzle.shortest and solver.clears(puzzle.start, moves)
  expect Set.of(carts.map(each => each.length)).size >= 2
  expect carts.count(each => not each.has_order()) > carts.size / 2
  expect carts.all(a => not a.has_left and carts.all(b => not a.touches_hatch_of(b)))
  expect needs_to_make_way(puzzle.start)
}

test "a new jam can be cleared, in as many moves as its rating says" {
  set_time_limit(120s)
  (wanted, carts, fewest, most) = each(
    (Rating.gentle, 5, 6, 9),
    (Rating.busy, 6, 10, 13),
    (Rating.tangled, 7, 14, 17),
    (Rating.gridlock, 8, 18, 99),
  )
  puzzle = generate(wanted, each(1, 2, 3))
  expect fewest <= puzzle.shortest <= most and puzzle.start.carts.size == carts
  expect_fair(puzzle)
}

// The fewer the carts, the likelier a random layout is to need no making way.
test "any gentle jam is fair" (number: u32) {
  set_time_limit(120s)
  expect_fair(generate(:gentle, number))
}

test "a number always gives the same jam, and the next gives another" {
  expect generate(:gentle, 7) == generate(:gentle, 7)
  expect generate(:gentle, 7).start != generate(:gentle, 8).start
}

// Players pass numbers on, so a change to the generator mustn't quietly give them other jams.
test "a number gives the jam that it gave before" {
  expect generate(:gentle, 7).start.carts == [
    cart_at(:left, depth: 2, hatch: 2, has: "dl", wants: "dl"),
    cart_at(:down, lane: 1, depth: 2, hatch: 1, has: "di", wants: "li"),
    cart_at(:right, lane: 3, depth: 1, hatch: 2, has: "li", wants: "dr"),
    cart_at(:up, lane: 4, depth: 2, hatch: 1, has: "r", wants: "r"),
    cart_at(:right, lane: 4, hatch: 1, has: "r", wants: "i"),
  ]
}
