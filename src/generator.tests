fn expect_fair(puzzle: Puzzle) {
  carts = puzzle.start.carts
  :plan(moves) = solver.solve(puzzle.start, 1_000_000) else panic("it has no solution")
  expect moves.size == puzzle.shortest and solver.clears(puzzle.start, moves)
  expect Set.of(carts.map(each => each.length)).size >= 2
  expect carts.count(each => not each.has_order()) >= 3
  expect carts.all(a => not a.has_left and carts.all(b => not a.touches_hatch_of(b)))
}

test "a new jam can be cleared, in as many moves as its rating says" {
  set_time_limit(120s)
  (wanted, fewest, most) = each(
    (Rating.gentle, 6, 9),
    (Rating.busy, 10, 13),
    (Rating.tangled, 14, 17),
    (Rating.gridlock, 18, 99),
  )
  puzzle = generate(wanted, each(1, 2, 3))
  expect fewest <= puzzle.shortest <= most
  expect_fair(puzzle)
}

test "a number always gives the same jam, and the next gives another" {
  expect generate(:gentle, 7) == generate(:gentle, 7)
  expect generate(:gentle, 7).start != generate(:gentle, 8).start
}
