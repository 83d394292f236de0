// What play writes in the book, and how an attempt comes back from it.
import ./session {
  attempts, courier_app, detour, has_had_help, picked_up, reopened, scores, screen_after, solution,
  type_keys,
}

test "a move, help, or an undo or restart that changes something, is written in the book" {
  (keys, moves) =
    each(("1> ", 1), ("2<<<", 1), ("1>2", 1), ("h", 0), ("h.h", 1), ("1> u", 0), ("1> r", 0))
  var state = courier_app()
  _ = type_keys(edit state, keys)
  expect attempts(state) == [(1, moves)]
}

test "a key that makes no move and shows no help isn't written in the book" {
  var state = courier_app()
  _ = type_keys(
    edit state,
    each("1>", "1>< ", "1<", "u", "1>u", "r", "1>r", "h\x1b", "h1", "?", "n"),
  )
  expect attempts(state) == []
}

test "a victory says whether it was alone, and whether it's a new best" {
  var state = courier_app()
  for (keys, praise, alone, with_help) in [
    ("{detour}{solution}", "You did it alone. A new best! Press", some(8), none),
    ("h", "You did it alone. A new best! Press", 8, none),
    ("u3<", "You did it alone. Press", 8, none),
    ("r{solution}", "You did it alone. A new best! Press", 6, none),
    ("r{detour}{solution}", "You did it alone. Press", 6, none),
    ("uh.h", "You had help. A new best! Press", 6, some(8)),
    ("{"u".repeat(8)}{solution}", "You had help. A new best! Press", 6, 6),
    ("rh.r{solution}", "You did it alone. Press", 6, 6),
  ] {
    expect type_keys(edit state, keys).contains(praise) and scores(state) == (alone, with_help)
  }
}

test "an unfinished attempt comes back with its undo, and with nothing chosen or showing" {
  var state = courier_app()
  _ = type_keys(edit state, "1>> 2<< {each("", "1<", "h", "u", "uu", "r")}")

  var later = reopened(state)
  expect type_keys(edit later, "").contains(picked_up)
  expect later.game == state.game and has_had_help(later) == has_had_help(state)
  expect later.selected is none and later.shown_carts() == later.game.crossing.carts
  expect later.keeper.book == state.keeper.book
}

test "a cleared attempt gives a fresh one, which replaces it only once it's played" {
  var state = courier_app()
  _ = type_keys(edit state, "h.{solution}")

  var later = reopened(state)
  expect type_keys(edit later, "ru1>") == screen_after("1>") and attempts(later) == [(1, 6)]
  expect not has_had_help(later)
  _ = type_keys(edit later, " ")
  expect attempts(later) == [(1, 1)] and scores(later) == (none, 6)
}
