// What the screen shows.
import /test/typing { opening, short_way, the_rest }
import ./generator { Puzzle }
import ./jam { Jam }
import ./samples { cart_at, courier_jam, courier_puzzle }
import ./session {
  attempts, courier_app, detour, expect_after, gentle_app, has_had_help, new_session, no_move,
  picked_up, render, reopened, scores, screen_after, solution, type_keys,
}

test "a swap is announced while the cart rolls, and made when it stops" {
  var state = courier_app()
  expect type_keys(edit state, "1>>").contains("stop here and swap rose for lily with cart 2.")
  expect state.game == courier_app().game
  expect type_keys(edit state, each(" ", "\r", "3", "\t"))
    .contains("Swapped rose for lily with cart 2.")
  expect type_keys(edit state, "  ").contains("moves 1")
  expect state.game.crossing.carts[0].bunches == [:lily]
}

test "a roll that's put back, reversed, undone or restarted leaves no trace" {
  var state = courier_app()
  _ = type_keys(edit state, each("1>>\x1b ", "1>><< ", "1>>u ", "1>> u", "1>> 3>r"))
  expect state.game == courier_app().game and state.shown_carts() == courier_jam().carts
}

test "a key that does nothing says why" {
  expect screen_after("1<").contains("Cart 1 can't leave until it has exactly 1 iris.")
  expect screen_after("1^").contains("Cart 1 only rolls left and right.")
  expect screen_after("1>>>>").contains("Cart 1 is at the curb.")
  expect screen_after("2<<<2").contains("Cart 2 has already left.")
  expect screen_after("9").contains("There's no cart 9.")
  expect screen_after("u").contains("There's no move to take back.")

  var state =
    App.new(Puzzle { number: 1, start: Jam.of([cart_at(:left), cart_at(:right)]), shortest: 2 })
  expect type_keys(edit state, "1>>").contains("Cart 2 is in the way.")
}

test "clearing the jam compares the moves with the shortest way" {
  expect screen_after(solution).contains("delivered in 6 moves! There's no shorter way.")
  expect screen_after("3> < {solution}").contains("delivered in 8 moves! It can be done in 6.")
}

test "a window that's too small says so, and takes no key but q" {
  var state = courier_app(), session = ui.Session.new(each((79, 23), (80, 22)))
  session.send_keys(each("1q", "1Q"))
  expect render(edit session, edit state).contains("needs 80 columns and 23 rows")
  expect state.selected is none and session.has_quit()
}

test "the list of orders follows the flowers" {
  expect screen_after("").contains("1 wants ❋iris") and screen_after("").contains("ready to leave")
  expect screen_after("1>> ").contains("has   lily")
  expect not screen_after("1>> ").contains("ready to leave")
  expect screen_after("2<<<").contains("2 ✓ delivered ❀")
}

test "the longest order fits beside the board" {
  start = Jam.of([cart_at(:left, has: "ddl", wants: "ddd")])
  var state = App.new(Puzzle { number: 1, start, shortest: 1 })
  screen = type_keys(edit state, "")
  expect screen.contains("wants ❁daisy ❁daisy ❁daisy") and screen.contains("daisy, daisy, lily")
}

test "a rolling cart's swap is still announced after a key is refused" {
  screen = screen_after("1>> 2<< 1<<<")
  expect screen.contains("Cart 1 can't leave") and screen.contains("and swap lily for iris")
}

test "\"no way\" is help, and undoing doesn't wash it out" {
  expect screen_after("2<<<h.u{solution}").contains("You had help.")
}

test "a search that was called off, or ran out, isn't help" {
  expect screen_after("h\x1b{solution}").contains("You did it alone.")

  var state = App.new(courier_puzzle(), max_hint_positions: 5)
  expect type_keys(edit state, "h").contains("ran out") and attempts(state) == []
  expect type_keys(edit state, solution).contains("You did it alone.")
}

test "the list of keys has the book" {
  expect screen_after("").contains("b book   ? rules   q quit")
}

test "trouble with the book is shown beside any message, and in the open book" {
  (book, warning) = each(
    (
      Condition { saving: :failing },
      "The book isn't being saved. You can play on, and it will keep trying.",
    ),
    (
      Condition { saving: :behind },
      "Saving is behind, so the last few moves aren't in the book yet.",
    ),
    (Condition { was_set_aside: true }, "was damaged and has been set aside. A new one begins."),
    (
      Condition { was_set_aside: true, saving: :behind },
      "set aside. Saving the new one is behind.",
    ),
    (
      Condition { was_set_aside: true, saving: :failing },
      "set aside. The new one isn't being saved.",
    ),
  )
  var state = courier_app(), session = new_session()
  usual = type_keys(edit state, each("", "h", "1>> 2<< 1<<<", solution, "b", "1> b"))
  screen = render(edit session, edit state, condition: book)
  expect screen.contains(warning) and usual.lines().all(line => screen.contains(line))
}

test "a warning doesn't hide any of a message that takes three rows" {
  var session = new_session()
  screen = session
    .render((edit provider) => with ui.View = edit provider {
      footer("one\ntwo\nthree", 5, Condition { saving: :failing })
    })
    .text()
  expect screen.starts_with("one\ntwo\nthree\nThe book isn't being saved.")
}

const restarted = "Restarted. Press u to take that back."
const took_back = "Took back the restart."

test "u takes back a restart, and then goes on through the moves" {
  var state = gentle_app()
  _ = type_keys(edit state, opening)
  before = state.game
  expect_after(edit state, "r", ["moves 0", restarted])
  expect state.game == gentle_app().game
  expect_after(edit state, "u", ["moves 3", "3 ✓ delivered", took_back])
  expect state.game == before
  expect_after(edit state, "u", ["moves 2", "3 wants ✿rose ❀lily", "Took back a move."])
  expect state.game.crossing == before.past[2]
  expect_after(edit state, "uu", ["moves 0", "Took back a move."])
  expect_after(edit state, "u", ["moves 0", no_move])
}

test "restarting again leaves the restart to be taken back" {
  var state = gentle_app()
  expect_after(edit state, "{opening}rrR", [restarted])
  expect_after(edit state, "\x7f", ["moves 3"])
  expect_after(edit state, the_rest, ["Every order delivered in 8 moves!", "alone. A new best!"])
}

test "a move makes a restart final, even if it's undone" {
  var state = gentle_app()
  expect_after(edit state, "{opening}r{each("4^ ", "4^1", "h.h")}", ["moves 1"])
  expect_after(edit state, "u", ["moves 0", "Took back a move."])
  expect_after(edit state, each("u", "ru"), ["moves 0", no_move])
}

test "u puts a rolling cart back first, and one that was rolling at r is where it last stopped" {
  var state = gentle_app()
  _ = type_keys(edit state, opening)
  before = state.game
  expect_after(edit state, "4^r1v", ["Press Space to stop here"])
  expect_after(edit state, "u", ["moves 0", "Cart 1 rolls up and down."])
  expect state.shown_carts() == before.puzzle.start.carts
  expect_after(edit state, "u", ["moves 3", took_back])
  expect state.shown_carts() == before.crossing.carts and state.selected is none
}

test "what isn't a move leaves a restart to be taken back" {
  keys = each("1", "\t ", "1<", "1>< ", "1>\x1b", "1>r", "??", "bb", "h", "h.", "n\x1b")
  expect screen_after("1>> r{keys}u") == screen_after("1>> ru")
  expect screen_after("1>> ru").contains(took_back)
}

test "only the latest restart that threw away a move is taken back" {
  expect screen_after("1>> 2<< r3> ru") == screen_after("3> ru")
  expect screen_after("3> ruru") == screen_after("3> ru")
  expect screen_after("1>> 2<< r3> ruuu").contains(no_move)
}

test "taking back the restart of a cleared jam shows its victory, which is no new best" {
  var state = gentle_app()
  expect_after(edit state, "{short_way}ru", [
    "Every order delivered in 8 moves!",
    "You did it alone. Press",
  ])
  expect_after(edit state, "b", ["gentle 1 shortest 8 alone 8 with help - Up/Down"])
}

test "the book shows a restart, and that it was taken back" {
  var state = gentle_app()
  expect_after(edit state, "{opening}rb", ["at move 0"])
  expect_after(edit state, "\x1bub", ["at move 3"])
}

test "there's nothing to take back after a restart at move 0, or in another jam" {
  var state = gentle_app()
  fresh = type_keys(edit state, "")
  expect type_keys(edit state, each("r", "1vr", "h.r", "1v ur")) == fresh
  expect_after(edit state, "u", [no_move])
  expect_after(edit state, "{opening}rn.u", ["Jam 2", "moves 0", no_move])
}

test "help from before a restart, or since, counts once that's taken back" {
  keys = each("h.hru", "h.hrru", "1>> rh.u", "1>> rh.ru", "1>> rh.uru")
  expect screen_after("{keys}u{solution}").contains("You had help.")
}

test "a restart that isn't taken back still washes help out" {
  keys = each("h.hr", "h.hrur", "1>> rh.r", "h.hr3> ruu")
  expect screen_after("{keys}{solution}").contains("You did it alone.")
}

test "help after a victory's restart makes no score of that victory" {
  var state = courier_app()
  expect_after(edit state, "{detour}{solution}rh.u", ["in 8 moves!", "You had help. Press"])
  expect scores(state) == (8, none)
  expect_after(edit state, "{"u".repeat(8)}{solution}", ["You had help. A new best!"])
  expect scores(state) == (8, 6)
}

test "a restart comes back with its jam, and with any help" {
  var state = courier_app()
  _ = type_keys(edit state, each("1>> r", "1>> rr", "h.hr", "1>> rh", "1>> rh.r", "{solution}rh"))

  var later = reopened(state)
  expect_after(edit later, "", ["moves 0", picked_up])
  if each(true, false) { expect_after(edit later, "r", [restarted]) }
  expect type_keys(edit later, "u") == type_keys(edit state, "u")
  expect later.game == state.game and later.game.moves_made() > 0
  expect has_had_help(later) == has_had_help(state) and scores(later) == scores(state)
}

test "a restart that was made final, or taken back, doesn't come back" {
  var state = courier_app()
  _ = type_keys(edit state, each("1>> r3> u", "1>> ruu"))

  var later = reopened(state)
  expect_after(edit later, "u", ["moves 0", no_move])
}

test "each jam keeps its own restart" {
  var state = gentle_app()
  expect_after(edit state, "{opening}rn.2v r", ["Jam 2", restarted])
  expect_after(edit state, "bv\ru", ["Jam 1", "moves 3", took_back])
  expect_after(edit state, "n.u", ["Jam 2", "moves 1", took_back])
}
