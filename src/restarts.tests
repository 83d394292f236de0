// Restarting a jam, and taking that back. src/help.tests has what a restart does to help.
import server/scenarios
import /test/typing { opening, short_way, the_rest }
import ./machine { on_machine, open_window, press, quit, wait_for_saving }
import ./session {
  courier_app, expect_after, gentle_app, has_had_help, no_move, picked_up, reopened, scores,
  screen_after, solution, type_keys,
}

const restarted = "Restarted. Press u to take that back."
const took_back = "Took back the restart."

test "u takes back a restart, and then goes on through the moves" {
  var state = gentle_app()
  _ = type_keys(edit state, opening)
  before = state.game
  expect_after(edit state, "r", ["moves 0", restarted])
  expect state.game == gentle_app().game
  expect_after(edit state, "u", ["moves 3", "3 ✓ delivered", took_back])
  expect state.game == before
  expect_after(edit state, "u", ["moves 2", "3 wants ✿rose ❀lily", "Took back a move."])
  expect state.game.crossing == before.past[2]
  expect_after(edit state, "uu", ["moves 0", "Took back a move."])
  expect_after(edit state, "u", ["moves 0", no_move])
}

test "restarting again leaves the restart to be taken back" {
  var state = gentle_app()
  expect_after(edit state, "{opening}rrR", [restarted])
  expect_after(edit state, "\x7f", ["moves 3"])
  expect_after(edit state, the_rest, ["Every order delivered in 8 moves!", "alone. A new best!"])
}

test "a move makes a restart final, even if it's undone" {
  var state = gentle_app()
  expect_after(edit state, "{opening}r{each("4^ ", "4^1", "h.h")}", ["moves 1"])
  expect_after(edit state, "u", ["moves 0", "Took back a move."])
  expect_after(edit state, each("u", "ru"), ["moves 0", no_move])
}

test "u puts a rolling cart back first, and one that was rolling at r is where it last stopped" {
  var state = gentle_app()
  _ = type_keys(edit state, opening)
  before = state.game
  expect_after(edit state, "4^r1v", ["Press Space to stop here"])
  expect_after(edit state, "u", ["moves 0", "Cart 1 rolls up and down."])
  expect state.shown_carts() == before.puzzle.start.carts
  expect_after(edit state, "u", ["moves 3", took_back])
  expect state.shown_carts() == before.crossing.carts and state.selected is none
}

test "what isn't a move leaves a restart to be taken back" {
  keys = each("1", "\t ", "1<", "1>< ", "1>\x1b", "1>r", "??", "bb", "h", "h.", "n\x1b")
  expect screen_after("1>> r{keys}u") == screen_after("1>> ru")
  expect screen_after("1>> ru").contains(took_back)
}

test "only the latest restart that threw away a move is taken back" {
  expect screen_after("1>> 2<< r3> ru") == screen_after("3> ru")
  expect screen_after("3> ruru") == screen_after("3> ru")
  expect screen_after("1>> 2<< r3> ruuu").contains(no_move)
}

test "taking back the restart of a cleared jam shows its victory, which is no new best" {
  var state = gentle_app()
  expect_after(edit state, "{short_way}ru", [
    "Every order delivered in 8 moves!",
    "You did it alone. Press",
  ])
  expect_after(edit state, "b", ["gentle 1 shortest 8 alone 8 with help - Up/Down"])
}

test "the book shows a restart, and that it was taken back" {
  var state = gentle_app()
  expect_after(edit state, "{opening}rb", ["at move 0"])
  expect_after(edit state, "\x1bub", ["at move 3"])
}

test "there's nothing to take back after a restart at move 0, or in another jam" {
  var state = gentle_app()
  fresh = type_keys(edit state, "")
  expect type_keys(edit state, each("r", "1vr", "h.r", "1v ur")) == fresh
  expect_after(edit state, "u", [no_move])
  expect_after(edit state, "{opening}rn.u", ["Jam 2", "moves 0", no_move])
}

test "a restart comes back with its jam, and with any help" {
  var state = courier_app()
  _ = type_keys(edit state, each("1>> r", "1>> rr", "h.hr", "1>> rh", "1>> rh.r", "{solution}rh"))

  var later = reopened(state)
  expect_after(edit later, "", ["moves 0", picked_up])
  if each(true, false) { expect_after(edit later, "r", [restarted]) }
  expect type_keys(edit later, "u") == type_keys(edit state, "u")
  expect later.game == state.game and later.game.moves_made() > 0
  expect has_had_help(later) == has_had_help(state) and scores(later) == scores(state)
}

test "a restart that was made final, or taken back, doesn't come back" {
  var state = courier_app()
  _ = type_keys(edit state, each("1>> r3> u", "1>> ruu"))

  var later = reopened(state)
  expect_after(edit later, "u", ["moves 0", no_move])
}

test "each jam keeps its own restart" {
  var state = gentle_app()
  expect_after(edit state, "{opening}rn.2v r", ["Jam 2", restarted])
  expect_after(edit state, "bv\ru", ["Jam 1", "moves 3", took_back])
  expect_after(edit state, "n.u", ["Jam 2", "moves 1", took_back])
}

test "a restart can be taken back after the game has ended, and that's saved too" with scenarios {
  on_machine(() => {
    first = open_window("gentle 1")
    press(first, "1v 3^ ^r", ["moves 0", "Restarted. Press u to take that back."])
    if each(true, false) {
      quit(first)
    } else {
      wait_for_saving()
      first.signal(:kill)
    }

    second = open_window("", ["Jam 1", "moves 0", picked_up])
    press(second, "u", ["moves 3", "3 ✓ delivered", "Took back the restart."])
    quit(second)
    press(open_window("", ["moves 3", picked_up]), "uuuu", ["There's no move to take back."])
  })
}

test "a move in another window doesn't make this one's restart final" with scenarios {
  on_machine(() => {
    first = open_window("gentle 1")
    press(first, "{opening}r", ["Restarted."])
    wait_for_saving()

    second = open_window("gentle 1", [picked_up])
    press(second, "4^ ", ["moves 1"])
    quit(second)

    press(first, "u", ["Took back the restart.", "moves 3"])
    press(first, "b", ["gentle 1 shortest 8 alone - with help - at move 3"])
  })
}
