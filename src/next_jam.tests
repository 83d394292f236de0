// Which jam the game starts with, and which one n, + and - give.
import server/scenarios
import /test/typing { long_way, short_way }
import ./app { App }
import ./generator
import ./machine { on_machine, open_window, press, quit, screen }
import ./rating { Rating }
import ./samples { courier_puzzle }
import ./session { courier_app, has_had_help, picked_up, screen_after, type_keys }

test "a rating alone, or an empty book, gives a random jam" with scenarios {
  on_machine(() => {
    quit(open_window("", ["gentle", "moves 0"]))
    window = open_window("gentle 4294967295")
    press(window, "h", ["Hint:"])
    quit(window)
    expect not screen(open_window("gentle", ["moves 0"])).contains("Jam 4294967295")
  })
}

test "best scores are kept, and a cleared jam is followed by the next" with scenarios {
  on_machine(() => {
    window = open_window("gentle 1")
    press(window, long_way, ["Every order delivered in 10 moves!", "You did it alone. A new best!"])
    press(window, "r{short_way}", ["in 8 moves!", "You did it alone. A new best!"])
    press(window, "r{long_way}", ["in 10 moves!", "You did it alone. Press"])
    press(window, "b", [
      "1 jam cleared · 1 cleared alone in its shortest",
      "gentle 1 shortest 8 alone 8 with help - Up/Down",
    ])
    quit(window)

    second = open_window("", ["Jam 2 · gentle", "moves 0", "Choose a cart"])
    press(second, "2v ", ["moves 1"])
    press(second, "b", ["▶ gentle 2"])
    press(second, "v\r", ["Jam 1 · gentle", "moves 0"])
    press(second, short_way, ["You did it alone. Press"])
    quit(second)

    // The jam that follows may be in the book too.
    _ = open_window("", ["Jam 2 · gentle", "moves 1", picked_up])
  })
}

test "once the last jam is cleared, the game starts with number 0" with scenarios {
  on_machine(() => {
    window = open_window("gentle 4294967295")
    var moves = 0
    while not screen(window).contains("Every order delivered") {
      moves += 1
      press(window, "h", ["Hint:"])
      press(window, "h", ["moves {moves}"])
    }

    quit(window)
    _ = open_window("", ["Jam 0 · gentle", "moves 0"])
  })
}

test "n, + and - start the next jam, with no moves or hint left over" {
  var state = courier_app()
  expect type_keys(edit state, "1>> h.n").contains("Jam 2 · gentle")
  fresh = App.new(generator.generate(:gentle, 2))
  expect state.game == fresh.game and state.notice is :quiet and state.job is none
  expect state.selected is none and state.shown_carts() == fresh.shown_carts()
  expect not state.shows_rules and not has_had_help(state)
  expect type_keys(edit state, "+").contains("Jam 3 · busy")
  expect type_keys(edit state, "n").contains("Jam 4 · busy")
  expect type_keys(edit state, "+++-").contains("Jam 8 · tangled")
  expect type_keys(edit state, "---").contains("Jam 11 · gentle")
}

test "the jam after the last is number 0" {
  var state = App.new(courier_puzzle(u32.max_value()))
  expect type_keys(edit state, "n.5").contains("Jam 0 ·") and state.selected == 4
}

test "a new jam can't be undone" {
  expect screen_after("1>> n.u").contains("There's no move to take back.")
}

test "n, + and - come back to a jam in the book, without making it again" {
  (from, key) = each((Rating.gentle, "n"), (:gentle, "-"), (:busy, "-"), (:gentle, "+-"))

  // Each key goes one number on from 0. Making that jam again wouldn't give the courier's carts.
  var state = App.new(courier_puzzle(u32(key.size)))
  _ = type_keys(edit state, "h.h")

  var later = App.new(generator.generate(from, 0), state.keeper.book)
  expect type_keys(edit later, key).contains(picked_up)
  expect later.game == state.game and has_had_help(later)
}
