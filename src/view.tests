// What the screen shows.
import ./generator { Puzzle }
import ./jam { Jam }
import ./samples { cart_at, courier_jam }
import ./session { courier_app, new_session, render, screen_after, solution, type_keys }

test "a swap is announced while the cart rolls, and made when it stops" {
  var state = courier_app()
  expect type_keys(edit state, "1>>").contains("stop here and swap rose for lily with cart 2.")
  expect state.game == courier_app().game
  expect type_keys(edit state, each(" ", "\r", "3", "\t"))
    .contains("Swapped rose for lily with cart 2.")
  expect type_keys(edit state, "  ").contains("moves 1")
  expect state.game.crossing.carts[0].bunches == [:lily]
}

test "a roll that's put back, reversed, undone or restarted leaves no trace" {
  var state = courier_app()
  _ = type_keys(edit state, each("1>>\x1b ", "1>><< ", "1>>u ", "1>> u", "1>> 3>r"))
  expect state.game == courier_app().game and state.shown_carts() == courier_jam().carts
}

test "a key that does nothing says why" {
  expect screen_after("1<").contains("Cart 1 can't leave until it has exactly 1 iris.")
  expect screen_after("1^").contains("Cart 1 only rolls left and right.")
  expect screen_after("1>>>>").contains("Cart 1 is at the curb.")
  expect screen_after("2<<<2").contains("Cart 2 has already left.")
  expect screen_after("9").contains("There's no cart 9.")
  expect screen_after("u").contains("There's no move to take back.")

  var state =
    App.new(Puzzle { number: 1, start: Jam.of([cart_at(:left), cart_at(:right)]), shortest: 2 })
  expect type_keys(edit state, "1>>").contains("Cart 2 is in the way.")
}

test "clearing the jam compares the moves with the shortest way" {
  expect screen_after(solution).contains("delivered in 6 moves! There's no shorter way.")
  expect screen_after("3> < {solution}").contains("delivered in 8 moves! It can be done in 6.")
}

test "a window that's too small says so, and takes no key but q" {
  var state = courier_app(), session = ui.Session.new(each((79, 23), (80, 22)))
  session.send_keys(each("1q", "1Q"))
  expect render(edit session, edit state).contains("needs 80 columns and 23 rows")
  expect state.selected is none and session.has_quit()
}

test "the list of orders follows the flowers" {
  expect screen_after("").contains("1 wants ❋iris") and screen_after("").contains("ready to leave")
  expect screen_after("1>> ").contains("has   lily")
  expect not screen_after("1>> ").contains("ready to leave")
  expect screen_after("2<<<").contains("2 ✓ delivered ❀")
}

test "the longest order fits beside the board" {
  start = Jam.of([cart_at(:left, has: "ddl", wants: "ddd")])
  var state = App.new(Puzzle { number: 1, start, shortest: 1 })
  screen = type_keys(edit state, "")
  expect screen.contains("wants ❁daisy ❁daisy ❁daisy") and screen.contains("daisy, daisy, lily")
}

test "a rolling cart's swap is still announced after a key is refused" {
  screen = screen_after("1>> 2<< 1<<<")
  expect screen.contains("Cart 1 can't leave") and screen.contains("and swap lily for iris")
}

test "the list of keys has the book" {
  expect screen_after("").contains("b book   ? rules   q quit")
}

test "trouble with the book is shown beside any message, and in the open book" {
  (condition, warning) = each(
    (
      Condition { saving: :failing },
      "The book isn't being saved. You can play on, and it will keep trying.",
    ),
    (
      Condition { saving: :behind },
      "Saving is behind, so the last few moves aren't in the book yet.",
    ),
    (Condition { was_set_aside: true }, "was damaged and has been set aside. A new one begins."),
    (
      Condition { was_set_aside: true, saving: :behind },
      "set aside. Saving the new one is behind.",
    ),
    (
      Condition { was_set_aside: true, saving: :failing },
      "set aside. The new one isn't being saved.",
    ),
  )
  var state = courier_app(), session = new_session()
  usual = type_keys(edit state, each("", "h", "1>> 2<< 1<<<", solution, "b", "1> b"))
  screen = render(edit session, edit state, condition: condition)
  expect screen.contains(warning) and usual.lines().all(line => screen.contains(line))
}

test "a warning doesn't hide any of a message that takes three rows" {
  var session = new_session()
  screen = session
    .render((edit provider) => with ui.View = edit provider {
      footer("one\ntwo\nthree", 5, Condition { saving: :failing })
    })
    .text()
  expect screen.starts_with("one\ntwo\nthree\nThe book isn't being saved.")
}
