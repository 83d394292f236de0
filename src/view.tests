// A Session runs the view with no terminal.
import ./generator { Puzzle }
import ./jam { Jam }
import ./samples { cart_at, courier_jam }

fn courier_app() -> App {
  App.new(Puzzle { number: 1, start: courier_jam(), shortest: 6 })
}

fn render(edit session: ui.Session, edit state: App) -> Text {
  session.render((edit provider) => with ui.View = edit provider { show(edit state) }).text()
}

// Types these keys, in which < > ^ and v are the arrows, and returns what's on the screen.
fn type_keys(edit state: App, keys: Str) -> Text {
  var session = ui.Session.new((page_width, page_height))
  session.send_keys(
    keys
      .replace("^", "\x1b[A")
      .replace("v", "\x1b[B")
      .replace(">", "\x1b[C")
      .replace("<", "\x1b[D"),
    uses_alt: false,
  )
  render(edit session, edit state)
}

fn screen_after(keys: Str) -> Text {
  var state = courier_app()
  type_keys(edit state, keys)
}

test "a swap is announced while the cart rolls, and made when it stops" {
  var state = courier_app()
  expect type_keys(edit state, "1>>").contains("stop here and swap rose for lily with cart 2.")
  expect state.game == courier_app().game
  expect type_keys(edit state, each(" ", "\r", "3", "\t"))
    .contains("Swapped rose for lily with cart 2.")
  expect type_keys(edit state, "  ").contains("moves 1")
  expect state.game.crossing.carts[0].bunches == [:lily]
}

test "a roll that's put back, reversed, undone or restarted leaves no trace" {
  var state = courier_app()
  _ = type_keys(edit state, each("1>>\x1b ", "1>><< ", "1>>u ", "1>> u", "1>> 3>r"))
  expect state.game == courier_app().game and state.shown_carts() == courier_jam().carts
}

test "a key that does nothing says why" {
  expect screen_after("1<").contains("Cart 1 can't leave until it has exactly 1 iris.")
  expect screen_after("1^").contains("Cart 1 only rolls left and right.")
  expect screen_after("1>>>>").contains("Cart 1 is at the curb.")
  expect screen_after("2<<<2").contains("Cart 2 has already left.")
  expect screen_after("9").contains("There's no cart 9.")
  expect screen_after("u").contains("There's no move to take back.")

  var state =
    App.new(Puzzle { number: 1, start: Jam.of([cart_at(:left), cart_at(:right)]), shortest: 2 })
  expect type_keys(edit state, "1>>").contains("Cart 2 is in the way.")
}

test "clearing the jam compares the moves with the shortest way" {
  solution = "1>> 2<< 1<< <2<3<"
  expect screen_after(solution).contains("delivered in 6 moves! There's no shorter way.")
  expect screen_after("3> < {solution}").contains("delivered in 8 moves! It can be done in 6.")
}

test "a window that's too small says so, and takes no key but q" {
  var state = courier_app(), session = ui.Session.new(each((79, 22), (80, 21)))
  session.send_keys("1q")
  expect render(edit session, edit state).contains("needs 80 columns and 22 rows")
  expect state.selected is none and session.has_quit()
}
