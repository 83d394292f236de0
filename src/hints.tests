// What a hint says, and when it can be played.
import ./app { App }
import ./generator
import ./jam { Jam }
import ./samples { courier_puzzle }
import ./session { courier_app, do_job, new_session, render, screen_after, type_keys }
import ./wording

test "a hint names a move and its swap, and a second h plays it" {
  hint = "Hint: roll cart 1 right 2 squares and stop, to swap rose for lily with cart 2."
  expect screen_after("h").contains(hint) and screen_after("h").contains("moves 0")
  expect screen_after("h.h") == screen_after("1>> ")
  expect screen_after("h.h".repeat(6)).contains("There's no shorter way.")
  expect screen_after("h.h".repeat(7)) == screen_after("h.h".repeat(6))
}

test "a hint plans from the flowers and places as they are now" {
  expect screen_after("h.3>> h")
    .contains("roll cart 2 left 2 squares and stop, to swap iris for rose")
  expect screen_after("1>> 2<< 1<< h").contains("roll cart 1 left through its gate. 3 to go")
  expect screen_after("3>> h.uh") == screen_after("h")
  expect screen_after("3>h") == screen_after("h")
}

// The keys that a player would type to do as the hint on this screen says.
fn keys_for_hint(screen: Str, crossing: Jam) -> Text {
  (_, some(advice)) = screen.cut_text("Hint: roll cart ") else panic("no hint is shown")
  [number, direction, distance, ..] = advice.words().list() else panic("the hint is cut short")
  arrow = match direction {
    "left" => "<"
    "right" => ">"
    "up" => "^"
    "down" => "v"
    else => panic("no such direction")
  }

  if distance.to_int() is some(squares) { return "{number}{arrow.repeat(squares)} " }

  mover = (number.to_int() else panic("no such cart")) - 1
  "{number}{arrow.repeat(crossing.carts[mover].depth + 1)}"
}

test "doing as the hints say is the same as playing them, and clears the jam" {
  var state = App.new(generator.generate(:busy, each(1, 2, 3)))
  for to_go in reverse 1..=state.game.puzzle.shortest {
    screen = type_keys(edit state, "h")
    keys = keys_for_hint(screen, state.game.crossing)
    advice = wording.status(state)
    expect advice.contains(" {to_go} to go")

    var played = copy state
    expect type_keys(edit played, "h") == type_keys(edit state, keys) and played == state
    if wording.status(state).strip_prefix("Swapped ") is some(trades) {
      expect advice.contains(", to swap {trades}")
    } else {
      expect not advice.contains("swap")
    }
  }

  expect state.game.crossing.is_cleared()
}

test "a hint says when a cart left too soon" {
  expect screen_after("2<<<h").contains("There's no way to fill every order from here.")
}

test "a hint says when the search ran out" {
  var state = App.new(courier_puzzle(), max_hint_positions: 5)
  screen = type_keys(edit state, "h")
  expect screen.contains("The search ran out after 5 positions") and not screen.contains("no way")
}

test "holding h leaves an answer with no move on the screen, and doesn't search again" {
  (limit, answer) = each((1, "The search ran out"), (1000, "There's no way"))
  var state = App.new(courier_puzzle(), max_hint_positions: limit)
  expect type_keys(edit state, "2<<<h").contains(answer)

  var session = new_session()
  session.send_keys("hhh")
  expect render(edit session, edit state).contains(answer) and state.job is none
}

test "the very next h plays a hint that has been drawn" {
  var state = courier_app(), session = new_session()
  session.send_keys("h")
  _ = render(edit session, edit state)
  finished = do_job(state)
  expect render(edit session, edit state, finished).contains("Hint:")

  session.advance(10us)
  session.send_keys("h")
  expect render(edit session, edit state, finished).contains("moves 1")
}

test "a hint that's found while the window is too small isn't played unseen" {
  var state = courier_app(), session = new_session()
  session.send_keys("h")
  _ = render(edit session, edit state)
  finished = do_job(state)
  session.resize((40, 10))
  for _ in 0..2 {
    _ = render(edit session, edit state, finished)
    session.advance(1s)
  }

  session.resize((80, 23))
  session.send_keys("h")
  expect render(edit session, edit state, finished).contains("Hint:")
  expect state.game.moves_made() == 0
}
