// What the keys do while the player waits for a hint or a new jam.
import extra/term_ui as ui
import ./app { App }
import ./generator
import ./session { courier_app, do_job, new_session, render, screen_after, type_keys }

test "the screen says what it's waiting for, and that Esc calls the wait off" {
  (key, message) = each(
    ("h", "Looking for a way out… Esc calls it off."),
    ("n", "Wedging carts into a gentle jam… Esc calls it off."),
  )
  var state = courier_app(), session = ui.Session.new((80, 24))
  session.send_keys(key)
  expect render(edit session, edit state).contains(message)
}

test "h, or a key with no command, leaves a search going" {
  expect screen_after("1>> h{each("h", "hh", "x", "0")}") == screen_after("1>> h")
}

test "Esc calls off a search, though a rolling cart has been put back" {
  expect screen_after("1>> 2<h\x1b") == screen_after("1>> 2<\x1b")
  expect screen_after("1>> h\x1bh") == screen_after("1>> h")
}

test "a command other than h calls off a search, and does what it usually does" {
  key = each(
    "1",
    "9",
    "\t",
    "<",
    ">",
    "^",
    " ",
    "\r",
    "u",
    "\x7f",
    "r",
    "?",
    "n",
    "+",
    "-",
    "b",
    "bb",
  )

  // The second 1 clears the message about the swap, as h does.
  expect screen_after("1>> 1h{key}") == screen_after("1>> 1{key}")
}

test "Esc calls off a new jam, and leaves even a rolling cart as it was" {
  var state = courier_app()
  screen = type_keys(edit state, "1>> 2<")
  playing = copy state
  expect type_keys(edit state, "{each("n", "++-", "nur3< h")}\x1b") == screen and state == playing
  expect type_keys(edit state, "n").contains("Jam 2 · gentle")
}

test "while a jam is being made, only Esc, n, + and - act, and no key is kept for later" {
  key = each("1", "\t", ">", " ", "\r", "u", "\x7f", "r", "?", "h", "hh1", "b")
  expect screen_after("1>> 2<n{key}") == screen_after("n")
}

test "a jam from the book is waited for as a new one is" {
  var state = courier_app()
  _ = type_keys(edit state, "1>> ")

  var later = App.new(generator.generate(:gentle, 0), state.keeper.book)
  expect type_keys(edit later, "n\x1b").contains("Jam 0")
  expect type_keys(edit later, "nur").contains("Jam 1 · gentle · shortest 6 · moves 1")
}

test "keys that arrive with an answer belong to the wait, since it hasn't been drawn" {
  (asking, keys) = (each("h", "n"), each("h", "hh", "u", "1", "n", "\x1b", "\x1bh"))
  var state = courier_app(), session = new_session()
  session.send_keys("1\x1b[C {asking}")
  _ = render(edit session, edit state)

  session.advance(1s)
  session.send_keys(keys, uses_alt: false)
  _ = render(edit session, edit state, do_job(state))
  expect type_keys(edit state, "") == screen_after("1> {asking}{keys}")
  expect state.game.moves_made() <= 1
}

test "an answer is taken even if it comes in the frame that took the one before" {
  var state = courier_app(), session = new_session()
  session.send_keys("h")
  _ = render(edit session, edit state)
  finished = do_job(state)
  for keys in ["", "\x1bh", ""] {
    session.send_keys(keys, uses_alt: false)
    _ = render(edit session, edit state, finished)
    session.advance(1s)
  }

  expect state.notice is :hint(_)
}
