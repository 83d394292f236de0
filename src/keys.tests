// Which key does what.
import extra/tui
import ./session { courier_app, gentle_app, new_session, render, screen_after, type_keys }

test "Tab goes round the carts that haven't left" {
  var state = courier_app()
  for expected in [0, 1, 2, 0] {
    _ = type_keys(edit state, "\t")
    expect state.selected == expected
  }

  _ = type_keys(edit state, "2<<<1\t")
  expect state.selected == 2
}

test "Backspace undoes, and = needs no Shift to make a harder jam" {
  expect screen_after("1>> \x7f") == screen_after("1>> u")
  expect screen_after("=") == screen_after("+")
}

test "Backspace undoes on a terminal that sends it as Ctrl-H" {
  expect screen_after("1>> \x08").contains("Took back a move.")
}

test "a key does the same, whichever way the terminal sends it" {
  (usual, other) = each(
    ("^", "\x1bOA"),
    ("v", "\x1bOB"),
    (">", "\x1bOC"),
    ("<", "\x1bOD"),
    ("\x7f", "\x08"),
    ("\r", "\n"),  // if it's typed before the game has taken over the terminal
  )
  earlier = each("", "1", "1>>", "1>> ", "h", "h.", "1>> b")
  expect screen_after("{earlier}{other}") == screen_after("{earlier}{usual}")
}

test "a capital letter does what the small one does" {
  earlier = each("", "1>>", "1>> ", "h", "h.", "n", "n\x1b", "?", "b")
  letter = each("b", "u", "h", "r", "n", "q")
  expect screen_after("{earlier}{letter.upper_ascii()}") == screen_after("{earlier}{letter}")
}

test "gentle 1 can be played under Caps Lock" {
  var state = gentle_app()
  expect type_keys(edit state, "H")
    .contains("Hint: roll cart 1 down 1 square and stop. 8 to go; h plays it.")
  expect type_keys(edit state, "H").contains("moves 1")
  expect type_keys(edit state, "U").contains("moves 0")
  expect type_keys(edit state, "N").contains("Jam 2 · gentle · shortest 8")
}

test "? shows the rules, and the next key only closes them" {
  expect screen_after("?").contains("between carts that can never meet.")
  expect screen_after(each("??", "?1", "?n", "?q", "?\x1b")) == screen_after("")
  expect screen_after("h.??") == screen_after("h")
}

test "Shift-Tab closes the rules" { expect screen_after("?\x1b[Z") == screen_after("") }

test "any key closes the rules, unless it's for the terminal" (key: tui.Key, mods: tui.Mods) {
  var state = courier_app(), session = new_session()
  _ = type_keys(edit state, "1>>")
  playing = copy state
  _ = type_keys(edit state, "?")
  reading = copy state

  session.send_event(:key(key, mods))
  _ = render(edit session, edit state)
  is_for_terminal = mods is :ctrl and key is :char('c' | 'l' | 'z')
  expect state == if is_for_terminal { reading } else { playing }
}

test "the rules don't take Ctrl-C, Ctrl-L or Ctrl-Z" {
  var state = courier_app(), session = new_session()
  key = each("\x03", "\x0c", "\x1a")
  session.send_keys("?{key}")
  _ = render(edit session, edit state)
  expect state.shows_rules and session.has_quit() == (key == "\x03")
}

test "Ctrl-Q doesn't quit, and q quits a window that's too small even if the rules were showing" {
  var state = courier_app(), session = new_session()
  session.send_keys("\x11?")
  _ = render(edit session, edit state)
  expect state.shows_rules and not session.has_quit()

  session.resize((40, 10))
  _ = render(edit session, edit state)
  session.send_keys("q")
  _ = render(edit session, edit state)
  expect session.has_quit()
}
