// The open book.
import server/scenarios { wait }
import /test/typing { squeezed }
import ./app { App }
import ./book { Book }
import ./machine { on_machine, open_window, press, quit, screen, wait_for_saving }
import ./samples { courier_entry, courier_puzzle, courier_solution }
import ./session {
  attempts, courier_app, new_session, picked_up, render, screen_after, solution, type_keys,
}

// A book of jams that are each at move 1. The highest number was played last.
fn app_with_jams(count: u32) -> App {
  var book = Book.new()
  for number in 1..=count {
    book.add(courier_entry([:slide(0, 1)], number, number: number))
  }

  App.new(courier_puzzle(0), book)
}

test "the book has a line for each jam, and counts those that were cleared" {
  var book = Book.new()
  book.add(courier_entry(courier_solution(), 1, number: 1))
  book.add(courier_entry(courier_solution(), 2, had_help: true, number: 2))
  book.add(courier_entry(courier_solution(detours: 1), 3, number: 2))
  book.add(courier_entry([], 4, number: 3))
  book.add(courier_entry(courier_solution()[..2], 5, number: 1))

  var state = App.new(courier_puzzle(9), book)
  screen = type_keys(edit state, "b")
  expect squeezed(screen).contains(
    [
      "2 jams cleared · 1 cleared alone in its shortest",
      "▶ gentle 1 shortest 6 alone 6 with help - at move 2",
      "gentle 3 shortest 6 alone - with help - at move 0",
      "gentle 2 shortest 6 alone 8 with help 6",
      "Up/Down choose",
    ].join(" ")
  )
}

test "the book's longest line fits" {
  var book = Book.new()
  for had_help in [false, true] {
    book.add(courier_entry(courier_solution(detours: 500), 1, had_help, u32.max_value()))
  }

  book.add(courier_entry(courier_solution(detours: 500)[..1000], 2, number: u32.max_value()))
  var state = App.new(courier_puzzle(), book)
  expect type_keys(edit state, "b").contains("alone 1006  with help 1006  at move 1000")
}

test "Up and Down scroll the book and stop at its ends, and Enter opens the jam" {
  (keys, number) = each(
    ("", 30),
    ("^^", 30),
    ("^vv^", 29),
    ("v".repeat(25), 5),
    ("{"v".repeat(40)}^", 2),
    ("vvbb", 30),
  )
  var state = app_with_jams(30)
  expect type_keys(edit state, "b{keys}").contains("▶ gentle {number} ")

  screen = type_keys(edit state, "\r")
  expect screen.contains("Jam {number} · gentle · shortest 6 · moves 1")
  expect screen.contains(picked_up)
  expect attempts(state) == attempts(app_with_jams(30))
}

test "Page Up, Page Down, Home and End move the choice in the book" with scenarios {
  on_machine(() => {
    window = open_window("gentle 1")
    for next in 2..=4 {
      press(window, "h", ["Hint:"])
      press(window, "n", ["Jam {next}"])
    }

    press(window, "b", ["0 jams cleared · 0 cleared alone in their shortest", "▶ gentle 3"])
    for (key, number) in [("\x1b[6~", 1), ("\x1b[5~", 3), ("\x1b[F", 1), ("\x1b[H", 3)] {
      press(window, key, ["▶ gentle {number}"])
    }
  })
}

test "the book lists only the jams that were played, and n comes back to one" with scenarios {
  on_machine(() => {
    window = open_window("gentle 1")
    press(window, "1v n", ["Jam 2"])
    press(window, "2v n", ["Jam 3"])
    press(window, "b", [
      "shortest ▶ gentle 2 shortest 8 alone - with help - at move 1 gentle 1 shortest 8 alone - with help - at move 1 Up/Down",
    ])
    press(window, "vv\r", ["Jam 1", "moves 1"])
    press(window, "n", ["Jam 2", "moves 1", picked_up])
  })
}

test "the open book keeps its lines, but Enter opens a jam as it is now" with scenarios {
  on_machine(() => {
    first = open_window("gentle 1")
    press(first, "1v b", ["at move 1"])
    wait_for_saving()

    second = open_window("gentle 1")
    press(second, "3^ ^", ["moves 3"])
    quit(second)

    press(first, "v", [])
    until_the_key_has_acted = 1s
    wait(until_the_key_has_acted)
    expect screen(first).contains("gentle 1 shortest 8 alone - with help - at move 1")
    press(first, "\r", ["moves 3", picked_up])
  })
}

test "closing the book leaves the game as it was, whatever other commands were typed in it" {
  var state = courier_app()
  screen = type_keys(edit state, each("1>", "1>> 2<", "h", solution))
  playing = copy state
  expect type_keys(edit state, "b1\t<> u\x7f\x08hrn+-?").contains("Book of jams")
  expect type_keys(edit state, each("b", "\x1b")) == screen and state == playing
}

test "an empty book says so, and has nothing to open" {
  expect screen_after("b").contains("The book is empty.")
    and screen_after("bv^\r") == screen_after("b")
}

test "a cart is still rolling after the empty book is closed" with scenarios {
  on_machine(() => {
    window = open_window("gentle 1")
    press(window, "4^b", ["The book is empty."])
    press(window, "\rhrn\x1b", ["Jam 1", "moves 0", "Press Space to stop here"])
    press(window, " ", ["moves 1"])
  })
}

test "the game can be quit from the book" {
  var state = app_with_jams(each(0, 3)), session = new_session()
  session.send_keys("b{each("q", "\x03")}")
  _ = render(edit session, edit state)
  expect session.has_quit()
}
