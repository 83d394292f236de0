// Whether a victory counts as alone or with help. src/app.tests also tries every short run of
// steps.
import server/scenarios { set_disk_fault, wait }
import /test/typing { opening, short_way, the_rest }
import ./app { App }
import ./machine { on_machine, open_window, press, quit, screen, wait_for_saving }
import ./samples { courier_puzzle }
import ./session {
  attempts, courier_app, detour, expect_after, picked_up, scores, screen_after, solution, type_keys,
}

test "\"no way\" is help, and undoing doesn't wash it out" {
  expect screen_after("2<<<h.u{solution}").contains("You had help.")
}

test "a search that was called off, or ran out, isn't help" {
  expect screen_after("h\x1b{solution}").contains("You did it alone.")

  var state = App.new(courier_puzzle(), max_hint_positions: 5)
  expect type_keys(edit state, "h").contains("ran out") and attempts(state) == []
  expect type_keys(edit state, solution).contains("You did it alone.")
}

test "help from before a restart, or since, counts once that's taken back" {
  keys = each("h.hru", "h.hrru", "1>> rh.u", "1>> rh.ru", "1>> rh.uru")
  expect screen_after("{keys}u{solution}").contains("You had help.")
}

test "a restart that isn't taken back still washes help out" {
  keys = each("h.hr", "h.hrur", "1>> rh.r", "h.hr3> ruu")
  expect screen_after("{keys}{solution}").contains("You did it alone.")
}

test "help after a victory's restart makes no score of that victory" {
  var state = courier_app()
  expect_after(edit state, "{detour}{solution}rh.u", ["in 8 moves!", "You had help. Press"])
  expect scores(state) == (8, none)
  expect_after(edit state, "{"u".repeat(8)}{solution}", ["You had help. A new best!"])
  expect scores(state) == (8, 6)
}

test "quitting doesn't wash help out, and a restart does" with scenarios {
  on_machine(() => {
    first = open_window("gentle 1")
    press(first, "h", ["Hint:"])
    quit(first)

    window = open_window("gentle 1", ["moves 0", picked_up])
    expect not screen(window).contains("Hint:")
    press(window, short_way, ["You had help. A new best!"])
    press(window, "b", ["1 jam cleared · 0 cleared alone in its shortest", "alone - with help 8"])
    press(window, "bu4^^^", ["You had help. Press"])
    press(window, "r{short_way}", ["You did it alone. A new best!"])
    press(window, "b", ["alone 8 with help 8"])
  })
}

test "help in one window counts in another that has picked up the same attempt" with scenarios {
  on_machine(() => {
    first = open_window("gentle 1")
    press(first, "1v ", ["moves 1"])
    wait_for_saving()

    second = open_window("", [picked_up])
    press(first, "h", ["Hint:"])
    press(first, each("", "r"), [])
    wait_for_saving()
    press(second, "u{short_way}", ["You had help."])
  })
}

test "two windows that each begin a jam afresh don't share help" with scenarios {
  on_machine(() => {
    (first, second) = (open_window("gentle 1"), open_window("gentle 1"))
    press(second, "h", ["Hint:"])
    wait_for_saving()
    press(first, short_way, ["You did it alone. A new best!"])
    wait_for_saving()
    press(second, short_way, ["You had help. A new best!"])
    press(second, "b", ["alone 8 with help 8"])
  })
}

test "help in another window doesn't change a victory that's on the screen" with scenarios {
  on_machine(() => {
    first = open_window("gentle 1")
    press(first, opening, ["moves 3"])
    wait_for_saving()

    second = open_window("gentle 1", [picked_up])
    press(first, the_rest, ["You did it alone. A new best!"])
    press(second, "h", ["Hint:"])
    wait_for_saving()
    press(first, "b", ["alone 8 with help - at move 3"])
    press(first, "b", ["You did it alone. A new best!"])
    press(first, "u4^^^", ["You had help. A new best!"])
  })
}

test "help in another window, on either side of a restart, comes back with it" with scenarios {
  on_machine(() => {
    first = open_window("gentle 1")
    (is_shared_before, keys) = (each(true, false), each("u", "ru"))
    press(first, "1v ", ["moves 1"])
    if not is_shared_before { press(first, "r", ["Restarted."]) }
    wait_for_saving()

    second = open_window("", [picked_up])
    if is_shared_before { press(first, "r", ["Restarted."]) }
    press(second, "h", ["Hint:"])
    wait_for_saving()
    press(first, keys, ["moves 1", "Took back the restart."])
    press(first, "u{short_way}", ["You had help."])
  })
}

test "help after a restart isn't help in a window that plays on from before it" with scenarios {
  on_machine(() => {
    first = open_window("gentle 1")
    press(first, "1v ", ["moves 1"])
    wait_for_saving()

    second = open_window("", [picked_up])
    press(first, "rh", ["Hint:"])
    wait_for_saving()
    press(second, "u{short_way}", ["You did it alone."])
  })
}

test "a second restart, in either window, doesn't hide the other's hint" with scenarios {
  on_machine(() => {
    first = open_window("gentle 1")
    press(first, "{opening}r", ["Restarted."])
    wait_for_saving()

    second = open_window("gentle 1", [picked_up])
    press(each(first, second), "r", ["Restarted."])
    wait_for_saving()
    press(second, "h", ["Hint:"])
    wait_for_saving()
    press(first, "u{the_rest}", ["You had help."])
    press(first, "b", ["alone - with help 8"])
  })
}

test "a restart that changes nothing doesn't hide a hint in another window" with scenarios {
  on_machine(() => {
    earlier = open_window("gentle 1")
    press(earlier, "1v u", ["Took back a move."])
    quit(earlier)

    (first, second) = (open_window("gentle 1"), open_window("gentle 1"))
    press(first, "r", ["Choose a cart"])
    press(second, "h", ["Hint:"])
    wait_for_saving()
    press(first, short_way, ["You had help."])
    press(first, "b", ["alone - with help 8"])
  })
}

test "a restart at move 0 washes out shared help, but only in its own window" with scenarios {
  on_machine(() => {
    first = open_window("gentle 1")
    press(first, "1v u", ["Took back a move."])
    wait_for_saving()

    second = open_window("gentle 1", [picked_up])
    press(second, "h", ["Hint:"])
    wait_for_saving()
    press(first, "r", ["Choose a cart"])
    quit(first)

    press(open_window("gentle 1"), short_way, ["You did it alone."])
    wait_for_saving()
    press(second, short_way, ["You had help."])
    press(second, "b", ["alone 8 with help 8"])
  })
}

test "a window hears of another's help while its own slow save is under way" with scenarios {
  on_machine(() => {
    first = open_window("gentle 1")
    press(first, "1v ", ["moves 1"])
    wait_for_saving()

    // The hint is saved while the first window waits for the lock, so it has missed that key.
    second = open_window("", [picked_up])
    set_disk_fault(:slow(400ms))
    second.type_text("h")
    wait(100ms)
    first.type_text("u")
    until_it_has_the_lock = 1s
    wait(until_it_has_the_lock)
    press(first, short_way, ["You had help."])
  })
}
