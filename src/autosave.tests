// Saving in the whole program: with two windows, kills, and a disk that's slow or failing.
import io
import server/scenarios {
  DiskFault, becomes_true, main_host, read_file_bytes, set_disk_fault, wait, write_file,
}
import /test/typing { long_way, short_way }
import ./machine { not_saved, on_machine, open_window, press, quit, screen, wait_for_saving }
import ./main
import ./session { picked_up }

test "a jam comes back with every undo, however the game ended" with scenarios {
  on_machine(() => {
    first = open_window("gentle 1")
    start = screen(first).cut_text("moves 0").1?.cut_text("Choose a cart").0 else panic("no board")
    press(first, "1v 3^ ^4^", ["moves 3", "Press Space to stop here"])
    match each("q", "Ctrl-C", "hangup", "kill") {
      "q" => first.type_text("q")
      "Ctrl-C" => first.type_text("\x03")
      "hangup" => first.signal(:hup)
      else => {
        wait_for_saving()
        first.signal(:kill)
      }
    }

    expect first.wait_for_exit(5s) is not none
    second = open_window("", ["Jam 1 · gentle", "moves 3", picked_up, "3 ✓ delivered"])
    press(second, "u", ["moves 2", "3 wants ✿rose ❀lily"])
    press(second, "uu", ["moves 0", start])
  })
}

test "two windows keep each other's entries and scores" with scenarios {
  on_machine(() => {
    (first, second) = (open_window("gentle 1"), open_window("gentle 1"))
    press(first, short_way, ["in 8 moves!", "A new best!"])
    press(second, long_way, ["in 10 moves!", "You did it alone. Press"])
    press(second, "n", ["Jam 2"])
    press(second, "2v ", ["moves 1"])
    quit(second)

    lines = "▶ gentle 2 shortest 8 alone - with help - at move 1 gentle 1 shortest 8 alone 8 with"
    press(first, "b", [lines])
    quit(first)
    press(open_window(""), "b", [lines])
  })
}

test "a kill loses at most the last move that was shown, however fast moves come" with scenarios {
  on_machine(() => {
    window = open_window("gentle 1")
    set_disk_fault(:slow(10ms))
    pairs = each(1, 2, 5)
    press(window, "4^ v ".repeat(pairs) + "^ ", ["moves {2 * pairs + 1}"])
    window.signal(:kill)

    shown = screen(open_window(""))
    expect shown.contains("moves {2 * pairs} ") or shown.contains("moves {2 * pairs + 1} ")
  })
}

test "play goes on if CARTS_HOME names a file, which is left alone" with scenarios {
  on_machine(() => {
    write_file("carts", "notes")
    window = open_window("gentle 1")
    press(window, "1v ", ["moves 1", not_saved])
    press(window, "n", ["Jam 2", not_saved])
    press(window, "b\r", ["Jam 1", "moves 1", not_saved])
    quit(window)
    expect read_file_bytes("carts") == "notes".bytes
  })
}

test "a save that failed is made once it can be, and doesn't replace later play" with scenarios {
  on_machine(() => {
    (first, second) = (open_window("gentle 1"), open_window("gentle 1"))
    set_disk_fault(:full)
    press(first, short_way, ["A new best!", not_saved])
    wait(100ms)  // so that the second window plays later
    press(second, "1v ", ["moves 1", not_saved])

    set_disk_fault(:ok)
    wait(3s)  // Each window tries again every second.
    for window in [first, second] {
      expect not screen(window).contains(not_saved)
      window.signal(:kill)
    }

    press(open_window("", ["moves 1"]), "b", ["alone 8 with help - at move 1"])
  })
}

test "keys don't wait for a window that keeps the lock" with scenarios {
  on_machine(() => {
    window = open_window("gentle 1")
    press(window, "1v ", ["moves 1"])
    wait_for_saving()

    main_host().run_function(() => {
      _lock = io.lock("carts/") catch _ { panic("it's still locked") }
      window.type_text("3\x1b[A \x1b[Auuu")
      wait(250ms)
      expect screen(window).contains("moves 0") and screen(window).contains("Saving is behind")
      press(window, "", [not_saved])
    })

    quit(window)
    _ = open_window("", ["moves 0", picked_up])
  })
}

const behind = "Saving is behind"

test "no key waits long, whatever the disk is slow at and however fast keys come" with scenarios {
  on_machine(() => {
    window = open_window("gentle 1")
    press(window, "4^ ", ["moves 1"])
    wait_for_saving()

    set_disk_fault(each(DiskFault.slow(40ms), :slow(90ms), :slow(1s), :stalled("carts/book")))
    (gap, moves) = (each(0ms, 30ms, 300ms), each(3, 12))
    for turn in 1..moves {
      for key in [if turn % 2 == 1 { "\x1b[B" } else { "\x1b[A" }, " "] {
        if gap > 0ms { wait(gap) }
        window.type_text(key)
      }
    }

    wait(250ms)
    expect screen(window).contains("moves {moves} ")

    // Unless there's a warning, a kill loses at most the last move.
    has_warned = screen(window).contains(behind)
    if has_warned {
      set_disk_fault(:ok)
      expect becomes_true(5s, () => not screen(window).contains(behind))
    }

    window.signal(:kill)
    set_disk_fault(:ok)
    shown = screen(open_window(""))
    expect shown.contains("moves {moves} ")
      or (not has_warned and shown.contains("moves {moves - 1} "))
  })
}

test "without CARTS_HOME or HOME, the screen says at once that nothing is saved" with scenarios {
  scenarios.run(main.main, autostart: false, () => quit(open_window("gentle 1", [not_saved])))
}

test "the book is under the home folder, unless CARTS_HOME is set" with scenarios {
  scenarios.run(main.main, autostart: false, settings: ["HOME=/home/ann"], () => {
    window = open_window("gentle 1")
    press(window, "1v ", ["moves 1"])
    quit(window)
    expect read_file_bytes("/home/ann/.local/share/flower-carts/book") is not none
  })
}

test "no kill, power cut or disk fault during play costs what was saved before" with scenarios {
  set_time_limit(120s)
  on_machine(() => {
    first = open_window("gentle 1")
    press(first, short_way, ["A new best!"])
    quit(first)

    window = open_window("gentle 1")
    simulate(() => {
      window.type_text("1\x1b[B ")
      wait_for_saving()
      window.signal(:kill)
    })

    later = open_window("gentle 1")
    press(later, "b", ["gentle 1 shortest 8 alone 8 with help -"])
    expect not screen(later).contains("damaged")
  })
}
