// These tests run copies of the whole program, in windows on a simulated machine.
import io
import server/scenarios {
  DiskFault, becomes_true, main_host, read_file_bytes, set_disk_fault, wait, write_file,
}
import /test/typing { long_way, opening, short_way }
import ./machine {
  has_printed, not_saved, on_machine, open_window, press, quit, screen, wait_for_saving,
}
import ./main
import ./session { picked_up }

test "a jam comes back with every undo, however the game ended" with scenarios {
  on_machine(() => {
    first = open_window("gentle 1")
    start = screen(first).cut_text("moves 0").1?.cut_text("Choose a cart").0 else panic("no board")
    press(first, "1v 3^ ^4^", ["moves 3", "Press Space to stop here"])
    match each("q", "Ctrl-C", "hangup", "kill") {
      "q" => first.type_text("q")
      "Ctrl-C" => first.type_text("\x03")
      "hangup" => first.signal(:hup)
      else => {
        wait_for_saving()
        first.signal(:kill)
      }
    }

    expect first.wait_for_exit(5s) is not none
    second = open_window("", ["Jam 1 · gentle", "moves 3", picked_up, "3 ✓ delivered"])
    press(second, "u", ["moves 2", "3 wants ✿rose ❀lily"])
    press(second, "uu", ["moves 0", start])
  })
}

test "two windows keep each other's entries and scores" with scenarios {
  on_machine(() => {
    (first, second) = (open_window("gentle 1"), open_window("gentle 1"))
    press(first, short_way, ["in 8 moves!", "A new best!"])
    press(second, long_way, ["in 10 moves!", "You did it alone. Press"])
    press(second, "n", ["Jam 2"])
    press(second, "2v ", ["moves 1"])
    quit(second)

    lines = "▶ gentle 2 shortest 8 alone - with help - at move 1 gentle 1 shortest 8 alone 8 with"
    press(first, "b", [lines])
    quit(first)
    press(open_window(""), "b", [lines])
  })
}

test "a kill loses at most the last move that was shown, however fast moves come" with scenarios {
  on_machine(() => {
    window = open_window("gentle 1")
    set_disk_fault(:slow(10ms))
    pairs = each(1, 2, 5)
    press(window, "4^ v ".repeat(pairs) + "^ ", ["moves {2 * pairs + 1}"])
    window.signal(:kill)

    shown = screen(open_window(""))
    expect shown.contains("moves {2 * pairs} ") or shown.contains("moves {2 * pairs + 1} ")
  })
}

test "a damaged book is set aside, and the screen says so" with scenarios {
  on_machine(() => {
    var window = open_window("gentle 1")
    press(window, "1v 3^ ^", ["moves 3"])
    wait_for_saving()

    saved = read_file_bytes("carts/book") else panic("nothing was saved")
    half = saved[..saved.size / 2]
    write_file("carts/book", half)
    warning = "The book was damaged and has been set aside."
    if each(true, false) {
      quit(window)
      window = open_window("gentle 1", ["moves 0", warning])
    }

    press(window, "r1v ", ["moves 1", warning])
    quit(window)
    expect read_file_bytes("carts/book.damaged-1") == half
    expect not screen(open_window("", ["moves 1"])).contains("damaged")
  })
}

const both_jams =
  "▶ gentle 2 shortest 8 alone - with help - at move 0 gentle 1 shortest 8 alone 8 with help -"

test "damage during play costs no jam or score" with scenarios {
  on_machine(() => {
    window = open_window("gentle 1")
    press(window, "{short_way}n", ["Jam 2"])
    press(window, "2v ", ["moves 1"])
    wait_for_saving()

    write_file("carts/book", "spoilt")
    press(window, "u", ["The book was damaged and has been set aside."])
    expect read_file_bytes("carts/book.damaged-1") == "spoilt".bytes
    press(window, "b", [both_jams])
    quit(window)
    press(open_window(""), "b", [both_jams])
  })
}

test "a window puts back what's missing from the book that another has begun" with scenarios {
  on_machine(() => {
    (first, second) = (open_window("gentle 1"), open_window("gentle 2"))
    press(second, "2v ", ["moves 1"])
    wait_for_saving()
    press(first, short_way, ["A new best!"])
    wait_for_saving()

    write_file("carts/book", "spoilt")
    press(second, "u", ["set aside"])
    wait_for_saving()
    press(first, "b", [both_jams])
    for window in [first, second] { quit(window) }
    press(open_window(""), "b", [both_jams])
    expect read_file_bytes("carts/book.damaged-2") is none
  })
}

test "any key puts a missing book back, unless it quits" with scenarios {
  on_machine(() => {
    window = open_window("gentle 1")
    (earlier, keys, is_put_back) = each(
      ("", "q", false),
      ("", "\x03", false),
      ("", "\x11q", false),
      ("", "xq", true),
      ("?", "qq", true),
    )
    press(window, "1v {earlier}", ["moves 1"])
    wait_for_saving()

    saved = read_file_bytes("carts/book") else panic("nothing was saved")
    main_host().run_function(() => io.remove_tree("carts") catch _ { panic("it's still there") })
    wait(5s)  // Time alone mustn't put it back.
    window.type_text(keys)
    expect window.wait_for_exit(5s) is not none
    expect read_file_bytes("carts/book") == if is_put_back { some(saved) } else { none }
  })
}

test "play goes on if CARTS_HOME names a file, which is left alone" with scenarios {
  on_machine(() => {
    write_file("carts", "notes")
    window = open_window("gentle 1")
    press(window, "1v ", ["moves 1", not_saved])
    press(window, "n", ["Jam 2", not_saved])
    press(window, "b\r", ["Jam 1", "moves 1", not_saved])
    quit(window)
    expect read_file_bytes("carts") == "notes".bytes
  })
}

test "a save that failed is made once it can be, and doesn't replace later play" with scenarios {
  on_machine(() => {
    (first, second) = (open_window("gentle 1"), open_window("gentle 1"))
    set_disk_fault(:full)
    press(first, short_way, ["A new best!", not_saved])
    wait(100ms)  // so that the second window plays later
    press(second, "1v ", ["moves 1", not_saved])

    set_disk_fault(:ok)
    wait(3s)  // Each window tries again every second.
    for window in [first, second] {
      expect not screen(window).contains(not_saved)
      window.signal(:kill)
    }

    press(open_window("", ["moves 1"]), "b", ["alone 8 with help - at move 1"])
  })
}

test "jams that couldn't be put back in the book are tried again on quitting" with scenarios {
  on_machine(() => {
    window = open_window("gentle 1")
    press(window, short_way, ["A new best!"])
    wait_for_saving()

    write_file("carts/book", "spoilt")
    set_disk_fault(:full)
    press(window, "b", [not_saved, "alone 8"])
    set_disk_fault(:ok)
    quit(window)
    press(open_window(""), "b", ["alone 8"])
  })
}

test "keys don't wait for a window that keeps the lock" with scenarios {
  on_machine(() => {
    window = open_window("gentle 1")
    press(window, "1v ", ["moves 1"])
    wait_for_saving()

    main_host().run_function(() => {
      _lock = io.lock("carts/") catch _ { panic("it's still locked") }
      window.type_text("3\x1b[A \x1b[Auuu")
      wait(250ms)
      expect screen(window).contains("moves 0") and screen(window).contains("Saving is behind")
      press(window, "", [not_saved])
    })

    quit(window)
    _ = open_window("", ["moves 0", picked_up])
  })
}

const behind = "Saving is behind"

test "no key waits long, whatever the disk is slow at and however fast keys come" with scenarios {
  on_machine(() => {
    window = open_window("gentle 1")
    press(window, "4^ ", ["moves 1"])
    wait_for_saving()

    set_disk_fault(each(DiskFault.slow(40ms), :slow(90ms), :slow(1s), :stalled("carts/book")))
    (gap, moves) = (each(0ms, 30ms, 300ms), each(3, 12))
    for turn in 1..moves {
      for key in [if turn % 2 == 1 { "\x1b[B" } else { "\x1b[A" }, " "] {
        if gap > 0ms { wait(gap) }
        window.type_text(key)
      }
    }

    wait(250ms)
    expect screen(window).contains("moves {moves} ")

    // Unless there's a warning, a kill loses at most the last move.
    has_warned = screen(window).contains(behind)
    if has_warned {
      set_disk_fault(:ok)
      expect becomes_true(5s, () => not screen(window).contains(behind))
    }

    window.signal(:kill)
    set_disk_fault(:ok)
    shown = screen(open_window(""))
    expect shown.contains("moves {moves} ")
      or (not has_warned and shown.contains("moves {moves - 1} "))
  })
}

test "a key that comes late in a slow save still looks at the book" with scenarios {
  on_machine(() => {
    window = open_window("gentle 1")
    press(window, "1v ", ["moves 1"])
    wait_for_saving()

    set_disk_fault(:slow(1s))
    press(window, "u", ["moves 0"])
    until_mid_save = 1s
    wait(until_mid_save)
    write_file("carts/book", "spoilt")
    window.type_text("x")
    wait(10s)  // for that save to end, and the next update
    expect screen(window).contains("set aside")
  })
}

const saving = "Saving the book. Press Ctrl-C to give up."

test "quitting on a slow disk waits for the moves to be saved, and says so" with scenarios {
  on_machine(() => {
    window = open_window("gentle 1")
    set_disk_fault(:slow(3s))
    press(window, "{opening}4^ ", ["moves 4"])
    press(window, "q", [saving])
    expect window.wait_for_exit(60s) == 0
    for text in ["cleanup failed", "wasn't saved"] { expect not has_printed(window, text) }

    _ = open_window("gentle 1", ["moves 4"])
  })
}

const unsaved = "carts: the book wasn't saved"

test "quitting waits a minute for saving and no longer, by any key at any time" with scenarios {
  set_time_limit(120s)
  on_machine(() => {
    window = open_window("gentle 1")
    press(window, "1v ", ["moves 1"])
    wait_for_saving()

    // Two saves are left, and each has two syncs.
    sync = each(100ms, 2s, 14s, 40s)
    (key, status) = each(("q", 0), ("\x03", 130))
    set_disk_fault(:slow(sync))
    window.type_text("3\x1b[A \x1b[A")
    wait(each(0ms, 50ms, 1s))
    window.type_text("4\x1b[A {key}")

    wait(900ms)
    expect not has_printed(window, saving)
    wait(500ms)
    expect screen(window).contains(saving) == (sync > 1s)
    expect window.wait_for_exit(59s) == status and not has_printed(window, "cleanup")
    expect has_printed(window, unsaved) == (sync > 15s)

    set_disk_fault(:ok)
    _ = open_window("gentle 1", if sync > 15s { ["Picked up"] } else { ["moves 4"] })
  })
}

test "Ctrl-C gives up the wait for saving at once, and no other key does" with scenarios {
  on_machine(() => {
    window = open_window("gentle 1")
    press(window, "1v ", ["moves 1"])
    wait_for_saving()

    set_disk_fault(each(DiskFault.slow(20s), :stalled("carts/book")))
    (key, status) = each(("q", 0), ("\x03", 130))
    press(window, "u{key}", [saving])
    window.type_text("qu \r\x1b")
    expect window.wait_for_exit(1s) is none
    window.type_text("\x03")
    expect window.wait_for_exit(250ms) == status and has_printed(window, unsaved)
  })
}

test "a signal gives saving five seconds, even once the game has been quit" with scenarios {
  on_machine(() => {
    window = open_window("gentle 1")
    sync = each(2s, 20s)
    set_disk_fault(:slow(sync))
    press(window, "1v ", ["moves 1"])
    if each(true, false) { press(window, "q", [saving]) }
    window.signal(each(:term, :hup))
    expect window.wait_for_exit(5100ms) is some(status) and status != 0

    set_disk_fault(:ok)
    _ = open_window("gentle 1", [if sync < 5s { "moves 1" } else { "moves 0" }])
  })
}

test "quitting doesn't wait for a save that fails, and prints the reason" with scenarios {
  on_machine(() => {
    window = open_window("gentle 1")
    set_disk_fault(:full)
    press(window, "1v ", [not_saved])
    window.type_text("q")
    expect window.wait_for_exit(250ms) == 0 and has_printed(window, "{unsaved}: ")
  })
}

test "without CARTS_HOME or HOME, the screen says at once that nothing is saved" with scenarios {
  scenarios.run(main.main, autostart: false, () => quit(open_window("gentle 1", [not_saved])))
}

test "the book is under the home folder, unless CARTS_HOME is set" with scenarios {
  scenarios.run(main.main, autostart: false, settings: ["HOME=/home/ann"], () => {
    window = open_window("gentle 1")
    press(window, "1v ", ["moves 1"])
    quit(window)
    expect read_file_bytes("/home/ann/.local/share/flower-carts/book") is not none
  })
}

test "no kill, power cut or disk fault during play costs what was saved before" with scenarios {
  set_time_limit(120s)
  on_machine(() => {
    first = open_window("gentle 1")
    press(first, short_way, ["A new best!"])
    quit(first)

    window = open_window("gentle 1")
    simulate(() => {
      window.type_text("1\x1b[B ")
      wait_for_saving()
      window.signal(:kill)
    })

    later = open_window("gentle 1")
    press(later, "b", ["gentle 1 shortest 8 alone 8 with help -"])
    expect not screen(later).contains("damaged")
  })
}

test "damage that's found at the start is printed on quitting, and begins no book" with scenarios {
  on_machine(() => {
    write_file("carts/book", "spoilt")
    write_file("carts/book.damaged-1", "older")
    window = open_window("gentle 1")
    press(window, "", ["The book was damaged and has been set aside."])
    quit(window)

    expect has_printed(window, "carts: the book was damaged, and has been set aside")
    expect read_file_bytes("carts/book.damaged-1") == "older".bytes
    expect read_file_bytes("carts/book.damaged-2") == "spoilt".bytes
    expect read_file_bytes("carts/book") is none
  })
}

test "quitting counts a lock that's kept for over a second as a failed save" with scenarios {
  on_machine(() => {
    first = open_window("gentle 1")
    press(first, "1v ", ["moves 1"])
    quit(first)

    main_host().run_function(() => {
      _lock = io.lock("carts/") catch _ { panic("it's still locked") }
      second = open_window("gentle 1", ["moves 1"])
      second.type_text("3\x1b[A q")
      expect second.wait_for_exit(2250ms) == 0
      expect has_printed(second, "{unsaved}: ") and has_printed(second, "it's busy")
    })

    _ = open_window("gentle 1", ["moves 1"])
  })
}
