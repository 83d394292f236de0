// What the whole program does with a book that's damaged or missing.
import io
import server/scenarios { main_host, read_file_bytes, set_disk_fault, wait, write_file }
import /test/typing { short_way }
import ./machine {
  has_printed, not_saved, on_machine, open_window, press, quit, screen, wait_for_saving,
}

test "a damaged book is set aside, and the screen says so" with scenarios {
  on_machine(() => {
    var window = open_window("gentle 1")
    press(window, "1v 3^ ^", ["moves 3"])
    wait_for_saving()

    saved = read_file_bytes("carts/book") else panic("nothing was saved")
    half = saved[..saved.size / 2]
    write_file("carts/book", half)
    warning = "The book was damaged and has been set aside."
    if each(true, false) {
      quit(window)
      window = open_window("gentle 1", ["moves 0", warning])
    }

    press(window, "r1v ", ["moves 1", warning])
    quit(window)
    expect read_file_bytes("carts/book.damaged-1") == half
    expect not screen(open_window("", ["moves 1"])).contains("damaged")
  })
}

test "damage that's found at the start is printed on quitting, and begins no book" with scenarios {
  on_machine(() => {
    write_file("carts/book", "spoilt")
    write_file("carts/book.damaged-1", "older")
    window = open_window("gentle 1")
    press(window, "", ["The book was damaged and has been set aside."])
    quit(window)

    expect has_printed(window, "carts: the book was damaged, and has been set aside")
    expect read_file_bytes("carts/book.damaged-1") == "older".bytes
    expect read_file_bytes("carts/book.damaged-2") == "spoilt".bytes
    expect read_file_bytes("carts/book") is none
  })
}

const both_jams =
  "▶ gentle 2 shortest 8 alone - with help - at move 0 gentle 1 shortest 8 alone 8 with help -"

test "damage during play costs no jam or score" with scenarios {
  on_machine(() => {
    window = open_window("gentle 1")
    press(window, "{short_way}n", ["Jam 2"])
    press(window, "2v ", ["moves 1"])
    wait_for_saving()

    write_file("carts/book", "spoilt")
    press(window, "u", ["The book was damaged and has been set aside."])
    expect read_file_bytes("carts/book.damaged-1") == "spoilt".bytes
    press(window, "b", [both_jams])
    quit(window)
    press(open_window(""), "b", [both_jams])
  })
}

test "a window puts back what's missing from the book that another has begun" with scenarios {
  on_machine(() => {
    (first, second) = (open_window("gentle 1"), open_window("gentle 2"))
    press(second, "2v ", ["moves 1"])
    wait_for_saving()
    press(first, short_way, ["A new best!"])
    wait_for_saving()

    write_file("carts/book", "spoilt")
    press(second, "u", ["set aside"])
    wait_for_saving()
    press(first, "b", [both_jams])
    for window in [first, second] { quit(window) }
    press(open_window(""), "b", [both_jams])
    expect read_file_bytes("carts/book.damaged-2") is none
  })
}

test "any key puts a missing book back, unless it quits" with scenarios {
  on_machine(() => {
    window = open_window("gentle 1")
    (earlier, keys, is_put_back) = each(
      ("", "q", false),
      ("", "\x03", false),
      ("", "\x11q", false),
      ("", "xq", true),
      ("?", "qq", true),
    )
    press(window, "1v {earlier}", ["moves 1"])
    wait_for_saving()

    saved = read_file_bytes("carts/book") else panic("nothing was saved")
    main_host().run_function(() => io.remove_tree("carts") catch _ { panic("it's still there") })
    wait(5s)  // Time alone mustn't put it back.
    window.type_text(keys)
    expect window.wait_for_exit(5s) is not none
    expect read_file_bytes("carts/book") == if is_put_back { some(saved) } else { none }
  })
}

test "jams that couldn't be put back in the book are tried again on quitting" with scenarios {
  on_machine(() => {
    window = open_window("gentle 1")
    press(window, short_way, ["A new best!"])
    wait_for_saving()

    write_file("carts/book", "spoilt")
    set_disk_fault(:full)
    press(window, "b", [not_saved, "alone 8"])
    set_disk_fault(:ok)
    quit(window)
    press(open_window(""), "b", ["alone 8"])
  })
}

test "a key that comes late in a slow save still looks at the book" with scenarios {
  on_machine(() => {
    window = open_window("gentle 1")
    press(window, "1v ", ["moves 1"])
    wait_for_saving()

    set_disk_fault(:slow(1s))
    press(window, "u", ["moves 0"])
    until_mid_save = 1s
    wait(until_mid_save)
    write_file("carts/book", "spoilt")
    window.type_text("x")
    wait(10s)  // for that save to end, and the next update
    expect screen(window).contains("set aside")
  })
}
