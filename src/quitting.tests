// The wait for saving once the game has been quit.
import server/scenarios { DiskFault, main_host, set_disk_fault, wait }
import /test/typing { opening }
import ./machine {
  has_printed, not_saved, on_machine, open_window, press, quit, screen, wait_for_saving,
}

const saving = "Saving the book. Press Ctrl-C to give up."
const unsaved = "carts: the book wasn't saved"

test "quitting on a slow disk waits for the moves to be saved, and says so" with scenarios {
  on_machine(() => {
    window = open_window("gentle 1")
    set_disk_fault(:slow(3s))
    press(window, "{opening}4^ ", ["moves 4"])
    press(window, "q", [saving])
    expect window.wait_for_exit(60s) == 0
    for text in ["cleanup failed", "wasn't saved"] { expect not has_printed(window, text) }

    _ = open_window("gentle 1", ["moves 4"])
  })
}

test "quitting waits a minute for saving and no longer, by any key at any time" with scenarios {
  set_time_limit(120s)
  on_machine(() => {
    window = open_window("gentle 1")
    press(window, "1v ", ["moves 1"])
    wait_for_saving()

    // Two saves are left, and each has two syncs.
    sync = each(100ms, 2s, 14s, 40s)
    (key, status) = each(("q", 0), ("\x03", 130))
    set_disk_fault(:slow(sync))
    window.type_text("3\x1b[A \x1b[A")
    wait(each(0ms, 50ms, 1s))
    window.type_text("4\x1b[A {key}")

    wait(900ms)
    expect not has_printed(window, saving)
    wait(500ms)
    expect screen(window).contains(saving) == (sync > 1s)
    expect window.wait_for_exit(59s) == status and not has_printed(window, "cleanup")
    expect has_printed(window, unsaved) == (sync > 15s)

    set_disk_fault(:ok)
    _ = open_window("gentle 1", if sync > 15s { ["Picked up"] } else { ["moves 4"] })
  })
}

test "Ctrl-C gives up the wait for saving at once, and no other key does" with scenarios {
  on_machine(() => {
    window = open_window("gentle 1")
    press(window, "1v ", ["moves 1"])
    wait_for_saving()

    set_disk_fault(each(DiskFault.slow(20s), :stalled("carts/book")))
    (key, status) = each(("q", 0), ("\x03", 130))
    press(window, "u{key}", [saving])
    window.type_text("qu \r\x1b")
    expect window.wait_for_exit(1s) is none
    window.type_text("\x03")
    expect window.wait_for_exit(250ms) == status and has_printed(window, unsaved)
  })
}

test "a signal gives saving five seconds, even once the game has been quit" with scenarios {
  on_machine(() => {
    window = open_window("gentle 1")
    sync = each(2s, 20s)
    set_disk_fault(:slow(sync))
    press(window, "1v ", ["moves 1"])
    if each(true, false) { press(window, "q", [saving]) }
    window.signal(each(:term, :hup))
    expect window.wait_for_exit(5100ms) is some(status) and status != 0

    set_disk_fault(:ok)
    _ = open_window("gentle 1", [if sync < 5s { "moves 1" } else { "moves 0" }])
  })
}

test "quitting doesn't wait for a save that fails, and prints the reason" with scenarios {
  on_machine(() => {
    window = open_window("gentle 1")
    set_disk_fault(:full)
    press(window, "1v ", [not_saved])
    window.type_text("q")
    expect window.wait_for_exit(250ms) == 0 and has_printed(window, "{unsaved}: ")
  })
}

test "quitting counts a lock that's kept for over a second as a failed save" with scenarios {
  on_machine(() => {
    first = open_window("gentle 1")
    press(first, "1v ", ["moves 1"])
    quit(first)

    main_host().run_function(() => {
      _lock = io.lock("carts/") catch _ { panic("it's still locked") }
      second = open_window("gentle 1", ["moves 1"])
      second.type_text("3\x1b[A q")
      expect second.wait_for_exit(2250ms) == 0
      expect has_printed(second, "{unsaved}: ") and has_printed(second, "it's busy")
    })

    _ = open_window("gentle 1", ["moves 1"])
  })
}
