// These tests run the real main on a fake terminal. Time is simulated, so waiting takes no time.
import clock { FakeRandom }
import sockets { FakeSignals }
import system { FakeDisk, FakeEnv, FakeLog, FakeStdin, FakeStdout }
import unix { FakeTerminal }

with Env = FakeEnv.new(),
  Fs, Disk, FileInfo, FileControl = FakeDisk.new(),
  Log = FakeLog.new(),
  Random = FakeRandom.new(),
  Signals = FakeSignals.new(),
  Stdin = FakeStdin { input: [], stays_open: true },
  Stdout, Console = FakeStdout.new(),
  Terminal = FakeTerminal.new()

test "q quits, and the terminal is put back" {
  // If the q were lost, the program would rightly keep running.
  run_as_written()
  Stdin.after(1s, "1")
  Stdin.after(2s, each("q", "Q"))
  expect main() == 0 and Terminal.mode is :normal
  expect Stdout.out.contains("Flower Carts")
}

test "Ctrl-C isn't a success" {
  run_as_written()
  Stdin.after(1s, "\x03")
  expect main() == 130
}

test "the terminal is put back after SIGTERM" {
  run_as_written()  // If the signal were lost, the program would rightly keep running.
  Signals.after(1s, :term)
  _ = main()
  expect Terminal.mode is :normal and Signals.exit_signal == :term
}

test "the game says so if there's no terminal" {
  Terminal.attached = false
  expect main() == 1 and Log.lines.any(line => line.contains("can't use the terminal"))
}

test "the arguments choose the first jam" {
  run_as_written()
  Env.arguments = ["busy", "3"]
  Stdin.after(1s, "q")
  expect main() == 0 and Stdout.out.contains("Jam 3 · busy")
}

test "a rating or a number that doesn't exist is refused" {
  run_as_written()
  Env.arguments = each("easy", "busy -1", "busy 4294967296").words().map(word => "{word}")
  expect main() == 2
}

test "a hint and a new jam appear with no further key" {
  run_as_written()
  Env.arguments = ["gentle", "1"]
  for seconds, key in ["H", "H", "N", "Q"] { Stdin.after(10s * (seconds + 1), key) }
  expect main() == 0
  for text in ["Hint: roll cart 1 down 1 square", "moves 1", "Jam 2 · gentle · shortest 8"] {
    expect Stdout.out.contains(text)
  }
}

test "an h that's typed ahead doesn't play the hint" {
  run_as_written()
  Env.arguments = ["gentle", "1"]
  Stdin.after(1s, "h".repeat(100))
  Stdin.after(10s, "q")
  expect main() == 0 and Stdout.out.contains("Hint:") and not Stdout.out.contains("moves 1")
}
