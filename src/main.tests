// These tests run the real main on a fake terminal. Time is simulated, so waiting takes no time.
import sockets { FakeSignals }
import system { FakeDisk, FakeEnv, FakeLog, FakeStdin, FakeStdout }
import unix { FakeTerminal }

with Env = FakeEnv.new(),
  Fs, Disk, FileInfo, FileControl = FakeDisk.new(),
  Log = FakeLog.new(),
  Signals = FakeSignals.new(),
  Stdin = FakeStdin { input: [], stays_open: true },
  Stdout, Console = FakeStdout.new(),
  Terminal = FakeTerminal.new()

test "q quits, and the terminal is put back" {
  // If the q were lost, the program would rightly keep running.
  run_as_written()
  Stdin.after(1s, "6")
  Stdin.after(2s, "qy")
  expect main() == 0 and Terminal.mode is :normal
  expect Stdout.out.contains("Sketchpad")
  expect shelf.titles("sketches").is_empty()
}

test "Ctrl-C isn't a success" {
  run_as_written()
  Stdin.after(1s, "\x03")
  expect main() == 130
}

test "the terminal is put back after SIGTERM" {
  run_as_written()  // If the signal were lost, the program would rightly keep running.
  Signals.after(1s, :term)
  _ = main()
  expect Terminal.mode is :normal and Signals.exit_signal == :term
}

test "unsaved work is kept after Ctrl-C or a hangup, and doesn't replace what was kept before" {
  run_as_written()
  Stdin.after(1s, "6\x03")
  _ = main()
  Stdin.after(1s, "66")
  Signals.after(2s, :hup)
  _ = main()
  expect shelf.load("sketches", "unsaved 1").atoms.size == 2
  expect shelf.load("sketches", "unsaved 2").atoms.size == 3
}

test "unsaved work that was just wiped is kept too" {
  run_as_written()
  Stdin.after(1s, "66w\x03")
  _ = main()
  expect shelf.load("sketches", "unsaved 1").atoms.size == 3
}

test "unsaved work that can't be kept is printed" {
  run_as_written()
  Fs.free_bytes = 0
  Stdin.after(1s, "6o\x03")
  expect main() == 130 and Stdout.out.contains(`"oxygen"`)
}

test "it says so if there's no terminal" {
  Terminal.attached = false
  expect main() == 1 and Log.lines.any(line => line.contains("can't use the terminal"))
}
