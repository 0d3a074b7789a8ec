// These tests run the real main on a fake terminal. Time is simulated, so waiting takes no time.
import file_details
import sockets { FakeSignals }
import system { FakeDisk, FakeEnv, FakeLog, FakeStdin, FakeStdout }
import tasks
import unix { FakeTerminal }
import ./analysis { Analysis }
import ./examples { Example }
import ./window { screen_after }

with Env = FakeEnv.new(),
  Fs, Disk, FileInfo, FileControl = FakeDisk.new(),
  Log = FakeLog.new(),
  Signals = FakeSignals.new(),
  Stdin = FakeStdin { input: [], stays_open: true },
  Stdout, Console = FakeStdout.new(),
  Terminal = FakeTerminal.new()

test "q quits, and the terminal is put back" {
  // If the q were lost, the program would rightly keep running.
  run_as_written()
  Stdin.after(1s, "6")
  Stdin.after(2s, "qy")
  expect main() == 0 and Terminal.mode is :normal
  expect Stdout.out.contains("Sketchpad")
  expect shelf.titles("sketches").is_empty()
}

test "Ctrl-C isn't a success" {
  run_as_written()
  Stdin.after(1s, "\x03")
  expect main() == 130
}

test "the terminal is put back after SIGTERM" {
  run_as_written()  // If the signal were lost, the program would rightly keep running.
  Signals.after(1s, :term)
  _ = main()
  expect Terminal.mode is :normal and Signals.exit_signal == :term
}

test "unsaved work is kept after Ctrl-C or a hangup, and doesn't replace what was kept before" {
  run_as_written()
  Stdin.after(1s, "6\x03")
  _ = main()
  Stdin.after(1s, "66")
  Signals.after(2s, :hup)
  _ = main()
  expect shelf.load("sketches", "unsaved 1").atoms.size == 2
  expect shelf.load("sketches", "unsaved 2").atoms.size == 3
}

test "unsaved work that was just wiped is kept too" {
  run_as_written()
  Stdin.after(1s, "66w\x03")
  _ = main()
  expect shelf.load("sketches", "unsaved 1").atoms.size == 3
}

fn name_of(title: shelf.Title) -> Text? { Analysis.of(shelf.load("sketches", title)).name() }

// Runs the program, and after two seconds does something behind its back.
fn run_while<E>(meddle: concurrent fn() fails E) {
  _ = tasks.all(
    () => main(),
    () => {
      _ = tasks.sleep(2s)
      meddle()
    },
  )
}

test "Ctrl-C keeps a drawing whose file another window has replaced" {
  run_as_written()
  Stdin.after(1s, "668o26sp4\r")
  Stdin.after(3s, "g\x1b")
  Stdin.after(4s, "\x03")
  run_while(() => { _ = screen_after("6osp4\ry") })
  expect shelf.titles("sketches") == ["p4", "unsaved 1"]
  expect name_of("unsaved 1") == "butan-2-ol" and name_of("p4") == "methanol"
}

type Mishap =
  | deleted
  | folder_deleted
  | emptied
  | damaged
  | replaced
  | unreadable
  | now_a_folder
  | now_a_dangling_link
  | now_a_pipe

fn Mishap.befall(self, file: Path) {
  io.remove(file)
  match self {
    :deleted => {}
    :folder_deleted => io.remove_tree("sketches")
    :emptied => io.save(file, "")
    :damaged => io.save(file, "junk")
    :replaced => io.save(file, shelf.encode(Example.menthol.drawing()))
    :unreadable => Fs.denied = [file.display()]
    :now_a_folder => io.make_folders(file)
    :now_a_dangling_link => file_details.make_symlink("nowhere", file)
    :now_a_pipe => file_details.make_pipe(file, 0o600)
  }
}

test "whatever befalls a drawing's file, no way of leaving loses the drawing without a yes" {
  run_as_written()
  set_time_limit(120s)

  // The drawing was saved, or opened after a look at an example. It may have been wiped since.
  Stdin.after(1s, "668o26sp4\r" + each("", "g\x1b[B\rg\r") + each("", "w"))
  mishap = each(Mishap.all)

  // With no Ctrl-C, the window is closed.
  Stdin.after(3s, each("\x03", "q", "g\x1b[B\r", ""))
  Signals.after(4s, :hup)
  run_while(() => mishap.befall("sketches/p4.sketch"))
  expect name_of("unsaved 1") == "butan-2-ol"
}

test "Ctrl-C adds nothing if the drawing's file still holds it" {
  run_as_written()
  Stdin.after(1s, "668o26sp4\r\x03")
  _ = main()
  expect io.list_names("sketches") == ["p4.sketch"]
}

test "a closed window keeps the drawing though a folder and a dangling link have the first names" {
  run_as_written()
  io.make_folders("sketches/unsaved 1.sketch")
  file_details.make_symlink("nowhere", "sketches/unsaved 2.sketch")
  Stdin.after(1s, "668o26")
  Signals.after(2s, :hup)
  _ = main()
  expect name_of("unsaved 3") == "butan-2-ol"
  expect io.list_names("sketches") == ["unsaved 1.sketch", "unsaved 2.sketch", "unsaved 3.sketch"]
  expect io.list_names("sketches/unsaved 1.sketch").is_empty()
  expect file_details.link_target("sketches/unsaved 2.sketch") == "nowhere".bytes
}

test "unsaved work that can't be kept is printed" {
  run_as_written()
  Fs.free_bytes = 0
  Stdin.after(1s, "6o\x03")
  expect main() == 130 and Stdout.out.contains(`"oxygen"`)
}

test "drawings are saved and kept in the folder that's given, and a title is trimmed" {
  run_as_written()
  Env.arguments = ["hw"]
  Stdin.after(1s, "668o26s  p4 \r")
  Stdin.after(2s, "6\x03")
  expect main() == 130 and Stdout.out.contains("Saved as “p4”.")
  expect Log.lines == [`sketchpad: your drawing is in the gallery as "unsaved 1"`]
  expect io.list_names("hw") == ["p4.sketch", "unsaved 1.sketch"] and not io.exists("sketches")
}

test "two folders are refused" {
  run_as_written()
  Env.arguments = ["hw", "more"]
  expect main() == 2
}

test "it says so if there's no terminal" {
  Terminal.attached = false
  expect main() == 1 and Log.lines.any(line => line.contains("can't use the terminal"))
}
