// These tests run the real main on a fake terminal. Time is simulated, so waiting takes no time.
import sockets { FakeSignals }
import system { FakeDisk, FakeEnv, FakeLog, FakeStdin, FakeStdout }
import unix { FakeTerminal }

// A level bed, 5 m deep and 200 m square.
fn disk_with_survey() -> FakeDisk {
  var disk = FakeDisk.new()
  header = "ncols 40\nnrows 40\nxllcorner 0\nyllcorner 0\ncellsize 5\n"
  disk.files["harbor.asc"] = copy (header + "5 ".repeat(1600)).bytes
  disk
}

with Env = FakeEnv { vars: Map(), arguments: ["harbor.asc"] },
  Fs, Disk, FileInfo, FileControl = disk_with_survey(),
  Log = FakeLog.new(),
  Signals = FakeSignals.new(),
  Stdin = FakeStdin { input: [], stays_open: true },
  Stdout, Console = FakeStdout.new(),
  Terminal = FakeTerminal.new()

test "q quits, and the terminal is put back" {
  // If the q were lost, the program would rightly keep running.
  run_as_written()
  Stdin.after(2s, "q")
  expect main() == 0 and Terminal.mode is :normal
  expect Stdout.out.contains("cells")
}

test "Ctrl-C isn't a success" {
  run_as_written()
  Stdin.after(1s, "\x03")
  expect main() == 130
}

test "the terminal is put back after SIGTERM" {
  run_as_written()  // If the signal were lost, the program would rightly keep running.
  Signals.after(1s, :term)
  _ = main()
  expect Terminal.mode is :normal and Signals.exit_signal == :term
}

test "it says so if there's no terminal" {
  Terminal.attached = false
  expect main() == 1 and Log.lines.any(line => line.contains("can't use the terminal"))
}

test "a survey that can't be read is refused" {
  Fs.files["harbor.asc"] = copy "ncols many".bytes
  expect main() == 1
  expect Log.lines == ["dredge: can't read the survey: line 1: ncols isn't a number"]
}
