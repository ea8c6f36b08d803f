// These tests run the real main on a fake terminal. Time is simulated, so waiting takes no time.
import sockets { FakeSignals }
import system { FakeDisk, FakeEnv, FakeLog, FakeStdin, FakeStdout }
import unix { FakeTerminal }

const handbook = "# 1 Pay\nSee section 2.\n# 2 Leave\n"

fn disk_with_handbook() -> FakeDisk {
  var disk = FakeDisk.new()
  disk.files["in.md"] = copy handbook.bytes
  disk
}

with Env = FakeEnv { vars: Map(), arguments: ["in.md"] },
  Fs, Disk, FileInfo, FileControl = disk_with_handbook(),
  Log = FakeLog.new(),
  Signals = FakeSignals.new(),
  Stdin = FakeStdin { input: [], stays_open: true },
  Stdout, Console = FakeStdout.new(),
  Terminal = FakeTerminal.new()

test "q quits, and the terminal is put back" {
  // If the q were lost, the program would rightly keep running.
  run_as_written()
  Stdin.after(2s, "q")
  expect main() == 0 and Terminal.mode is :normal
  expect Stdout.out.contains("Leave")
}

test "Ctrl-C isn't a success" {
  run_as_written()
  Stdin.after(1s, "\x03")
  expect main() == 130
}

test "the terminal is put back after SIGTERM" {
  run_as_written()  // If the signal were lost, the program would rightly keep running.
  Signals.after(1s, :term)
  _ = main()
  expect Terminal.mode is :normal and Signals.exit_signal == :term
}

test "it says so if there's no terminal" {
  Terminal.attached = false
  expect main() == 1 and Log.lines.any(line => line.contains("can't use the terminal"))
}

test "a file that can't be used is explained" {
  (text, reason) =
    each(("1. Pay\n", "no numbered headings"), ("# 1 A\n```\n", "at line 2 is never closed"))
  Fs.files["in.md"] = copy text.bytes
  expect main() == 1 and Log.lines.any(line => line.contains(reason))
}

test "so is a missing one" {
  Fs.files.clear()
  expect main() == 1 and Log.lines.any(line => line.contains("no such file"))
}
