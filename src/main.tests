// These tests run the real main on a fake terminal. Time is simulated, so waiting takes no time.
import sockets { FakeSignals }
import system { FakeDisk, FakeEnv, FakeLog, FakeStdin, FakeStdout }
import tasks
import unix { FakeTerminal }
import ./ely { ely_with_backup_bus }

with Env = FakeEnv.new(),
  Fs, Disk, FileInfo, FileControl = FakeDisk.new(),
  Log = FakeLog.new(),
  Signals = FakeSignals.new(),
  Stdin = FakeStdin { input: [], stays_open: true },
  Stdout, Console = FakeStdout.new(),
  Terminal = FakeTerminal.new()

test "q quits, and the terminal is put back" {
  // If the q were lost, the program would rightly keep running.
  run_as_written()
  Stdin.after(1s, "\rq\r")
  Stdin.after(2s, "q")
  expect main() == 0 and Terminal.mode is :normal
  expect Stdout.out.contains("Practice Taking the Bus")
}

test "Ctrl-C isn't a success" {
  run_as_written()
  Stdin.after(1s, "\x03")
  expect main() == 130
}

test "the terminal is put back after SIGTERM" {
  run_as_written()  // If the signal were lost, the program would rightly keep running.
  Signals.after(1s, :term)
  _ = main()
  expect Terminal.mode is :normal and Signals.exit_signal == :term
}

test "the program says so if there's no terminal" {
  Terminal.attached = false
  expect main() == 1 and Log.lines.any(line => line.contains("can't use the terminal"))
}

test "a helper's town is used in place of the invented one" {
  run_as_written()
  Fs.files["my-town.txt"] = copy "town: Ely".bytes
  Stdin.after(1s, "\rq")
  expect main() == 0 and Stdout.out.contains("Ely") and not Stdout.out.contains("Maple")
}

test "a town with a mistake is refused, with its line" {
  run_as_written()
  Fs.files["my-town.txt"] = copy "town: Ely\nstop Mill: A2".bytes
  expect main() == 1 and Stdout.out.is_empty()
  expect Log.lines.any(line => line.contains(`Line 2, "stop Mill: A2": No street is at A2.`))
}

test "a town with two helpers is refused, with both of their lines" {
  run_as_written()
  Fs.files["my-town.txt"] =
    ely_with_backup_bus().text().replace("0100\n", "0100\nhelper: Sam, 555-0142\n").into_bytes()
  Stdin.after(1s, "q")
  expect main() == 1 and Stdout.out.is_empty()
  expect Log.lines.any(line => line.contains(`"helper" is on both line 2 and line 3.`))
}

test "the town that was read at the start outlives its file" {
  run_as_written()
  Fs.files["my-town.txt"] = copy "# Mine\ntown: Ely\n".bytes
  Stdin.after(2s, "h qq")
  _ = tasks.all(
    () => main(),
    () => {
      _ = tasks.sleep(1s)
      io.rename("my-town.txt", "moved.txt")
    },
  )

  expect Fs.files["my-town.txt"] == "# Mine\ntown: Ely\nsurprises: late\n"
}
