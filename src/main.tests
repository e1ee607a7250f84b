// These tests run the real main on a fake terminal. Time is simulated, so waiting takes no time.
import sockets { FakeSignals }
import system { FakeDisk, FakeEnv, FakeLog, FakeStdin, FakeStdout }
import unix { FakeTerminal }
import ./helpers { headings, sketch_csv }

fn disk_with_register() -> FakeDisk {
  var disk = FakeDisk.new()
  disk.files["register.csv"] = sketch_csv("Ana").into_bytes()
  disk
}

with Env = FakeEnv { vars: Map(), arguments: ["register.csv"] },
  Fs, Disk = disk_with_register(),
  Log = FakeLog.new(),
  Signals = FakeSignals.new(),
  Stdin = FakeStdin { input: [], stays_open: true },
  Stdout, Console = FakeStdout.new(),
  Terminal = FakeTerminal.new()

test "it shows the register until Ctrl-Q, and the terminal is put back" {
  run_as_written()  // If the key were lost, the program would rightly keep running.
  Stdin.after(1s, "\x11")
  expect main() == 0 and Terminal.mode is :normal
  expect Stdout.out.contains("Ana")
}

test "Ctrl-C isn't a success" {
  run_as_written()
  Stdin.after(1s, "\x03")
  expect main() == 130
}

test "the terminal is put back after SIGTERM" {
  run_as_written()
  Signals.after(1s, :term)
  _ = main()
  expect Terminal.mode is :normal and Signals.exit_signal == :term
}

test "it says so if there's no terminal" {
  run_as_written()
  Terminal.attached = false
  expect main() == 1 and Log.lines.any(line => line.contains("can't use the terminal"))
}

test "it says so if there's no such file" {
  run_as_written()
  Fs.files.clear()
  expect main() == 1 and Log.lines == ["kin: \"register.csv\": no such file or folder"]
}

test "a faulty register is refused before anything is drawn" {
  run_as_written()
  Fs.files["register.csv"] = sketch_csv("a\na").into_bytes()
  expect main() == 1 and Stdout.out.is_empty()
  expect Log.lines == ["kin: line 3: the id \"a\" is already someone else's"]
}

test "a register that's saved as Windows-1250 is refused" {
  run_as_written()
  s_with_caron: [u8; 1] = [0x9a]
  Fs.files["register.csv"] = concat([headings, "m,Milo", s_with_caron, ",,M,,,,,,,\n"])
  expect main() == 1 and Log.lines == ["kin: \"register.csv\": it isn't UTF-8 text"]
}
