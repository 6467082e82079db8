// These tests run the real main on a fake terminal. Time is simulated, so waiting takes no time.
import sockets { FakeSignals }
import system { FakeEnv, FakeLog, FakeStdin, FakeStdout }
import unix { FakeTerminal }

with Env = FakeEnv.new(),
  Log = FakeLog.new(),
  Signals = FakeSignals.new(),
  Stdin = FakeStdin { input: [], stays_open: true },
  Stdout, Console = FakeStdout.new(),
  Terminal = FakeTerminal.new()

test "q and then y in the menu quit, and the terminal is put back" {
  // If the q were lost, the program would rightly keep running.
  run_as_written()
  Stdin.after(1s, "4a b\r")
  Stdin.after(2s, "\x1b")
  Stdin.after(3s, "q")
  Stdin.after(4s, "y")
  expect main() == 0 and Terminal.mode is :normal
  expect Stdout.out.contains("level")
}

test "Ctrl-C isn't a success" {
  run_as_written()
  Stdin.after(1s, "\x03")
  expect main() == 130
}

test "Ctrl-C quits while the menu is asking about a game" {
  run_as_written()
  (key, question) = each(("2", "Abandon your game"), ("q", "Quit, and lose your game"))
  Stdin.after(1s, "4a b\r\x1b{key}")
  Stdin.after(2s, "\x03")
  expect main() == 130 and Stdout.out.contains(question)
}

test "the terminal is put back after SIGTERM" {
  run_as_written()  // If the signal were lost, the program would rightly keep running.
  Signals.after(1s, :term)
  _ = main()
  expect Terminal.mode is :normal and Signals.exit_signal == :term
}

test "it says so if there's no terminal" {
  Terminal.attached = false
  expect main() == 1 and Log.lines.any(line => line.contains("can't use the terminal"))
}

test "a tie isn't broken the same way in every run" {
  run_as_written()
  for _ in 0..30 {
    Stdin.after(1s, "4abcd efgh\r")
    Stdin.after(2s, "\x03")
    _ = main()
  }

  for result in ["left pan sank", "right pan sank", "level"] { expect Stdout.out.contains(result) }
}
