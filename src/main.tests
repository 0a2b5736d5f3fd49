// These tests run the real main on a fake terminal. Time is simulated, so waiting takes no time.
import sockets { FakeSignals }
import system { FakeEnv, FakeLog, FakeStdin, FakeStdout }
import unix { FakeTerminal }

with Env = FakeEnv.new(),
  Log = FakeLog.new(),
  Signals = FakeSignals.new(),
  Stdin = FakeStdin { input: [], stays_open: true },
  Stdout, Console = FakeStdout.new(),
  Terminal = FakeTerminal.new()

test "q quits, and the terminal is put back" {
  // If the q were lost, the program would rightly keep running.
  run_as_written()
  Stdin.after(1s, " x")
  Stdin.after(2s, "qy")
  expect main() == 0 and Terminal.mode is :normal
  expect Stdout.out.contains("was canceled")
}

test "q in the briefing at 22:00 ends the game at once, even after a look at the room" {
  run_as_written()
  Env.arguments = ["--night", "1"]
  Stdin.after(1s, each("q", "  ?q"))
  expect main() == 0 and not Stdout.out.contains("Go home")
}

test "Ctrl-C isn't a success" {
  run_as_written()
  Stdin.after(1s, "\x03")
  expect main() == 130
}

test "Ctrl-C ends the game at once on the report, in a replay and at the question" {
  run_as_written()
  Stdin.after(1s, " +")
  Stdin.after(62s, each("\x03", "\r\x03", "q\x03", "n\x03"))
  expect main() == 130 and Stdout.out.contains("Your rating")
}

test "the terminal is put back after SIGTERM" {
  run_as_written()  // If the signal were lost, the program would rightly keep running.
  Signals.after(1s, :term)
  _ = main()
  expect Terminal.mode is :normal and Signals.exit_signal == :term
}

test "it says so if there's no terminal" {
  Terminal.attached = false
  expect main() == 1 and Log.lines.any(line => line.contains("can't use the terminal"))
}

test "a night that's left alone takes four minutes, and ends in the report" {
  run_as_written()
  Env.arguments = ["--night", "1"]
  Stdin.after(1s, " ")
  Stdin.after(242s, "q")
  Stdin.after(243s, "y")
  expect main() == 0 and Stdout.out.contains("Leave this report?")
  expect Stdout.out.contains("night 1") and Stdout.out.contains("Asleep at the console")
}

test "a replay can be opened, played and left, from the real keys to the real screen" {
  run_as_written()
  Env.arguments = ["--night", "1"]
  Stdin.after(1s, " + 4x ")
  Stdin.after(62s, "\r ")
  Stdin.after(70s, "\x1b")
  Stdin.after(71s, "qy")
  expect main() == 0 and Stdout.out.contains("would have finished")
}

test "f freezes the minute that's on the real screen, just before and after it changes" {
  run_as_written()
  (pressed_at, minute) = each((63_499ms, 2), (63_501ms, 3))
  Env.arguments = ["--night", "1"]
  Stdin.after(1s, " + 4x ")
  Stdin.after(62s, "\r- ")
  Stdin.after(pressed_at, "f")
  Stdin.after(65s, "qqy")
  expect main() == 0 and Stdout.out.contains("frozen at {minute}")
}

test "a night's number has to be a positive number" {
  Env.arguments = ["--night", each("0", "-3", "soon", "9223372036854775808")]
  expect main() == 2 and Terminal.mode is :normal
}
