// These tests run the real main on a fake terminal. Time is simulated, so waiting takes no time.
import sockets { FakeSignals }
import system { FakeEnv, FakeLog, FakeStdin, FakeStdout }
import unix { FakeTerminal }
import ./ink
import ./testing/screen { single_spaced }

with Env = FakeEnv.new(),
  Log = FakeLog.new(),
  Signals = FakeSignals.new(),
  Stdin = FakeStdin { input: [], stays_open: true },
  Stdout, Console = FakeStdout.new(),
  Terminal = FakeTerminal.new()

test "q quits, and the terminal is put back" {
  // If the q were lost, the program would rightly keep running.
  run_as_written()
  Stdin.after(1s, " ")
  Stdin.after(2s, "q")
  expect main() == 0 and Terminal.mode is :normal
  expect Stdout.out.contains("Year")
}

test "Ctrl-C isn't a success" {
  run_as_written()
  Stdin.after(1s, "\x03")
  expect main() == 130
}

test "the terminal is put back after SIGTERM" {
  run_as_written()  // If the signal were lost, the program would rightly keep running.
  Signals.after(1s, :term)
  _ = main()
  expect Terminal.mode is :normal and Signals.exit_signal == :term
}

test "it says so if there's no terminal" {
  Terminal.attached = false
  expect main() == 1 and Log.lines.any(line => line.contains("can't use the terminal"))
}

test "with 16 colors, the help, the chosen rows and the verdict's keys can all be read" {
  set_time_limit(120s)
  run_as_written()
  (keys, words) = each(
    ("", "Space run or pause  + - change the pace  n skip to New Year  q quit"),
    ("\r4", "Amber 373 ■■■■■■ 60 g at Nether Ice, staying for the summer"),
    ("\r6", "Aurora Cape 3,550 0 0 0 0"),
    ("\r" + "n".repeat(25), "Enter carry on  r try this globe again  q quit"),
  )
  Env.vars["TERM"] = each("xterm", "linux", "screen")
  Env.arguments = ["21"]
  Stdin.after(1s, keys)
  Stdin.after(2s, "q")
  expect main() == 0

  // The game is gone once the terminal leaves its alternate screen.
  screen = ink.played(Stdout.out.cut_bytes("\x1b[?1049l").0, 80, 24)
  expect single_spaced(screen.text()).contains(single_spaced(words))
  expect ink.writing_on(screen).filter(run => not ink.is_easy_in_16_colors(run.style)) == []
}
