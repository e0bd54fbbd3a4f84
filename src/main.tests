// How the program starts and ends.
import server/scenarios { CommandResult, run_command }
import ./keyboard { ctrl_c }

test "q quits, and the terminal is put back" with main {
  // If the q were lost, the program would rightly keep running.
  run_as_written()
  Stdin.after(1s, " ")
  Stdin.after(2s, "q")
  expect main() == 0 and Terminal.mode is :normal
  expect Stdout.out.contains("The Porch")
}

test "Q quits too" with main {
  run_as_written()
  Stdin.after(100ms, " ")
  Stdin.after(200ms, "Q")
  Stdin.after(1s, ctrl_c)  // This is only read if Q did nothing.
  expect main() == 0
}

test "Ctrl-C isn't a success" with main {
  run_as_written()
  Stdin.after(1s, ctrl_c)
  expect main() == 130
}

test "the terminal is put back after SIGTERM" with main {
  run_as_written()  // If the signal were lost, the program would rightly keep running.
  Signals.after(1s, :term)
  _ = main()
  expect Terminal.mode is :normal and Signals.exit_signal == :term
}

test "it says so if there's no terminal" with main {
  Terminal.attached = false
  expect main() == 1 and Log.lines.any(line => line.contains("can't use the terminal"))
}

test "the only option is --help, and there are no operands" with scenarios {
  scenarios.run(main, autostart: false, () => {
    help = run_command("--help")
    expect help.exit_code == 0 and help.stdout.starts_with("usage: ledge")
    expect run_command("--fast")
      == CommandResult { exit_code: 2, stderr: "ledge: unknown option --fast (see --help)\n" }
    expect run_command("3").exit_code == 2
  })
}
