// Runs the real main on a simulated machine, with command lines that open no screen.
import server/scenarios { run_command }
import ./main

test "--help prints the usage, and exits with 0" with scenarios {
  scenarios.run(main.main, autostart: false, () => {
    ended = run_command("--help")
    expect ended.exit_code == 0 and ended.stdout.starts_with("usage: loss-to-payment [FILE]\n")
  })
}

test "two files are too many arguments, and the exit code is 2" with scenarios {
  scenarios.run(main.main, autostart: false, () => {
    ended = run_command("one.json two.json")
    expect ended.exit_code == 2 and ended.stderr.contains("too many arguments")
  })
}
