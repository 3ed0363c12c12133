// These run main on a simulated machine, which has no /proc. The scripts in test/ use the real one.
import server/scenarios { run_command }

test "a command line that makes no sense is refused before anything runs" with scenarios {
  (arguments, message) = each(
    ("./workload", "--data is needed"),
    ("--data db", "too few arguments"),
    ("--data db --interval 0s ./workload", "--interval"),
    ("--data db --quiet 2m --settle-limit 1m ./workload", "--quiet is longer than --settle-limit"),
    ("--data db --pid 0 ./workload", "--pid"),
    ("--data db --role flush ./workload", "--role"),
    ("--data missing ./workload", "no such file or folder"),
  )

  scenarios.run(main, autostart: false, files: [("db/file", "")], () => {
    result = run_command(arguments)
    expect result.exit_code == 2 and result.stdout == "" and result.stderr.contains(message)
  })
}

test "a system without counters is reported as such" with scenarios {
  scenarios.run(main, autostart: false, files: [("db/file", "")], () => {
    result = run_command("--data db ./workload")
    expect result.exit_code == 2 and result.stderr.contains("no counters to sample")
  })
}
