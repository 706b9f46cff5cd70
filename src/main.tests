import server/scenarios

with scenarios

test "a setting that's missing or wrong ends the program with status 2, and is named" {
  (variables, at_fault) = each(
    ("", "ADMIN_TOKEN"),
    ("ADMIN_TOKEN={"x".repeat(15)}", "ADMIN_TOKEN"),
    ("ADMIN_TOKEN={"x".repeat(16)} TIME_ZONE=Mars/Olympus", "TIME_ZONE"),
  )
  scenarios.run(main, autostart: false, () => {
    ended = scenarios.run_command(variables)
    expect ended.exit_code == 2 and ended.stderr.contains(at_fault)
  })
}
