// These tests run the real main on a simulated machine.
import server/scenarios { CommandResult, run_command }

fn with_tool(scene: fn()) { scenarios.run(main, autostart: false, scene) }

test "invent prints a roster" with scenarios {
  with_tool(() => {
    lines = run_command("invent --officers 2 --days 3").stdout.lines().map(line => copy line)
    expect lines.size == 3 and lines[0] == "officer,2018-01-01,2018-01-02,2018-01-03"
    expect run_command("invent --days 0").exit_code == 2
  })
}
