// What pack and explain say of the rotations, and of who follows them.
import server/scenarios { CommandResult, run_command, write_file }
import ../main { dated_csv, refused, with_tool }

test "pack and explain give an account of the patterns" with scenarios {
  with_tool(() => {
    write_file("weekly.csv", "name{",day".repeat(70)}\nAnn{",D,D,D,D,D,R,R".repeat(10)}\n")
    summary = run_command("pack weekly.csv a.rota").stderr
    expect summary.contains("100.0%  D×5 R×2\n")
    spells = "Ann\n  day to day  rotation 1, offset 0\n"
    expect run_command("explain a.rota") == CommandResult { stdout: "{summary}\n{spells}" }
    expect run_command("explain a.rota --officer Ann") == CommandResult { stdout: spells }
    expect run_command("explain a.rota --officer Bo") == refused(1, "no officer is named \"Bo\"")
    expect not run_command("pack weekly.csv a.rota --max-cycle 6").stderr.contains("D×5 R×2")
  })
}

test "a day of a cycle shows its commonest code, even without a majority" with scenarios {
  weeks = "ELEELLEEEELELNNNEENLELNNEE".bytes.map(friday => "DDDD{Char(friday)}RR")
  with_tool(() => {
    expect run_command("pack - r.rota", input: dated_csv([weeks.join("")])).stderr
      .contains("  D×4 E R×2\n")
  })
}
