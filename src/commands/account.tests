// What pack and explain say of the rotations, and of who follows them.
import server/scenarios { CommandResult, run_command, write_file }
import ../main { dated_csv, refused, untidy_export, with_tool }

test "pack and explain give an account of the patterns" with scenarios {
  with_tool(() => {
    write_file("weekly.csv", "name{",day".repeat(70)}\nAnn{",D,D,D,D,D,R,R".repeat(10)}\n")
    summary = run_command("pack weekly.csv a.rota").stderr
    expect summary.contains("100.0%  D×5 R×2\n")
    spells = "Ann\n  day to day  rotation 1, offset 0\n"
    expect run_command("explain a.rota") == CommandResult { stdout: "{summary}\n{spells}" }
    expect run_command("explain a.rota --officer Ann") == CommandResult { stdout: spells }
    expect run_command("explain a.rota --officer Bo") == refused(1, "no officer is named \"Bo\"")
    expect not run_command("pack weekly.csv a.rota --max-cycle 6").stderr.contains("D×5 R×2")
  })
}

test "a day of a cycle shows its commonest code, even without a majority" with scenarios {
  weeks = "ELEELLEEEELELNNNEENLELNNEE".bytes.map(friday => "DDDD{Char(friday)}RR")
  with_tool(() => {
    expect run_command("pack - r.rota", input: dated_csv([weeks.join("")])).stderr
      .contains("  D×4 E R×2\n")
  })
}

test "explain shows a move, and each of two officers who share a name" with scenarios {
  with_tool(() => {
    expect run_command("pack - r.rota", input: untidy_export()).exit_code == 0
    whole = """
      4 officers over 140 days, 2021-01-04 to 2021-05-23
      Packed into 75 bytes, or 1.07 bits for each officer's day
      1 change of rotation, and 0 swaps

      rotation  length  officers  of all days  cycle
             1       7         3        62.1%  D×5 R×2
             2      10         2        37.9%  R×4 E×2 L×2 N×2

      exception  runs  days in runs  single days
             CT     1             3            0
        (blank)     0             0            1

      Ann
        2021-01-04 to 2021-03-12  rotation 1, offset 0
        2021-03-13 to 2021-05-23  rotation 2, offset 4 (the change saves 460 bits)

      Bob
        2021-01-04 to 2021-05-23  rotation 2, offset 8

      Lee, J
        2021-01-04 to 2021-05-23  rotation 1, offset 0

      Lee, J
        2021-01-04 to 2021-05-23  rotation 1, offset 0

      """
    expect run_command("explain r.rota") == CommandResult { stdout: whole }
    diaries = """
      Lee, J
        2021-01-04 to 2021-05-23  rotation 1, offset 0
        2021-01-19 to 2021-01-21  CT for 3 days

      Lee, J
        2021-01-04 to 2021-05-23  rotation 1, offset 0
        2021-04-14                (blank) for 1 day

      """
    expect run_command("explain r.rota --officer 'Lee, J'") == CommandResult { stdout: diaries }
    expect run_command("explain r.rota --officer Lee") == refused(1, "no officer is named \"Lee\"")
  })
}
