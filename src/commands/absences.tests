// Naming codes with --absence and --rest, and how their absences are reported and shown.
import server/scenarios { CommandResult, read_file_bytes, run_command }
import ../main { leave_and_sickness, pack_absences, refused, sample, with_tool }
import ../packed

test "a packed file remembers the named codes, and a missing one gets a warning" with scenarios {
  with_tool(() => {
    outcome = run_command(
      "pack in.csv a.rota --absence al --absence '' --rest R --absence al --rest 'X,Y' --rest R"
    )
    expect outcome.exit_code == 0
    expect outcome.stderr.starts_with("""
      rota: warning: the roster has no code "al"
      rota: warning: the roster has no code "X,Y"
      2 officers
      """)
    named = packed.decode(read_file_bytes("a.rota") else panic("it was saved")).plan.named
    expect named.absence == ["al", ""] and named.rest == ["R", "X,Y"]
    expect run_command("unpack a.rota") == CommandResult { stdout: sample }
  })
}

test "the report has a line for each absence" with scenarios {
  with_tool(() => {
    expect run_command(pack_absences, input: leave_and_sickness()).exit_code == 0
    expect run_command("unpack r.rota") == CommandResult { stdout: leave_and_sickness() }
    lines = """
      officer,code,first,last,days,rest days
      Ann,AL,2021-01-14,2021-01-26,9,4
      Ann,SK,2021-03-01,2021-04-23,40,14
      Ann,AL,2021-05-07,2021-05-07,1,0
      Ann,SK,2021-05-10,2021-05-10,1,0
      Ann,AL,2021-06-07,2021-06-16,10,0
      "Smith, J",SK,2021-02-01,2021-03-26,40,14
      "Smith, J",AL,2021-04-02,2021-04-05,2,2
      "Smith, J",AL,2021-04-07,2021-04-07,1,0
      "Smith, J",SK,2021-05-03,2021-06-11,30,10

      """
    expect run_command("absences r.rota") == CommandResult { stdout: lines }
    file = read_file_bytes("r.rota") else panic("it was saved")
    expect run_command("absences -", input: file) == CommandResult { stdout: lines }
    expect run_command("absences -", input: file[..file.size - 1])
      == refused(1, "-: it's damaged or incomplete")
  })
}

test "the report has plain line feeds and no byte-order mark, whatever the roster had"
    with scenarios {
  with_tool(() => {
    given = "\u{feff}name,\"Mon, 1\",Tue\r\n\"A \"\"B\"\"\",,R\r\n"
    expect run_command("pack - r.rota --absence ''", input: given).exit_code == 0
    expect run_command("absences r.rota").stdout
      == "officer,code,first,last,days,rest days\n\"A \"\"B\"\"\",,\"Mon, 1\",\"Mon, 1\",1,0\n"
  })
}

test "the report can be totals, and for one officer or a period" with scenarios {
  with_tool(() => {
    expect run_command(pack_absences, input: leave_and_sickness()).exit_code == 0
    expect run_command("absences r.rota --totals --from 2021-04-01").stdout == """
      officer,code,absences,days
      Ann,SK,2,18
      Ann,AL,2,11
      "Smith, J",SK,1,30
      "Smith, J",AL,2,3

      """
    period = "--from 2021-03-20 --to 2021-04-04"
    expect run_command("absences r.rota --officer 'Smith, J' {period}").stdout == """
      officer,code,first,last,days,rest days
      "Smith, J",SK,2021-03-22,2021-03-26,5,0
      "Smith, J",AL,2021-04-02,2021-04-02,1,0

      """
    expect run_command("absences r.rota --officer Cy --totals")
      == CommandResult { stdout: "officer,code,absences,days\n" }
  })
}

test "long sickness isn't a change of rotation, and each absence is one line" with scenarios {
  with_tool(() => {
    summary = run_command(pack_absences, input: leave_and_sickness()).stderr
    expect summary.contains("\n0 changes of rotation, and 0 swaps\n")
    expect summary.ends_with("""
      100.0%  D×5 R×2

      absence  officers  absences  days
           SK         2         4   111
           AL         2         5    23

      exception  runs  days in runs  single days
             CT     0             0            1

      """)
    expect run_command("explain r.rota --officer Ann").stdout == """
      Ann
        2021-01-04 to 2021-07-04  rotation 1, offset 0
        2021-01-14 to 2021-01-26  AL for 9 days, with 4 rest days
        2021-02-10                CT for 1 day
        2021-03-01 to 2021-04-23  SK for 40 days, with 14 rest days
        2021-05-07                AL for 1 day
        2021-05-10                SK for 1 day
        2021-06-07 to 2021-06-16  AL for 10 days

      """
  })
}
