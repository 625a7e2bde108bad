// These tests run the real main on a simulated machine. So do those in commands/, which has a file
// for each subject, and shares the helpers here.
import time
import server/scenarios { CommandResult, read_file, run_command, write_file }
import ./helpers { dates_from }

pub const sample = "name,Mon,Tue,Wed\nAnn,E,L,R\n\"Day, Bo\",AL,AL,\n"

pub fn with_tool(scene: fn()) {
  scenarios.run(main, autostart: false, files: [("in.csv", sample)], scene)
}

pub fn refused(exit_code: u8, message: Str) -> CommandResult {
  CommandResult { exit_code, stderr: "rota: {message}\n" }
}

// A roster from January 2021, for up to four officers. Each row has a letter for each day.
pub fn dated_csv(rows: [Text], first_day: Int = 1) -> Text {
  first = time.Date.of(2021, 1, first_day) else panic("it's in January")
  var text = "officer,{dates_from(first, rows[0].size).join(",")}\n"
  for officer, row in rows {
    text.add(
      ["Ann", "Bob", "Cal", "Di"][officer] + row.bytes.map(code => ",{Char(code)}").join("") + "\n"
    )
  }

  text
}

// Half a year of three officers who work Monday to Friday. A is AL, S is SK and C is CT.
pub fn leave_and_sickness() -> Text {
  (week, sick) = ("DDDDDRR", "SSSSSRR")
  ann = "{week}DDDAARRAAAAARRAADDDRR{week}DDCDDRR{week.repeat(2)}{sick.repeat(8)}"
    + "{week}DDDDARRSDDDDRR{week.repeat(3)}AAAAAAAAAADDRR{week.repeat(2)}"
  smith = "{week.repeat(4)}{sick.repeat(8)}DDDDARRADADDRR"
    + "{week.repeat(3)}{sick.repeat(6)}{week.repeat(3)}"
  dated_csv([ann, smith, week.repeat(26)], first_day: 4)
    .replace(",A", ",AL")
    .replace(",S", ",SK")
    .replace(",C", ",CT")
    .replace("Bob", "\"Smith, J\"")
    .replace("Cal", "Cy")
}

// Twenty weeks as a spreadsheet exports them, with a byte-order mark and CR LF. Ann moves to Bob's
// rotation halfway. Of the two who are named Lee, J, one is in court for three days, and the other
// has a blank day.
pub fn tidy_export() -> Text {
  (week, shifts) = ("DDDDDRR", "EELLNNRRRR")
  rows = [
    week.repeat(10) + shifts.repeat(7),
    "NNRRRREELL".repeat(14),
    "{week.repeat(2)}DCCCDRR{week.repeat(17)}",
    "{week.repeat(14)}DD_DDRR{week.repeat(5)}",
  ]

  text = dated_csv(rows, first_day: 4).replace(",C", ",CT").replace("_", "")
  "\u{feff}" + text.replace("Cal", "\"Lee, J\"").replace("Di", "\"Lee, J\"").replace("\n", "\r\n")
}

// The same with a blank line, needless quotes and no ending on its last line.
pub fn untidy_export() -> Text { tidy_export().replace("Ann", "\r\n\"Ann\"").trim_end() }

pub const pack_absences = "pack - r.rota --absence SK --absence AL --rest R"

test "invent prints a roster" with scenarios {
  with_tool(() => {
    lines = run_command("invent --officers 2 --days 3").stdout.lines().map(line => copy line)
    expect lines.size == 3 and lines[0] == "officer,2018-01-01,2018-01-02,2018-01-03"
    expect run_command("invent --days 0").exit_code == 2
  })
}

test "unpack restores what pack was given" with scenarios {
  with_tool(() => {
    expect run_command("pack in.csv a.rota").exit_code == 0
    expect run_command("unpack a.rota") == CommandResult { stdout: sample }
    expect run_command("pack - b.rota", input: sample).exit_code == 0
    expect run_command("unpack b.rota -o out.csv") == CommandResult {}
    expect read_file("out.csv") == sample
  })
}

test "unpack keeps an export's mark and line endings, but tidies its lines" with scenarios {
  with_tool(() => {
    write_file("r.csv", untidy_export())
    outcome = run_command("pack r.csv r.rota")
    expect outcome.exit_code == 0 and outcome.stdout == ""
    expect outcome.stderr.contains("1 change of rotation, and 0 swaps")
    expect run_command("unpack r.rota") == CommandResult { stdout: tidy_export() }
  })
}
