// These tests run the real main on a simulated machine.
import codec
import random
import time
import server/scenarios {
  CommandResult, check_all_or_nothing, read_file, read_file_bytes, run_command, write_file,
}
import ./helpers { dates_from, sample_plan, with_checksum }
import ./prices { Widths }

const sample = "name,Mon,Tue,Wed\nAnn,E,L,R\n\"Day, Bo\",AL,AL,\n"

fn with_tool(scene: fn()) {
  scenarios.run(main, autostart: false, files: [("in.csv", sample)], scene)
}

fn refused(exit_code: u8, message: Str) -> CommandResult {
  CommandResult { exit_code, stderr: "rota: {message}\n" }
}

test "invent prints a roster" with scenarios {
  with_tool(() => {
    lines = run_command("invent --officers 2 --days 3").stdout.lines().map(line => copy line)
    expect lines.size == 3 and lines[0] == "officer,2018-01-01,2018-01-02,2018-01-03"
    expect run_command("invent --days 0").exit_code == 2
  })
}

test "unpack restores what pack was given" with scenarios {
  with_tool(() => {
    expect run_command("pack in.csv a.rota").exit_code == 0
    expect run_command("unpack a.rota") == CommandResult { stdout: sample }
    expect run_command("pack - b.rota", input: sample).exit_code == 0
    expect run_command("unpack b.rota -o out.csv") == CommandResult {}
    expect read_file("out.csv") == sample
  })
}

test "bad input is refused, and the output is left alone" with scenarios {
  with_tool(() => {
    write_file("out", "kept")
    expect run_command("pack - out", input: "name,Mon\nAnn,E,L\n")
      == refused(1, "-: line 2 has 2 codes, but the heading has 1 day")
    expect run_command("unpack in.csv -o out") == refused(1, "in.csv: it isn't a packed roster")
    expect run_command("pack nothing out") == refused(2, "\"nothing\": no such file or folder")
    expect read_file("out") == "kept"
  })
}

test "a roster with semicolons or tabs in place of commas is refused" with scenarios {
  with_tool(() => {
    write_file("r.csv", "officer;2021-01-01;2021-01-02\nSmith, J;E;L\nPC 2;N;R\n")
    tabs = "officer\t2021-01-01\t2021-01-02\nPC 1\tE\tL\nPC 2\tN\tR\n"
    message = "cells must be separated by commas, not semicolons or tabs"
    expect run_command("pack - r.rota", input: tabs) == refused(1, "-: {message}")
    expect run_command("pack r.csv r.rota") == refused(1, "r.csv: {message}")
    expect read_file("r.rota") is none

    write_file("r.csv", "name; rank,2021-01-01\nSmith; PC,E;OT\nJones; PS,N\n")
    outcome = run_command("pack r.csv r.rota")
    expect outcome.exit_code == 0 and outcome.stderr.starts_with("2 officers over 1 day")
  })
}

test "no command writes over its input" with scenarios {
  with_tool(() => {
    expect run_command("pack in.csv a.rota").exit_code == 0
    for arguments in ["pack in.csv ./in.csv", "unpack a.rota -o a.rota"] {
      expect run_command(arguments) == refused(2, "the output would replace the input")
    }

    expect read_file("in.csv") == sample
    expect run_command("unpack a.rota").stdout == sample
  })
}

const not_replaced = "it isn't a packed roster, so it won't be replaced"

test "pack doesn't replace a second roster" with scenarios {
  second = "ROTA,Wed,Thu,Fri\nCy,N,N,R\n"
  with_tool(() => {
    write_file("2022.csv", second)
    expect run_command("pack in.csv 2022.csv") == refused(2, "2022.csv: {not_replaced}")
    expect read_file("2022.csv") == second

    write_file("r.rota", "")
    expect run_command("pack 2022.csv r.rota").stderr.starts_with("1 officer over 3 days")
    expect run_command("pack in.csv r.rota").stderr.starts_with("2 officers over 3 days")
    expect run_command("unpack r.rota") == CommandResult { stdout: sample }
  })
}

// Each file is cut from the start of a packed one, or of something that's nearly one.
test "pack only replaces a file that's empty or begins as a packed one does" with scenarios {
  (mark, version) = (each("ROTA", "ROTa", "\nROT"), each(u8(0), 1, 2, 3, 4, ','))
  with_tool(() => {
    for size in [0, 1, 4, 5, 12] {
      had = copy concat([mark, [version], "damaged"])[..size]
      write_file("out", had)
      outcome = run_command("pack in.csv out")
      if size == 0 or (size >= 5 and mark == "ROTA" and 1 <= version <= 3) {
        expect outcome.exit_code == 0 and run_command("unpack out").stdout == sample
      } else {
        expect outcome == refused(2, "out: {not_replaced}") and read_file_bytes("out") == had
      }
    }
  })
}

test "whatever fails, the packed file is the old one or the new one" with scenarios {
  with_tool(() => {
    expect run_command("pack - a.rota", input: "name,Mon\nAnn,N\n").exit_code == 0
    check_all_or_nothing("pack in.csv a.rota", reads: ["unpack a.rota"])
  })
}

test "whatever fails, the unpacked roster is the old one or the new one" with scenarios {
  with_tool(() => {
    expect run_command("pack - a.rota", input: "name,Mon\nAnn,N\n").exit_code == 0
    check_all_or_nothing("unpack a.rota -o in.csv")
  })
}

test "pack and explain give an account of the patterns" with scenarios {
  with_tool(() => {
    write_file("weekly.csv", "name{",day".repeat(70)}\nAnn{",D,D,D,D,D,R,R".repeat(10)}\n")
    summary = run_command("pack weekly.csv a.rota").stderr
    expect summary.contains("100.0%  D×5 R×2\n")
    spells = "Ann\n  day to day  rotation 1, offset 0\n"
    expect run_command("explain a.rota") == CommandResult { stdout: "{summary}\n{spells}" }
    expect run_command("explain a.rota --officer Ann") == CommandResult { stdout: spells }
    expect run_command("explain a.rota --officer Bo") == refused(1, "no officer is named \"Bo\"")
    expect not run_command("pack weekly.csv a.rota --max-cycle 6").stderr.contains("D×5 R×2")
  })
}

// A roster from January 2021, for Ann, Bob and perhaps Cal. Each row has a letter for each day.
fn dated_csv(rows: [Text], first_day: Int = 1) -> Text {
  first = time.Date.of(2021, 1, first_day) else panic("it's in January")
  var text = "officer,{dates_from(first, rows[0].size).join(",")}\n"
  for officer, row in rows {
    text.add(
      ["Ann", "Bob", "Cal"][officer] + row.bytes.map(code => ",{Char(code)}").join("") + "\n"
    )
  }

  text
}

// Streaks of these lengths, which take turns between two letters.
fn streaks(letters: Str, lengths: [Size]) -> Text {
  List.filled_by(lengths.size, at => "{Char(letters[at % 2])}".repeat(lengths[at])).join("")
}

// Ann and Bob are both posted in February. Only Ann is in April, when Bob has her code for a day.
fn with_postings() -> Text {
  ann = streaks("AB", [31, 15, 44, 30, 31, 1, 48])
  dated_csv([ann, streaks("BA", [31, 15, 53, 1, 51, 1, 48]), "A".repeat(200)])
}

test "no day of a posting is a swap, even if the other officer isn't on one" with scenarios {
  given = with_postings()
  with_tool(() => {
    summary = run_command("pack - r.rota", input: given).stderr
    expect summary.contains("\n0 changes of rotation, and 1 swap\n")
    expect run_command("explain r.rota --officer Ann").stdout == """
      Ann
        2021-01-01 to 2021-07-19  rotation 1, offset 0
        2021-02-01 to 2021-02-15  B for 15 days
        2021-04-01 to 2021-04-30  B for 30 days
        2021-06-01                B instead of A, swapped with Bob

      """
    expect run_command("unpack r.rota") == CommandResult { stdout: given }
  })
}

test "a blank streak can be a posting too" with scenarios {
  with_tool(() => {
    summary = run_command("pack - r.rota", input: with_postings().replace(",B", ",")).stderr
    expect summary.contains("\n0 changes of rotation, and 1 swap\n")
  })
}

test "a file that was packed with swaps in postings is still read as it was" with scenarios {
  hex = "524f54410128096f666669636572e05416e6e02a137b10150d85b303410685001688d9c8181080d08b7de0"
    + "785e278de4795e679de87a5ea7adec7b5b1bb5c40aec8100ed444e21"
  with_tool(() => {
    write_file("r.rota", codec.from_hex(hex) else panic("it's hex"))
    expect run_command("unpack r.rota") == CommandResult { stdout: with_postings() }
    expect run_command("explain r.rota").stdout.contains("and 17 swaps\n")
    expect run_command("explain r.rota --officer Ann").stdout.count("swapped with Bob") == 17
  })
}

test "a streak with up to 14 differing days is paired, however long it is" with scenarios {
  fortnight = [streaks("AB", [31, 14, 155]), streaks("BA", [31, 14, 155]), "A".repeat(200)]
  lengths: List<Size> = [28, 28, 28, 28, 29, 27, 28, 28, 28, 28, 28, 28, 28, 28]
  with_tool(() => {
    expect run_command("pack - r.rota", input: dated_csv(fortnight)).stderr
      .contains("\n0 changes of rotation, and 14 swaps\n")
    a_day_more = dated_csv([streaks("DR", lengths), streaks("RD", lengths)])
    expect run_command("pack - r.rota", input: a_day_more).stderr
      .contains("\n0 changes of rotation, and 1 swap\n")
  })
}

// The sample's widths, rotations and rows are in the 16 bytes before its checksum.
test "a forged file with a right checksum is refused by every command, or by none" with scenarios {
  file = packed.encode(sample_plan(), Widths { block: 2, code: 3, source: 3 })
  with_tool(() => {
    var accepted = 0
    for bit in 0..16 * 8 {
      var body = copy file[..file.size - 4]
      body[body.size - 1 - bit / 8] ^= u8(1) << (bit % 8)
      forged = with_checksum(body)
      write_file("forged", forged)
      is_readable = (packed.decode(forged).plan.rows.size catch _ { 0 }) > 0
      accepted += Int(is_readable)
      for command in ["unpack forged", "explain forged", "explain forged --officer 'PC 2'"] {
        outcome = run_command(command)
        if is_readable {
          expect outcome.exit_code == 0 and outcome.stderr == "" and outcome.stdout.contains("PC 2")
        } else {
          expect outcome == refused(1, "forged: it's damaged or incomplete")
        }
      }
    }

    expect 20 < accepted < 108
  })
}

test "a packed file remembers the named codes, and a missing one gets a warning" with scenarios {
  with_tool(() => {
    outcome = run_command(
      "pack in.csv a.rota --absence al --absence '' --rest R --absence al --rest 'X,Y' --rest R"
    )
    expect outcome.exit_code == 0
    expect outcome.stderr.starts_with("""
      rota: warning: the roster has no code "al"
      rota: warning: the roster has no code "X,Y"
      2 officers
      """)
    named = packed.decode(read_file_bytes("a.rota") else panic("it was saved")).plan.named
    expect named.absence == ["al", ""] and named.rest == ["R", "X,Y"]
    expect run_command("unpack a.rota") == CommandResult { stdout: sample }
  })
}

test "a code can't be named both ways, and rest codes need an absence code" with scenarios {
  with_tool(() => {
    both = run_command("pack in.csv a.rota --absence AL --absence R --rest R")
    expect both.exit_code == 2 and both.stderr.contains("can't be both --absence and --rest")
    alone = run_command("pack in.csv a.rota --rest R")
    expect alone.exit_code == 2 and alone.stderr.contains("--rest needs --absence")
    expect read_file("a.rota") is none
  })
}

// Half a year of three officers who work Monday to Friday. A is AL, S is SK and C is CT.
fn leave_and_sickness() -> Text {
  (week, sick) = ("DDDDDRR", "SSSSSRR")
  ann = "{week}DDDAARRAAAAARRAADDDRR{week}DDCDDRR{week.repeat(2)}{sick.repeat(8)}"
    + "{week}DDDDARRSDDDDRR{week.repeat(3)}AAAAAAAAAADDRR{week.repeat(2)}"
  smith = "{week.repeat(4)}{sick.repeat(8)}DDDDARRADADDRR"
    + "{week.repeat(3)}{sick.repeat(6)}{week.repeat(3)}"
  dated_csv([ann, smith, week.repeat(26)], first_day: 4)
    .replace(",A", ",AL")
    .replace(",S", ",SK")
    .replace(",C", ",CT")
    .replace("Bob", "\"Smith, J\"")
    .replace("Cal", "Cy")
}

const pack_absences = "pack - r.rota --absence SK --absence AL --rest R"

test "the report has a line for each absence" with scenarios {
  with_tool(() => {
    expect run_command(pack_absences, input: leave_and_sickness()).exit_code == 0
    expect run_command("unpack r.rota") == CommandResult { stdout: leave_and_sickness() }
    lines = """
      officer,code,first,last,days,rest days
      Ann,AL,2021-01-14,2021-01-26,9,4
      Ann,SK,2021-03-01,2021-04-23,40,14
      Ann,AL,2021-05-07,2021-05-07,1,0
      Ann,SK,2021-05-10,2021-05-10,1,0
      Ann,AL,2021-06-07,2021-06-16,10,0
      "Smith, J",SK,2021-02-01,2021-03-26,40,14
      "Smith, J",AL,2021-04-02,2021-04-05,2,2
      "Smith, J",AL,2021-04-07,2021-04-07,1,0
      "Smith, J",SK,2021-05-03,2021-06-11,30,10

      """
    expect run_command("absences r.rota") == CommandResult { stdout: lines }
    file = read_file_bytes("r.rota") else panic("it was saved")
    expect run_command("absences -", input: file) == CommandResult { stdout: lines }
    expect run_command("absences -", input: file[..file.size - 1])
      == refused(1, "-: it's damaged or incomplete")
  })
}

test "the report has plain line feeds and no byte-order mark, whatever the roster had"
    with scenarios {
  with_tool(() => {
    given = "\u{feff}name,\"Mon, 1\",Tue\r\n\"A \"\"B\"\"\",,R\r\n"
    expect run_command("pack - r.rota --absence ''", input: given).exit_code == 0
    expect run_command("absences r.rota").stdout
      == "officer,code,first,last,days,rest days\n\"A \"\"B\"\"\",,\"Mon, 1\",\"Mon, 1\",1,0\n"
  })
}

test "a file that was packed without --absence has no report" with scenarios {
  with_tool(() => {
    expect run_command("pack - plain.rota", input: leave_and_sickness()).stderr
      .starts_with("3 officers over 182 days")
    expect run_command("absences plain.rota")
      == refused(1, "plain.rota: it was packed without --absence")
  })
}

test "the report can be totals, and for one officer or a period" with scenarios {
  with_tool(() => {
    expect run_command(pack_absences, input: leave_and_sickness()).exit_code == 0
    expect run_command("absences r.rota --totals --from 2021-04-01").stdout == """
      officer,code,absences,days
      Ann,SK,2,18
      Ann,AL,2,11
      "Smith, J",SK,1,30
      "Smith, J",AL,2,3

      """
    period = "--from 2021-03-20 --to 2021-04-04"
    expect run_command("absences r.rota --officer 'Smith, J' {period}").stdout == """
      officer,code,first,last,days,rest days
      "Smith, J",SK,2021-03-22,2021-03-26,5,0
      "Smith, J",AL,2021-04-02,2021-04-02,1,0

      """
    expect run_command("absences r.rota --officer Cy --totals")
      == CommandResult { stdout: "officer,code,absences,days\n" }
  })
}

test "the report refuses an unknown officer or a bad period" with scenarios {
  with_tool(() => {
    given = "name,Mon,Tue,Wed,Mon\nAnn,AL,AL,D,D\n"
    expect run_command("pack - r.rota --absence AL", input: given).exit_code == 0
    for (options, message) in [
      ("--officer Bo", "no officer is named \"Bo\""),
      ("--to Thursday", "no day has the heading \"Thursday\""),
      ("--from name", "no day has the heading \"name\""),
      ("--from Mon --totals", "more than one day has the heading \"Mon\""),
      ("--from Wed --to Tue", "--from is after --to"),
    ] {
      expect run_command("absences r.rota {options}") == refused(1, message)
    }
  })
}

test "long sickness isn't a change of rotation, and each absence is one line" with scenarios {
  with_tool(() => {
    summary = run_command(pack_absences, input: leave_and_sickness()).stderr
    expect summary.contains("\n0 changes of rotation, and 0 swaps\n")
    expect summary.ends_with("""
      100.0%  D×5 R×2

      absence  officers  absences  days
           SK         2         4   111
           AL         2         5    23

      exception  runs  days in runs  single days
             CT     0             0            1

      """)
    expect run_command("explain r.rota --officer Ann").stdout == """
      Ann
        2021-01-04 to 2021-07-04  rotation 1, offset 0
        2021-01-14 to 2021-01-26  AL for 9 days, with 4 rest days
        2021-02-10                CT for 1 day
        2021-03-01 to 2021-04-23  SK for 40 days, with 14 rest days
        2021-05-07                AL for 1 day
        2021-05-10                SK for 1 day
        2021-06-07 to 2021-06-16  AL for 10 days

      """
  })
}

fn with_spellings() -> Text {
  dated_csv(["x".repeat(14)], first_day: 4).lines()[0] + """

    Ann,E,A/L,AL,R,R,al,L,N,Sick,SK,A/L,CT,D,Sick
    Bob,Sick,R,Sick,D,N,L,E,al,R,E,Al,N,a=l,AL
    Cy,N,D,L,E,CT,R,D,E,N,L,R,D,N,E

    """
}

test "other spellings count as their code, and are restored as they were typed" with scenarios {
  aliases =
    "--alias A/L=AL --alias al=AL --alias Sick=SK --alias a=l=AL --alias al=AL --alias sk=SK"
  with_tool(() => {
    outcome = run_command("{pack_absences} {aliases}", input: with_spellings())
    expect outcome.exit_code == 0 and outcome.stdout == ""
    expect outcome.stderr.starts_with("rota: warning: the roster has no code \"sk\"\n3 officers")
    expect run_command("unpack r.rota") == CommandResult { stdout: with_spellings() }
    expect run_command("absences r.rota").stdout == """
      officer,code,first,last,days,rest days
      Ann,AL,2021-01-05,2021-01-09,3,2
      Ann,SK,2021-01-12,2021-01-13,2,0
      Ann,AL,2021-01-14,2021-01-14,1,0
      Ann,SK,2021-01-17,2021-01-17,1,0
      Bob,SK,2021-01-04,2021-01-06,2,1
      Bob,AL,2021-01-11,2021-01-11,1,0
      Bob,AL,2021-01-16,2021-01-17,2,0

      """
    expect run_command("absences r.rota --totals --from 2021-01-07 --to 2021-01-16").stdout
      == "officer,code,absences,days\nAnn,SK,1,2\nAnn,AL,2,2\nBob,AL,2,2\n"
    expect run_command("explain r.rota --officer Ann").stdout == """
      Ann
        2021-01-04 to 2021-01-17  no rotation
        2021-01-05 to 2021-01-09  AL for 3 days, with 2 rest days
        2021-01-12 to 2021-01-13  SK for 2 days
        2021-01-14                AL for 1 day
        2021-01-17                SK for 1 day

      """
  })
}

test "a code needn't be in the roster if a spelling of it is, even a blank one" with scenarios {
  given = "officer,Mon,Tue,Wed,Thu,Fri\nAnn,AL,,R,AL,D\nBob,D,N,,SK,AL\n"
  options = "--absence Leave --absence SK --rest R --alias AL=Leave --alias =Leave"
  with_tool(() => {
    outcome = run_command("pack - u.rota {options}", input: given)
    expect outcome.exit_code == 0 and outcome.stderr.starts_with("2 officers over 5 days")
    expect run_command("absences u.rota --totals").stdout
      == "officer,code,absences,days\nAnn,Leave,1,3\nBob,Leave,2,2\nBob,SK,1,1\n"
    expect run_command("unpack u.rota") == CommandResult { stdout: given }
  })
}

test "a code can be blank, and a spelling can start with a dash" with scenarios {
  given = "name,Mon,Tue,Wed,Thu\nAnn,-,,--,D\n"
  with_tool(() => {
    expect run_command("pack - r.rota --absence '' --alias -= --alias --=", input: given).stderr
      .starts_with("1 officer")
    expect run_command("absences r.rota --totals").stdout.ends_with("\nAnn,,1,3\n")
    expect run_command("unpack r.rota") == CommandResult { stdout: given }
  })
}

test "spellings that the roster lacks get a warning each, and change nothing" with scenarios {
  with_tool(() => {
    options = "--absence AL --absence SK"
    outcome = run_command("pack in.csv a.rota {options} --alias sk=SK --alias al=AL --alias sk=SK")
    expect outcome.stderr.starts_with("""
      rota: warning: the roster has no code "SK"
      rota: warning: the roster has no code "sk"
      rota: warning: the roster has no code "al"
      2 officers
      """)
    expect run_command("pack in.csv b.rota {options}").exit_code == 0
    expect read_file_bytes("a.rota") == read_file_bytes("b.rota")
  })
}

test "a bad alias is refused, and nothing is written" with scenarios {
  with_tool(() => {
    for (options, message) in [
      ("--absence AL --alias AL", "--alias needs SPELLING=CODE"),
      ("--absence '' --alias al", "--alias needs SPELLING=CODE"),
      ("--absence '' --alias ''", "--alias needs SPELLING=CODE"),
      ("--alias al=AL", "--alias must be named by --absence"),
      ("--rest R --alias al=AL", "--alias must be named by --absence"),
      ("--absence AL --rest R --alias RD=R", "--alias must be named by --absence"),
      ("--absence A=L --alias al=A=L", "--alias must be named by --absence"),
      ("--absence AL --alias al=AL --alias a=al", "--alias must be named by --absence"),
      ("--absence AL --alias AL=AL", "--alias can't be named by --absence or --rest"),
      ("--absence AL --absence SK --alias SK=AL", "--alias can't be named by --absence or --rest"),
      ("--absence AL --rest R --alias R=AL", "--alias can't be named by --absence or --rest"),
      (
        "--absence AL --absence SK --alias off=AL --alias off=SK",
        "--alias can't give one spelling",
      ),
    ] {
      outcome = run_command("pack in.csv a.rota {options}")
      expect outcome.exit_code == 2 and outcome.stdout == "" and outcome.stderr.contains(message)
    }

    expect read_file("a.rota") is none
  })
}

// Types some of the days of each code another way. It may be none of them, or all.
fn misspelled(tidy: Str, edit rng: random.Rng) -> Text {
  ways: Map<Text, List<Text>> = Map.of_pairs([("AL", ["A/L", "al", ""]), ("SK", ["Sick"])])
  share = [0.0, 0.05, 0.5, 1.0][rng.below(4)]
  tidy.lines()
    .map(line => {
      line.split(',')
          .map(cell => {
            if ways.get(cell) is some(others) and rng.chance(share) {
              others[rng.below(others.size)]
            } else {
              copy cell
            }
          })
          .join(",")
        + "\n"
    })
    .join("")
}

test "all but unpack and the file's size is as if the code had been typed every time" (seed: Int)
    with scenarios {
  var rng = random.new(seed)
  typed = misspelled(leave_and_sickness(), edit rng)
  from = rng.between(1, 28)
  period = "--from 2021-03-{from.zero_pad(2)} --to 2021-0{rng.between(3, 6)}-{rng.between(28, 30)}"
  aliases = "--alias A/L=AL --alias al=AL --alias =AL --alias Sick=SK"
  with_tool(() => {
    expect run_command(pack_absences, input: leave_and_sickness()).exit_code == 0
    tidy = read_file_bytes("r.rota") else panic("it was saved")
    expect run_command("{pack_absences} {aliases}", input: typed).exit_code == 0
    expect run_command("unpack r.rota") == CommandResult { stdout: typed }
    for (command, options) in [
      ("absences", ""),
      ("absences", "--totals"),
      ("absences", period),
      ("absences", "--totals --officer Ann {period}"),
      ("explain", ""),
      ("explain", "--officer Ann"),
    ] {
      [got, wanted] = ["r.rota", "-"].map(file => {
        outcome = run_command("{command} {file} {options}", input: tidy)
        expect outcome.exit_code == 0
        outcome.stdout.lines().filter(line => not line.starts_with("Packed into")).join("\n")
      }) else panic("there are two")

      expect got == wanted
    }
  })
}

// Two officers on opposite days of one rotation, in which `A` is where a shift would be.
test "a spelling is in no rotation and no swap, even if it's held like a shift" with scenarios {
  given =
    dated_csv(["AD".repeat(20) + "DA" + "AD".repeat(20), "DA".repeat(20) + "AD" + "DA".repeat(20)])
  with_tool(() => {
    as_shift = run_command("pack - r.rota --absence AL", input: given).stderr
    expect as_shift.contains("and 2 swaps\n") and as_shift.contains("  A D\n")
    expect run_command("pack - r.rota --absence AL --alias A=AL", input: given).exit_code == 0
    shown = run_command("explain r.rota").stdout
    expect shown.contains("and 0 swaps\n") and not shown.words().has("A")
    expect shown.words().filter(word => word == "AL").size == 1
    expect run_command("unpack r.rota") == CommandResult { stdout: given }
  })
}

test "an option that takes one value can't be repeated, in any command" with scenarios {
  with_tool(() => {
    expect run_command("pack in.csv r.rota --absence AL --absence AL").exit_code == 0
    for (arguments, option) in [
      ("absences r.rota --officer Ann --officer 'Day, Bo'", "--officer"),
      ("absences r.rota --from Tue --from Mon", "--from"),
      ("absences r.rota --to Tue --totals --to=Tue", "--to"),
      ("explain r.rota --officer Ann --officer Ann", "--officer"),
      ("pack in.csv a --max-cycle 7 --max-cycle 14", "--max-cycle"),
      ("unpack r.rota --out a --out b", "--out"),
      ("unpack r.rota -o a -o b", "--out"),
      ("invent --officers 1 --officers 2", "--officers"),
      ("invent --days 1 --days 2", "--days"),
      ("invent --seed 1 --seed 2", "--seed"),
    ] {
      outcome = run_command(arguments)
      expect outcome.exit_code == 2 and outcome.stdout == ""
      expect outcome.stderr.contains("{option} was given twice")
    }

    expect read_file("a") is none and read_file("b") is none
  })
}

test "a day of a cycle shows its commonest code, even without a majority" with scenarios {
  weeks = "ELEELLEEEELELNNNEENLELNNEE".bytes.map(friday => "DDDD{Char(friday)}RR")
  with_tool(() => {
    expect run_command("pack - r.rota", input: dated_csv([weeks.join("")])).stderr
      .contains("  D×4 E R×2\n")
  })
}
