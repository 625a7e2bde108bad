// A spelling that --alias names counts as its code, and only unpack shows it.
import random
import server/scenarios { CommandResult, read_file_bytes, run_command }
import ../main { dated_csv, leave_and_sickness, pack_absences, with_tool }

fn with_spellings() -> Text {
  dated_csv(["x".repeat(14)], first_day: 4).lines()[0] + """

    Ann,E,A/L,AL,R,R,al,L,N,Sick,SK,A/L,CT,D,Sick
    Bob,Sick,R,Sick,D,N,L,E,al,R,E,Al,N,a=l,AL
    Cy,N,D,L,E,CT,R,D,E,N,L,R,D,N,E

    """
}

test "other spellings count as their code, and are restored as they were typed" with scenarios {
  aliases =
    "--alias A/L=AL --alias al=AL --alias Sick=SK --alias a=l=AL --alias al=AL --alias sk=SK"
  with_tool(() => {
    outcome = run_command("{pack_absences} {aliases}", input: with_spellings())
    expect outcome.exit_code == 0 and outcome.stdout == ""
    expect outcome.stderr.starts_with("rota: warning: the roster has no code \"sk\"\n3 officers")
    expect run_command("unpack r.rota") == CommandResult { stdout: with_spellings() }
    expect run_command("absences r.rota").stdout == """
      officer,code,first,last,days,rest days
      Ann,AL,2021-01-05,2021-01-09,3,2
      Ann,SK,2021-01-12,2021-01-13,2,0
      Ann,AL,2021-01-14,2021-01-14,1,0
      Ann,SK,2021-01-17,2021-01-17,1,0
      Bob,SK,2021-01-04,2021-01-06,2,1
      Bob,AL,2021-01-11,2021-01-11,1,0
      Bob,AL,2021-01-16,2021-01-17,2,0

      """
    expect run_command("absences r.rota --totals --from 2021-01-07 --to 2021-01-16").stdout
      == "officer,code,absences,days\nAnn,SK,1,2\nAnn,AL,2,2\nBob,AL,2,2\n"
    expect run_command("explain r.rota --officer Ann").stdout == """
      Ann
        2021-01-04 to 2021-01-17  no rotation
        2021-01-05 to 2021-01-09  AL for 3 days, with 2 rest days
        2021-01-12 to 2021-01-13  SK for 2 days
        2021-01-14                AL for 1 day
        2021-01-17                SK for 1 day

      """
  })
}

test "a code needn't be in the roster if a spelling of it is, even a blank one" with scenarios {
  given = "officer,Mon,Tue,Wed,Thu,Fri\nAnn,AL,,R,AL,D\nBob,D,N,,SK,AL\n"
  options = "--absence Leave --absence SK --rest R --alias AL=Leave --alias =Leave"
  with_tool(() => {
    outcome = run_command("pack - u.rota {options}", input: given)
    expect outcome.exit_code == 0 and outcome.stderr.starts_with("2 officers over 5 days")
    expect run_command("absences u.rota --totals").stdout
      == "officer,code,absences,days\nAnn,Leave,1,3\nBob,Leave,2,2\nBob,SK,1,1\n"
    expect run_command("unpack u.rota") == CommandResult { stdout: given }
  })
}

test "a code can be blank, and a spelling can start with a dash" with scenarios {
  given = "name,Mon,Tue,Wed,Thu\nAnn,-,,--,D\n"
  with_tool(() => {
    expect run_command("pack - r.rota --absence '' --alias -= --alias --=", input: given).stderr
      .starts_with("1 officer")
    expect run_command("absences r.rota --totals").stdout.ends_with("\nAnn,,1,3\n")
    expect run_command("unpack r.rota") == CommandResult { stdout: given }
  })
}

test "spellings that the roster lacks get a warning each, and change nothing" with scenarios {
  with_tool(() => {
    options = "--absence AL --absence SK"
    outcome = run_command("pack in.csv a.rota {options} --alias sk=SK --alias al=AL --alias sk=SK")
    expect outcome.stderr.starts_with("""
      rota: warning: the roster has no code "SK"
      rota: warning: the roster has no code "sk"
      rota: warning: the roster has no code "al"
      2 officers
      """)
    expect run_command("pack in.csv b.rota {options}").exit_code == 0
    expect read_file_bytes("a.rota") == read_file_bytes("b.rota")
  })
}

// Types some of the days of each code another way. It may be none of them, or all.
fn misspelled(tidy: Str, edit rng: random.Rng) -> Text {
  ways: Map<Text, List<Text>> = Map.of_pairs([("AL", ["A/L", "al", ""]), ("SK", ["Sick"])])
  share = [0.0, 0.05, 0.5, 1.0][rng.below(4)]
  tidy.lines()
    .map(line => {
      line.split(',')
          .map(cell => {
            if ways.get(cell) is some(others) and rng.chance(share) {
              others[rng.below(others.size)]
            } else {
              copy cell
            }
          })
          .join(",")
        + "\n"
    })
    .join("")
}

test "all but unpack and the file's size is as if the code had been typed every time" (seed: Int)
    with scenarios {
  var rng = random.new(seed)
  typed = misspelled(leave_and_sickness(), edit rng)
  from = rng.between(1, 28)
  period = "--from 2021-03-{from.zero_pad(2)} --to 2021-0{rng.between(3, 6)}-{rng.between(28, 30)}"
  aliases = "--alias A/L=AL --alias al=AL --alias =AL --alias Sick=SK"
  with_tool(() => {
    expect run_command(pack_absences, input: leave_and_sickness()).exit_code == 0
    tidy = read_file_bytes("r.rota") else panic("it was saved")
    expect run_command("{pack_absences} {aliases}", input: typed).exit_code == 0
    expect run_command("unpack r.rota") == CommandResult { stdout: typed }
    for (command, options) in [
      ("absences", ""),
      ("absences", "--totals"),
      ("absences", period),
      ("absences", "--totals --officer Ann {period}"),
      ("explain", ""),
      ("explain", "--officer Ann"),
    ] {
      [got, wanted] = ["r.rota", "-"].map(file => {
        outcome = run_command("{command} {file} {options}", input: tidy)
        expect outcome.exit_code == 0
        outcome.stdout.lines().filter(line => not line.starts_with("Packed into")).join("\n")
      }) else panic("there are two")

      expect got == wanted
    }
  })
}

// Two officers on opposite days of one rotation, in which `A` is where a shift would be.
test "a spelling is in no rotation and no swap, even if it's held like a shift" with scenarios {
  given =
    dated_csv(["AD".repeat(20) + "DA" + "AD".repeat(20), "DA".repeat(20) + "AD" + "DA".repeat(20)])
  with_tool(() => {
    as_shift = run_command("pack - r.rota --absence AL", input: given).stderr
    expect as_shift.contains("and 2 swaps\n") and as_shift.contains("  A D\n")
    expect run_command("pack - r.rota --absence AL --alias A=AL", input: given).exit_code == 0
    shown = run_command("explain r.rota").stdout
    expect shown.contains("and 0 swaps\n") and not shown.words().has("A")
    expect shown.words().filter(word => word == "AL").size == 1
    expect run_command("unpack r.rota") == CommandResult { stdout: given }
  })
}
