// What the commands refuse. saving.tests has the outputs that they won't write over.
import server/scenarios { read_file, run_command, write_file }
import ../helpers { sample_plan, with_checksum }
import ../main { leave_and_sickness, refused, with_tool }
import ../packed
import ../prices { Widths }

test "bad input is refused, and the output is left alone" with scenarios {
  with_tool(() => {
    write_file("out", "kept")
    expect run_command("pack - out", input: "name,Mon\nAnn,E,L\n")
      == refused(1, "-: line 2 has 2 codes, but the heading has 1 day")
    expect run_command("unpack in.csv -o out") == refused(1, "in.csv: it isn't a packed roster")
    expect run_command("pack nothing out") == refused(2, "\"nothing\": no such file or folder")
    expect read_file("out") == "kept"
  })
}

test "a row that's short of a code is refused, and so is explaining a CSV file" with scenarios {
  with_tool(() => {
    write_file("r.csv", "officer,Mon,Tue,Wed\nAnn,E,L,R\nBob,N,R\n")
    expect run_command("pack r.csv r.rota")
      == refused(1, "r.csv: line 3 has 2 codes, but the heading has 3 days")
    expect run_command("explain in.csv") == refused(1, "in.csv: it isn't a packed roster")
  })
}

test "a roster with semicolons or tabs in place of commas is refused" with scenarios {
  with_tool(() => {
    write_file("r.csv", "officer;2021-01-01;2021-01-02\nSmith, J;E;L\nPC 2;N;R\n")
    tabs = "officer\t2021-01-01\t2021-01-02\nPC 1\tE\tL\nPC 2\tN\tR\n"
    message = "cells must be separated by commas, not semicolons or tabs"
    expect run_command("pack - r.rota", input: tabs) == refused(1, "-: {message}")
    expect run_command("pack r.csv r.rota") == refused(1, "r.csv: {message}")
    expect read_file("r.rota") is none

    write_file("r.csv", "name; rank,2021-01-01\nSmith; PC,E;OT\nJones; PS,N\n")
    outcome = run_command("pack r.csv r.rota")
    expect outcome.exit_code == 0 and outcome.stderr.starts_with("2 officers over 1 day")
  })
}

// The sample's widths, rotations and rows are in the 16 bytes before its checksum.
test "a forged file with a right checksum is refused by every command, or by none" with scenarios {
  file = packed.encode(sample_plan(), Widths { block: 2, code: 3, source: 3 })
  with_tool(() => {
    var accepted = 0
    for bit in 0..16 * 8 {
      var body = copy file[..file.size - 4]
      body[body.size - 1 - bit / 8] ^= u8(1) << (bit % 8)
      forged = with_checksum(body)
      write_file("forged", forged)
      is_readable = (packed.decode(forged).plan.rows.size catch _ { 0 }) > 0
      accepted += Int(is_readable)
      for command in ["unpack forged", "explain forged", "explain forged --officer 'PC 2'"] {
        outcome = run_command(command)
        if is_readable {
          expect outcome.exit_code == 0 and outcome.stderr == "" and outcome.stdout.contains("PC 2")
        } else {
          expect outcome == refused(1, "forged: it's damaged or incomplete")
        }
      }
    }

    expect 20 < accepted < 108
  })
}

test "a file that was packed without --absence has no report" with scenarios {
  with_tool(() => {
    expect run_command("pack - plain.rota", input: leave_and_sickness()).stderr
      .starts_with("3 officers over 182 days")
    expect run_command("absences plain.rota")
      == refused(1, "plain.rota: it was packed without --absence")
  })
}

test "the report refuses an unknown officer or a bad period" with scenarios {
  with_tool(() => {
    given = "name,Mon,Tue,Wed,Mon\nAnn,AL,AL,D,D\n"
    expect run_command("pack - r.rota --absence AL", input: given).exit_code == 0
    for (options, message) in [
      ("--officer Bo", "no officer is named \"Bo\""),
      ("--to Thursday", "no day has the heading \"Thursday\""),
      ("--from name", "no day has the heading \"name\""),
      ("--from Mon --totals", "more than one day has the heading \"Mon\""),
      ("--from Wed --to Tue", "--from is after --to"),
    ] {
      expect run_command("absences r.rota {options}") == refused(1, message)
    }
  })
}

test "an option that takes one value can't be repeated, in any command" with scenarios {
  with_tool(() => {
    expect run_command("pack in.csv r.rota --absence AL --absence AL").exit_code == 0
    for (arguments, option) in [
      ("absences r.rota --officer Ann --officer 'Day, Bo'", "--officer"),
      ("absences r.rota --from Tue --from Mon", "--from"),
      ("absences r.rota --to Tue --totals --to=Tue", "--to"),
      ("explain r.rota --officer Ann --officer Ann", "--officer"),
      ("pack in.csv a --max-cycle 7 --max-cycle 14", "--max-cycle"),
      ("unpack r.rota --out a --out b", "--out"),
      ("unpack r.rota -o a -o b", "--out"),
      ("invent --officers 1 --officers 2", "--officers"),
      ("invent --days 1 --days 2", "--days"),
      ("invent --seed 1 --seed 2", "--seed"),
    ] {
      outcome = run_command(arguments)
      expect outcome.exit_code == 2 and outcome.stdout == ""
      expect outcome.stderr.contains("{option} was given twice")
    }

    expect read_file("a") is none and read_file("b") is none
  })
}

test "a code can't be named both ways, and rest codes need an absence code" with scenarios {
  with_tool(() => {
    both = run_command("pack in.csv a.rota --absence AL --absence R --rest R")
    expect both.exit_code == 2 and both.stderr.contains("can't be both --absence and --rest")
    alone = run_command("pack in.csv a.rota --rest R")
    expect alone.exit_code == 2 and alone.stderr.contains("--rest needs --absence")
    expect read_file("a.rota") is none
  })
}

test "a bad alias is refused, and nothing is written" with scenarios {
  with_tool(() => {
    for (options, message) in [
      ("--absence AL --alias AL", "--alias needs SPELLING=CODE"),
      ("--absence '' --alias al", "--alias needs SPELLING=CODE"),
      ("--absence '' --alias ''", "--alias needs SPELLING=CODE"),
      ("--alias al=AL", "--alias must be named by --absence"),
      ("--rest R --alias al=AL", "--alias must be named by --absence"),
      ("--absence AL --rest R --alias RD=R", "--alias must be named by --absence"),
      ("--absence A=L --alias al=A=L", "--alias must be named by --absence"),
      ("--absence AL --alias al=AL --alias a=al", "--alias must be named by --absence"),
      ("--absence AL --alias AL=AL", "--alias can't be named by --absence or --rest"),
      ("--absence AL --absence SK --alias SK=AL", "--alias can't be named by --absence or --rest"),
      ("--absence AL --rest R --alias R=AL", "--alias can't be named by --absence or --rest"),
      (
        "--absence AL --absence SK --alias off=AL --alias off=SK",
        "--alias can't give one spelling",
      ),
    ] {
      outcome = run_command("pack in.csv a.rota {options}")
      expect outcome.exit_code == 2 and outcome.stdout == "" and outcome.stderr.contains(message)
    }

    expect read_file("a.rota") is none
  })
}
