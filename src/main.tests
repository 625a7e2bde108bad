// These tests run the real main on a simulated machine.
import server/scenarios { CommandResult, check_all_or_nothing, read_file, run_command, write_file }
import ./helpers { sample_plan, with_checksum }
import ./prices { Widths }

const sample = "name,Mon,Tue,Wed\nAnn,E,L,R\n\"Day, Bo\",AL,AL,\n"

fn with_tool(scene: fn()) {
  scenarios.run(main, autostart: false, files: [("in.csv", sample)], scene)
}

fn refused(exit_code: u8, message: Str) -> CommandResult {
  CommandResult { exit_code, stderr: "rota: {message}\n" }
}

test "invent prints a roster" with scenarios {
  with_tool(() => {
    lines = run_command("invent --officers 2 --days 3").stdout.lines().map(line => copy line)
    expect lines.size == 3 and lines[0] == "officer,2018-01-01,2018-01-02,2018-01-03"
    expect run_command("invent --days 0").exit_code == 2
  })
}

test "unpack restores what pack was given" with scenarios {
  with_tool(() => {
    expect run_command("pack in.csv a.rota").exit_code == 0
    expect run_command("unpack a.rota") == CommandResult { stdout: sample }
    expect run_command("pack - b.rota", input: sample).exit_code == 0
    expect run_command("unpack b.rota -o out.csv") == CommandResult {}
    expect read_file("out.csv") == sample
  })
}

test "bad input is refused, and the output is left alone" with scenarios {
  with_tool(() => {
    write_file("out", "kept")
    expect run_command("pack - out", input: "name,Mon\nAnn,E,L\n")
      == refused(1, "-: line 2 has 2 codes, but the heading has 1 day")
    expect run_command("unpack in.csv -o out") == refused(1, "in.csv: it isn't a packed roster")
    expect run_command("pack nothing out") == refused(2, "\"nothing\": no such file or folder")
    expect read_file("out") == "kept"
  })
}

test "no command writes over its input" with scenarios {
  with_tool(() => {
    expect run_command("pack in.csv a.rota").exit_code == 0
    for arguments in ["pack in.csv ./in.csv", "unpack a.rota -o a.rota"] {
      expect run_command(arguments) == refused(2, "the output would replace the input")
    }

    expect read_file("in.csv") == sample
    expect run_command("unpack a.rota").stdout == sample
  })
}

test "whatever fails, the packed file is the old one or the new one" with scenarios {
  with_tool(() => {
    expect run_command("pack - a.rota", input: "name,Mon\nAnn,N\n").exit_code == 0
    check_all_or_nothing("pack in.csv a.rota", reads: ["unpack a.rota"])
  })
}

test "whatever fails, the unpacked roster is the old one or the new one" with scenarios {
  with_tool(() => {
    expect run_command("pack - a.rota", input: "name,Mon\nAnn,N\n").exit_code == 0
    check_all_or_nothing("unpack a.rota -o in.csv")
  })
}

test "pack and explain give an account of the patterns" with scenarios {
  with_tool(() => {
    write_file("weekly.csv", "name{",day".repeat(70)}\nAnn{",D,D,D,D,D,R,R".repeat(10)}\n")
    summary = run_command("pack weekly.csv a.rota").stderr
    expect summary.contains("100.0%  D×5 R×2\n")
    spells = "Ann\n  day to day  rotation 1, offset 0\n"
    expect run_command("explain a.rota") == CommandResult { stdout: "{summary}\n{spells}" }
    expect run_command("explain a.rota --officer Ann") == CommandResult { stdout: spells }
    expect run_command("explain a.rota --officer Bo") == refused(1, "no officer is named \"Bo\"")
    expect not run_command("pack weekly.csv a.rota --max-cycle 6").stderr.contains("D×5 R×2")
  })
}

// The sample's widths, rotations and rows are in the 16 bytes before its checksum.
test "a forged file with a right checksum is refused by every command, or by none" with scenarios {
  file = packed.encode(sample_plan(), Widths { block: 2, code: 3, source: 3 })
  with_tool(() => {
    var accepted = 0
    for bit in 0..16 * 8 {
      var body = copy file[..file.size - 4]
      body[body.size - 1 - bit / 8] ^= u8(1) << (bit % 8)
      forged = with_checksum(body)
      write_file("forged", forged)
      is_readable = (packed.decode(forged).plan.rows.size catch _ { 0 }) > 0
      accepted += Int(is_readable)
      for command in ["unpack forged", "explain forged", "explain forged --officer 'PC 2'"] {
        outcome = run_command(command)
        if is_readable {
          expect outcome.exit_code == 0 and outcome.stderr == "" and outcome.stdout.contains("PC 2")
        } else {
          expect outcome == refused(1, "forged: it's damaged or incomplete")
        }
      }
    }

    expect 20 < accepted < 108
  })
}
