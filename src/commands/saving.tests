// An output is saved whole, and never over the input. Nor does pack replace what it didn't write.
import server/scenarios {
  CommandResult, check_all_or_nothing, read_file, read_file_bytes, run_command, write_file,
}
import ../main { refused, sample, with_tool }

test "no command writes over its input" with scenarios {
  with_tool(() => {
    expect run_command("pack in.csv a.rota").exit_code == 0
    for arguments in ["pack in.csv ./in.csv", "unpack a.rota -o a.rota"] {
      expect run_command(arguments) == refused(2, "the output would replace the input")
    }

    expect read_file("in.csv") == sample
    expect run_command("unpack a.rota").stdout == sample
  })
}

const not_replaced = "it isn't a packed roster, so it won't be replaced"

test "pack doesn't replace a second roster" with scenarios {
  second = "ROTA,Wed,Thu,Fri\nCy,N,N,R\n"
  with_tool(() => {
    write_file("2022.csv", second)
    expect run_command("pack in.csv 2022.csv") == refused(2, "2022.csv: {not_replaced}")
    expect read_file("2022.csv") == second

    write_file("r.rota", "")
    expect run_command("pack 2022.csv r.rota").stderr.starts_with("1 officer over 3 days")
    expect run_command("pack in.csv r.rota").stderr.starts_with("2 officers over 3 days")
    expect run_command("unpack r.rota") == CommandResult { stdout: sample }
  })
}

// Each file is cut from the start of a packed one, or of something that's nearly one.
test "pack only replaces a file that's empty or begins as a packed one does" with scenarios {
  (mark, version) = (each("ROTA", "ROTa", "\nROT"), each(u8(0), 1, 2, 3, 4, ','))
  with_tool(() => {
    for size in [0, 1, 4, 5, 12] {
      had = copy concat([mark, [version], "damaged"])[..size]
      write_file("out", had)
      outcome = run_command("pack in.csv out")
      if size == 0 or (size >= 5 and mark == "ROTA" and 1 <= version <= 3) {
        expect outcome.exit_code == 0 and run_command("unpack out").stdout == sample
      } else {
        expect outcome == refused(2, "out: {not_replaced}") and read_file_bytes("out") == had
      }
    }
  })
}

test "whatever fails, the packed file is the old one or the new one" with scenarios {
  with_tool(() => {
    expect run_command("pack - a.rota", input: "name,Mon\nAnn,N\n").exit_code == 0
    check_all_or_nothing("pack in.csv a.rota", reads: ["unpack a.rota"])
  })
}

test "whatever fails, the unpacked roster is the old one or the new one" with scenarios {
  with_tool(() => {
    expect run_command("pack - a.rota", input: "name,Mon\nAnn,N\n").exit_code == 0
    check_all_or_nothing("unpack a.rota -o in.csv")
  })
}
