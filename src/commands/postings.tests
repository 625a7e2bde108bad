// No day of a posting is shown as a swap.
import codec
import server/scenarios { CommandResult, run_command, write_file }
import ../main { dated_csv, with_tool }

// Streaks of these lengths, which take turns between two letters.
fn streaks(letters: Str, lengths: [Size]) -> Text {
  List.filled_by(lengths.size, at => "{Char(letters[at % 2])}".repeat(lengths[at])).join("")
}

// Ann and Bob are both posted in February. Only Ann is in April, when Bob has her code for a day.
fn with_postings() -> Text {
  ann = streaks("AB", [31, 15, 44, 30, 31, 1, 48])
  dated_csv([ann, streaks("BA", [31, 15, 53, 1, 51, 1, 48]), "A".repeat(200)])
}

test "no day of a posting is a swap, even if the other officer isn't on one" with scenarios {
  given = with_postings()
  with_tool(() => {
    summary = run_command("pack - r.rota", input: given).stderr
    expect summary.contains("\n0 changes of rotation, and 1 swap\n")
    expect run_command("explain r.rota --officer Ann").stdout == """
      Ann
        2021-01-01 to 2021-07-19  rotation 1, offset 0
        2021-02-01 to 2021-02-15  B for 15 days
        2021-04-01 to 2021-04-30  B for 30 days
        2021-06-01                B instead of A, swapped with Bob

      """
    expect run_command("unpack r.rota") == CommandResult { stdout: given }
  })
}

test "a blank streak can be a posting too" with scenarios {
  with_tool(() => {
    summary = run_command("pack - r.rota", input: with_postings().replace(",B", ",")).stderr
    expect summary.contains("\n0 changes of rotation, and 1 swap\n")
  })
}

test "a streak with up to 14 differing days is paired, however long it is" with scenarios {
  fortnight = [streaks("AB", [31, 14, 155]), streaks("BA", [31, 14, 155]), "A".repeat(200)]
  lengths: List<Size> = [28, 28, 28, 28, 29, 27, 28, 28, 28, 28, 28, 28, 28, 28]
  with_tool(() => {
    expect run_command("pack - r.rota", input: dated_csv(fortnight)).stderr
      .contains("\n0 changes of rotation, and 14 swaps\n")
    a_day_more = dated_csv([streaks("DR", lengths), streaks("RD", lengths)])
    expect run_command("pack - r.rota", input: a_day_more).stderr
      .contains("\n0 changes of rotation, and 1 swap\n")
  })
}

test "a file that was packed with swaps in postings is still read as it was" with scenarios {
  hex = "524f54410128096f666669636572e05416e6e02a137b10150d85b303410685001688d9c8181080d08b7de0"
    + "785e278de4795e679de87a5ea7adec7b5b1bb5c40aec8100ed444e21"
  with_tool(() => {
    write_file("r.rota", codec.from_hex(hex) else panic("it's hex"))
    expect run_command("unpack r.rota") == CommandResult { stdout: with_postings() }
    expect run_command("explain r.rota").stdout.contains("and 17 swaps\n")
    expect run_command("explain r.rota --officer Ann").stdout.count("swapped with Bob") == 17
  })
}
