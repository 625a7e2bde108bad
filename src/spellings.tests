import random
import ./helpers { roster_of, row_of, to_csv }

const b_for_f: Aliases = Map.of_pairs([("B", "F")])

test "only the streaks that depart from a code's commonest spelling are listed" {
  var given = roster_of(["BBDBAFF", "FABBCDE"])
  found = unify(edit given, b_for_f) else panic("it has a spelling")
  expect given.labels.codes == ["A", "F", "C", "D", "E"]
  expect given.rows == [row_of("BBDBABB"), row_of("BABBCDE")]
  expect found.usual == row_of("ABCDE")
  expect found.strays
    == [[Span { start: 5, end: 7, code: 5 }], [Span { start: 0, end: 1, code: 5 }]]
}

test "a roster that has no spelling is left as it was" {
  var given = roster_of(["ABF"])
  expect unify(edit given, each(Map<Text, Text>(), Map.of_pairs([("b", "F")]))) is none
  expect given == roster_of(["ABF"])
}

test "a roster is unified to the one that has the code every time, and is restored" (seed: Int) {
  var rng = random.new(seed)
  aliases: Aliases = Map.of_pairs([("A/L", "AL"), ("", "AL"), ("Sick", "SK"), ("al", "Leave")])
  texts: List<Text> = ["D", "R", "AL", "A/L", "", "al", "SK", "Sick", "Al"]
  days = rng.between(1, 12)
  var typed = "name{",day".repeat(days)}\n", tidy = copy typed
  for _ in 0..rng.below(4) {
    cells = List.filled_by(days, _ => texts[rng.below(texts.size)])
    typed.add("Ann,{cells.join(",")}\n")
    tidy.add("Ann,{cells.map(text => copy (aliases.get(text) else text)).join(",")}\n")
  }

  var given = roster.from_csv(typed)
  found = unify(edit given, aliases)
  expect given == roster.from_csv(tidy)
  expect (found is none) == (typed == tidy)
  if found is some(spellings) { expect to_csv(spellings.restore(given)) == typed }
}
