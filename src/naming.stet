// The codes that the planner has named as absences or as rest days.
import ./roster { Code, Labels }

pub type Role = work | rest | absence

// The two lists are in the order named, and may have codes that the roster lacks.
pub data Named {
  absence: List<Text> = [],
  rest: List<Text> = [],
  roles: List<Role> = [],  // for each of the roster's codes, unless nothing is named
} where not absence.is_empty() or (rest.is_empty() and roles.is_empty())

// `codes` are the roster's. Repeats count once.
pub fn Named.of(absence: [Text], rest: [Text], codes: [Text]) -> Named {
  require not absence.is_empty() or rest.is_empty()

  claim never panics
  claim every code, text in codes {
    (result.roles.get(code) == :absence) == absence.has(text)
      and (result.roles.get(code) == :rest) == (rest.has(text) and not absence.has(text))
  }

  if absence.is_empty() { return Named {} }
  absent = Set.of(absence)
  resting = Set.of(rest)
  roles: List<Role> = codes.map(text => {
    if absent.has(text) { :absence } else if resting.has(text) { :rest } else { :work }
  })

  Named { absence: absent.keys(), rest: resting.keys(), roles }
}

pub fn Named.is_empty(self) -> Bool { @absence.is_empty() }

pub fn Named.is_absence(self, code: Code) -> Bool { @roles.get(code) == :absence }

pub fn Named.is_rest(self, code: Code) -> Bool { @roles.get(code) == :rest }

// Returns the roster's code for each absence code in the order named, or none where it lacks one.
pub fn Named.absence_codes(self, labels: Labels) -> List<Code?> {
  @absence.map(text => labels.code_for(text))
}

// Leaves only the rest codes, and makes all the others alike.
pub fn Named.blur_shifts(self, edit codes: [Code]) {
  for edit code in codes {
    if not @is_rest(code) { code = Code.max_value() }
  }
}

test "codes match exactly, and repeats count once" {
  expect Named.of(["SK", "", "SK", "al"], ["R", "R"], ["AL", "R", "", "R "])
    == Named { absence: ["SK", "", "al"], rest: ["R"], roles: [:work, :rest, :absence, :work] }

  expect Named.of([], [], ["AL"]) == Named {}
}
