// Counts the votes on a cycle's contents.
import ./plan { Cycle }
import ./roster { Code }

// A vote on each position of a cycle. The code with the most votes wins, and of those that tie, the
// one that got there first.
pub type Ballot { leaders: Cycle, tally: Tally } where tally.tabled.size == leaders.size
  claim every at, leader in @leaders {
    every code: Code { @tally.votes(at, code) <= @tally.votes(at, leader) }
  }

// A position that nobody votes on keeps its code from `incumbent`.
pub fn Ballot.new(take incumbent: Cycle) -> Ballot {
  claim every at in 0..incumbent.size {
    every code: Code { result.tally.votes(at, code) == 0 }
  }

  tally = Tally { tabled: List.filled(incumbent.size, [0; tabled_codes]) }
  Ballot { leaders: incumbent, tally }
}

// Casts a vote for each of these days, the first of which is at `position` of the cycle.
pub fn Ballot.cast(edit self, position: Size, days: [Code]) {
  claim has_counted(old self, self, position, days)

  var at = position % @leaders.size
  for done, code in days {
    // The days so far have been counted, and each position's leader has the most votes.
    invariant has_counted(old self, self, position, days[..done])
    invariant at == (position + done) % @leaders.size
    invariant every other_at, leader in @leaders {
      every other: Code {
        @tally.votes(other_at, other) <= @tally.votes(other_at, leader)
      }
    }

    @tally.add(at, code)
    leader = @leaders[at]
    if code != leader and @tally.votes(at, code) > @tally.votes(at, leader) { @leaders[at] = code }
    at = if at + 1 == @leaders.size { 0 } else { at + 1 }
  }
}

pub fn Ballot.winner(self) -> Cycle {
  // No code wins a position against one that has more votes.
  claim every at, winner in result {
    every code: Code { @tally.votes(at, code) <= @tally.votes(at, winner) }
  }

  @leaders
}

// Each of the days has been counted once, for its own code and position.
spec fn has_counted(before: Ballot, after: Ballot, first: Int, days: [Code]) -> Bool {
  length = before.leaders.size
  after.leaders.size == length and every at in 0..length {
    every code: Code {
      after.tally.votes(at, code)
        == before.tally.votes(at, code) + votes_in(days, first, length, at, code)
    }
  }
}

// How many of the days hold `code` at position `at` of a cycle, if the first is at `first`.
spec fn votes_in(days: [Code], first: Int, length: Int, at: Int, code: Code) -> Int {
  last = days.last() else return 0
  is_vote = last == code and length > 0 and (first + days.size - 1) % length == at
  votes_in(days[..days.size - 1], first, length, at, code) + Int(is_vote)
}

// Nearly all votes are for a roster's first few codes, so those are counted without a Map.
const tabled_codes = 16

// The votes by position, and then by code.
type Tally { tabled: List<[Int; tabled_codes]>, others: Map<(Size, Code), Int> = Map() }

inline fn Tally.votes(self, at: Size, code: Code) -> Int {
  if code < tabled_codes { @tabled[at][code] } else { @others.get((at, code)) else 0 }
}

inline fn Tally.add(edit self, at: Size, code: Code) {
  if code < tabled_codes {
    @tabled[at][code] += 1
  } else {
    @others.get_or_insert((at, code), 0) += 1
  }
}
