// The learner's marks so far. Direction and ratio each have their own count.
import json { Json }
import ./arrangement { Arrangement }
import ./marking { Marks }
import ./recipe { Count }

// `solved` counts the gearboxes with this arrangement in them that were read correctly.
pub data Tally { solved: Count = 0, direction_slips: Count = 0, ratio_slips: Count = 0 }
pub Tally is Json

// Only the first answer about a gearbox's output is scored, and not those that follow a miss.
pub type Scores {
  pub readonly gearboxes: Count = 0,
  pub readonly directions: Count = 0,
  pub readonly ratios: Count = 0,
  tallies: Map<Arrangement, Tally> = Map(),
}

pub Scores is Json

pub fn Scores.new() -> Scores { Scores {} }

// Returns none if the arrangement has never been solved, or blamed.
pub fn Scores.tally(self, arrangement: Arrangement) -> Tally? { @tallies.get(arrangement) }

pub spec fn Scores.totals(self) -> (Int, Int, Int) { (@gearboxes, @directions, @ratios) }

// Whether just the named counts of an arrangement have gone up since `before`.
pub spec fn Scores.has_tallied(
  self,
  before: Scores,
  arrangement: Arrangement,
  solved: Bool,
  direction_slip: Bool,
  ratio_slip: Bool,
) -> Bool {
  (was, now) = (before.tally(arrangement) else Tally {}, @tally(arrangement) else Tally {})
  now.solved == counted(was.solved, solved)
    and now.direction_slips == counted(was.direction_slips, direction_slip)
    and now.ratio_slips == counted(was.ratio_slips, ratio_slip)
}

// A count stops at a million.
pub spec fn counted(count: Int, does_count: Bool) -> Int {
  if does_count and count < 1_000_000 { count + 1 } else { count }
}

pub fn Scores.note_output(edit self, marks: Marks) {
  claim @gearboxes == counted(old @gearboxes, true)
  claim @directions == counted(old @directions, marks.direction)
  claim @ratios == counted(old @ratios, marks.ratio)
  claim every arrangement: Arrangement { @tally(arrangement) == (old self).tally(arrangement) }

  @gearboxes = one_more(@gearboxes)
  if marks.direction { @directions = one_more(@directions) }
  if marks.ratio { @ratios = one_more(@ratios) }
}

pub fn Scores.note_solved(edit self, arrangements: [Arrangement]) {
  claim @totals() == (old self).totals()
  claim every arrangement: Arrangement {
    @has_tallied(old self, arrangement, arrangements.has(arrangement), false, false)
  }

  for at, arrangement in Arrangement.all {
    invariant every other: Arrangement {
      @has_tallied(old self, other, arrangements.has(other) and Int(other) < at, false, false)
    }

    if not arrangements.has(arrangement) { continue }
    edit tally = @tallies.get_or_insert(arrangement, Tally {})
    tally.solved = one_more(tally.solved)
  }
}

pub fn Scores.note_fault(edit self, arrangement: Arrangement, marks: Marks) {
  claim @totals() == (old self).totals()
  claim every other: Arrangement {
    is_blamed = other == arrangement
    @has_tallied(
      old self,
      other,
      false,
      is_blamed and not marks.direction,
      is_blamed and not marks.ratio,
    )
  }

  edit tally = @tallies.get_or_insert(arrangement, Tally {})
  if not marks.direction { tally.direction_slips = one_more(tally.direction_slips) }
  if not marks.ratio { tally.ratio_slips = one_more(tally.ratio_slips) }
}

pub fn one_more(count: Count) -> Count { Count.of(count + 1) else count }
