// The learner's marks so far. Direction and ratio each have their own count.
import json { Json }
import ./arrangement { Arrangement }
import ./marking { Marks }
import ./recipe { Count }

// `solved` counts the gearboxes with this arrangement in them that were read correctly.
pub data Tally { solved: Count = 0, direction_slips: Count = 0, ratio_slips: Count = 0 }
pub Tally is Json

// Only the answer about a gearbox's output is scored, and not those that narrow a miss down.
pub type Scores {
  pub readonly gearboxes: Count = 0,
  pub readonly directions: Count = 0,
  pub readonly ratios: Count = 0,
  tallies: Map<Arrangement, Tally> = Map(),
}

pub Scores is Json

pub fn Scores.new() -> Scores { Scores {} }

// Returns none if the arrangement has never been solved, or blamed.
pub fn Scores.tally(self, arrangement: Arrangement) -> Tally? { @tallies.get(arrangement) }

pub fn Scores.note_output(edit self, marks: Marks) {
  @gearboxes = one_more(@gearboxes)
  if marks.direction { @directions = one_more(@directions) }
  if marks.ratio { @ratios = one_more(@ratios) }
}

pub fn Scores.note_solved(edit self, arrangements: [Arrangement]) {
  for arrangement in Set.of(arrangements) {
    edit tally = @tallies.get_or_insert(arrangement, Tally {})
    tally.solved = one_more(tally.solved)
  }
}

pub fn Scores.note_fault(edit self, arrangement: Arrangement, marks: Marks) {
  edit tally = @tallies.get_or_insert(arrangement, Tally {})
  if not marks.direction { tally.direction_slips = one_more(tally.direction_slips) }
  if not marks.ratio { tally.ratio_slips = one_more(tally.ratio_slips) }
}

pub fn one_more(count: Count) -> Count { Count.of(count + 1) else count }
