// The arrangements that have been misread, and are still to come back: first alone, and then among
// others.
import json { Json }
import ./arrangement { Arrangement }
import ./recipe { Level, Order }

// Each list has the latest mistake first.
pub type Practice {
  pub readonly alone: List<Arrangement> = [],
  pub readonly among: List<Arrangement> = [],
}

pub Practice is Json

pub type Due = nothing | alone | among

pub fn Practice.new() -> Practice { Practice {} }

pub fn Practice.due(self, arrangement: Arrangement) -> Due {
  if @alone.has(arrangement) { return :alone }
  if @among.has(arrangement) { :among } else { :nothing }
}

pub fn Practice.note_fault(edit self, faulty: Arrangement) {
  claim @due(faulty) == :alone
  claim every level: Level { @next_order(level) == some(Order.alone(faulty)) }
  claim every other: Arrangement { other == faulty or @due(other) == (old self).due(other) }

  @among.retain(it => it != faulty)
  @alone.retain(it => it != faulty)
  @alone.insert(0, faulty)
}

// Call this when a gearbox's output has been read correctly. Nothing else moves practice on.
pub fn Practice.note_success(edit self, order: Order) {
  claim every arrangement: Arrangement {
    @due(arrangement) == match ((old self).due(arrangement), order) {
      (:alone, :alone(focus)) if focus == arrangement => Due.among
      (:among, :among(focus, _)) if focus == arrangement => Due.nothing
      (unchanged, _) => unchanged
    }
  }

  match order {
    :alone(focus) => if @alone.has(focus) {
      @alone.retain(it => it != focus)
      @among.insert(0, focus)
    }
    :among(focus, _) => @among.retain(it => it != focus)
    :lesson(_, _) => {}
  }
}

// Returns none if no practice is due.
pub fn Practice.next_order(self, level: Level) -> Order? {
  claim match result {
    some(:alone(focus)) => @due(focus) == :alone
    some(:among(focus, _)) => @due(focus) == :among
      and every other: Arrangement { @due(other) != :alone }
    some(:lesson(_, _)) => false
    none => every other: Arrangement { @due(other) == :nothing }
  }

  if @alone.first() is some(focus) { return :alone(focus) }
  :among(try @among.first(), level)
}
