// Decides which arrangements a gearbox has, and in what order.
import json { Json }
import random { Rng }
import ./arrangement { Arrangement }

pub table Level | title: Str {
  idlers        | "Idlers"
  shafts        | "Shared shafts"
  rings         | "Rings"
  planets       | "Planetary sets"
  transmissions | "Transmissions"
  gear_changes  | "Gear changes"
}

pub Level is Json

// What the drill asks the generator for: one of a level's gearboxes, or practice at an arrangement.
pub type Order = lesson(Level, Count) | alone(Arrangement) | among(Arrangement, Level)
pub Order is Json

pub type Count = Int where 0 <= it <= 1_000_000

// The routes that a gear change has, wherever its collar is.
pub type Gate = two_speeds | with_reverse | range

// What goes into one of a level's gearboxes. It's either arrangements in any order, or a lever for
// each gate, in the order that a tractor has them.
type Lesson = shuffled(List<Arrangement>) | levers(List<Gate>, Extra)

// What comes with a lesson's levers. The other step may be before or after them, and a final drive
// is a planetary set with its ring held.
type Extra = nothing | one_other_step | final_drive

fn Level.lessons(self) -> List<Lesson> {
  match self {
    :idlers => [:shuffled([:idler, :idler]), :shuffled([:idler, :idler, :idler])]
    :shafts => [
      :shuffled([:shared_shaft, :idler]),
      :shuffled([:shared_shaft, :shared_shaft]),
      :shuffled([:shared_shaft, :shared_shaft, :idler]),
    ]
    :rings => [
      :shuffled([:ring_driven, :idler]),
      :shuffled([:ring_driving, :shared_shaft, :idler]),
      :shuffled([:ring_driven, :ring_driving, :idler]),
    ]
    :planets => [
      :shuffled([:ring_held, :idler]),
      :shuffled([:carrier_held, :shared_shaft, :idler]),
      :shuffled([:sun_held, :ring_driven, :idler]),
    ]
    :transmissions => [
      :shuffled([:ring_held, :ring_driving, :shared_shaft, :idler]),
      :shuffled([:carrier_held, :ring_driven, :idler, :idler]),
      :shuffled([:sun_held, :ring_held, :shared_shaft, :idler]),
      :shuffled([:carrier_held, :sun_held, :ring_driving, :idler]),
    ]
    :gear_changes => [
      :levers([:two_speeds], :one_other_step),
      :levers([:with_reverse], :one_other_step),
      :levers([:with_reverse, :range], :nothing),
      :levers([:with_reverse, :range], :final_drive),
    ]
  }
}

pub fn Level.lesson_count(self) -> Int { @lessons().size }

// Practice keeps to the arrangements that the learner has come to. Even at the first level it may
// use a shared shaft, since an idler needs some other arrangement to be among. It never adds a
// gear change, so practice has one lever at most.
fn Level.companions(self) -> List<Arrangement> {
  match self {
    :idlers | :shafts => [:idler, :shared_shaft]
    :rings => [:idler, :shared_shaft, :ring_driven, :ring_driving]
    :planets | :transmissions | :gear_changes =>
      Arrangement.all.filter(other => other != :pair and other.family != :change)
  }
}

// Whether a gearbox with these arrangements is what was ordered.
pub spec fn fills(order: Order, found: [Arrangement]) -> Bool {
  match order {
    :lesson(level, _) => found.size >= 2 and every it in found { has_come_to(level, it) }
    :alone(focus) => found == if focus is :idler | :shared_shaft { [:pair, focus] } else { [focus] }
    :among(focus, level) => found.has(focus)
      and found.size >= 3
      and any other in found { other != focus and other != :pair }
      and every other in found { other == focus or has_come_to(level, other) }
  }
}

spec fn has_come_to(level: Level, arrangement: Arrangement) -> Bool {
  match level {
    :idlers | :shafts => arrangement.family == :external
    :rings => arrangement.family is :external | :internal
    :planets | :transmissions => arrangement.family != :change
    :gear_changes => true
  }
}

// Two slips of direction cancel. So among others, a focus is only put to the test if it comes once,
// and its rule for direction is needed an odd number of times.
pub fn tests_its_focus(order: Order, found: [Arrangement]) -> Bool {
  :among(focus, _) = order else return true
  has_family_rule = focus is :pair | :ring_driven | :ring_driving
  found.count(it => it == focus) == 1
    and (not has_family_rule or found.count(it => it.family == focus.family) % 2 == 1)
}

// The first external mesh is a plain one, and an idler is driven by an external mesh.
pub spec fn is_in_working_order(recipe: [Arrangement]) -> Bool {
  every at, arrangement in recipe {
    match arrangement {
      :pair => at == 0
      :shared_shaft => at > 0
      :idler => at > 0 and recipe[at - 1].family == :external
      else => true
    }
  }
}

pub data Recipe {
  arrangements: List<Arrangement>,  // One for each step, from the input to the output.
  gates: List<Gate> = [],           // One for each lever. Practice names none, and may have any.
}

pub fn recipe_for(order: Order, edit rng: Rng) -> Recipe {
  claim fills(order, result.arrangements)
  claim is_in_working_order(result.arrangements)

  match order {
    :lesson(level, number) => match level.lessons()[number % level.lesson_count()] {
      :shuffled(wanted) => in_any_order(wanted, edit rng)
      :levers(gates, extra) => Recipe { arrangements: with_levers(gates, extra, edit rng), gates }
    }
    :alone(focus) => in_any_order([focus], edit rng)
    :among(focus, level) => {
      wanted = [focus] + rng.sample(level.companions().filter(it => it != focus), 2)

      // Second in line is one of the others that the focus has to be among.
      prove wanted[1] != focus and wanted[1] != :pair
      in_any_order(wanted, edit rng)
    }
  }
}

// A plain mesh stays in front, since a later one would be a shared shaft's.
fn in_any_order(wanted: [Arrangement], edit rng: Rng) -> Recipe {
  proved require wanted.count(it => it == :pair) <= 1
  claim is_in_working_order(result.arrangements) and result.arrangements.size >= wanted.size
  claim every it in wanted { result.arrangements.has(it) }

  var shuffled = wanted.list()
  rng.shuffle(edit shuffled)
  shuffled.sort_by(arrangement => arrangement != :pair)
  prove shuffled.count(it => it == :pair) <= 1
  prove every at in 1..shuffled.size { shuffled[at] != :pair } by {
    prove if shuffled[at] == :pair { shuffled[0] == :pair }
  }

  Recipe { arrangements: with_lead_ins(shuffled) }
}

// A lever that has an R is in it a third of the time.
fn with_levers(gates: [Gate], extra: Extra, edit rng: Rng) -> List<Arrangement> {
  proved require gates.size >= if extra == :nothing { 2 } else { 1 }
  claim result.size >= 2 and is_in_working_order(result)

  var levers = List<Arrangement>()
  for gate in gates {
    levers.push(
      if gate == :with_reverse and rng.below(3) == 0 { :reverse_gear } else { :gear_change }
    )
  }

  match extra {
    :nothing => levers
    :final_drive => levers + [:ring_held]
    :one_other_step => {
      // It can't be an idler, since that would need a mesh to drive it.
      others = Arrangement.all.filter(it => it != :idler and it.family != :change)
      other = others[rng.below(others.size)]
      comes_first = other == :pair or (other != :shared_shaft and rng.chance(0.5))
      if comes_first { [other] + levers } else { levers + [other] }
    }
  }
}

// A gear can only idle, or share a shaft, once something drives it, so add a mesh wherever one is
// missing.
fn with_lead_ins(wanted: [Arrangement]) -> List<Arrangement> {
  proved require every at in 1..wanted.size { wanted[at] != :pair }
  claim is_in_working_order(result) and result.size >= wanted.size
  claim every it in wanted { result.has(it) }
  claim every it in result { wanted.has(it) or it is :pair | :shared_shaft }
  claim if wanted is [only] {
    result == if only is :idler | :shared_shaft { [:pair, only] } else { [only] }
  }

  var recipe = List<Arrangement>()
  for next in wanted {
    if recipe.last() is some(last) {
      if next == :idler and last.family != :external { recipe.push(:shared_shaft) }
    } else if next is :idler | :shared_shaft {
      recipe.push(:pair)
    }

    recipe.push(next)
  }

  recipe
}
