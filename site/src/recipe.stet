// Decides which arrangements a gearbox has, and in what order.
import json { Json }
import random { Rng }
import ./arrangement { Arrangement }

pub table Level | title: Str {
  idlers        | "Idlers"
  shafts        | "Shared shafts"
  rings         | "Rings"
  planets       | "Planetary sets"
  transmissions | "Transmissions"
  gear_changes  | "Gear changes"
}

pub Level is Json

// What the drill asks the generator for: one of a level's gearboxes, or practice at an arrangement.
pub type Order = lesson(Level, Count) | alone(Arrangement) | among(Arrangement, Level)
pub Order is Json

pub type Count = Int where 0 <= it <= 1_000_000

// What goes into each of a level's gearboxes.
fn Level.lessons(self) -> List<List<Arrangement>> {
  match self {
    :idlers => [[:idler, :idler], [:idler, :idler, :idler]]
    :shafts => [
      [:shared_shaft, :idler],
      [:shared_shaft, :shared_shaft],
      [:shared_shaft, :shared_shaft, :idler],
    ]
    :rings => [
      [:ring_driven, :idler],
      [:ring_driving, :shared_shaft, :idler],
      [:ring_driven, :ring_driving, :idler],
    ]
    :planets => [
      [:ring_held, :idler],
      [:carrier_held, :shared_shaft, :idler],
      [:sun_held, :ring_driven, :idler],
    ]
    :transmissions => [
      [:ring_held, :ring_driving, :shared_shaft, :idler],
      [:carrier_held, :ring_driven, :idler, :idler],
      [:sun_held, :ring_held, :shared_shaft, :idler],
      [:carrier_held, :sun_held, :ring_driving, :idler],
    ]
    :gear_changes => [
      [:gear_change],
      [:gear_change],
      [:gear_change, :gear_change],
      [:gear_change, :gear_change, :ring_held],
    ]
  }
}

pub fn Level.lesson_count(self) -> Int { @lessons().size }

// Practice keeps to the arrangements that the learner has come to. Even at the first level it may
// use a shared shaft, since an idler needs some other arrangement to be among. It never adds a
// gear change, so practice has one lever at most.
fn Level.companions(self) -> List<Arrangement> {
  match self {
    :idlers | :shafts => [:idler, :shared_shaft]
    :rings => [:idler, :shared_shaft, :ring_driven, :ring_driving]
    :planets | :transmissions | :gear_changes =>
      Arrangement.all.filter(other => other != :pair and other.family != :change)
  }
}

// Whether a gearbox with these arrangements is what was ordered.
pub spec fn fills(order: Order, found: [Arrangement]) -> Bool {
  match order {
    :lesson(level, _) => found.size >= 2 and every it in found { has_come_to(level, it) }
    :alone(focus) => found == if focus is :idler | :shared_shaft { [:pair, focus] } else { [focus] }
    :among(focus, level) => found.has(focus)
      and found.size >= 3
      and any other in found { other != focus and other != :pair }
      and every other in found { other == focus or has_come_to(level, other) }
  }
}

spec fn has_come_to(level: Level, arrangement: Arrangement) -> Bool {
  match level {
    :idlers | :shafts => arrangement.family == :external
    :rings => arrangement.family is :external | :internal
    :planets | :transmissions => arrangement.family != :change
    :gear_changes => true
  }
}

// The routes that a gear change has, wherever its collar is.
pub type Gate = two_speeds | with_reverse | range

// The gate of a change in a forward position. In the level's own gearboxes, the range comes second.
pub fn gate_for(order: Order, follows_a_change: Bool, edit rng: Rng) -> Gate {
  :lesson(level, number) = order else return Gate.all[rng.below(Gate.all.size)]
  if follows_a_change { return :range }
  if has_reverse(number % level.lesson_count()) { :with_reverse } else { :two_speeds }
}

fn has_reverse(lesson: Int) -> Bool { lesson > 0 }

// Two slips of direction cancel. So among others, a focus is only put to the test if it comes once,
// and its rule for direction is needed an odd number of times.
pub fn tests_its_focus(order: Order, found: [Arrangement]) -> Bool {
  :among(focus, _) = order else return true
  has_family_rule = focus is :pair | :ring_driven | :ring_driving
  found.count(it => it == focus) == 1
    and (not has_family_rule or found.count(it => it.family == focus.family) % 2 == 1)
}

// The first external mesh is a plain one, and an idler is driven by an external mesh.
pub spec fn is_in_working_order(recipe: [Arrangement]) -> Bool {
  every at, arrangement in recipe {
    match arrangement {
      :pair => at == 0
      :shared_shaft => at > 0
      :idler => at > 0 and recipe[at - 1].family == :external
      else => true
    }
  }
}

// The arrangement of each step, from the input to the output.
pub fn recipe_for(order: Order, edit rng: Rng) -> List<Arrangement> {
  claim fills(order, result)
  claim is_in_working_order(result)

  if order is :lesson(:gear_changes, number) { return with_levers(number, edit rng) }

  var wanted = match order {
    :lesson(level, number) => copy level.lessons()[number % level.lesson_count()]
    :alone(focus) => [focus]
    :among(focus, level) => [focus] + rng.sample(level.companions().filter(it => it != focus), 2)
  }

  // Second in line, before the shuffle, is one of the others that a focus has to be among.
  spec other = wanted.get(1)
  prove if order is :among(focus, _) { other is some(it) and it != focus and it != :pair }

  rng.shuffle(edit wanted)
  wanted.sort_by(arrangement => arrangement != :pair)
  prove if other is some(it) { wanted.has(it) }
  with_lead_ins(wanted)
}

// These steps keep their order, as a tractor's do. A lever that's by itself gets one other step,
// which can't be an idler, since that would need a mesh to drive it.
fn with_levers(number: Count, edit rng: Rng) -> List<Arrangement> {
  claim result.size >= 2 and is_in_working_order(result)

  lesson = number % Level.gear_changes.lesson_count()
  var recipe = copy Level.gear_changes.lessons()[lesson]
  if has_reverse(lesson) and rng.below(3) == 0 { recipe[0] = :reverse_gear }
  [lever] = recipe else return recipe

  others = Arrangement.all.filter(it => it != :idler and it.family != :change)
  other = others[rng.below(others.size)]
  comes_first = other == :pair or (other != :shared_shaft and rng.chance(0.5))
  if comes_first { [other, lever] } else { [lever, other] }
}

// A gear can only idle, or share a shaft, once something drives it, so add a mesh wherever one is
// missing.
fn with_lead_ins(wanted: [Arrangement]) -> List<Arrangement> {
  proved require every at in 1..wanted.size { wanted[at] != :pair }
  claim is_in_working_order(result) and result.size >= wanted.size
  claim every it in wanted { result.has(it) }
  claim every it in result { wanted.has(it) or it is :pair | :shared_shaft }
  claim if wanted is [only] {
    result == if only is :idler | :shared_shaft { [:pair, only] } else { [only] }
  }

  var recipe = List<Arrangement>()
  for next in wanted {
    if recipe.last() is some(last) {
      if next == :idler and last.family != :external { recipe.push(:shared_shaft) }
    } else if next is :idler | :shared_shaft {
      recipe.push(:pair)
    }

    recipe.push(next)
  }

  recipe
}
