// Decides which arrangements a gearbox has, and in what order.
import json { Json }
import random { Rng }
import ./arrangement { Arrangement }

pub table Level | title: Str {
  idlers        | "Idlers"
  shafts        | "Shared shafts"
  rings         | "Rings"
  planets       | "Planetary sets"
  transmissions | "Transmissions"
}

pub Level is Json

// What the drill asks the generator for: one of a level's gearboxes, or practice at an arrangement.
pub type Order = lesson(Level, Count) | alone(Arrangement) | among(Arrangement, Level)
pub Order is Json

pub type Count = Int where 0 <= it <= 1_000_000

// What goes into each of a level's gearboxes.
fn Level.lessons(self) -> List<List<Arrangement>> {
  match self {
    :idlers => [[:idler, :idler], [:idler, :idler, :idler]]
    :shafts => [
      [:shared_shaft, :idler],
      [:shared_shaft, :shared_shaft],
      [:shared_shaft, :shared_shaft, :idler],
    ]
    :rings => [
      [:ring_driven, :idler],
      [:ring_driving, :shared_shaft, :idler],
      [:ring_driven, :ring_driving, :idler],
    ]
    :planets => [
      [:ring_held, :idler],
      [:carrier_held, :shared_shaft, :idler],
      [:sun_held, :ring_driven, :idler],
    ]
    :transmissions => [
      [:ring_held, :ring_driving, :shared_shaft, :idler],
      [:carrier_held, :ring_driven, :idler, :idler],
      [:sun_held, :ring_held, :shared_shaft, :idler],
      [:carrier_held, :sun_held, :ring_driving, :idler],
    ]
  }
}

pub fn Level.lesson_count(self) -> Int { @lessons().size }

// Practice keeps to the arrangements that the learner has come to. Even at the first level it may
// use a shared shaft, since an idler needs some other arrangement to be among.
fn Level.companions(self) -> List<Arrangement> {
  match self {
    :idlers | :shafts => [:idler, :shared_shaft]
    :rings => [:idler, :shared_shaft, :ring_driven, :ring_driving]
    :planets | :transmissions => Arrangement.all.filter(other => other != :pair)
  }
}

// The arrangement of each step, from the input to the output.
pub fn recipe_for(order: Order, edit rng: Rng) -> List<Arrangement> {
  var wanted = match order {
    :lesson(level, number) => copy level.lessons()[number % level.lesson_count()]
    :alone(focus) => [focus]
    :among(focus, level) => [focus] + rng.sample(level.companions().filter(it => it != focus), 2)
  }

  rng.shuffle(edit wanted)
  wanted.sort_by(arrangement => arrangement != :pair)
  with_lead_ins(wanted)
}

// A gear can only idle, or share a shaft, once something drives it, so add a mesh wherever one is
// missing.
fn with_lead_ins(wanted: [Arrangement]) -> List<Arrangement> {
  var recipe = List<Arrangement>()
  for next in wanted {
    if recipe.last() is some(last) {
      if next == :idler and last.family != :external { recipe.push(:shared_shaft) }
    } else if next is :idler | :shared_shaft {
      recipe.push(:pair)
    }

    recipe.push(next)
  }

  recipe
}
