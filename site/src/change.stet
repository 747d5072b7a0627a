// A gear change: two or three routes between the same two shafts, all of them always in mesh. Each
// has a gear that's fixed to the driving shaft and a loose one on the driven shaft, and a collar
// locks one of the loose ones.
import ./step { Teeth }

pub table Lever | title: Str {
  gear          | "Gear lever"
  range         | "Range lever"
}

pub table Position | title: Str | lever: Lever {
  first            | "1st"      | :gear
  second           | "2nd"      | :gear
  reverse          | "R"        | :gear
  low              | "Low"      | :range
  high             | "High"     | :range
}

pub data Route { driver: Teeth, idler: Teeth? = none, driven: Teeth }

// The collar is always at one of the routes, so there's no neutral.
pub data Change { slow: Route, fast: Route, reverse: Route? = none, engaged: Position }
  where engaged != :reverse or reverse is not none

// How many teeth fewer than a forward pair R's two gears need, to clear each other.
const clearance = 5

// The distance between the two shafts, in teeth.
pub fn Change.span(self) -> Int { @slow.driver + @slow.driven }

// Returns none if the lever has no such position.
pub fn Change.route(self, position: Position) -> Route? {
  if position.lever != @engaged.lever { return none }
  match position {
    :first | :low => @slow
    :second | :high => @fast
    :reverse => @reverse
  }
}

pub fn Change.engaged_route(self) -> Route { @route(@engaged) else panic("there's no neutral") }

// In the order of their routes, from the front.
pub fn Change.positions(self) -> List<Position> {
  claim every position: Position { result.has(position) == (@route(position) is not none) }

  if @engaged.lever == :range { return [:low, :high] }
  if @reverse is none { [:first, :second] } else { [:first, :second, :reverse] }
}

pub fn Change.can_be_made(self) -> Bool {
  claim result == fits_its_shafts(self)

  if @slow.idler is not none or @fast.idler is not none { return false }
  if @fast.driver + @fast.driven != @span() or @fast.driver <= @slow.driver { return false }
  back = @reverse else return true
  idler = back.idler else return false
  gap = @span() - back.driver - back.driven
  @engaged.lever == :gear and clearance <= gap <= 2 * idler
}

// A gear's pitch radius is its number of teeth, so two that mesh are their total apart.
pub spec fn fits_its_shafts(change: Change) -> Bool {
  (slow, fast) = (change.slow, change.fast)
  slow.idler is none
    and fast.idler is none
    and slow.driver + slow.driven == fast.driver + fast.driven
    and fast.driver * slow.driven > slow.driver * fast.driven
    and if change.reverse is some(back) {
      change.engaged.lever == :gear
        and back.driver + back.driven + 5 <= slow.driver + slow.driven
        and back.idler is some(idler)
        and (back.driver + idler) + (idler + back.driven) >= slow.driver + slow.driven
    }
}
