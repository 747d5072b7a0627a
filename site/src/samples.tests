// Gearboxes for the other files' tests to try.
import ./arrangement { Arrangement }
import ./change { Change, Position, Route }
import ./fraction
import ./generator { generate }
import ./recipe { Level, Order }
import ./step { Member, Planetary, Step, Teeth }
import ./train { Train }

pub fn every_order() -> List<Order> {
  var orders: List<Order> = Arrangement.all.map(focus => Order.alone(focus))
  for level in Level.all {
    for number in 0..level.lesson_count() { orders.push(:lesson(level, number)) }
    for focus in Arrangement.all { orders.push(:among(focus, level)) }
  }

  orders
}

pub fn sample_trains(seeds: Int) -> List<Train> {
  every_order().flat_map(order => List.filled_by(seeds, seed => generate(order, seed)))
}

pub fn train_at(rpm: fraction.Top, steps: [Step]) -> Train {
  Train.driven_at(fraction.whole(rpm), steps) else panic("it turns")
}

// A sun of 24, planets of 18 and a ring of 60.
pub fn set_holding(held: Member) -> Step { :planetary(Planetary { sun: 24, planet: 18, held }) }

pub fn pair(driver: Teeth, driven: Teeth) -> Route { Route { driver, driven } }

// A 1st of 20 driving 40, and a 2nd of 28 driving 32.
pub fn with_reverse(driver: Teeth, idler: Teeth?, driven: Teeth, engaged: Position) -> Change {
  Change {
    slow: pair(20, 40),
    fast: pair(28, 32),
    reverse: Route { driver, idler, driven },
    engaged,
  }
}

pub fn range_in(engaged: Position) -> Change {
  Change { slow: pair(16, 48), fast: pair(40, 24), engaged }
}

// The gearbox that the tests of gear changes work out by hand. A turns clockwise at 1200 rpm.
//
//          A to B                B       C in Low (16, 48)    C in High (40, 24)
//     1st  20, 40             -600                 200                  1000
//     2nd  28, 32            -1050                 350                  1750
//     R    15, 20, 36          500            -166 2/3              -833 1/3
pub fn tractor_in(gear: Position, range: Position) -> Train {
  train_at(1200, [:change(with_reverse(15, 20, 36, gear)), :change(range_in(range))])
}
