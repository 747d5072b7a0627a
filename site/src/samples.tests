// Gearboxes for the other files' tests to try.
import ./arrangement { Arrangement }
import ./generator { generate }
import ./recipe { Level, Order }
import ./train { Train }

pub fn every_order() -> List<Order> {
  var orders: List<Order> = Arrangement.all.map(focus => Order.alone(focus))
  for level in Level.all {
    for number in 0..level.lesson_count() { orders.push(:lesson(level, number)) }
    for focus in Arrangement.all { orders.push(:among(focus, level)) }
  }

  orders
}

pub fn sample_trains(seeds: Int) -> List<Train> {
  every_order().flat_map(order => List.filled_by(seeds, seed => generate(order, seed)))
}
