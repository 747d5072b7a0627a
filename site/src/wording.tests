import ./samples { sample_trains }
import ./step { Member, Planetary }
import ./typed_speed { read_speed }

fn set_holding(held: Member) -> Step { :planetary(Planetary { sun: 24, planet: 18, held }) }

expect ratio(set_holding(:ring)) == "24/(24 + 60)"
expect ratio(set_holding(:carrier)) == "24/60"
expect ratio(set_holding(:sun)) == "60/(24 + 60)"

test "the working that's shown would be marked right if it were typed" {
  for train in sample_trains(3) {
    for at in 0..train.steps.size {
      (sum, some(total)) = working(train, at).cut('=') else panic("it has no result")
      expect read_speed(sum) == train.speeds[at + 1].abs() and read_speed(total) == read_speed(sum)
    }
  }
}

test "counting the reversals gives the output's direction" {
  for train in sample_trains(3) {
    is_same_way = direction_of(train.speeds[0]) == direction_of(train.speeds[train.output_shaft()])
    expect reversals(train)
      .ends_with(if is_same_way { "with the input." } else { "against the input." })
  }
}
