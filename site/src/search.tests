// Returns the shafts that are asked about and the step that's blamed, for a learner who gets the
// shafts in `misses` wrong.
fn run(steps: [Arrangement], misses: [Int]) -> (List<Int>, Int) {
  var search = Search.after_miss(steps), asked = List<Int>()
  loop {
    match search.next_move() {
      :found(step) => return (asked, step)
      :halfway(shaft) | :double_check(shaft) => {
        asked.push(shaft)
        search.record(shaft, not misses.has(shaft))
      }
    }
  }
}

const all_different: List<Arrangement> = [
  :ring_held, :ring_driven, :shared_shaft, :idler, :sun_held, :ring_driving,
]

expect run([:ring_held], [1]) == ([], 0)
expect run(all_different, [1, 2, 3, 4, 5, 6]) == ([3, 1], 0)
expect run(all_different, [3, 4, 5, 6]) == ([3, 1, 2], 2)
expect run(all_different, [4, 5, 6]) == ([3, 4, 1, 2], 3)

test "two misread idlers that cancel don't hide the first" {
  expect run([:pair, :idler, :idler, :shared_shaft, :idler], [2, 5]) == ([2, 1], 1)
  expect run([:pair, :idler, :idler, :shared_shaft, :idler, :shared_shaft], [2, 5, 6])
    == ([3, 4, 5, 2, 1], 1)
}

test "someone who thinks that no mesh reverses is taken back to the first one" {
  expect run([:pair, :idler, :shared_shaft, :ring_driven], [1, 3, 4]) == ([2, 3, 1], 0)
}

test "whatever the answers, the search ends at the first miss, and asks nothing twice" (
  first: Arrangement,
  rest: List<Arrangement>,
  slips: List<u8>,
) {
  steps = [first] + rest
  misses = slips.map(slip => 1 + Int(slip) % steps.size) + [steps.size]
  (asked, step) = run(steps, misses)
  expect Set.of(asked).size == asked.size
  expect misses.min() == step + 1
}
