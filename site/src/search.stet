// After a miss, looks for the first step that the learner misread, by halving the stretch between a
// shaft that they got right and one that they got wrong.
import ./arrangement { Arrangement }

pub type Finding = unasked | right | wrong

pub type Search {
  pub readonly steps: List<Arrangement>,
  pub readonly shafts: List<Finding>,
  pub readonly last_right: Size,
  pub readonly first_wrong: Size,
}
  claim @shafts.size == @steps.size + 1 and @last_right < @first_wrong < @shafts.size
  claim @shafts[0] == :right and @shafts[@last_right] == :right and @shafts[@first_wrong] == :wrong
  claim every shaft in 0..@first_wrong { @shafts[shaft] != :wrong }
  claim every shaft in @last_right + 1..@first_wrong { @shafts[shaft] == :unasked }

pub type Move = halfway(shaft: Size) | double_check(shaft: Size) | found(step: Size)

// The input's speed is given, and the output has just been missed.
pub fn Search.after_miss(steps: [Arrangement]) -> Search {
  require steps.size >= 1
  claim result.steps == steps and result.last_right == 0 and result.first_wrong == steps.size

  var shafts = List.filled(steps.size + 1, Finding.unasked)
  shafts[0] = :right
  shafts[steps.size] = :wrong
  Search { steps, shafts, last_right: 0, first_wrong: steps.size }
}

pub fn Search.next_move(self) -> Move {
  claim (result is :halfway(_)) == (@first_wrong - @last_right > 1)
  claim match result {
    :halfway(shaft) => @is_open(shaft) and 0 <= (@first_wrong - shaft) - (shaft - @last_right) <= 1
    :double_check(shaft) => @is_open(shaft)
    :found(step) => @shafts[step + 1] == :wrong
      and every shaft in 0..=step { @shafts[shaft] == :right }
  }

  if @first_wrong - @last_right > 1 { return :halfway((@last_right + @first_wrong) / 2) }

  // Two slips can cancel, as two missed reversals do, and leave a shaft right by luck. So before a
  // step is blamed, every shaft that the halving skipped is asked about. The first step that's like
  // it is the likeliest, and comes first. A saved answer doesn't name its shaft, so keep this
  // order.
  suspect = @steps[@last_right]
  earlier = @steps[..@last_right]
  if earlier.find(suspect) is some(step) and @shafts[step + 1] == :unasked {
    return :double_check(step + 1)
  }

  if earlier.find_where(it => it.family == suspect.family) is some(step)
      and @shafts[step + 1] == :unasked {
    return :double_check(step + 1)
  }

  if @shafts[..@last_right].find(:unasked) is some(shaft) { return :double_check(shaft) }
  :found(@last_right)
}

// Whether an answer about this shaft could still tell us something.
pub fn Search.is_open(self, shaft: Size) -> Bool {
  shaft < @first_wrong and @shafts[shaft] == :unasked
}

pub fn Search.record(edit self, shaft: Size, is_right: Bool) {
  require @is_open(shaft)
  claim @steps == old @steps
  claim @shafts[shaft] == if is_right { :right } else { :wrong }
  claim every other in 0..@shafts.size { other == shaft or @shafts[other] == old @shafts[other] }

  if is_right {
    @shafts[shaft] = :right
    @last_right = max(@last_right, shaft)
  } else {
    @shafts[shaft] = :wrong
    @first_wrong = shaft
    @last_right =
      @shafts[..shaft].find_last_where(it => it == :right) else panic("the input is always right")
  }
}
