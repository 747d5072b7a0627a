// Why a typed speed is sent back unmarked, and what the learner is told.
pub table Advice | words: Str {
  close          | "That's close, but speeds are exact. Give a fraction, or type your working."
  malformed      | "Write a number such as 450 or 400/3, or working such as 600 × 20/30."
  signed         | "Leave out the minus sign. The direction is a separate answer."
  separators     | "Use a point for decimals, and nothing between thousands."
  bare_fraction  | "Put brackets round a fraction that you divide by, as in 600 / (30/20)."
  hyphen         | "Write a mixed number with a space and no hyphen, as in 133 1/3."
  too_large      | "That's too long, too large, or divides by zero."
}
