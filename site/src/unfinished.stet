// Spots text that was left half typed, which "I'm not sure" hands in as a blank.
import ./fraction { Fraction }
import ./notation { plain_words }
import ./other_readings { fits_with_either_comma }

// Text isn't a blank if it only looks unfinished for a space in a speed that may be right, as
// 782.222 22 does.
pub fn counts_as_blank(text: Str, speed: Fraction) -> Bool {
  is_unfinished(text) and not fits_with_either_comma([text.replace(" ", "")], speed)
}

// Whether a number or a closing bracket is still to come. Other text that can't be read, such as
// -320 or 37,5, may be a right speed.
pub fn is_unfinished(text: Str) -> Bool {
  words = plain_words(text)
  symbols = words.join("").into_bytes()
  if not symbols.any(it => it.is_digit()) { return true }
  if symbols.any(it => it is 'a'..='z') { return false }

  for at, symbol in symbols {
    is_last_or_gap = symbols.get(at + 1) is none | some('*' | '/' | ')' | '?')
    if symbol is '+' | '-' | '*' | '/' | '(' and is_last_or_gap { return true }
  }

  // A mixed number may stop short, as "266 2" does. With three digits, it might be thousands.
  if words is [.., units, top] and units[units.size - 1].is_digit() {
    if top.size < 3 and top.parse_digits(10) is not none { return true }
  }

  symbols.count(it => it == '(') > symbols.count(it => it == ')')
}
