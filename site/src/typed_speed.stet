// Reads a speed exactly as it's typed: 450, 37.5, 400/3, 133 1/3, or the working itself, such as
// 600 × 24/(24 + 60). The drill is about reading gears, so the page does the arithmetic.
import ./fraction { Fraction }

pub const longest = 120

pub table Unreadable | advice: Str {
  malformed          | "Write a number such as 450 or 400/3, or working such as 600 × 20/30."
  signed             | "Leave out the minus sign. The direction is a separate answer."
  too_large          | "That's too long, too large, or divides by zero."
}

pub fn read_speed(text: Str) -> Fraction {
  if text.size > longest { fail Unreadable.too_large }
  if text.has('-') or text.contains("−") { fail Unreadable.signed }

  plain = text.lower_ascii().replace("×", "*").replace("x", "*").replace("÷", "/")
  var reader = Reader { rest: (plain.trim().strip_suffix("rpm") else plain).trim() }
  speed = reader.sum()
  if not reader.rest.is_empty() { fail Unreadable.malformed }
  speed
}

// What's left to read, which never begins with a space.
type Reader { rest: Str }

fn Reader.skip(edit self, symbol: Str) -> Bool {
  @rest = (@rest.strip_prefix(symbol) else return false).trim()
  true
}

fn Reader.sum(edit self) -> Fraction fails Unreadable {
  var total = @product()
  while @skip("+") { total = fitting(total.plus(@product())) }
  total
}

fn Reader.product(edit self) -> Fraction fails Unreadable {
  var total = @factor()
  loop {
    if @skip("*") {
      total = fitting(total.times(@factor()))
    } else if @skip("/") {
      total = fitting(total.over(@factor()))
    } else {
      return total
    }
  }
}

fn Reader.factor(edit self) -> Fraction fails Unreadable {
  if @skip("(") {
    inner = @sum()
    if not @skip(")") { fail Unreadable.malformed }
    return inner
  }

  number = @number()
  if @rest.is_empty() or not @rest[0].is_digit() { return number }

  // Two numbers in a row begin a mixed number, unless they're a slip such as "1 200/3".
  top = @number()
  if not @skip("/") { fail Unreadable.malformed }
  part = fitting(top.over(@number()))
  if part.top >= part.bottom { fail Unreadable.malformed }
  fitting(number.plus(part))
}

const number_symbols = ascii_set("0123456789.,")

fn Reader.number(edit self) -> Fraction {
  end = @rest.bytes.skip(0, number_symbols)
  (units, decimals) = @rest[..end].cut('.')
  @rest = @rest[end..].trim()

  places = decimals else ""
  digits = without_commas(units) + places
  if digits.size > 15 { fail Unreadable.too_large }
  top = digits.to_int() else fail Unreadable.malformed
  fitting(fraction.reduced(top, 10.pow(places.size)))
}

// A comma may only set off thousands, so that 37,5 is never taken for 375.
fn without_commas(units: Str) -> Text {
  groups = units.split(',').list()
  if groups[1..].any(group => group.size != 3) { fail Unreadable.malformed }
  groups.join("")
}

fn fitting(value: Fraction?) -> Fraction { value else fail Unreadable.too_large }
