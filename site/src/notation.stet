// Reads a speed exactly as it's typed: 450, 37.5, 400/3, 133 1/3, or the working itself, such as
// 600 × 24/(24 + 60). The drill is about reading gears, so the page does the arithmetic.
import big { Nat }
import ./advice { Advice }
import ./long_fraction { LongFraction }

pub const longest = 120

pub const number_symbols = ascii_set("0123456789.,")

pub fn read_speed(text: Str) -> LongFraction {
  // It doesn't know the right speed, so it can't be what calls a text close.
  claim never fails :close

  if text.size > longest { fail Advice.too_large }

  plain = in_plain_symbols(text)
  var reader = Reader { rest: plain.trim_start() }
  speed = reader.sum()
  if not reader.rest.is_empty() { fail Advice.malformed }
  speed
}

// Returns none for a fraction or for working.
pub fn decimal_places(text: Str) -> Size? {
  bare = without_unit(text)
  number = bare.trim()
  if number.bytes.skip(0, number_symbols) < number.size { return none }
  (number.cut('.').1 else "").size
}

// The text's words without the unit, and with each operator spelled as one of + - * and /.
pub fn plain_words(text: Str) -> List<Text> {
  in_plain_symbols(text).replace("÷", "/").words().list().map(word => Text(word))
}

// This leaves each division as it was typed, since the reader goes by its symbol and its spaces.
fn in_plain_symbols(text: Str) -> Text {
  without_unit(text).replace("×", "*").replace("x", "*").replace("−", "-")
}

fn without_unit(text: Str) -> Text {
  lower = text.lower_ascii()
  lower.trim().strip_suffix("rpm") else lower
}

// What's left to read, which never begins with a space, and whether one came just before it.
type Reader { rest: Str, follows_space: Bool = false }

fn Reader.advance(edit self, size: Size) {
  after = @rest[size..]
  @rest = after.trim_start()
  @follows_space = after[..after.size - @rest.size].ends_with(" ")
}

fn Reader.skip(edit self, symbol: Str) -> Bool {
  if not @rest.starts_with(symbol) { return false }
  @advance(symbol.size)
  true
}

// ÷, and a slash with a space on each side, are division signs. Any other slash looks like a
// fraction's bar.
type Division = sign | bar

fn Reader.skip_division(edit self) -> Division? {
  if @skip("÷") { return :sign }
  is_spaced = @follows_space and @rest.starts_with("/ ")
  if not @skip("/") { return none }
  if is_spaced { :sign } else { :bar }
}

fn Reader.sum(edit self) -> LongFraction fails Advice {
  claim never fails :close

  var total = @product()
  loop {
    if @skip("+") {
      total = total.plus(@product())
    } else if @skip("-") {
      total = total.minus(@product()) else fail Advice.signed
    } else {
      return total
    }
  }
}

fn Reader.product(edit self) -> LongFraction fails Advice {
  claim never fails :close

  var total = @factor(), last_division: Division? = none
  loop {
    if @skip("*") {
      total = total.times(@factor())
      last_division = none
    } else if @skip_division() is some(division) {
      // A calculator makes 600 ÷ 30/20 come to 1, but a person who writes that means 400.
      if last_division == Division.sign and division == :bar { fail Advice.bare_fraction }
      total = quotient(total, @factor())
      last_division = division
    } else {
      return total
    }
  }
}

fn Reader.factor(edit self) -> LongFraction fails Advice {
  claim never fails :close

  if @skip("-") { fail Advice.signed }
  if @skip("(") {
    inner = @sum()
    if not @skip(")") { fail Advice.malformed }
    return inner
  }

  number = @number()
  if @rest.is_empty() or not @rest[0].is_digit() { return number }

  // Two numbers in a row begin a mixed number, unless they're thousands: "1 200/3" or "1 000/3".
  if @rest[0] == '0' and @rest.bytes.skip(0, number_symbols) > 1 { fail Advice.separators }
  top = @number()
  if @skip_division() is none { fail Advice.malformed }
  part = quotient(top, @number())
  if not part.is_below_one() { fail Advice.malformed }
  number.plus(part)
}

fn Reader.number(edit self) -> LongFraction {
  end = @rest.bytes.skip(0, number_symbols)
  (units, decimals) = @rest[..end].cut('.')
  @advance(end)

  places = decimals else ""
  digits = Nat.parse_decimal(without_commas(units) + places) else fail Advice.malformed
  long_fraction.decimal(digits, places.size)
}

// A comma may only set off thousands, so that 37,5 is never taken for 375.
fn without_commas(units: Str) -> Text {
  groups = units.split(',').list()
  if groups[1..].any(group => group.size != 3) { fail Advice.malformed }
  groups.join("")
}

fn quotient(top: LongFraction, bottom: LongFraction) -> LongFraction {
  top.over(bottom) else fail Advice.too_large
}
