// Reads a speed exactly as it's typed: 450, 37.5, 400/3, 133 1/3, or the working itself, such as
// 600 × 24/(24 + 60). The drill is about reading gears, so the page does the arithmetic.
import big { Nat }
import ./fraction { Fraction }
import ./long_fraction { LongFraction }

pub const longest = 120

pub table Unreadable | advice: Str {
  malformed          | "Write a number such as 450 or 400/3, or working such as 600 × 20/30."
  signed             | "Leave out the minus sign. The direction is a separate answer."
  separators         | "Use a point for decimals, and nothing between thousands."
  bare_fraction      | "Put brackets round a fraction that you divide by, as in 600 / (30/20)."
  hyphen             | "Write a mixed number with a space and no hyphen, as in 133 1/3."
  too_large          | "That's too long, too large, or divides by zero."
}

// Returns what to hand in for a shaft that turns at `speed`, or none if the text is close, as 133.3
// is to 133 1/3. Someone who says that has read the gears correctly, so the page asks for the exact
// speed before it marks anything.
pub fn rpm_to_mark(text: Str, speed: Fraction) -> Fraction? {
  claim if read_speed(text) returns typed {
    if typed.miss_from(speed) == :exact {
      succeeds and result is some(rpm) and rpm.equals(speed.abs())
    } else if is_close_enough(typed, decimal_places(text), speed) {
      fails or result is none
    } else {
      fails or (result is some(rpm) and not rpm.equals(speed.abs()))
    }
  }

  typed = read_speed(text)
  if typed.miss_from(speed) == :exact { return speed.abs() }
  if is_close(typed, decimal_places(text), speed) {
    if with_hyphens([tidied(text)]).any(it => is_exact(it, speed)) { fail Unreadable.hyphen }
    return none
  }

  if advice_on_writing(text, speed) is some(advice) { fail advice }

  // Below 1/50 rpm, shortening a wrong speed's digits could make it right.
  rpm = typed.shortened() else fail Unreadable.too_large
  if rpm.equals(speed.abs()) { fail Unreadable.too_large }
  rpm
}

// Whether `typed` is out by less than 1 rpm, and either by less than 1% or by less than one in its
// last place. Only a plain number has `places`.
spec fn is_close_enough(typed: LongFraction, places: Size?, speed: Fraction) -> Bool {
  // These three are over the same denominator.
  one_rpm = typed.bottom.value() * speed.bottom
  right = speed.top.abs() * typed.bottom.value()
  gap = (typed.top.value() * speed.bottom - right).abs()
  gap < one_rpm
    and (100 * gap < right or (places is some(count) and gap * big.power(10, count) < one_rpm))
}

fn is_close(typed: LongFraction, places: Size?, speed: Fraction) -> Bool {
  claim result == is_close_enough(typed, places, speed)

  if typed.miss_from(speed) == :one_or_more { return false }
  one_percent = long_fraction.size_of(speed).times(one_in_place(2))
  is_rounded = places is some(count) and typed.is_within(one_in_place(count), speed)
  is_rounded or typed.is_within(one_percent, speed)
}

fn one_in_place(places: Size) -> LongFraction { long_fraction.decimal(Nat.from_u64(1), places) }

// Returns none for a fraction or for working.
fn decimal_places(text: Str) -> Size? {
  plain = in_plain_symbols(text)
  if plain.bytes.skip(0, number_symbols) < plain.size { return none }
  (plain.cut('.').1 else "").size
}

fn is_exact(text: Str, speed: Fraction) -> Bool {
  typed = read_speed(text) catch _ { return false }
  typed.miss_from(speed) == :exact
}

// Whether the text is right or close.
fn is_near(text: Str, speed: Fraction) -> Bool {
  typed = read_speed(text) catch _ { return false }
  is_close(typed, decimal_places(text), speed)
}

// Says how to write the text again, if it's right or close on some other reading. Where that takes
// several changes, the advice is about one that can be made before the rest.
fn advice_on_writing(text: Str, speed: Fraction) -> Unreadable? {
  plain = [tidied(text)]
  if any_is_near(plain, speed) { return :separators }
  if any_is_near(with_fractions(plain), speed) { return :bare_fraction }
  if any_is_near(with_fractions(with_hyphens(plain)), speed) { return :hyphen }
  if any_is_near(with_fractions(with_hyphens(with_thousands(plain))), speed) { return :separators }
  none
}

// Spaces come singly in the result, and each division is a slash with no space before it. So no
// reading of it is refused for its length, or for a bare fraction.
fn tidied(text: Str) -> Text {
  words = in_plain_symbols(text).replace("÷", "/").words().list().map(word => Text(word))
  words.join(" ").replace(" /", "/")
}

fn any_is_near(texts: [Text], speed: Fraction) -> Bool {
  texts.any(text => is_near(text, speed) or is_near(with_decimal_commas(text), speed))
}

// Many people write 341,333 for 341.333, and 1.200 for 1200.
fn with_decimal_commas(text: Str) -> Text {
  text.split(',').map(piece => piece.replace(".", ",")).join(".")
}

// Some write 2 100/108 for 2100/108, and may have a mixed number in the same working.
fn with_thousands(texts: [Text]) -> List<Text> {
  readings(texts, ' ', "", (before, after) => {
    ends_in_number(before) and after.bytes.skip(0, digit_symbols) == 3
  })
}

// Some write 266-2/3 for 266 2/3, and may subtract a fraction in the same working.
fn with_hyphens(texts: [Text]) -> List<Text> {
  readings(texts, '-', " ", (_, after) => begins_with_fraction(after.trim()))
}

// Some write 900/45/16 for 900/(45/16), which comes to the same as 900/45*16.
fn with_fractions(texts: [Text]) -> List<Text> {
  readings(
    texts,
    '/',
    "*",
    (before, _) => ends_in_divisor(before) and not ends_in_mixed_top(before),
  )
}

// Each symbol that's in doubt can double the ways to read a text.
const most_readings = 256

// Returns the texts with every choice of `symbol` or `other`, wherever what's before and after a
// symbol puts it in doubt. That includes the texts as they are.
fn readings(
  texts: [Text],
  symbol: u8,
  other: Str,
  is_in_doubt: fn(Str, Str) -> Bool,
) -> List<Text> {
  var all = List<Text>()
  for text in texts {
    pieces = text.split(symbol).list()
    var starts: List<Text> = [pieces[0]]
    for piece in pieces[1..] {
      changed = starts.filter(it => is_in_doubt(it, piece)).map(it => "{it}{other}{piece}")
      starts = starts.map(it => "{it}{Char(symbol)}{piece}") + changed
      if all.size + starts.size > most_readings { fail Unreadable.too_large }
    }

    all += starts
  }

  all
}

fn begins_with_fraction(text: Str) -> Bool {
  text[text.bytes.skip(0, number_symbols)..].starts_with("/")
}

fn ends_in_number(text: Str) -> Bool { text.bytes.last() is some(it) and number_symbols.has(it) }

// Whether a slash after this text would be part of a mixed number, as it would after "133 1".
fn ends_in_mixed_top(text: Str) -> Bool {
  (before, some(top)) = text.cut_last(' ') else return false
  ends_in_number(before.trim()) and top.bytes.skip(0, number_symbols) == top.size
}

// Whether the number or the bracket that the text ends in is being divided by.
fn ends_in_divisor(text: Str) -> Bool {
  var depth = 0
  for at, symbol in reverse text.bytes {
    match symbol {
      ')' => depth += 1
      '(' if depth > 0 => depth -= 1
      _ if depth > 0 => {}
      '/' if not ends_in_mixed_top(text[..at]) => return true
      '(' | '*' | '+' | '-' => return false
      else => {}
    }
  }

  false
}

// Whether "I'm not sure" hands the text in as a blank. It doesn't if that's only unfinished for a
// space in a speed that may be right, as 782.222 22 is.
pub fn counts_as_blank(text: Str, speed: Fraction) -> Bool {
  is_unfinished(text) and not any_is_near([text.replace(" ", "")], speed)
}

// Whether a number or a closing bracket is still to come. Other text that can't be read, such as
// -320 or 37,5, may be a right speed.
fn is_unfinished(text: Str) -> Bool {
  words = in_plain_symbols(text).replace("÷", "/").words().list().map(word => Text(word))
  symbols = words.join("").into_bytes()
  if not symbols.any(it => it.is_digit()) { return true }
  if symbols.any(it => it is 'a'..='z') { return false }

  for at, symbol in symbols {
    is_last_or_gap = symbols.get(at + 1) is none | some('*' | '/' | ')' | '?')
    if symbol is '+' | '-' | '*' | '/' | '(' and is_last_or_gap { return true }
  }

  // A mixed number may stop short, as "266 2" does. With three digits, it might be thousands.
  if words is [.., units, top] and units[units.size - 1].is_digit() {
    if top.size < 3 and top.parse_digits(10) is not none { return true }
  }

  symbols.count(it => it == '(') > symbols.count(it => it == ')')
}

// Gives each operator one spelling, and drops the unit.
fn in_plain_symbols(text: Str) -> Text {
  plain =
    text.lower_ascii().replace("×", "*").replace("x", "*").replace("−", "-").replace(" / ", "÷")
  (plain.trim().strip_suffix("rpm") else plain).trim()
}

pub fn read_speed(text: Str) -> LongFraction {
  if text.size > longest { fail Unreadable.too_large }

  plain = in_plain_symbols(text)
  var reader = Reader { rest: plain }
  speed = reader.sum()
  if not reader.rest.is_empty() { fail Unreadable.malformed }
  speed
}

// What's left to read, which never begins with a space.
type Reader { rest: Str }

fn Reader.skip(edit self, symbol: Str) -> Bool {
  @rest = (@rest.strip_prefix(symbol) else return false).trim()
  true
}

fn Reader.sum(edit self) -> LongFraction fails Unreadable {
  var total = @product()
  loop {
    if @skip("+") {
      total = total.plus(@product())
    } else if @skip("-") {
      total = total.minus(@product()) else fail Unreadable.signed
    } else {
      return total
    }
  }
}

fn Reader.product(edit self) -> LongFraction fails Unreadable {
  var total = @factor()
  loop {
    if @skip("*") {
      total = total.times(@factor())
    } else if @skip("/") {
      total = quotient(total, @factor())
    } else if @skip("÷") {
      total = quotient(total, @factor())

      // A calculator makes 600 ÷ 30/20 come to 1, but a person who writes that means 400.
      if @rest.starts_with("/") { fail Unreadable.bare_fraction }
    } else {
      return total
    }
  }
}

fn Reader.factor(edit self) -> LongFraction fails Unreadable {
  if @skip("-") { fail Unreadable.signed }
  if @skip("(") {
    inner = @sum()
    if not @skip(")") { fail Unreadable.malformed }
    return inner
  }

  number = @number()
  if @rest.is_empty() or not @rest[0].is_digit() { return number }

  // Two numbers in a row begin a mixed number, unless they're thousands: "1 200/3" or "1 000/3".
  if @rest[0] == '0' and @rest.bytes.skip(0, number_symbols) > 1 { fail Unreadable.separators }
  top = @number()
  if not (@skip("/") or @skip("÷")) { fail Unreadable.malformed }
  part = quotient(top, @number())
  if not part.is_below_one() { fail Unreadable.malformed }
  number.plus(part)
}

const digit_symbols = ascii_set("0123456789")
const number_symbols = ascii_set("0123456789.,")

fn Reader.number(edit self) -> LongFraction {
  end = @rest.bytes.skip(0, number_symbols)
  (units, decimals) = @rest[..end].cut('.')
  @rest = @rest[end..].trim()

  places = decimals else ""
  digits = Nat.parse_decimal(without_commas(units) + places) else fail Unreadable.malformed
  long_fraction.decimal(digits, places.size)
}

// A comma may only set off thousands, so that 37,5 is never taken for 375.
fn without_commas(units: Str) -> Text {
  groups = units.split(',').list()
  if groups[1..].any(group => group.size != 3) { fail Unreadable.malformed }
  groups.join("")
}

fn quotient(top: LongFraction, bottom: LongFraction) -> LongFraction {
  top.over(bottom) else fail Unreadable.too_large
}
