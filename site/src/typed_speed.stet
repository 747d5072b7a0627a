// Decides whether a typed speed is handed in to be marked, or is sent back with advice.
import ./advice { Advice }
import ./closeness { Closeness, closeness, is_close_enough }
import ./fraction { Fraction }
import ./notation { decimal_places, number_symbols, plain_words, read_speed }

// Returns what to hand in for a shaft that turns at `speed`, or none if the text is close, as 133.3
// is to 133 1/3. Someone who says that has read the gears correctly, so the page asks for the exact
// speed before it marks anything.
pub fn rpm_to_mark(text: Str, speed: Fraction) -> Fraction? {
  claim if read_speed(text) returns typed {
    if typed.distance_from(speed).is_zero() {
      succeeds and result is some(rpm) and rpm.equals(speed.abs())
    } else if is_close_enough(typed, decimal_places(text), speed) {
      fails or result is none
    } else {
      fails or (result is some(rpm) and not rpm.equals(speed.abs()))
    }
  }

  typed = read_speed(text)
  found = closeness(typed, decimal_places(text), speed)
  if found == :exact { return speed.abs() }
  if found == :close {
    if with_hyphens([tidied(text)]).any(it => closeness_of(it, speed) == :exact) {
      fail Advice.hyphen
    }

    return none
  }

  if advice_on_writing(text, speed) is some(advice) { fail advice }

  // Below 1/50 rpm, shortening a wrong speed's digits could make it right.
  rpm = typed.shortened() else fail Advice.too_large
  if rpm.equals(speed.abs()) { fail Advice.too_large }
  rpm
}

// Text that can't be read is wrong.
fn closeness_of(text: Str, speed: Fraction) -> Closeness {
  typed = read_speed(text) catch _ { return :wrong }
  closeness(typed, decimal_places(text), speed)
}

// Says how to write the text again, if it's right or close on some other reading. Where that takes
// several changes, the advice is about one that can be made before the rest.
fn advice_on_writing(text: Str, speed: Fraction) -> Advice? {
  plain = [tidied(text)]
  if any_is_near(plain, speed) { return :separators }
  if any_is_near(with_fractions(plain), speed) { return :bare_fraction }
  if any_is_near(with_fractions(with_hyphens(plain)), speed) { return :hyphen }
  if any_is_near(with_fractions(with_hyphens(with_thousands(plain))), speed) { return :separators }
  none
}

// Spaces come singly in the result, and each division is a slash with no space before it. So no
// reading of it is refused for its length, or for a bare fraction.
fn tidied(text: Str) -> Text { plain_words(text).join(" ").replace(" /", "/") }

fn any_is_near(texts: [Text], speed: Fraction) -> Bool {
  texts.any(
    text => closeness_of(text, speed) != :wrong
      or closeness_of(with_decimal_commas(text), speed) != :wrong
  )
}

// Many people write 341,333 for 341.333, and 1.200 for 1200.
fn with_decimal_commas(text: Str) -> Text {
  text.split(',').map(piece => piece.replace(".", ",")).join(".")
}

const digit_symbols = ascii_set("0123456789")

// Some write 2 100/108 for 2100/108, and may have a mixed number in the same working.
fn with_thousands(texts: [Text]) -> List<Text> {
  readings(texts, ' ', "", (before, after) => {
    ends_in_number(before) and after.bytes.skip(0, digit_symbols) == 3
  })
}

// Some write 266-2/3 for 266 2/3, and may subtract a fraction in the same working.
fn with_hyphens(texts: [Text]) -> List<Text> {
  readings(texts, '-', " ", (_, after) => begins_with_fraction(after.trim()))
}

// Some write 900/45/16 for 900/(45/16), which comes to the same as 900/45*16.
fn with_fractions(texts: [Text]) -> List<Text> {
  readings(
    texts,
    '/',
    "*",
    (before, _) => ends_in_divisor(before) and not ends_in_mixed_top(before),
  )
}

// Each symbol that's in doubt can double the ways to read a text.
const most_readings = 256

// Returns the texts with every choice of `symbol` or `other`, wherever what's before and after a
// symbol puts it in doubt. That includes the texts as they are.
fn readings(
  texts: [Text],
  symbol: u8,
  other: Str,
  is_in_doubt: fn(Str, Str) -> Bool,
) -> List<Text> {
  var all = List<Text>()
  for text in texts {
    pieces = text.split(symbol).list()
    var starts: List<Text> = [pieces[0]]
    for piece in pieces[1..] {
      changed = starts.filter(it => is_in_doubt(it, piece)).map(it => "{it}{other}{piece}")
      starts = starts.map(it => "{it}{Char(symbol)}{piece}") + changed
      if all.size + starts.size > most_readings { fail Advice.too_large }
    }

    all += starts
  }

  all
}

fn begins_with_fraction(text: Str) -> Bool {
  text[text.bytes.skip(0, number_symbols)..].starts_with("/")
}

fn ends_in_number(text: Str) -> Bool { text.bytes.last() is some(it) and number_symbols.has(it) }

// Whether a slash after this text would be part of a mixed number, as it would after "133 1".
fn ends_in_mixed_top(text: Str) -> Bool {
  (before, some(top)) = text.cut_last(' ') else return false
  ends_in_number(before.trim()) and top.bytes.skip(0, number_symbols) == top.size
}

// Whether the number or the bracket that the text ends in is being divided by.
fn ends_in_divisor(text: Str) -> Bool {
  var depth = 0
  for at, symbol in reverse text.bytes {
    match symbol {
      ')' => depth += 1
      '(' if depth > 0 => depth -= 1
      _ if depth > 0 => {}
      '/' if not ends_in_mixed_top(text[..at]) => return true
      '(' | '*' | '+' | '-' => return false
      else => {}
    }
  }

  false
}

// Whether "I'm not sure" hands the text in as a blank. It doesn't if that's only unfinished for a
// space in a speed that may be right, as 782.222 22 is.
pub fn counts_as_blank(text: Str, speed: Fraction) -> Bool {
  is_unfinished(text) and not any_is_near([text.replace(" ", "")], speed)
}

// Whether a number or a closing bracket is still to come. Other text that can't be read, such as
// -320 or 37,5, may be a right speed.
fn is_unfinished(text: Str) -> Bool {
  words = plain_words(text)
  symbols = words.join("").into_bytes()
  if not symbols.any(it => it.is_digit()) { return true }
  if symbols.any(it => it is 'a'..='z') { return false }

  for at, symbol in symbols {
    is_last_or_gap = symbols.get(at + 1) is none | some('*' | '/' | ')' | '?')
    if symbol is '+' | '-' | '*' | '/' | '(' and is_last_or_gap { return true }
  }

  // A mixed number may stop short, as "266 2" does. With three digits, it might be thousands.
  if words is [.., units, top] and units[units.size - 1].is_digit() {
    if top.size < 3 and top.parse_digits(10) is not none { return true }
  }

  symbols.count(it => it == '(') > symbols.count(it => it == ')')
}
