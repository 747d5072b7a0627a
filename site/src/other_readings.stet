// People write numbers in different ways. This tries what else a text could mean, so that a right
// speed is never marked wrong for how it's written.
import ./advice { Advice }
import ./closeness { Closeness, closeness }
import ./fraction { Fraction }
import ./notation { decimal_places, number_symbols, plain_words, read_speed }

// Says how to write a wrong text again, if it's right or close on some other reading. Where that
// takes several changes, the advice is about one that can be made before the rest.
pub fn advice_on_writing(text: Str, speed: Fraction) -> Advice? {
  plain = tidied(text)
  if fits(with_decimal_commas(plain), speed) { return :separators }
  if fits_with_either_comma(with_fractions([plain]), speed) { return :bare_fraction }
  if fits_with_either_comma(with_fractions(with_hyphens([plain])), speed) { return :hyphen }
  every_reading = with_fractions(with_hyphens(with_thousands([plain])))
  if fits_with_either_comma(every_reading, speed) { :separators } else { none }
}

// Whether the text is exactly right if some of its hyphens join mixed numbers.
pub fn is_exact_but_for_hyphens(text: Str, speed: Fraction) -> Bool {
  with_hyphens([tidied(text)]).any(reading => {
    typed = read_speed(reading) catch _ { return false }
    typed.distance_from(speed).is_zero()
  })
}

// Whether one of the texts fits, with its commas setting off either thousands or decimals.
pub fn fits_with_either_comma(texts: [Text], speed: Fraction) -> Bool {
  texts.any(text => fits(text, speed) or fits(with_decimal_commas(text), speed))
}

// A reading fits if it's right or close.
fn fits(text: Str, speed: Fraction) -> Bool { closeness_of(text, speed) != :wrong }

// Text that can't be read is wrong.
fn closeness_of(text: Str, speed: Fraction) -> Closeness {
  typed = read_speed(text) catch _ { return :wrong }
  closeness(typed, decimal_places(text), speed)
}

// Spaces come singly in the result, and each division is a slash with no space before it. So no
// reading of it is refused for its length, or for a bare fraction.
fn tidied(text: Str) -> Text { plain_words(text).join(" ").replace(" /", "/") }

// Many people write 341,333 for 341.333, and 1.200 for 1200.
fn with_decimal_commas(text: Str) -> Text {
  text.split(',').map(piece => piece.replace(".", ",")).join(".")
}

const digit_symbols = ascii_set("0123456789")

// Some write 2 100/108 for 2100/108, and may have a mixed number in the same working.
fn with_thousands(texts: [Text]) -> List<Text> {
  readings(texts, ' ', "", (before, after) => {
    ends_in_number(before) and after.bytes.skip(0, digit_symbols) == 3
  })
}

// Some write 266-2/3 for 266 2/3, and may subtract a fraction in the same working.
fn with_hyphens(texts: [Text]) -> List<Text> {
  readings(texts, '-', " ", (_, after) => begins_with_fraction(after.trim()))
}

// Some write 900/45/16 for 900/(45/16), which comes to the same as 900/45*16.
fn with_fractions(texts: [Text]) -> List<Text> {
  readings(
    texts,
    '/',
    "*",
    (before, _) => ends_in_divisor(before) and not ends_in_mixed_top(before),
  )
}

// Each symbol that's in doubt can double the ways to read a text.
const most_readings = 256

// Returns the texts with every choice of `symbol` or `other`, wherever what's before and after a
// symbol puts it in doubt. That includes the texts as they are.
fn readings(
  texts: [Text],
  symbol: u8,
  other: Str,
  is_in_doubt: fn(Str, Str) -> Bool,
) -> List<Text> {
  var all = List<Text>()
  for text in texts {
    pieces = text.split(symbol).list()
    var starts: List<Text> = [pieces[0]]
    for piece in pieces[1..] {
      changed = starts.filter(it => is_in_doubt(it, piece)).map(it => "{it}{other}{piece}")
      starts = starts.map(it => "{it}{Char(symbol)}{piece}") + changed
      if all.size + starts.size > most_readings { fail Advice.too_large }
    }

    all += starts
  }

  all
}

fn begins_with_fraction(text: Str) -> Bool {
  text[text.bytes.skip(0, number_symbols)..].starts_with("/")
}

fn ends_in_number(text: Str) -> Bool { text.bytes.last() is some(it) and number_symbols.has(it) }

// Whether a slash after this text would be part of a mixed number, as it would after "133 1".
fn ends_in_mixed_top(text: Str) -> Bool {
  (before, some(top)) = text.cut_last(' ') else return false
  ends_in_number(before.trim()) and top.bytes.skip(0, number_symbols) == top.size
}

// Whether the number or the bracket that the text ends in is being divided by.
fn ends_in_divisor(text: Str) -> Bool {
  var depth = 0
  for at, symbol in reverse text.bytes {
    match symbol {
      ')' => depth += 1
      '(' if depth > 0 => depth -= 1
      _ if depth > 0 => {}
      '/' if not ends_in_mixed_top(text[..at]) => return true
      '(' | '*' | '+' | '-' => return false
      else => {}
    }
  }

  false
}
