import ./fraction { whole }
import ./notation { value_of }

// The speed that's handed in, or the name of the advice if the text is sent back.
pub fn outcome(text: Str, speed: Str) -> Text {
  rpm = rpm_to_mark(text, value_of(speed).negated()) catch advice { return advice.name }
  rpm.written()
}

test "no mixture of symbols panics" (keys: List<u8>, anything: Text) {
  symbols = ["0", "7", "999999", " ", ".", ",", "/", "×", "+", "-", "−", "(", ")", "é"]
  _ = rpm_to_mark(keys.map(key => symbols[Int(key) % symbols.size]).join(""), whole(7)) catch _ {}
  _ = rpm_to_mark(anything, whole(7)) catch _ {}
}

type Slow = Int where 1 <= it <= 2000

test "a wrong speed that's too long to save is still handed in as wrong" (top: Slow, bottom: u8) {
  speed = fraction.reduced(top, Int(bottom) % 50 + 1) else panic("it fits")
  for share in ["1.01{"0".repeat(30)}1", "0.98{"9".repeat(30)}"] {
    expect not rpm_to_mark("{speed.written()} * {share}", speed).equals(speed)
  }
}

expect outcome("0.0098{"0".repeat(30)}1", "1/100") == "too_large"

expect rpm_to_mark("99999999999999999999", whole(400)) fails Advice.too_large
expect rpm_to_mark("100000 * 100000", whole(400)) fails Advice.too_large
