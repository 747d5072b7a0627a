import ./notation { read_speed }

test is_unfinished {
  " "              => true
  "no idea"        => true
  "-900 * 16/"     => true
  "900 * /30"      => true
  "900 * ?/30"     => true
  "900 * 16 ÷ rpm" => true
  "266 2"          => true
  "1 200"          => false
  "37,5"           => false
  "+320"           => false
  "320 approx"     => false
  "900 * ½"        => false
}

test "text that can be read is never taken to be unfinished" (keys: List<u8>, anything: Text) {
  symbols = ["7", "12", "3", "1", " ", " ", ".5", "/", "÷", "x", "+", "−", "(", ")", "rpm"]
  typed = keys.map(key => symbols[Int(key) % symbols.size])
  for text in List.filled_by(typed.size, end => typed[..=end].join("")) + [anything] {
    if is_unfinished(text) { expect read_speed(text) fails _ }
  }
}
