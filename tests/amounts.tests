// Checks that an amount is only confirmed by the same amount.

import quotefold { Transcript }
import unicode

// Returns 1.5 with each unit that's written as a sign, on either side of it.
fn amounts() -> List<Text> {
  var units: List<Text> = ["", "%"]
  for range in (unicode.category_ranges("Sc") else panic("Sc is the currency signs")).chunks(2) {
    for code in range[0]..=range[1] {
      if Char.of(u32(code)) is some(sign) { units.push("{sign}") }
    }
  }

  units.flat_map(unit => ["{unit}1.5", "1.5{unit}"])
}

fn is_found(said: Str, quoted: Str) -> Bool {
  not Transcript.new("Ann: It is {said} now").find("it is {quoted} now").is_empty()
}

test "an amount's minus sign is always checked" {
  minus = each("-", "\u{2010}", "\u{2212}")
  for amount in amounts() {
    expect is_found("{minus}{amount}", "-{amount}")
    expect not is_found("{minus}{amount}", amount)
    expect not is_found(amount, "{minus}{amount}")
  }
}

test "a range keeps its hyphen wherever the line wraps" {
  hyphen = each("-", "-\n", "\n-")
  for amount in amounts() {
    expect is_found("{amount}{hyphen}{amount}", "{amount}-{amount}")
    expect not is_found("{amount}{hyphen}{amount}", "{amount}{amount}")
  }
}
