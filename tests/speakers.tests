// Builds debates whose turns are known, so it doesn't rely on the plain version, which could share
// a mistaken rule.

import quotefold { Rules, Transcript }
import random
import ./awkward { any_excerpt, any_text }

// Ann says yes, and then someone else says no.
fn expect_two_turns(text: Str, rules: Rules, second_speaker: Str) {
  transcript = Transcript.new(text, rules)
  expect transcript.folded_text() == "yesno"
  expect transcript.find("yes no").is_empty()
  expect transcript.find("no").map(each => each.speaker else "nobody") == [second_speaker]
}

test "a name's brackets may hold anything" (seed: u32) {
  var rng = random.new(seed), name = "Bo Lee"
  for _ in 0..1 + rng.below(3) {
    chars = any_excerpt(any_text(edit rng), edit rng).char_list()
    note = Text.from_chars(chars.filter(c => not "()[]\n\r\u{c}".chars.has(c)))
    name.add(rng.choice([" ({note})", " [{note}]", " ({note} [{note}])"]) else "")
  }

  expect_two_turns("Ann: Yes\n{name}: No", Rules {}, name)
}
