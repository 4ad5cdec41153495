// Builds speeches whose interruptions are known, so it doesn't rely on the plain version, which
// could share a mistaken rule.

import quotefold { Brackets, Rules, Transcript }
import random
import ./helpers { any_of }

const openers = ['[', '(', '【', '\u{fff9}']
const closers = [']', ')', '】', '\u{fffb}']

fn any_gap(edit rng: random.Rng) -> Text {
  if rng.below(3) == 0 { "\n" } else { " " }
}

// allow(may-not-terminate): each call has less depth left.
fn any_interruption(pairs: [Brackets], depth: Size, edit rng: random.Rng) -> Text {
  pair = any_of(pairs, edit rng)
  var text = "{pair.open}oh{any_gap(edit rng)}"
  for _ in 0..rng.below(depth + 1) {
    text.add("{any_interruption(pairs, depth - 1, edit rng)}no{any_gap(edit rng)}")
  }

  "{text}{pair.close}"
}

test "nested brackets of any pairs are skipped whole, and listed" (seed: u32) {
  var rng = random.new(seed)
  pairs = List.filled_by(1 + rng.below(5), _ => Brackets {
    open: any_of(openers, edit rng),
    close: any_of(closers, edit rng),
  })

  interruptions = List.filled_by(1 + rng.below(4), _ => any_interruption(pairs, 2, edit rng))
  var text = "Ann: yes"
  for each in interruptions { text.add("{any_gap(edit rng)}{each}{any_gap(edit rng)}yes") }

  transcript = Transcript.new(text, Rules { brackets: pairs })
  spoken = "yes".repeat(interruptions.size + 1)
  expect transcript.folded_text() == spoken
  [only] = transcript.find(spoken) else panic("expected one match")
  expect only.interruptions.map(each => copy each.text) == interruptions
}
