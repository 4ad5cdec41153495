// Checks that headings and bracketed passages are skipped.

import quotefold { Brackets, Rules, Transcript }
import random
import ./answers { folded }
import ./helpers { any_of }

test "a heading goes, even from the middle of a broken word" {
  rules = Rules { headings: ["Page #", "#"] }
  expect folded("govern-\n\n  12 \n\u{c}Page 13\r\nment", rules) == "government"
  expect folded("Page 13 says 12\nPage after page", rules) == "page13says12pageafterpage"
}

test "brackets go with all that's in them" {
  expect folded("We [Hon. Members: “No!”] will [a [b]\nc] act (soon)") == "wewillactsoon"
  round = Rules { brackets: [Brackets { open: '(', close: ')' }] }
  expect folded("Wir\n(Zuruf von der SPD: Nein!)\nhandeln [so]", round) == "wirhandelnso"
}

test "a bracket with no partner in its turn hides nothing" {
  expect folded("a] b [c [d] e") == "abce"
  expect folded("Ann: yes [or\nBob: no] more") == "yesornomore"
}

test "an invisible bracket counts at the start of a line too" {
  annotated = Rules { brackets: [Brackets { open: '\u{fff9}', close: '\u{fffb}' }] }
  expect folded("We will\n\u{fff9}not\u{fffb} act", annotated) == "wewillact"
  expect folded("We will \u{fff9}not\n\u{fffb}\nact", annotated) == "wewillact"
  expect folded("We will \u{fff9}not\n\u{fffb}Bob: act", annotated) == "wewillact"
}

test "two pairs of brackets may share a character" {
  square = Brackets { open: '[', close: ']' }
  same_open = Rules { brackets: [square, Brackets { open: '[', close: ')' }] }
  expect folded("We [Laughter.) will", same_open) == "wewill"
  same_close = Rules { brackets: [square, Brackets { open: '(', close: ']' }] }
  expect folded("We [Mr Li (Ayr] rose] will", same_close) == "wewill"
}

const openers = ['[', '(', '【', '\u{fff9}']
const closers = [']', ')', '】', '\u{fffb}']

fn any_gap(edit rng: random.Rng) -> Text {
  if rng.below(3) == 0 { "\n" } else { " " }
}

// allow(may-not-terminate): each call has less depth left.
fn any_interruption(pairs: [Brackets], depth: Size, edit rng: random.Rng) -> Text {
  pair = any_of(pairs, edit rng)
  var text = "{pair.open}oh{any_gap(edit rng)}"
  for _ in 0..rng.below(depth + 1) {
    text.add("{any_interruption(pairs, depth - 1, edit rng)}no{any_gap(edit rng)}")
  }

  "{text}{pair.close}"
}

// This doesn't rely on the plain version, which could share a mistaken rule.
test "nested brackets of any pairs are skipped whole, and listed" (seed: u32) {
  var rng = random.new(seed)
  pairs = List.filled_by(1 + rng.below(5), _ => Brackets {
    open: any_of(openers, edit rng),
    close: any_of(closers, edit rng),
  })

  interruptions = List.filled_by(1 + rng.below(4), _ => any_interruption(pairs, 2, edit rng))
  var text = "Ann: yes"
  for each in interruptions { text.add("{any_gap(edit rng)}{each}{any_gap(edit rng)}yes") }

  transcript = Transcript.new(text, Rules { brackets: pairs })
  spoken = "yes".repeat(interruptions.size + 1)
  expect transcript.folded_text() == spoken
  [only] = transcript.find(spoken) else panic("expected one match")
  expect only.interruptions.map(each => copy each.text) == interruptions
}
