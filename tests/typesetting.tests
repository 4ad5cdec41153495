// Checks that a record reads the same however it was typeset. This doesn't rely on the plain
// version, which could share a mistaken rule.

import quotefold { Rules, Transcript }
import random
import unicode
import ./awkward { any_excerpt, any_text, invisibles, line_ends, paged }

fn without_invisibles(text: Str) -> Text {
  Text.from_chars(text.char_list().filter(c => unicode.category(c) is not :format))
}

// Returns who said the quotation each time, and how many interruptions they had.
fn sayings(transcript: Transcript, quotation: Str) -> List<(Text, Size)> {
  matches = transcript.find(quotation) catch _ { return [] }
  matches.map(each => (letters_of(each.speaker else ""), each.interruptions.size))
}

fn letters_of(name: Str) -> Text { Text.from_chars(name.char_list().filter(unicode.is_letter)) }

fn expect_same_reading(text: Str, retyped: Str, rules: Rules, edit rng: random.Rng) {
  first = Transcript.new(text, rules)
  second = Transcript.new(retyped, rules)
  expect second.folded_text() == first.folded_text()
  for _ in 0..5 {
    quotation = any_excerpt(text, edit rng).replace("-\n", "-")
    expect sayings(second, quotation) == sayings(first, quotation)
  }
}

// Returns the text with invisible characters in some of the places that `fits` allows. It's given
// the characters on either side.
fn sprinkled(text: Str, fits: fn(Char, Char) -> Bool, edit rng: random.Rng) -> Text {
  var result = "", before = '\n'
  for c in text.chars {
    if fits(before, c) {
      for _ in 0..rng.below(3) { result.add(invisibles[rng.below(invisibles.size)]) }
    }

    result.push_char(c)
    before = c
  }

  result
}

test "invisible characters change nothing, wherever they are" (seed: u32) {
  var rng = random.new(seed)
  text = without_invisibles(any_text(edit rng))
    + "\nAt 10:30 we paid 1.5 or 2–3\nMembers today: no\n(Ms Lee for Ayr): no\nMembers will say: no"
  expect_same_reading(text, sprinkled(text, (_, _) => true, edit rng), Rules {}, edit rng)
}

test "invisible characters around a line don't hide it from a pattern" (seed: u32) {
  var rng = random.new(seed)
  text = without_invisibles(any_text(edit rng))
  retyped = sprinkled(text, (before, after) => before == '\n' or after == '\n', edit rng)
  expect_same_reading(text, retyped, paged, edit rng)
}

// Each character may stand for the first of its group.
const look_alikes: List<Text> = ["-\u{2010}\u{2011}", "'‘’", " \t\u{a0}\u{202f}", line_ends]

fn any_look_alike(c: Char, edit rng: random.Rng) -> Char {
  group = look_alikes.first_where(each => each.chars.first() == c) else return c
  rng.choice(group.char_list()) else c
}

test "it doesn't matter which hyphens, apostrophes, blanks and line ends are used" (seed: u32) {
  var rng = random.new(seed)
  text = any_text(edit rng) + "\nBo O'Dell-Li (Ayr): no\nMs d'Eu: well-\nknown" + any_text(edit rng)
  retyped = Text.from_chars(text.char_list().map(c => any_look_alike(c, edit rng)))
  expect_same_reading(text, retyped, paged, edit rng)
}

const vocabulary: List<Text> = [
  "abandon", "re-sign", "resign", "a-a-a", "aa", "Βουλής", "£1.5", "5-6",
]

const page_breaks: List<Text> = ["\n", " \r\n  ", "\n\nPage 7\n\u{c}", "\n[Laughter.]\n"]

// Returns the words with line ends at some of their spaces and hyphens, and inside some of them.
fn wrapped(words: Str, edit rng: random.Rng) -> Text {
  var result = "", before = ' '
  for c in words.chars {
    is_in_word = unicode.is_letter(before) and unicode.is_letter(c)
    if (is_in_word or before is ' ' | '-') and not result.is_empty() and rng.below(4) == 0 {
      if is_in_word { result.add("-") }
      page_break = page_breaks[rng.below(page_breaks.size)]
      result.add(page_break.replace("\n", "{any_look_alike('\n', edit rng)}"))
    }

    result.push_char(c)
    before = c
  }

  result
}

test "a speech is found however it and the quotation are wrapped" (seed: u32) {
  var rng = random.new(seed)
  words =
    List.filled_by(1 + rng.below(8), _ => copy vocabulary[rng.below(vocabulary.size)]).join(" ")
  said = wrapped(words, edit rng)
  transcript = Transcript.new("Ann: {said}", Rules { headings: ["Page #"] })
  for quotation in [words, wrapped(words, edit rng)] {
    expect transcript.find(quotation).map(each => copy each.text) == [said]
  }
}
