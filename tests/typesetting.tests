// Checks that a record reads the same however it was typeset. This doesn't rely on the plain
// version, which could share a mistaken rule.

import quotefold { Rules, Span, Transcript }
import random
import unicode
import ./answers { found, found_at }
import ./awkward { any_excerpt, any_look_alike, any_text, invisibles, line_ends }
import ./helpers { any_of, paged, paged_and_columned }

test "an invisible character doesn't hide a broken word or a heading" {
  expect found("Ann: We aban-\u{202c}\ndon it", "abandon").size == 1
  expect found("Ann: We\n\u{202a}12\u{202c}\nwill", "we will").size == 1
}

test "an invisible character doesn't hide a hyphen or a point" {
  expect found("Ann: I will re\u{2060}-\u{2060}sign", "I will resign") == []
  expect found("Ann: It cost £1\u{200e}.5 billion", "cost £15 billion") == []
}

test "a word processor's line end doesn't hide a broken word or a heading" {
  transcript = Transcript.new("Ann: aban-\u{2028}Page 12\u{2029}don", paged)
  expect transcript.folded_text() == "abandon"
  [only] = transcript.find(each("abandon", "aban-\u{85}don")) else panic("expected one match")
  expect only.span == Span { start: 5, end: 26 }
  expect only.interruptions.map(each => (each.kind, each.span))
    == [(:heading, Span { start: 13, end: 20 })]
}

fn without_invisibles(text: Str) -> Text {
  Text.from_chars(text.char_list().filter(c => unicode.category(c) is not :format))
}

// True if there's only spacing before the first line end.
fn ends_line(rest: [Char]) -> Bool {
  line_ends.chars.has(rest.first_where(c => not c.is_space() or line_ends.chars.has(c)) else '\n')
}

// Returns who said the quotation each time, and how many interruptions they had.
fn sayings(transcript: Transcript, quotation: Str) -> List<(Text, Size)> {
  matches = transcript.find(quotation) catch _ { return [] }
  matches.map(each => (letters_of(each.speaker else ""), each.interruptions.size))
}

fn letters_of(name: Str) -> Text { Text.from_chars(name.char_list().filter(unicode.is_letter)) }

fn expect_same_reading(text: Str, retyped: Str, rules: Rules, edit rng: random.Rng) {
  first = Transcript.new(text, rules)
  second = Transcript.new(retyped, rules)
  expect second.folded_text() == first.folded_text()
  for _ in 0..5 {
    quotation = any_excerpt(text, edit rng).replace("-\n", "-")
    expect sayings(second, quotation) == sayings(first, quotation)
  }
}

// Returns the text with invisible characters in some of the places that `fits` allows. It's given
// the characters on either side. A soft hyphen isn't put where it would break a word, and be seen.
fn sprinkled(text: Str, fits: fn(Char, Char) -> Bool, edit rng: random.Rng) -> Text {
  var result = "", before = '\n'
  chars = text.char_list()
  for at, c in chars {
    if fits(before, c) {
      ends_word_and_line = unicode.category(before).label[0] is 'L' | 'M' and ends_line(chars[at..])
      choices = invisibles.filter(each => each != "\u{ad}" or not ends_word_and_line)
      for _ in 0..rng.below(3) { result.add(any_of(choices, edit rng)) }
    }

    result.push_char(c)
    before = c
  }

  result
}

test "invisible characters change nothing, wherever they are" (seed: u32) {
  var rng = random.new(seed)
  text = without_invisibles(any_text(edit rng))
    + "\nAt 10:30 we paid 1.5 or 2–3\nMembers today: no\n(Ms Lee for Ayr): no\nMembers will say: no"
  expect_same_reading(text, sprinkled(text, (_, _) => true, edit rng), Rules {}, edit rng)
}

test "invisible characters around a line don't hide it from a pattern" (seed: u32) {
  var rng = random.new(seed)
  text = without_invisibles(any_text(edit rng))
  retyped = sprinkled(text, (before, after) => before == '\n' or after == '\n', edit rng)
  expect_same_reading(text, retyped, paged_and_columned, edit rng)
}

fn starts_with_final_hyphen(rest: [Char]) -> Bool {
  seen = without_invisibles(Text.from_chars(rest)).char_list()
  seen.first() is some('-' | '\u{2010}') and ends_line(seen[1..])
}

test "it doesn't matter which hyphens, dashes, apostrophes, blanks and line ends are used" (
  seed: u32,
) {
  var rng = random.new(seed)
  text = any_text(edit rng) + "\nBo O'Dell-Li (Ayr): no\nMs d'Eu: well-\nknown" + any_text(edit rng)
  chars = text.char_list()
  var retyped = ""
  for at, c in chars {
    look_alike = any_look_alike(c, edit rng)

    // A hyphen that ends its line is kept after a closing quote, but not after an opening one.
    is_told_apart = look_alike == '‘' and starts_with_final_hyphen(chars[at + 1..])
    retyped.push_char(if is_told_apart { c } else { look_alike })
  }

  expect_same_reading(text, retyped, paged_and_columned, edit rng)
}

test "a ligature is its letters, and a match has all of them or none" {
  transcript = Transcript.new("Ann: the \u{fb01}nal o\u{fb03}ce")
  expect transcript.folded_text() == "thefinaloffice"
  expect List.filled_by(14, at => transcript.original_offset(at))
    == [5, 6, 7, 9, 10, 12, 13, 14, 16, 17, 18, 19, 20, 21]
  expect found_at(transcript, "the final office") == ["5..22"]
  expect found_at(transcript, "\u{fb01}nal") == ["9..15"]
  expect found_at(transcript, each("inal", "final off")) == []
}

const ligatures: List<(Text, Text)> = [
  ("\u{fb00}", "ff"),
  ("\u{fb01}", "fi"),
  ("\u{fb02}", "fl"),
  ("\u{fb03}", "ffi"),
  ("\u{fb04}", "ffl"),
  ("\u{fb05}", "st"),
  ("\u{fb06}", "st"),
]

const sorts = ligatures + ["f", "f", "i", "l", "s", "t"].map(letter => ("{letter}", "{letter}"))

// The blanks move the text over the edge of a block.
test "a quotation is found just where whole characters spell it, ligatures or not" (seed: u32) {
  var rng = random.new(seed)
  indent = " ".repeat(40 + rng.below(24))
  set = List.filled_by(12, _ => any_of(sorts, edit rng))
  typeset = set.map(each => copy each.0)
  spelled = set.map(each => copy each.1)
  transcript = Transcript.new(indent + typeset.join(""))
  expect transcript.folded_text() == spelled.join("")

  for _ in 0..10 {
    letters = any_excerpt(spelled.join(""), edit rng).first_chars(4)
    if letters.is_empty() { continue }
    var expected = List<(Int, Int)>()
    for start in 0..set.size {
      for end in start + 1..=set.size {
        if spelled[start..end].join("") != letters { continue }
        expected.push((typeset[..start].join("").size, typeset[..end].join("").size))
      }
    }

    (ligature, its_letters) = any_of(ligatures, edit rng)
    for quotation in [copy letters, letters.replace(its_letters, ligature)] {
      spans = transcript.find(quotation).map(each => each.span)
      expect spans.map(span => (span.start - indent.size, span.end - indent.size)) == expected
    }
  }
}

test "the rules see a ligature as it's written" {
  for (ligature, letters) in ligatures {
    text = "{ligature}\nx\n{letters}"
    for (named, left) in [(ligature, "x{letters}"), (letters, "{letters}x")] {
      for rules in [
        Rules { ignore: named },
        Rules { headings: [named] },
        Rules { speakers: [:pattern(named)] },
      ] {
        expect Transcript.new(text, rules).folded_text() == left
      }
    }
  }
}
