// Checks that a record reads the same however it was typeset. This doesn't rely on the plain
// version, which could share a mistaken rule.

import quotefold { Rules, Transcript }
import random
import unicode
import ./answers { is_verbatim }
import ./awkward { any_excerpt, any_text, characters_in, invisibles, line_ends }
import ./helpers { any_of, paged, paged_and_columned }

fn without_invisibles(text: Str) -> Text {
  Text.from_chars(text.char_list().filter(c => unicode.category(c) is not :format))
}

// True if there's only spacing before the first line end.
fn ends_line(rest: [Char]) -> Bool {
  line_ends.chars.has(rest.first_where(c => not c.is_space() or line_ends.chars.has(c)) else '\n')
}

// Returns who said the quotation each time, and how many interruptions they had.
fn sayings(transcript: Transcript, quotation: Str) -> List<(Text, Size)> {
  matches = transcript.find(quotation) catch _ { return [] }
  matches.map(each => (letters_of(each.speaker else ""), each.interruptions.size))
}

fn letters_of(name: Str) -> Text { Text.from_chars(name.char_list().filter(unicode.is_letter)) }

fn expect_same_reading(text: Str, retyped: Str, rules: Rules, edit rng: random.Rng) {
  first = Transcript.new(text, rules)
  second = Transcript.new(retyped, rules)
  expect second.folded_text() == first.folded_text()
  for _ in 0..5 {
    quotation = any_excerpt(text, edit rng).replace("-\n", "-")
    expect sayings(second, quotation) == sayings(first, quotation)
  }
}

// Returns the text with invisible characters in some of the places that `fits` allows. It's given
// the characters on either side. A soft hyphen isn't put where it would break a word, and be seen.
fn sprinkled(text: Str, fits: fn(Char, Char) -> Bool, edit rng: random.Rng) -> Text {
  var result = "", before = '\n'
  chars = text.char_list()
  for at, c in chars {
    if fits(before, c) {
      ends_word_and_line = unicode.category(before).label[0] is 'L' | 'M' and ends_line(chars[at..])
      choices = invisibles.filter(each => each != "\u{ad}" or not ends_word_and_line)
      for _ in 0..rng.below(3) { result.add(any_of(choices, edit rng)) }
    }

    result.push_char(c)
    before = c
  }

  result
}

test "invisible characters change nothing, wherever they are" (seed: u32) {
  var rng = random.new(seed)
  text = without_invisibles(any_text(edit rng))
    + "\nAt 10:30 we paid 1.5 or 2–3\nMembers today: no\n(Ms Lee for Ayr): no\nMembers will say: no"
  expect_same_reading(text, sprinkled(text, (_, _) => true, edit rng), Rules {}, edit rng)
}

test "invisible characters around a line don't hide it from a pattern" (seed: u32) {
  var rng = random.new(seed)
  text = without_invisibles(any_text(edit rng))
  retyped = sprinkled(text, (before, after) => before == '\n' or after == '\n', edit rng)
  expect_same_reading(text, retyped, paged_and_columned, edit rng)
}

// Each character may stand for the first of its group.
const look_alikes: List<Text> = [
  "-\u{2010}\u{2011}",
  "–\u{2012}\u{ff0d}",
  "'‘’",
  " \t\u{a0}\u{202f}",
  line_ends,
]

fn any_look_alike(c: Char, edit rng: random.Rng) -> Char {
  group = look_alikes.first_where(each => each.chars.first() == c) else return c
  any_of(group.char_list(), edit rng)
}

fn starts_with_final_hyphen(rest: [Char]) -> Bool {
  seen = without_invisibles(Text.from_chars(rest)).char_list()
  seen.first() is some('-' | '\u{2010}') and ends_line(seen[1..])
}

test "it doesn't matter which hyphens, dashes, apostrophes, blanks and line ends are used" (
  seed: u32,
) {
  var rng = random.new(seed)
  text = any_text(edit rng) + "\nBo O'Dell-Li (Ayr): no\nMs d'Eu: well-\nknown" + any_text(edit rng)
  chars = text.char_list()
  var retyped = ""
  for at, c in chars {
    look_alike = any_look_alike(c, edit rng)

    // A hyphen that ends its line is kept after a closing quote, but not after an opening one.
    is_told_apart = look_alike == '‘' and starts_with_final_hyphen(chars[at + 1..])
    retyped.push_char(if is_told_apart { c } else { look_alike })
  }

  expect_same_reading(text, retyped, paged_and_columned, edit rng)
}

const vocabulary: List<Text> = [
  "abandon", "re-sign", "resign", "a-a-a", "aa", "Βουλής", "£1.5", "5-6", "U.S.-backed", "CO₂-free",
  "A+-rated", "2(b)-type",
]

const page_breaks: List<Text> = ["\n", " \r\n  ", "\n\nPage 7\n\u{c}"]
const interrupted_breaks = page_breaks + ["\n[Laughter.]\n"]

// Each is printed as a hyphen where a word is broken.
const word_breaks: List<Text> = [
  "-",
  "\u{2010}",
  "\u{2011}",
  "\u{ad}",
  "\u{ad}\u{ad}",
  "\u{ad}-",
  "-\u{ad}",
  "\u{200e}\u{ad}\u{200e}",
]

fn any_words(edit rng: random.Rng) -> Text {
  List.filled_by(1 + rng.below(8), _ => any_of(vocabulary, edit rng)).join(" ")
}

// Returns the words with line ends at some of their spaces and hyphens, and inside some of them.
fn wrapped(words: Str, breaks: [Text], edit rng: random.Rng) -> Text {
  var result = "", before = ' '
  for c in words.chars {
    is_in_word = unicode.is_letter(before) and unicode.is_letter(c)
    if (is_in_word or before is ' ' | '-') and not result.is_empty() and rng.below(4) == 0 {
      if is_in_word { result.add(any_of(word_breaks, edit rng)) }
      page_break = any_of(breaks, edit rng)
      result.add(page_break.replace("\n", "{any_look_alike('\n', edit rng)}"))
    }

    result.push_char(c)
    before = c
  }

  result
}

test "a speech is found however it and the quotation are wrapped" (seed: u32) {
  var rng = random.new(seed)
  words = any_words(edit rng)
  said = wrapped(words, interrupted_breaks, edit rng)
  transcript = Transcript.new("Ann: {said}", paged)
  for quotation in [words, wrapped(words, interrupted_breaks, edit rng)] {
    expect transcript.find(quotation).map(each => copy each.text) == [said]
  }
}

test "wrapping neither denies a speech, nor confirms a piece of one of its words" (seed: u32) {
  var rng = random.new(seed)
  words = "So {any_words(edit rng)} too"
  on_one_line = Transcript.new("Ann: {words}", paged)
  typeset = Transcript.new("Ann: {wrapped(words, interrupted_breaks, edit rng)}", paged)
  expect is_verbatim(typeset, words)

  pasted = wrapped(words, page_breaks, edit rng)
  expect is_verbatim(on_one_line, pasted) and is_verbatim(typeset, pasted)

  for cut in 2..words.size - 2 {
    head = words.slice(0, cut) else continue
    for quotation in [head, words[cut..]] {
      expect is_verbatim(typeset, quotation) == is_verbatim(on_one_line, quotation)
    }
  }
}

// A compound's first part may end in these, as well as in any letter, number or symbol.
const closing_marks = ".'’\"”)"

test "a compound reads the same if it wraps at its hyphen, whatever its first part ends in" {
  var ends = closing_marks.char_list()
  for category in unicode.Category.all.filter(each => each.label[0] is 'N' | 'S') {
    ends.extend(characters_in(category))
  }

  line_end = each(page_breaks)
  for some_ends in ends.chunks(200) {
    on_one_line = some_ends.map(end => "x{end}-y").join(" ")
    typeset = on_one_line.replace("-", "-{line_end}")
    expect Transcript.new(typeset, paged_and_columned).folded_text()
      == Transcript.new(on_one_line).folded_text()
    expect is_verbatim(Transcript.new(typeset, paged_and_columned), on_one_line)
    expect is_verbatim(Transcript.new(on_one_line, paged_and_columned), typeset)
  }
}

test "after any other punctuation, a hyphen that ends its line is a dash" {
  for category in unicode.Category.all.filter(each => each.label[0] is 'P' | 'Z') {
    for mark in characters_in(category).filter(c => not "{closing_marks}%‰".chars.has(c)) {
      expect Transcript.new("x{mark}-\ny").folded_text() == "xy"
    }
  }
}

const ligatures: List<(Text, Text)> = [
  ("\u{fb00}", "ff"),
  ("\u{fb01}", "fi"),
  ("\u{fb02}", "fl"),
  ("\u{fb03}", "ffi"),
  ("\u{fb04}", "ffl"),
  ("\u{fb05}", "st"),
  ("\u{fb06}", "st"),
]

const sorts = ligatures + ["f", "f", "i", "l", "s", "t"].map(letter => ("{letter}", "{letter}"))

// The blanks move the text over the edge of a block.
test "a quotation is found just where whole characters spell it, ligatures or not" (seed: u32) {
  var rng = random.new(seed)
  indent = " ".repeat(40 + rng.below(24))
  set = List.filled_by(12, _ => any_of(sorts, edit rng))
  typeset = set.map(each => copy each.0)
  spelled = set.map(each => copy each.1)
  transcript = Transcript.new(indent + typeset.join(""))
  expect transcript.folded_text() == spelled.join("")

  for _ in 0..10 {
    letters = any_excerpt(spelled.join(""), edit rng).first_chars(4)
    if letters.is_empty() { continue }
    var expected = List<(Int, Int)>()
    for start in 0..set.size {
      for end in start + 1..=set.size {
        if spelled[start..end].join("") != letters { continue }
        expected.push((typeset[..start].join("").size, typeset[..end].join("").size))
      }
    }

    (ligature, its_letters) = any_of(ligatures, edit rng)
    for quotation in [copy letters, letters.replace(its_letters, ligature)] {
      spans = transcript.find(quotation).map(each => each.span)
      expect spans.map(span => (span.start - indent.size, span.end - indent.size)) == expected
    }
  }
}

test "the rules see a ligature as it's written" {
  for (ligature, letters) in ligatures {
    text = "{ligature}\nx\n{letters}"
    for (named, left) in [(ligature, "x{letters}"), (letters, "{letters}x")] {
      for rules in [
        Rules { ignore: named },
        Rules { headings: [named] },
        Rules { speakers: [:pattern(named)] },
      ] {
        expect Transcript.new(text, rules).folded_text() == left
      }
    }
  }
}
