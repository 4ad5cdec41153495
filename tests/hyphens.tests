// Checks hyphens, soft hyphens, broken words and the other places where a line can wrap.

import quotefold { Rules, Transcript }
import random
import unicode
import ./answers { checked, folded, found, found_at, is_verbatim }
import ./awkward { any_look_alike, characters_in }
import ./helpers { any_of, paged, paged_and_columned }

test "a hyphen at the end of a line is a broken word" {
  hyphen = each("-", "\u{2010}")
  line_end = each("\n", "\r\n", "\r", " \t\u{a0}\n   ", "\u{c}")
  expect folded("ré{hyphen}{line_end}sumé") == "résumé"
}

test "a hyphen anywhere else in a word stays" {
  expect folded("re-sign") == "re-sign"
  expect folded("re\u{2011}sign") == "re-sign"
  expect folded("re- sign") == "re-sign"
  expect folded("re\n-sign") == "re-sign"
  expect folded("pre-,\nand post-war") == "pre-andpost-war"
}

test "a dash is punctuation, however it's typed" {
  expect folded("I say{each(" - ", "--", " -\n", "--\n", "—", " – ")}no") == "isayno"
}

test "a broken word is found with or without a hyphen" {
  expect found("Ann: a well-\n7\nknown fact", each("wellknown", "well-known"))
    == ["well-\n7\nknown"]
  expect found("Ann: a well-known fact", "well-\nknown") == ["well-known"]
  expect found("Ann: a well-\nknown fact", "wel-lknown") == []
}

test "a broken word may have its hyphen next to a minus sign" {
  expect found("a-\u{2212}5", "a-\n\u{2212}5") == ["a-\u{2212}5"]
  expect found("a-\n\u{2212}5", "a-\u{2212}5") == ["a-\n\u{2212}5"]
}

test "a hyphen within a line makes a different word" {
  expect found("Ann: I will re-sign", "I will resign") == []
  expect found("Ann: I will resign", "I will re-sign") == []
  expect found("Ann: I will re\nsign", "I will re-sign") == []
  expect found("Ann: I will re\u{2010}sign", "I will re-sign") == ["I will re\u{2010}sign"]
}

test "a check and a lookup agree where both texts have hyphens and broken words" {
  text = "Ann: A re-\nexamination of the well-\nknown, so-called long-term plan."
  quotation = "re-examination of the well-known so-\ncalled"
  expect checked(text, quotation) == "verbatim: Ann 7..52"
  expect found_at(Transcript.new(text, paged), quotation) == ["7..52"]
  expect checked(text, "re-examination … so-\ncalled long-term plan")
    == "edited: Ann 7..67, <…> omits “of the well-\nknown” 23..41"
  expect checked(text, "well-known socalled") == "not found after 1: Ann 30..41"
  expect found_at(Transcript.new(text, paged), "well-known socalled").is_empty()
}

test "a quotation may end where the speaker was cut off" {
  expect checked("Ann: going to- [Cheers.]", "going to-") == "verbatim: Ann 5..14"
  expect checked("Ann: going to-\nBob: -5", each("going to-", "going to-!", "going to"))
    == "verbatim: Ann 5..13"
}

test "a soft hyphen that ends a line is a broken word" {
  text = "Ann: It is il\u{ad}\nlegal to do so."
  expect checked(text, "It is illegal to do so") == "verbatim: Ann 5..30"
  expect checked(text, "il-legal") == "verbatim: Ann 11..21"
  expect checked(text, "legal to do so") == "not found after 0"

  over_page = "Ann: It is il\u{ad} \r\nPage 3\r\nlegal to do so."
  expect checked(over_page, "It is illegal to do so") == "verbatim: Ann 5..40, skips heading 18..24"
  expect checked(over_page, "legal to do so") == "not found after 0"
}

test "a soft hyphen breaks a quotation's word too, but nothing within a line" {
  text = "Ann: It is illegal to re\u{ad}sign."
  expect checked(text, "It is il\u{ad}\nlegal to resign") == "verbatim: Ann 5..30"
  expect checked(text, "re-sign") == "not found after 0"
  expect found_at(Transcript.new(text, paged), "re-sign").is_empty()
}

test "a soft hyphen that the rules keep still breaks a word at a line's end" {
  (text, rules) = ("Ann: il\u{ad}\nlegal to re\u{ad}sign", Rules { keep: "\u{ad}" })
  expect Transcript.new(text, rules).folded_text() == "illegaltore\u{ad}sign"
  expect checked(text, "illegal", rules) == "verbatim: Ann 5..15"
  expect checked(text, "illegal to resign", rules) == "not found after 2: Ann 5..18"
}

test "a long run of soft hyphens doesn't take quadratic time, and only breaks a word at a line's end" {
  run = each("\u{ad}", "\u{200e}\u{ad}").repeat(100_000)
  text = "Ann: re{run}sign il{run}\nlegal"
  expect checked(text, "resign il-legal") == "verbatim: Ann 5..{text.size}"
  expect checked(text, each("re-sign", "legal")) == "not found after 0"
}

test "a line that wraps after “U.S.-” keeps the hyphen" {
  text = "Ann: The U.S.-\nbacked rebels lost."
  expect checked(text, "The U.S.-backed rebels lost") == "verbatim: Ann 5..33"
  expect found_at(Transcript.new(text, paged), "The U.S.-backed rebels lost") == ["5..33"]
  expect checked(text, "The U.S. backed rebels") == "not found after 2: Ann 5..12"
  expect found_at(Transcript.new(text, paged), "The U.S. backed rebels").is_empty()
}

test "a compound is confirmed whether it's the record or the quotation that wraps" {
  wrapped = each("CO₂-\nfree", "2½-\nyear", "A+-\nrated", "Members’-\nonly", "2(b)-\ntype")
  on_one_line = wrapped.replace("\n", "")
  expect checked("Ann: {wrapped}", on_one_line) == "verbatim: Ann 5..{5 + wrapped.size}"
  expect checked("Ann: {on_one_line}", wrapped) == "verbatim: Ann 5..{5 + on_one_line.size}"
}

test "a line that ends in a hyphen after other punctuation, or a blank, ends in a dash" {
  text = "Ann: As follows:-\nRs. 500/-\neach -\nno more."
  expect Transcript.new(text).folded_text() == "asfollowsrs500eachnomore"
  expect checked(text, "As follows: Rs. 500 each, no more") == "verbatim: Ann 5..42"
}

const vocabulary: List<Text> = [
  "abandon", "re-sign", "resign", "a-a-a", "aa", "Βουλής", "£1.5", "5-6", "U.S.-backed", "CO₂-free",
  "A+-rated", "2(b)-type",
]

const page_breaks: List<Text> = ["\n", " \r\n  ", "\n\nPage 7\n\u{c}"]
const interrupted_breaks = page_breaks + ["\n[Laughter.]\n"]

// Each is printed as a hyphen where a word is broken.
const word_breaks: List<Text> = [
  "-",
  "\u{2010}",
  "\u{2011}",
  "\u{ad}",
  "\u{ad}\u{ad}",
  "\u{ad}-",
  "-\u{ad}",
  "\u{200e}\u{ad}\u{200e}",
]

fn any_words(edit rng: random.Rng) -> Text {
  List.filled_by(1 + rng.below(8), _ => any_of(vocabulary, edit rng)).join(" ")
}

// Returns the words with line ends at some of their spaces and hyphens, and inside some of them.
fn wrapped(words: Str, breaks: [Text], edit rng: random.Rng) -> Text {
  var result = "", before = ' '
  for c in words.chars {
    is_in_word = unicode.is_letter(before) and unicode.is_letter(c)
    if (is_in_word or before is ' ' | '-') and not result.is_empty() and rng.below(4) == 0 {
      if is_in_word { result.add(any_of(word_breaks, edit rng)) }
      page_break = any_of(breaks, edit rng)
      result.add(page_break.replace("\n", "{any_look_alike('\n', edit rng)}"))
    }

    result.push_char(c)
    before = c
  }

  result
}

test "a speech is found however it and the quotation are wrapped" (seed: u32) {
  var rng = random.new(seed)
  words = any_words(edit rng)
  said = wrapped(words, interrupted_breaks, edit rng)
  transcript = Transcript.new("Ann: {said}", paged)
  for quotation in [words, wrapped(words, interrupted_breaks, edit rng)] {
    expect transcript.find(quotation).map(each => copy each.text) == [said]
  }
}

test "wrapping neither denies a speech, nor confirms a piece of one of its words" (seed: u32) {
  var rng = random.new(seed)
  words = "So {any_words(edit rng)} too"
  on_one_line = Transcript.new("Ann: {words}", paged)
  typeset = Transcript.new("Ann: {wrapped(words, interrupted_breaks, edit rng)}", paged)
  expect is_verbatim(typeset, words)

  pasted = wrapped(words, page_breaks, edit rng)
  expect is_verbatim(on_one_line, pasted) and is_verbatim(typeset, pasted)

  for cut in 2..words.size - 2 {
    head = words.slice(0, cut) else continue
    for quotation in [head, words[cut..]] {
      expect is_verbatim(typeset, quotation) == is_verbatim(on_one_line, quotation)
    }
  }
}

// A compound's first part may end in these, as well as in any letter, number or symbol.
const closing_marks = ".'’\"”)"

test "a compound reads the same if it wraps at its hyphen, whatever its first part ends in" {
  var ends = closing_marks.char_list()
  for category in unicode.Category.all.filter(each => each.label[0] is 'N' | 'S') {
    ends.extend(characters_in(category))
  }

  line_end = each(page_breaks)
  for some_ends in ends.chunks(200) {
    on_one_line = some_ends.map(end => "x{end}-y").join(" ")
    typeset = on_one_line.replace("-", "-{line_end}")
    expect Transcript.new(typeset, paged_and_columned).folded_text()
      == Transcript.new(on_one_line).folded_text()
    expect is_verbatim(Transcript.new(typeset, paged_and_columned), on_one_line)
    expect is_verbatim(Transcript.new(on_one_line, paged_and_columned), typeset)
  }
}

test "after any other punctuation, a hyphen that ends its line is a dash" {
  for category in unicode.Category.all.filter(each => each.label[0] is 'P' | 'Z') {
    for mark in characters_in(category).filter(c => not "{closing_marks}%‰".chars.has(c)) {
      expect Transcript.new("x{mark}-\ny").folded_text() == "xy"
    }
  }
}
