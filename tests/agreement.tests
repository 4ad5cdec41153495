// Compares the package with the plain version.

import quotefold { Rules, Transcript }
import random
import ../bench/debates { Language }
import ../core/chunked
import ../core/conventions { Conventions }
import ../core/layout
import ./awkward { any_excerpt, any_rules, any_shortened, any_text, pieces, sample_rules }
import ./helpers { any_mix, any_of, paged_and_columned }
import ./plain
import ./comparison { Comparison }

fn expect_same_folding(text: Str, rules: Rules) {
  expect Comparison.new(text, rules).fold() succeeds

  // A small text is folded in one chunk, so cut it up as a large one would be.
  conventions = Conventions.new(rules)
  skipped = layout.scan(text, conventions, :transcript)
  for part_size in [1, 100] {
    in_parts = layout.scan(text, conventions, :transcript, part_size)
    expect in_parts.labels == skipped.labels and in_parts.insertions == skipped.insertions
    expect in_parts.headings == skipped.headings
  }

  whole = chunked.fold(text, rules, 512)
  for chunk_blocks in [1, 3] {
    cut_up = chunked.fold(text, rules, chunk_blocks)
    expect cut_up.text == whole.text and cut_up.map.kept == whole.map.kept
    expect cut_up.joins == whole.joins
  }
}

test "any text folds and maps back as in the plain version, under any rules" (
  text: Text,
  rules: Rules,
) {
  expect_same_folding(text, rules)
}

test "awkward transcripts fold and map back as in the plain version" (seed: u32) {
  var rng = random.new(seed)
  text = any_text(edit rng)
  for rules in sample_rules { expect_same_folding(text, rules) }
}

test "an awkward transcript folds as in the plain version, whichever characters the rules name" (
  seed: u32,
) {
  var rng = random.new(seed)
  text = any_text(edit rng)
  for _ in 0..4 { expect_same_folding(text, any_rules(edit rng)) }
}

test "every piece folds the same wherever the edge of a block cuts it" {
  for piece in pieces {
    for padding in 58..=64 {
      for filler in ["x", "7"] {
        expect_same_folding(filler.repeat(padding) + piece, Rules {})
        expect_same_folding(filler.repeat(padding) + piece + filler, Rules {})
      }
    }
  }
}

test "a text of many batches folds as in the plain version" {
  var rng = random.new(1), text = ""
  while text.size < 30_000 { text.add(any_text(edit rng)) }
  for rules in sample_rules { expect_same_folding(text, rules) }
}

// A short text never reaches the sieve's vector code.
test "every kind of pattern finds its lines, wherever a block cuts them" {
  source =
    each("Page #", "#", "# Column", "#.", "*:", "* #", "* Columnar Page #", "* *", "*", `\ *`)
  lines = ["Page 7", "12", "3 Column", "4.", "a:", "a Columnar Page 5", "b [c", "d] e"]
  var text = ""
  for indent in ["", "  ", " ".repeat(70), "\t", " \u{a0}", "\u{600}", "\u{feff}"] {
    for line in lines {
      for padding in 1..=3 { text.add("{"x".repeat(padding * 7)}\r\n{indent}{line}\n") }
    }
  }

  expect_same_folding(text, Rules { speakers: [], headings: [source], brackets: [] })
  expect_same_folding(text, Rules { speakers: [:pattern(source)] })
}

test "every character of the common scripts folds as in the plain version" {
  var text = ""
  for code in 0..0x3100 { text.push_char(try Char.of(u32(code))) }
  for code in 0xfaf0..0xfb20 { text.push_char(try Char.of(u32(code))) }
  expect_same_folding(text, Rules {})
  expect_same_folding(text, Rules { ignore: "λΣ£-‐“", keep: "«—\u{a0}", keep_between_digits: "·…" })
}

test "quotations are found just where the plain version finds them" (seed: u32) {
  var rng = random.new(seed)
  rules = if rng.below(2) == 0 { any_rules(edit rng) } else { any_of(sample_rules, edit rng) }

  both = Comparison.new(any_text(edit rng), rules)

  // An excerpt of the folded text nearly always occurs, and often runs on into another speaker's
  // words.
  expect both.find(any_excerpt(both.transcript.folded_text(), edit rng)) succeeds
  pasted = any_excerpt(both.transcript.original, edit rng)
  for quotation in [pasted, pasted.replace("-\n", "-"), pasted.replace("-", "-\n")] {
    expect both.find(quotation) succeeds
  }
}

test "hyphens and broken words match as in the plain version, however they're mixed" (seed: u32) {
  var rng = random.new(seed)
  parts: List<Text> = ["a", "a", "b", "-", "-\n", "\u{ad}", "\u{ad}\n", "\u{2212}", " "]
  text = any_mix(parts, 60, edit rng)
  both = Comparison.new(text)
  for size in 1..10 {
    quotation = any_mix(parts, size, edit rng)
    expect both.find(quotation) succeeds
  }
}

test "figures fold as in the plain version, however their digits and marks are mixed" (seed: u32) {
  var rng = random.new(seed)
  parts: List<Text> = [
    "1",
    "5",
    "500",
    "½",
    "٥",
    "𝟓",
    "²",
    "\u{2012}",
    "\u{ff0d}",
    "‰",
    ",",
    ",",
    ".",
    "·",
    "-",
    "–",
    "%",
    " ",
    "\n",
    "a",
    "\u{200e}",
  ]
  text = any_mix(parts, 200, edit rng)
  for rules in [Rules {}, any_rules(edit rng)] { expect_same_folding(text, rules) }
}

test "a match is found once, wherever a segment of the index cuts it" {
  text = "x".repeat((64 << 10) - each(2, 3, 4)) + "a-\naaa-aab-\nbbbbbbbbbbbbb"
  both = Comparison.new(text)
  for quotation in ["a-aa", "aab-bbbbbbbbbbbb"] { expect both.find(quotation) succeeds }
}

// The search is divided at every 4 MiB of the folded text. Here anchors on both sides lead back to
// the same start.
test "a match is found once, wherever the search is divided among cores" {
  said = "a-\naaa-aa"
  offset = (4 << 20) - each(2, 3)
  transcript = Transcript.new("x".repeat(offset) + said)
  expect transcript.find("a-aa").map(found => found.span.start - offset)
    == (try plain.Record.new(said, Rules {}).find("a-aa")).map(found => found.span.start)
}

test "a match that starts at the last byte before the search is divided is found" {
  said = "we will not abandon a single village"
  start = (4 << 20) - 1
  transcript = Transcript.new("x".repeat(start) + said)
  expect transcript.find(said).map(found => found.span.start) == [start]
}

test "debates that are long enough to be indexed are searched as in the plain version" {
  set_time_limit(120s)

  var rng = random.new(3)
  text = debates.generate(100_000, 100, line => if line / 50 % 5 == 0 {
    Language.greek
  } else {
    Language.english
  })

  both = Comparison.new(text, paged_and_columned)
  expect both.find(debates.stock_phrases[1]) succeeds
  for size in [16, 30, 200] {
    pasted = text.last_bytes(size + rng.below(text.size - size)).first_bytes(size)
    expect both.find(pasted) succeeds
  }
}

test "quotations are checked as in the plain version, under any rules" (seed: u32) {
  var rng = random.new(seed)
  rules = if rng.below(2) == 0 { any_rules(edit rng) } else { any_of(sample_rules, edit rng) }

  text = any_text(edit rng)
  both = Comparison.new(text, rules)
  for _ in 0..3 {
    expect both.check(any_excerpt(text, edit rng)) succeeds
    pasted = any_shortened(text, edit rng)
    for quotation in [pasted, pasted.replace("-\n", "-"), pasted.replace("-", "-\n")] {
      expect both.check(quotation) succeeds
    }
  }
}

// With so few words, each part has many places, and the passages overlap.
test "passages are the plain version's, however the words, hyphens and turns are mixed" (
  seed: u32,
) {
  var rng = random.new(seed)
  words: List<Text> = if rng.below(2) == 0 {
    ["a ", "a ", "a ", "b ", "b ", "c "]
  } else {
    ["a", "a ", "a ", "b", "-", "-\n", "\u{ad}", "\u{ad}\n", "\u{2212}", " ", "'"]
  }

  text = any_mix(words + words + words + ["\nAnn: ", "\n7\n", "[Oh] "], 80, edit rng)
  both = Comparison.new(text, paged_and_columned)
  for size in 1..12 {
    expect both.check(any_mix(words + ["…", "…", "[a]"], size, edit rng)) succeeds
  }
}

test "sentences are the plain version's, however the marks, titles and turns are mixed" (
  seed: u32,
) {
  var rng = random.new(seed)
  rules = if rng.below(2) == 0 { any_rules(edit rng) } else { paged_and_columned }
  words: List<Text> = ["we ", " we ", "Mr", "mrs", "HON", "Rt", "D", "r", "Ms", "5"]
  marks: List<Text> = [".", ".", ".", ". ", "..", "?", "!", " ", "’", "-\n", "\n", "[", "]"]
  rarer: List<Text> = ["\nMr. Bo: ", "\n1. Column 2\n", "\u{200e}", "\u{1e9e}", "–\n"]
  text = any_mix(words + words + marks + marks + rarer, 200, edit rng)
  both = Comparison.new(text, rules)
  for quotation in ["we", "mr", "we … we", "r … we", "5"] { expect both.check(quotation) succeeds }
}

test "debates that are long enough to be indexed are checked as in the plain version" {
  set_time_limit(120s)

  var rng = random.new(3)
  text = debates.generate(100_000, 100, _ => Language.english)
  both = Comparison.new(text, paged_and_columned)
  expect both.check("I thank my hon. Friend … the … never") succeeds
  for _ in 0..4 { expect both.check(any_shortened(text, edit rng)) succeeds }
}
