// Generates transcripts and quotations that are hard to get right.

import quotefold { Brackets, Rules }
import random

const words: List<Text> = ["a", "b", "A", "no", "No", "Order", "of", "1", "25"]

const letters: List<Text> = [
  "É",
  "é",
  "e\u{301}",
  "ẞ",
  "\u{212a}",
  "Ⱥ",
  "ⱥ",
  "𐐀",
  "議",
  "ſ",
  "Βουλής",
]

const marks: List<Text> = [".", ",", ":", "%", "|", "£", "’", "—", "\u{ad}", "\u{0}", "«"]
const spaces: List<Text> = [" ", " ", " ", "\t", "\u{a0}", "\n", "\n", "\n", "\r\n", "\r", "\u{c}"]
const hyphens: List<Text> = ["-", "-", "-\n", "-\n", "- \r\n", "\u{2010}", "–", "\u{2212}"]
const headings: List<Text> = ["\nPage 7\n", "\u{c} 12 May  Column 3 \r\n"]
const labels: List<Text> = ["\nAnn: ", "\n Mr de Bo (Ayr):", "\nQ1"]
const brackets: List<Text> = ["[", "]", "(", ")", "【", "】", "*", "[Laughter.]"]
pub const pieces = words + letters + marks + spaces + hyphens + headings + labels + brackets

// Long enough to cross several groups of masks, and dense with whatever the rules mention.
pub fn any_text(edit rng: random.Rng) -> Text {
  var text = ""
  for _ in 0..rng.below(400) { text.add(pieces[rng.below(pieces.size)]) }
  text
}

const many_brackets = [('[', ']'), ('(', ')'), ('【', '】'), ('*', '*')].map(
  ((open, close)) => Brackets { open, close }
)

pub const paged = Rules { headings: ["Page #", "#", "* Column #"] }

pub const sample_rules: List<Rules> = [
  paged,
  Rules { ..paged, brackets: many_brackets },
  Rules { ..paged, speakers: [:pattern("Q#"), :pattern("*: ")] },
  Rules { ignore: "|É%-", keep: "%’", keep_between_digits: ", " },
  Rules { ignore: "λ", keep: "-", keep_between_digits: "«’a" },
]

// Returns a few characters from anywhere in the text.
pub fn any_excerpt(text: Str, edit rng: random.Rng) -> Str {
  from text

  text.last_bytes(rng.below(text.size + 1)).first_chars(1 + rng.below(1 << rng.below(7)))
}
