// Generates transcripts and quotations that are hard to get right.

import quotefold { Brackets, Rules }
import random
import unicode
import ./helpers { any_mix, any_of, paged_and_columned }

const words: List<Text> = [
  "a", "b", "A", "no", "No", "Order", "of", "1", "25", "1,500", "2,5", "½", "५", "²",
]

const letters: List<Text> = [
  "É",
  "é",
  "e\u{301}",
  "ẞ",
  "\u{212a}",
  "Ⱥ",
  "ⱥ",
  "𐐀",
  "議",
  "ſ",
  "Βουλής",
  "f",
  "\u{fb01}",
  "\u{fb03}",
]

const marks: List<Text> = [
  ".",
  ",",
  "·",
  ":",
  "%",
  "‰",
  "|",
  "£",
  "$",
  "’",
  "—",
  "\u{0}",
  "«",
  "'",
  "…",
  "...",
]

pub const invisibles: List<Text> = ["\u{ad}", "\u{200e}", "\u{202c}", "\u{2060}", "\u{feff}"]

// The characters after which Unicode's line breaking algorithm has to start a new line.
pub const line_ends = "\n\u{b}\u{c}\r\u{85}\u{2028}\u{2029}"

const spaces: List<Text> =
  [" ", " ", " ", "\t", "\u{a0}", "\n", "\n", "\r\n"] + line_ends.char_list().map(c => "{c}")

const hyphens: List<Text> = [
  "-",
  "-",
  "-\n",
  "-\n",
  "- \r\n",
  "\u{ad}\n",
  "\u{2010}",
  "–",
  "\u{2012}",
  "\u{ff0d}",
  "\u{2212}",
  "-.",
  "–.",
]

const headings: List<Text> = ["\nPage 7\n", "\nFloods: Page 7\n", "\u{c} 12 May  Column 3 \r\n"]
const labels: List<Text> = ["\nAnn: ", "\n Mr de Bo (Ayr):", "\nQ1"]
const brackets: List<Text> = ["[", "]", "(", ")", "【", "】", "*", "[Laughter.]", "[a]"]

pub const pieces =
  words + letters + marks + invisibles + spaces + hyphens + headings + labels + brackets

pub fn characters_in(category: unicode.Category) -> List<Char> {
  var all = List<Char>()
  for range in (unicode.category_ranges(category.label) else panic("it's one of Unicode's")).chunks(
    2
  ) {
    for code in range[0]..=range[1] {
      if Char.of(u32(code)) is some(c) { all.push(c) }
    }
  }

  all
}

// Long enough to cross several groups of masks, and dense with whatever the rules mention.
pub fn any_text(edit rng: random.Rng) -> Text { any_mix(pieces, rng.below(400), edit rng) }

const many_brackets = [('[', ']'), ('(', ')'), ('【', '】'), ('*', '*')].map(
  ((open, close)) => Brackets { open, close }
)

pub const sample_rules: List<Rules> = [
  paged_and_columned,
  Rules {
    headings: paged_and_columned.headings + ["Floods: * #", "Ann: a*"],
    brackets: many_brackets,
  },
  Rules { ..paged_and_columned, speakers: [:pattern("Q#"), :pattern("*: ")] },
  Rules { speakers: [:name_and_colon, :pattern("A")], headings: ["Floods:*", "Ann: *"] },
  Rules { ignore: "|É%-", keep: "%’", keep_between_digits: ", " },
  Rules { ignore: "λ", keep: "-", keep_between_digits: "«’a" },
]

// Returns rules that give any job to any of the characters that `any_text` uses.
pub fn any_rules(edit rng: random.Rng) -> Rules {
  chars = pieces.join("").char_list().filter(c => not c.is_space())
  Rules {
    ..any_of(sample_rules, edit rng),
    brackets: List.filled_by(rng.below(8), _ => Brackets {
      open: any_of(chars, edit rng),
      close: any_of(chars, edit rng),
    }),
    ignore: any_mix(pieces, rng.below(3), edit rng),
    keep: any_mix(pieces, rng.below(3), edit rng),
    keep_between_digits: any_mix(pieces, rng.below(6), edit rng),
  }
}

// Each character may stand for the first of its group.
const look_alikes: List<Text> = [
  "-\u{2010}\u{2011}",
  "–\u{2012}\u{ff0d}",
  "'‘’",
  " \t\u{a0}\u{202f}",
  line_ends,
]

pub fn any_look_alike(c: Char, edit rng: random.Rng) -> Char {
  group = look_alikes.first_where(each => each.chars.first() == c) else return c
  any_of(group.char_list(), edit rng)
}

// Returns a few characters from anywhere in the text.
pub fn any_excerpt(text: Str, edit rng: random.Rng) -> Str {
  from text

  text.last_bytes(rng.below(text.size + 1)).first_chars(1 + rng.below(1 << rng.below(7)))
}

const edits: List<Text> = ["…", " … ", "...", " . . . ", "[sic]", " [a]", ". … [ever], "]

// Returns some excerpts that are close together in the text, with an edit between each two. They're
// cut at spaces, so they're often whole words.
pub fn any_shortened(text: Str, edit rng: random.Rng) -> Text {
  said = text.last_bytes(rng.below(text.size + 1)).first_bytes(500).split(' ').list()
  var quotation = "", at = 1
  for part in 0..1 + rng.below(4) {
    if part > 0 or rng.below(4) == 0 { quotation.add(any_of(edits, edit rng)) }
    size = 1 + rng.below(2)
    quotation.add(said[min(at, said.size)..].first_items(size).join(" "))
    at += size + rng.below(3)
  }

  if rng.below(4) == 0 { quotation.add(any_of(edits, edit rng)) }
  quotation
}
