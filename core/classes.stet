// The rules as tables, by which vector code decides nearly every character. Whatever a table can't
// decide is left to characters.stet.

import masks
import ./blocks { ByteSet, PairSet, block_size }
import ./characters { is_hyphen, is_spacing_or_punctuation }
import ./rules { Rules }

pub type Classes {
  pub readonly rules: Rules,
  // The ASCII characters that are ignored unless their neighbors give them a meaning.
  ignored_ascii: ByteSet,
  // The ASCII characters that are kept between digits.
  number_marks: ByteSet,
  // The last bytes of the quotes, dashes and spaces from U+2000 to U+203F that are ignored.
  ignored_typography: ByteSet,
  // The characters of two bytes that stay just as they are, such as small Greek letters.
  unchanged_pairs: PairSet,
  // True if the rules name no character of two bytes, so that `pair_fates` holds for them all.
  has_usual_pairs: Bool,
  keeps_hyphens: Bool,
}

const typography = 0x2000

const usual_ignored_ascii =
  ByteSet.new(byte => byte < 0x80 and is_spacing_or_punctuation(Char(byte)))

const usual_ignored_typography = ByteSet.new(byte => {
  byte is 0x80..=0xbf
    and Char.of(typography + u32(byte & 63)) is some(c)
    and is_spacing_or_punctuation(c)
    and not is_hyphen(c)
})

const usual_unchanged_pairs =
  PairSet.new(c => not is_spacing_or_punctuation(c) and characters.fold(c) == c)

pub fn Classes.new(take rules: Rules) -> Classes {
  var ignored_ascii = usual_ignored_ascii, ignored_typography = usual_ignored_typography
  for c in rules.keep.chars {
    if Int(c) < 0x80 { ignored_ascii.remove(u8(Int(c))) }
    if Int(c) & ~63 == typography { ignored_typography.remove(u8(0x80 | (Int(c) & 63))) }
  }

  var unchanged_pairs = usual_unchanged_pairs
  for c in rules.ignore.chars {
    if Int(c) < 0x80 { ignored_ascii.add(u8(Int(c))) } else { unchanged_pairs.remove(c) }
  }

  var number_marks = ByteSet.empty()
  for byte in rules.keep_between_digits.bytes {
    if byte < 0x80 { number_marks.add(byte) }
  }

  Classes {
    ignored_ascii,
    number_marks,
    ignored_typography,
    unchanged_pairs,
    has_usual_pairs: not (has_pair(rules.ignore)
      or has_pair(rules.keep)
      or has_pair(rules.keep_between_digits)),
    keeps_hyphens: not rules.ignore.has('-'),
    rules,
  }
}

fn has_pair(text: Str) -> Bool { text.bytes.any(byte => byte is 0xc0..=0xdf) }

// A block, and the two bytes after it.
pub const window_size = block_size + 2

// What one block has to tell the next. Each is a mask of the next block's first lanes.
pub data Carry {
  // The rest of an ignored character.
  ignored: u64 = 0,
  // Whether it may follow a digit.
  after_digit: u64 = 1,
}

// Clears the bits in `kept` of the bytes that are surely ignored, writes the block to `lowered`
// with its ASCII letters in lower case, and returns the mask of the characters that are still
// undecided.
pub inline fn Classes.classify(
  self,
  window: [u8],
  edit kept: u64,
  edit lowered: [u8],
  edit carry: Carry,
) -> u64 {
  require window.size == window_size, lowered.size == block_size

  first = blocks.load(window, 0)
  second = blocks.load(window, 1)
  third = blocks.load(window, 2)
  for k in 0..block_size { lowered[k] = first[k].lower_ascii() }

  digits = masks.bitmask_x64(k => first[k].is_digit())
  after_digits = (digits <<% 1) | carry.after_digit
  in_numbers = @number_marks.mask(first) & after_digits & ((digits >> 1) | (1 << 63))

  hyphens = masks.bitmask_x64(k => first[k] == '-')
  letters = masks.bitmask_x64(k => first[k].is_letter())
  in_words = if @keeps_hyphens { hyphens & (letters <<% 1) & (letters >> 1) } else { 0 }

  in_typography = masks.bitmask_x64(k => (first[k] == 0xe2) & (second[k] == 0x80))
  typographic = in_typography & @ignored_typography.mask(third) & ~after_digits

  // A stray accent or two is quicker to look up later.
  var others = masks.bitmask_x64(k => first[k] >= 0xc0) & ~typographic
  if others.count_ones() > 3 { others &= ~@unchanged_pairs.mask(first, second) }

  ignored = (@ignored_ascii.mask(first) & ~(in_numbers | hyphens)) | carry.ignored
  kept &= ~(ignored | typographic | (typographic <<% 1) | (typographic <<% 2))
  carry = Carry { ignored: (typographic >> 63) | (typographic >> 62), after_digit: digits >> 63 }
  kept & (in_numbers | (hyphens & ~in_words) | others)
}

// For each character of two bytes, the two that it folds to, as a little-endian number.
const pair_fates: [u16; 0x800] = list_pair_fates()

pub const ignored_pair: u16 = 0
pub const unknown_pair: u16 = 1

fn list_pair_fates() -> [u16; 0x800] {
  var fates = [unknown_pair; 0x800]
  for code in 0x80..0x800 {
    c = Char.of(u32(code)) else continue
    folded = "{characters.fold(c)}"
    fates[code] = if is_spacing_or_punctuation(c) {
      ignored_pair
    } else {
      folded.bytes.le16(0) else unknown_pair
    }
  }

  fates
}

// Returns the two bytes that the character at this offset folds to, or else `ignored_pair`, or
// `unknown_pair` if it isn't a character of two bytes that the table knows.
pub inline fn Classes.pair_fate(self, text: [u8], at: Size) -> u16 {
  if not @has_usual_pairs or text[at] is not 0xc0..=0xdf { return unknown_pair }
  pair_fates[(Int(text[at] & 31) << 6) | Int(text[at + 1] & 63)]
}
