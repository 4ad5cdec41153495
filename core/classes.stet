// The rules as tables, by which vector code decides nearly every character. Whatever a table can't
// decide is left to characters.stet.

import masks
import ./blocks { ByteSet, PairSet, block_size }
import ./characters { is_hyphen, is_ignored, is_spacing_or_punctuation }
import ./fates { spoken_fate }
import ./rules { Rules }
import ./utf8 { char_around, char_start }

pub type Classes {
  pub readonly rules: Rules,
  // The ASCII characters that are ignored unless their neighbors give them a meaning.
  ignored_ascii: ByteSet,
  // The ASCII characters that are kept between digits.
  number_marks: ByteSet,
  // The last bytes of the quotes, dashes and spaces from U+2000 to U+203F that are ignored.
  ignored_typography: ByteSet,
  // The characters of two bytes that stay just as they are, such as small Greek letters.
  unchanged_pairs: PairSet,
  // True if the rules name no character of two bytes, so that `pair_fates` holds for them all.
  has_usual_pairs: Bool,
  keeps_hyphens: Bool,
}
  claim every byte: u8 {
    @ignored_ascii.has(byte) == (byte < 0x80 and is_ignored(Char(byte), @rules))
  }
  claim every byte: u8 {
    @number_marks.has(byte) == (byte < 0x80 and @rules.keep_between_digits.chars.has(Char(byte)))
  }
  claim every c: Char {
    if is_typography(c) and @ignored_typography.has(last_byte(c)) {
      is_ignored(c, @rules) and not is_hyphen(c)
    }
  }
  claim every c: Char {
    if is_pair(c) and @unchanged_pairs.has(Int(c)) {
      not is_ignored(c, @rules) and characters.fold(c) == c
    }
  }
  claim if @has_usual_pairs {
    not (has_pair(@rules.ignore) or has_pair(@rules.keep) or has_pair(@rules.keep_between_digits))
  }
  claim @keeps_hyphens == not @rules.ignore.chars.has('-')

const typography = 0x2000

fn is_typography(c: Char) -> Bool { typography <= Int(c) < typography + 64 }

fn is_pair(c: Char) -> Bool { c.utf8_size() == 2 }

// Of a character that isn't ASCII.
fn last_byte(c: Char) -> u8 { u8(0x80 + Int(c) % 64) }

// The tables before any rule has changed them. A proof only knows a large constant by its type.
type Usual {
  ignored_ascii: ByteSet,
  ignored_typography: ByteSet,
  unchanged_pairs: PairSet,
  // For each character of two bytes, the two that it folds to, as a little-endian number.
  pair_fates: [u16; 0x800],
}
  claim every byte: u8 {
    @ignored_ascii.has(byte) == (byte < 0x80 and is_spacing_or_punctuation(Char(byte)))
  }
  claim every c: Char {
    if is_typography(c) and @ignored_typography.has(last_byte(c)) {
      is_spacing_or_punctuation(c) and not is_hyphen(c)
    }
  }
  claim every c: Char {
    if @unchanged_pairs.has(Int(c)) { not is_spacing_or_punctuation(c) and characters.fold(c) == c }
  }
  claim every c: Char {
    if is_pair(c) { @pair_fates[Int(c)] == usual_pair_fate(c) }
  }

const usual = Usual.new()

fn Usual.new() -> Usual {
  Usual {
    ignored_ascii: ByteSet.new(byte => byte < 0x80 and is_spacing_or_punctuation(Char(byte))),
    ignored_typography: ByteSet.new(byte => {
      byte is 0x80..=0xbf
        and Char.of(typography + u32(byte & 63)) is some(c)
        and is_spacing_or_punctuation(c)
        and not is_hyphen(c)
    }),
    unchanged_pairs: PairSet.new(c => not is_spacing_or_punctuation(c) and characters.fold(c) == c),
    pair_fates: list_pair_fates(),
  }
}

pub fn Classes.new(take rules: Rules) -> Classes {
  claim identical(result.rules, old rules)

  var ignored_ascii = usual.ignored_ascii, ignored_typography = usual.ignored_typography
  keep = rules.keep.char_list()
  for i, c in keep {
    invariant every byte: u8 {
      ignored_ascii.has(byte)
        == (usual.ignored_ascii.has(byte) and not (byte < 0x80 and keep[..i].has(Char(byte))))
    }

    invariant every other: Char {
      if is_typography(other) and ignored_typography.has(last_byte(other)) {
        usual.ignored_typography.has(last_byte(other)) and not keep[..i].has(other)
      }
    }

    if Int(c) < 0x80 { ignored_ascii.remove(u8(Int(c))) }
    if is_typography(c) { ignored_typography.remove(last_byte(c)) }
  }

  var unchanged_pairs = usual.unchanged_pairs
  spec ignored_before = ignored_ascii
  ignore = rules.ignore.char_list()
  for i, c in ignore {
    invariant every byte: u8 {
      ignored_ascii.has(byte)
        == (ignored_before.has(byte) or (byte < 0x80 and ignore[..i].has(Char(byte))))
    }

    invariant every other: Char {
      if is_pair(other) and unchanged_pairs.has(Int(other)) {
        usual.unchanged_pairs.has(Int(other)) and not ignore[..i].has(other)
      }
    }

    if Int(c) < 0x80 { ignored_ascii.add(u8(Int(c))) } else { unchanged_pairs.remove(c) }
  }

  var number_marks = ByteSet.empty()
  marks = rules.keep_between_digits.char_list()
  for i, c in marks {
    invariant every byte: u8 {
      number_marks.has(byte) == (byte < 0x80 and marks[..i].has(Char(byte)))
    }

    if Int(c) < 0x80 { number_marks.add(u8(Int(c))) }
  }

  prove every c: Char { rules.keep.chars.has(c) == keep.has(c) }
  prove every c: Char { rules.ignore.chars.has(c) == ignore.has(c) }
  prove every c: Char { rules.keep_between_digits.chars.has(c) == marks.has(c) }
  prove every c: Char {
    is_ignored(c, rules) == (ignore.has(c) or (is_spacing_or_punctuation(c) and not keep.has(c)))
  }

  prove every byte: u8 {
    ignored_before.has(byte)
      == (byte < 0x80 and is_spacing_or_punctuation(Char(byte)) and not keep.has(Char(byte)))
  }

  prove every byte: u8 {
    ignored_ascii.has(byte) == (byte < 0x80 and is_ignored(Char(byte), rules))
  }

  Classes {
    ignored_ascii,
    number_marks,
    ignored_typography,
    unchanged_pairs,
    has_usual_pairs: not (has_pair(rules.ignore)
      or has_pair(rules.keep)
      or has_pair(rules.keep_between_digits)),
    keeps_hyphens: not rules.ignore.chars.has('-'),
    rules,
  }
}

fn has_pair(text: Str) -> Bool { text.chars.any(is_pair) }

// A block, and the two bytes after it.
pub const window_size = block_size + 2

// What one block has to tell the next. Each is a mask of the next block's first lanes.
pub data Carry {
  // The rest of an ignored character.
  ignored: u64 = 0,
  // Whether it may follow a digit.
  after_digit: u64 = 1,
}

// Clears the bits in `kept` of the bytes that are surely ignored, writes the block to `lowered`
// with its ASCII letters in lower case, and returns the mask of the characters that are still
// undecided.
pub inline fn Classes.classify(
  self,
  window: [u8],
  edit kept: u64,
  edit lowered: [u8],
  edit carry: Carry,
) -> u64 {
  require window.size == window_size, lowered.size == block_size

  first = blocks.load(window, 0)
  second = blocks.load(window, 1)
  third = blocks.load(window, 2)
  for k in 0..block_size { lowered[k] = first[k].lower_ascii() }

  digits = masks.bitmask_x64(k => first[k].is_digit())
  after_digits = (digits <<% 1) | carry.after_digit
  in_numbers = @number_marks.mask(first) & after_digits & ((digits >> 1) | (1 << 63))

  hyphens = masks.bitmask_x64(k => first[k] == '-')
  letters = masks.bitmask_x64(k => first[k].is_letter())
  in_words = if @keeps_hyphens { hyphens & (letters <<% 1) & (letters >> 1) } else { 0 }

  in_typography = masks.bitmask_x64(k => (first[k] == 0xe2) & (second[k] == 0x80))
  typographic = in_typography & @ignored_typography.mask(third) & ~after_digits

  // A stray accent or two is quicker to look up later.
  var others = masks.bitmask_x64(k => first[k] >= 0xc0) & ~typographic
  if others.count_ones() > 3 { others &= ~@unchanged_pairs.mask(first, second) }

  ignored = (@ignored_ascii.mask(first) & ~(in_numbers | hyphens)) | carry.ignored
  kept &= ~(ignored | typographic | (typographic <<% 1) | (typographic <<% 2))
  carry = Carry { ignored: (typographic >> 63) | (typographic >> 62), after_digit: digits >> 63 }
  kept & (in_numbers | (hyphens & ~in_words) | others)
}

pub const ignored_pair: u16 = 0
pub const unknown_pair: u16 = 1

fn list_pair_fates() -> [u16; 0x800] {
  claim every c: Char {
    if is_pair(c) { result[Int(c)] == usual_pair_fate(c) }
  }

  var table = [unknown_pair; 0x800]
  for code in 0x80..0x800 {
    invariant every c: Char {
      if 0x80 <= Int(c) < code { table[Int(c)] == usual_pair_fate(c) }
    }

    if Char.of(u32(code)) is some(c) { table[code] = usual_pair_fate(c) }
  }

  table
}

fn usual_pair_fate(c: Char) -> u16 {
  if is_spacing_or_punctuation(c) { return ignored_pair }
  folded = characters.fold(c)
  if not is_pair(folded) { return unknown_pair }
  u16(0xc0 + Int(folded) / 64 + Int(last_byte(folded)) * 256)
}

pub spec fn is_pair_fate(text: Str, rules: Rules, at: Int, pair: u16) -> Bool {
  first = spoken_fate(text, rules, at)
  second = spoken_fate(text, rules, at + 1)
  if pair == ignored_pair { return first is :dropped and second is :dropped }
  pair == unknown_pair or (first == :folded(u8(pair % 256)) and second == :folded(u8(pair / 256)))
}

// Returns the two bytes that the character at this offset folds to, or else `ignored_pair`, or
// `unknown_pair` if it isn't a character of two bytes that the table knows.
pub inline fn Classes.pair_fate(self, text: Str, at: Size) -> u16 {
  require at < text.size
  claim if result != unknown_pair { text[at] is 0xc0..=0xdf }
  claim is_pair_fate(text, @rules, at, result)

  proof utf8.spells(text, at)
  if not @has_usual_pairs or text[at] is not 0xc0..=0xdf { return unknown_pair }
  code = (Int(text[at] & 31) << 6) | Int(text[at + 1] & 63)
  proof pair_is_usual(self, text, at, code)
  usual.pair_fates[code]
}

proof fn pair_is_usual(classes: Classes, text: Str, at: Size, code: Int) {
  require classes.has_usual_pairs, at + 1 < text.size, text[at] is 0xc0..=0xdf
  require code == Int(text[at]) % 32 * 64 + Int(text[at + 1]) % 64

  spec c = char_around(text, at)
  claim is_pair(c) and Int(c) == code
  claim is_pair_fate(text, classes.rules, at, usual_pair_fate(c))

  utf8.spells(text, at)
  prove is_pair(c) and not is_hyphen(c)
  prove not classes.rules.ignore.chars.has(c)
  prove not classes.rules.keep.chars.has(c) and not classes.rules.keep_between_digits.chars.has(c)
  fates.fates_of_char(text, classes.rules, at, c)
  prove is_ignored(c, classes.rules) == is_spacing_or_punctuation(c)
  treatment = characters.treatment(text, at, c, classes.rules)
  prove treatment == if is_spacing_or_punctuation(c) { :ignored } else { :retained }
  prove spoken_fate(text, classes.rules, at) == fates.fate_in_char(treatment, characters.fold(c), 0)
  prove spoken_fate(text, classes.rules, at + 1)
    == fates.fate_in_char(treatment, characters.fold(c), 1)
  prove is_spacing_or_punctuation(c) == (usual_pair_fate(c) == ignored_pair)
}
