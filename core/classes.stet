// The rules as tables, by which vector code decides nearly every character. Whatever a table can't
// decide is left to characters.stet.

part proofs/classes

import masks
import ./blocks { ByteSet, PairSet, block_size }
import ./characters { is_en_dash, is_hyphen, is_ignored, is_spacing_or_punctuation, middle_dot }
import ./fates { spoken_fate }
import ./lines
import ./neighbors { soft_hyphen }
import ./rules { Rules }
import ./utf8 { char_around, char_start }

pub type Classes {
  pub readonly rules: Rules,
  // The ASCII characters that are ignored unless their neighbors give them a meaning.
  ignored_ascii: ByteSet,
  // The ASCII characters that are kept in a number.
  number_marks: ByteSet,
  // The last bytes of the quotes, dashes and spaces from U+2000 to U+203F that are ignored. It
  // leaves out the hyphens and the en dashes, which can be kept with no digit before them.
  ignored_typography: ByteSet,
  // The characters of two bytes that stay just as they are, such as small Greek letters.
  unchanged_pairs: PairSet,
  // True if `pair_fates` holds, since the rules name no character of two bytes but the middle dot,
  // which it leaves undecided.
  has_usual_pairs: Bool,
  keeps_hyphens: Bool,
  drops_thousands: Bool,
}
  claim every byte: u8 {
    @ignored_ascii.has(byte) == (byte < 0x80 and is_ignored(Char(byte), @rules))
  }
  claim every byte: u8 {
    @number_marks.has(byte) == (byte < 0x80 and characters.may_be_in_number(Char(byte), @rules))
  }
  claim every c: Char {
    if is_typography(c) and @ignored_typography.has(last_byte(c)) {
      is_ignored(c, @rules) and not is_hyphen(c) and not is_en_dash(c)
    }
  }
  claim every c: Char {
    if is_pair(c) and @unchanged_pairs.has(Int(c)) {
      not is_ignored(c, @rules) and characters.fold(c) == c and not depends_on_neighbors(c)
    }
  }
  claim if @has_usual_pairs {
    not (names_pair(@rules.ignore)
      or names_pair(@rules.keep)
      or names_pair(@rules.keep_between_digits))
  }
  claim @keeps_hyphens == not @rules.ignore.chars.has('-')
  claim @drops_thousands == not @rules.keep_between_digits.chars.has(',')

const typography = 0x2000

fn is_typography(c: Char) -> Bool { typography <= Int(c) < typography + 64 }

// A byte that isn't ASCII may be part of a digit, or of a format character with a digit behind it.
inline fn may_be_digit(byte: u8) -> Bool { byte.is_digit() | (byte >= 0x80) }

fn is_pair(c: Char) -> Bool { c.utf8_size() == 2 }

// True for the characters of two bytes that no table can decide.
fn depends_on_neighbors(c: Char) -> Bool { c == soft_hyphen or c == middle_dot }

fn is_usually_unchanged(c: Char) -> Bool {
  not is_spacing_or_punctuation(c) and characters.fold(c) == c and not depends_on_neighbors(c)
}

// Of a character that isn't ASCII.
fn last_byte(c: Char) -> u8 { u8(0x80 + Int(c) % 64) }

// The tables before any rule has changed them. A proof only knows a large constant by its type.
type Usual {
  ignored_ascii: ByteSet,
  ignored_typography: ByteSet,
  unchanged_pairs: PairSet,
  // For each character of two bytes, the two that it folds to, as a little-endian number.
  pair_fates: [u16; 0x800],
}
  claim every byte: u8 {
    @ignored_ascii.has(byte) == (byte < 0x80 and is_spacing_or_punctuation(Char(byte)))
  }
  claim every c: Char {
    if is_typography(c) and @ignored_typography.has(last_byte(c)) {
      is_spacing_or_punctuation(c) and not is_hyphen(c) and not is_en_dash(c)
    }
  }
  claim every c: Char {
    if @unchanged_pairs.has(Int(c)) { is_usually_unchanged(c) }
  }
  claim every c: Char {
    if is_pair(c) { @pair_fates[Int(c)] == usual_pair_fate(c) }
  }

const usual = Usual.new()

fn Usual.new() -> Usual {
  Usual {
    ignored_ascii: ByteSet.new(byte => byte < 0x80 and is_spacing_or_punctuation(Char(byte))),
    ignored_typography: ByteSet.new(byte => {
      byte is 0x80..=0xbf
        and Char.of(typography + u32(byte & 63)) is some(c)
        and is_spacing_or_punctuation(c)
        and not is_hyphen(c)
        and not is_en_dash(c)
    }),
    unchanged_pairs: PairSet.new(c => is_usually_unchanged(c)),
    pair_fates: list_pair_fates(),
  }
}

pub fn Classes.new(take rules: Rules) -> Classes {
  claim identical(result.rules, old rules)

  var ignored_ascii = usual.ignored_ascii, ignored_typography = usual.ignored_typography
  keep = rules.keep.char_list()
  for i, c in keep {
    invariant every byte: u8 {
      ignored_ascii.has(byte)
        == (usual.ignored_ascii.has(byte) and not (byte < 0x80 and keep[..i].has(Char(byte))))
    }

    invariant every other: Char {
      if is_typography(other) and ignored_typography.has(last_byte(other)) {
        usual.ignored_typography.has(last_byte(other)) and not keep[..i].has(other)
      }
    }

    if Int(c) < 0x80 { ignored_ascii.remove(u8(Int(c))) }
    if is_typography(c) { ignored_typography.remove(last_byte(c)) }
  }

  var unchanged_pairs = usual.unchanged_pairs
  spec ignored_before = ignored_ascii
  ignore = rules.ignore.char_list()
  for i, c in ignore {
    invariant every byte: u8 {
      ignored_ascii.has(byte)
        == (ignored_before.has(byte) or (byte < 0x80 and ignore[..i].has(Char(byte))))
    }

    invariant every other: Char {
      if is_pair(other) and unchanged_pairs.has(Int(other)) {
        usual.unchanged_pairs.has(Int(other)) and not ignore[..i].has(other)
      }
    }

    if Int(c) < 0x80 { ignored_ascii.add(u8(Int(c))) } else { unchanged_pairs.remove(c) }
  }

  var number_marks = ByteSet.empty()
  marks = characters.number_marks(rules)
  for i, c in marks {
    invariant every byte: u8 {
      number_marks.has(byte) == (byte < 0x80 and marks[..i].has(Char(byte)))
    }

    if Int(c) < 0x80 { number_marks.add(u8(Int(c))) }
  }

  prove every c: Char { rules.keep.chars.has(c) == keep.has(c) }
  prove every c: Char { rules.ignore.chars.has(c) == ignore.has(c) }
  prove every c: Char {
    is_ignored(c, rules) == (ignore.has(c) or (is_spacing_or_punctuation(c) and not keep.has(c)))
  }

  prove every byte: u8 {
    ignored_before.has(byte)
      == (byte < 0x80 and is_spacing_or_punctuation(Char(byte)) and not keep.has(Char(byte)))
  }

  prove every byte: u8 {
    ignored_ascii.has(byte) == (byte < 0x80 and is_ignored(Char(byte), rules))
  }

  Classes {
    ignored_ascii,
    number_marks,
    ignored_typography,
    unchanged_pairs,
    has_usual_pairs: not (names_pair(rules.ignore)
      or names_pair(rules.keep)
      or names_pair(rules.keep_between_digits)),
    keeps_hyphens: not rules.ignore.chars.has('-'),
    drops_thousands: not characters.keeps_thousands_comma(rules),
    rules,
  }
}

fn names_pair(text: Str) -> Bool { text.chars.any(c => is_pair(c) and c != middle_dot) }

// A block, and the two bytes after it.
pub const window_size = block_size + 2

// What one block has to tell the next. Each is a mask of the next block's first lanes.
pub data Carry {
  // The rest of an ignored character.
  ignored: u64 = 0,
  // Whether it may follow a digit.
  after_digit: u64 = 1,
}

// A text, and where the vector code starts in it.
pub spec data Chunk { text: List<u8>, start: Int }

// The vector code reads zeros after the end of the text.
pub spec fn Chunk.byte(self, at: Int) -> u8 { @text.get(at) else 0 }

// True for a comma that plainly has just three digits after it.
spec fn Chunk.has_thousands_comma(self, at: Int) -> Bool {
  @byte(at) == ','
    and @byte(at + 1).is_digit()
    and @byte(at + 2).is_digit()
    and @byte(at + 3).is_digit()
    and not may_be_digit(@byte(at + 4))
}

// True if the vector code drops a quote, a dash or a space of three bytes that starts here.
spec fn Classes.drops_typography(self, chunk: Chunk, at: Int) -> Bool {
  at > chunk.start
    and not may_be_digit(chunk.byte(at - 1))
    and chunk.byte(at) == 0xe2
    and chunk.byte(at + 1) == 0x80
    and @ignored_typography.has(chunk.byte(at + 2))
}

spec fn Classes.is_in_typography(self, chunk: Chunk, at: Int) -> Bool {
  @drops_typography(chunk, at)
    or @drops_typography(chunk, at - 1)
    or @drops_typography(chunk, at - 2)
}

spec fn Classes.may_drop_ascii(self, chunk: Chunk, at: Int) -> Bool {
  byte = chunk.byte(at)
  is_in_number = not chunk.byte(at - 1).is_letter()
    and may_be_digit(chunk.byte(at + 1))
    and not (@drops_thousands and chunk.has_thousands_comma(at))
  @ignored_ascii.has(byte) and byte != '-' and not (is_in_number and @number_marks.has(byte))
}

spec fn Classes.may_keep(self, chunk: Chunk, at: Int) -> Bool {
  byte = chunk.byte(at)
  if byte == '-' {
    return @keeps_hyphens and chunk.byte(at - 1).is_letter() and chunk.byte(at + 1).is_letter()
  }

  if byte < 0x80 { return not @ignored_ascii.has(byte) }
  @unchanged_pairs.starts_member(byte, chunk.byte(at + 1))
}

// True if the tables allow this to be done with a byte.
pub spec fn Classes.sorts(
  self,
  chunk: Chunk,
  at: Int,
  was_kept: Bool,
  is_kept: Bool,
  is_undecided: Bool,
) -> Bool {
  opaque

  if not was_kept or @is_in_typography(chunk, at) { return not is_kept and not is_undecided }
  if not is_kept { return @may_drop_ascii(chunk, at) and not is_undecided }
  if chunk.byte(at) is 0x80..=0xbf {
    not is_undecided
  } else {
    is_undecided or @may_keep(chunk, at)
  }
}

// True if this is what the block at `at` has to be told.
pub spec fn Classes.carries(self, chunk: Chunk, at: Int, carry: Carry) -> Bool {
  carry.after_digit == Int(at == chunk.start or may_be_digit(chunk.byte(at - 1)))
    and carry.ignored
      == if @drops_typography(chunk, at - 1) { 3 } else { Int(@drops_typography(chunk, at - 2)) }
}

// Clears the bits in `kept` of the bytes that are surely ignored, writes the block to `lowered`
// with its ASCII letters in lower case, and returns the mask of the characters that are still
// undecided.
internal inline fn Classes.classify(
  self,
  window: [u8],
  edit kept: u64,
  edit lowered: [u8],
  edit carry: Carry,
  chunk: ProofOnly<Chunk>,
  at: ProofOnly<Size>,
) -> u64 {
  require window.size == window_size, lowered.size == block_size
  proved require chunk.start <= at, @carries(chunk, at, carry)
  proved require every k in 0..window_size { window[k] == chunk.byte(at + k) }
  claim @carries(chunk, at + 64, carry)
  claim every k in 0..64 { lowered[k] == chunk.byte(at + k).lower_ascii() }
  claim every k in 0..64 {
    @sorts(chunk, at + k, has_bit(old kept, k), has_bit(kept, k), has_bit(result, k))
  }

  first = blocks.load(window, 0)
  for k in 0..block_size { lowered[k] = first[k].lower_ascii() }

  found = @read_block(window, carry.after_digit, chunk, at)
  whole = cover_typography(found.typography, edit carry.ignored)
  carry.after_digit = found.ends_in_digit
  drop_lanes(edit kept, found.ascii, whole, found.doubtful)
}

// What the tables say about a block. The masks mark the first bytes of characters.
data Reading { ascii: u64, typography: u64, doubtful: u64, ends_in_digit: u64 }

inline fn Classes.read_block(
  self,
  window: [u8],
  after_digit: u64,
  chunk: ProofOnly<Chunk>,
  at: ProofOnly<Size>,
) -> Reading {
  require window.size == window_size
  proved require chunk.start <= at,
    after_digit == Int(at == chunk.start or may_be_digit(chunk.byte(at - 1)))
  proved require every k in 0..window_size { window[k] == chunk.byte(at + k) }
  claim result.ends_in_digit == Int(may_be_digit(chunk.byte(at + 63)))
  claim every k in 0..64 {
    has_bit(result.typography, k) == @drops_typography(chunk, at + k)
  }

  claim every k in 0..64 {
    if has_bit(result.ascii, k) { @may_drop_ascii(chunk, at + k) }
  }

  claim every k in 0..64 {
    if chunk.byte(at + k) is 0x80..=0xbf {
      not has_bit(result.doubtful, k)
    } else {
      has_bit(result.doubtful, k)
        or has_bit(result.ascii, k)
        or has_bit(result.typography, k)
        or @may_keep(chunk, at + k)
    }
  }

  first = blocks.load(window, 0)
  second = blocks.load(window, 1)
  third = blocks.load(window, 2)

  digits = masks.bitmask_x64(k => may_be_digit(first[k]))
  after_digits = (digits <<% 1) | after_digit
  thousands = if @drops_thousands { mask_thousands(first, digits) } else { 0 }
  prove every k in 0..64 {
    if has_bit(thousands, k) { @drops_thousands and chunk.has_thousands_comma(at + k) }
  }

  // A number may start with its point, but no mark that follows a letter is part of one.
  letters = masks.bitmask_x64(k => first[k].is_letter())
  in_numbers =
    @number_marks.mask(first) & ~((letters <<% 1) | thousands) & ((digits >> 1) | (1 << 63))
  prove every k in 0..64 {
    has_bit(in_numbers, k)
      == (@number_marks.has(first[k])
        and not has_bit(thousands, k)
        and (k == 0 or not first[k - 1].is_letter())
        and (k == 63 or may_be_digit(second[k])))
  }

  hyphens = masks.bitmask_x64(k => first[k] == '-')
  in_words = if @keeps_hyphens { hyphens & (letters <<% 1) & (letters >> 1) } else { 0 }
  prove every k in 0..64 {
    if has_bit(in_words, k) { @may_keep(chunk, at + k) }
  }

  in_typography = masks.bitmask_x64(k => (first[k] == 0xe2) & (second[k] == 0x80))
  typographic = in_typography & @ignored_typography.mask(third) & ~after_digits
  prove every k in 0..64 { has_bit(typographic, k) == @drops_typography(chunk, at + k) }

  // A stray accent or two is quicker to look up later.
  var others = masks.bitmask_x64(k => first[k] >= 0xc0) & ~typographic
  if others.count_ones() > 3 { others &= ~@unchanged_pairs.mask(first, second) }

  Reading {
    ascii: @ignored_ascii.mask(first) & ~(in_numbers | hyphens),
    typography: typographic,
    doubtful: in_numbers | (hyphens & ~in_words) | others,
    ends_in_digit: digits >> 63,
  }
}

// Returns the mask of the commas that the block shows to have just three digits after them. They
// can't be decimal commas, by `characters.is_decimal_comma`.
inline fn mask_thousands(block: blocks.Block, possible_digits: u64) -> u64 {
  claim every k in 0..64 {
    if has_bit(result, k) {
      k < 60
        and block[k] == ','
        and block[k + 1].is_digit()
        and block[k + 2].is_digit()
        and block[k + 3].is_digit()
        and not has_bit(possible_digits, k + 4)
    }
  }

  commas = masks.bitmask_x64(k => block[k] == ',')
  digits = masks.bitmask_x64(k => block[k].is_digit())
  commas & (digits >> 1) & (digits >> 2) & (digits >> 3) & (~possible_digits >> 4)
}

// Marks all three bytes of each character. Those in the next block are carried there.
inline fn cover_typography(starts: u64, edit carried: u64) -> u64 {
  claim every k in 0..64 {
    has_bit(result, k)
      == (has_bit(starts, k)
        or has_bit(starts, k - 1)
        or has_bit(starts, k - 2)
        or has_bit(old carried, k))
  }

  claim carried == if has_bit(starts, 63) { 3 } else { Int(has_bit(starts, 62)) }

  starts | (starts <<% 1) | (starts <<% 2) | replace(edit carried, (starts >> 63) | (starts >> 62))
}

// Returns the doubtful lanes that are left.
inline fn drop_lanes(edit kept: u64, ascii: u64, typographic: u64, doubtful: u64) -> u64 {
  claim every k in 0..64 {
    has_bit(kept, k)
      == (has_bit(old kept, k) and not has_bit(ascii, k) and not has_bit(typographic, k))
  }

  claim every k in 0..64 {
    has_bit(result, k) == (has_bit(kept, k) and has_bit(doubtful, k))
  }

  kept &= ~(ascii | typographic)
  kept & doubtful
}

pub const ignored_pair: u16 = 0
pub const unknown_pair: u16 = 1

fn list_pair_fates() -> [u16; 0x800] {
  claim every c: Char {
    if is_pair(c) { result[Int(c)] == usual_pair_fate(c) }
  }

  var table = [unknown_pair; 0x800]
  for code in 0x80..0x800 {
    if Char.of(u32(code)) is some(c) { table[code] = usual_pair_fate(c) }
  }

  table
}

fn usual_pair_fate(c: Char) -> u16 {
  if depends_on_neighbors(c) { return unknown_pair }
  if is_spacing_or_punctuation(c) { return ignored_pair }
  folded = characters.fold(c)
  if not is_pair(folded) { return unknown_pair }
  u16(0xc0 + Int(folded) / 64 + Int(last_byte(folded)) * 256)
}

pub spec fn is_pair_fate(text: Str, rules: Rules, at: Int, pair: u16) -> Bool {
  first = spoken_fate(text, rules, at)
  second = spoken_fate(text, rules, at + 1)
  if pair == ignored_pair { return first is :dropped and second is :dropped }
  pair == unknown_pair or (first == :folded(u8(pair % 256)) and second == :folded(u8(pair / 256)))
}

// Returns the two bytes that the character at this offset folds to, or else `ignored_pair`, or
// `unknown_pair` if it isn't a character of two bytes that the table knows.
pub inline fn Classes.pair_fate(self, text: Str, at: Size) -> u16 {
  require at < text.size
  claim if result != unknown_pair { text[at] is 0xc0..=0xdf }
  claim is_pair_fate(text, @rules, at, result)

  proof utf8.spells(text, at)
  if not @has_usual_pairs or text[at] is not 0xc0..=0xdf { return unknown_pair }
  code = (Int(text[at] & 31) << 6) | Int(text[at + 1] & 63)
  proof pair_is_usual(self, text, at, code)

  // Some texts have a soft hyphen after each syllable, and few of those end a line.
  if code == Int(soft_hyphen) and lines.is_visible_at(text, at + 2) { return ignored_pair }
  usual.pair_fates[code]
}
