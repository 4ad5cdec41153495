// Says where a line ends, and what's blank within one.

import masks
import unicode
import ./blocks { ByteSet, block_size }
import ./neighbors { is_format }
import ./utf8

// Text taken from a PDF has a form feed between its pages, and word processors write the rarer
// ones. CR LF is read as two ends with an empty line between them, which no rule can tell from one.
fn is_line_end(c: Char) -> Bool {
  c is '\n' | '\u{b}' | '\u{c}' | '\r' | '\u{85}' | '\u{2028}' | '\u{2029}'
}

// True if this byte is part of a line end. A text reads as if it had one on each side.
pub spec fn is_line_end_byte(text: [u8], at: Int) -> Bool {
  opaque

  claim if not 0 <= at < text.size { result }
  claim if text.get(at) == ' ' { not result }

  not 0 <= at < text.size or is_line_end(utf8.char_around(text, at))
}

// Returns the size of the line end whose bytes start here, or 0.
spec fn end_size(text: [u8], at: Int) -> Int {
  match (text.get(at), text.get(at + 1), text.get(at + 2)) {
    (some('\n'..='\r'), _, _) => 1
    (some(0xc2), some(0x85), _) => 2
    (some(0xe2), some(0x80), some(0xa8 | 0xa9)) => 3
    else => 0
  }
}

// A line end can be told by its bytes.
proof fn spells_end(text: [u8], at: Int) {
  require is_utf8(text), 0 <= at < text.size
  claim is_line_end_byte(text, at)
    == (end_size(text, at) > 0 or end_size(text, at - 1) > 1 or end_size(text, at - 2) > 2)

  utf8.spells(text, at)
}

// No line starts or ends inside a character, unless it's an empty one within a line end.
pub proof fn keeps_chars_whole(text: [u8], at: Int) {
  require is_utf8(text), 0 <= at <= text.size
  claim text.is_boundary(at) or is_line_end_byte(text, at) == is_line_end_byte(text, at - 1)
}

// Returns the offset of the first byte in `from..to` that's part of a line end, or else `to`.
pub simd fn find_end(text: Str, from: Size, to: Size) -> Size {
  require from <= to <= text.size
  claim from <= result <= to
  claim result == to or is_line_end_byte(text, result)
  claim every at in from..result { not is_line_end_byte(text, at) }

  prove every at in from..to { may_be_in_end(text[at]) or not is_line_end_byte(text, at) } by {
    spells_end(text, at)
  }

  var at = from
  while text.bytes[at..to].find_where(may_be_in_end) is some(distance) {
    invariant from <= at <= to and every i in from..at { not is_line_end_byte(text, i) }

    at += distance
    proof utf8.spells(text, at)
    (c, _) = text.bytes.decode_char(utf8.find_char_start(text, at)) else never
    if is_line_end(c) { return at }
    at += 1
  }

  to
}

inline fn may_be_in_end(byte: u8) -> Bool {
  (byte is '\n'..='\r')
    | (byte == 0xc2)
    | (byte == 0x85)
    | (byte == 0xe2)
    | (byte == 0x80)
    | (byte | 1 == 0xa9)
}

// Returns the mask of the bytes from `at` on that belong to a line end which started before there.
pub spec fn rest_of_end(text: [u8], at: Int) -> Int {
  opaque

  claim if text.is_boundary(at) { result == 0 }

  if end_size(text, at - 1) == 3 { return 3 }
  Int(end_size(text, at - 1) == 2 or end_size(text, at - 2) == 3)
}

// Returns the mask of the bytes in the block at `at` that are part of a line end. The rest of one
// that runs on into the next block is carried there.
internal inline fn mask_ends(text: Str, at: Size, edit carried: u64) -> u64 {
  require at + block_size + 2 <= text.size
  proved require carried == rest_of_end(text, at)
  claim carried == rest_of_end(text, at + 64)
  claim every i in at..at + 64 { has_bit(result, i - at) == is_line_end_byte(text, i) } by {
    spells_end(text, i)
  }

  first = blocks.load(text, at)
  second = blocks.load(text, at + 1)
  third = blocks.load(text, at + 2)
  ones = masks.bitmask_x64(k => first[k] is '\n'..='\r')
  twos = masks.bitmask_x64(k => (first[k] == 0xc2) & (second[k] == 0x85))
  threes = masks.bitmask_x64(k => (first[k] == 0xe2) & (second[k] == 0x80) & (third[k] | 1 == 0xa9))
  prove every k in 0..64 {
    has_bit(ones, k) == (end_size(text, at + k) == 1)
      and has_bit(twos, k) == (end_size(text, at + k) == 2)
      and has_bit(threes, k) == (end_size(text, at + k) == 3)
  }

  ones | cover(twos, threes, edit carried)
}

// Marks every byte of the characters of two and three bytes that start in these lanes.
inline fn cover(twos: u64, threes: u64, edit carried: u64) -> u64 {
  claim every k in 0..64 {
    has_bit(result, k)
      == (has_bit(twos, k)
        or has_bit(twos, k - 1)
        or has_bit(threes, k)
        or has_bit(threes, k - 1)
        or has_bit(threes, k - 2)
        or has_bit(old carried, k))
  }

  claim carried
    == if has_bit(threes, 63) { 3 } else { Int(has_bit(twos, 63) or has_bit(threes, 62)) }

  starts = twos | threes
  starts | (starts <<% 1) | (threes <<% 2) | replace(edit carried, (starts >> 63) | (threes >> 62))
}

// True if `start..end` is one whole line, without its end.
pub spec fn is_line(text: [u8], start: Int, end: Int) -> Bool {
  0 <= start <= end <= text.size
    and is_line_end_byte(text, start - 1)
    and is_line_end_byte(text, end)
    and every at in start..end { not is_line_end_byte(text, at) }
}

// True if the line ends here, or after nothing that can be seen.
pub spec fn ends_line(text: [u8], at: Int) -> Bool {
  decreases text.size - at

  if is_line_end_byte(text, at) { return true }
  is_invisible(utf8.char_around(text, at)) and ends_line(text, at + utf8_width(text[at]))
}

// Returns the offset of the first thing from `start` on that isn't a blank, or of the line's end.
pub fn skip_blanks(text: Str, start: Size) -> Size {
  claim result == start or (result > start and text.is_boundary(result))

  var at = start
  while text.bytes.decode_char(at) is some((c, width)) and c.is_space() and not is_line_end(c) {
    proof utf8.spells(text, at)
    at += width
  }

  at
}

// True if there's nothing to be seen from `start` to the end of its line.
pub fn is_at_line_end(text: Str, start: Size) -> Bool {
  claim if text.is_boundary(start) { result == ends_line(text, start) }

  var at = start
  while text.bytes.decode_char(at) is some((c, width)) {
    invariant if text.is_boundary(start) {
      text.is_boundary(at) and ends_line(text, at) == ends_line(text, start)
    }

    proof utf8.spells(text, at)
    prove text.is_boundary(at) and c == utf8.char_around(text, at) and width == utf8_width(text[at])
    if is_line_end(c) { return true }
    if not is_invisible(c) { return false }
    at += width
  }

  true
}

// True if the character that starts here can be seen.
pub inline fn is_visible_at(text: Str, at: Size) -> Bool {
  claim if result and text.is_boundary(at) { not ends_line(text, at) }

  (c, _) = text.bytes.decode_char(at) else return false
  prove text.is_boundary(at) and c == utf8.char_around(text, at)
  not is_invisible(c) and not is_line_end(c)
}

// Returns the line from its first visible character. A byte order mark or a direction mark would
// otherwise hide the label that follows it.
pub fn without_indent(line: Str) -> Str {
  spec indent = line.size - result.size
  claim result.size <= line.size and result == line.bytes[indent..] and result.get(0) != ' '
  claim every at in 0..indent { is_invisible(utf8.char_around(line, at)) }
  claim never panics
  claim terminates

  if line.get(0) is some('!'..='~') { return line }
  line[skip_invisibles(line, 0)..]
}

// Returns the offset of the first thing from `start` on that can be seen, or of the text's end.
// Unlike `skip_blanks`, it goes on past line ends.
pub inline fn skip_invisibles(text: Str, start: Size) -> Size {
  require text.is_boundary(start)
  claim start <= result and text.is_boundary(result) and text.get(result) != ' '
  claim every at in start..result { is_invisible(utf8.char_around(text, at)) }
  claim never panics
  claim terminates

  var at = start
  while text.bytes.decode_char(at) is some((c, width)) and is_invisible(c) {
    invariant text.is_boundary(at)
      and every i in start..at { is_invisible(utf8.char_around(text, i)) }

    proof utf8.spells(text, at)
    prove every i in at..at + width {
      utf8.char_start(text, i) == at and utf8.char_around(text, i) == c
    }

    at += width
  }

  at
}

// Likewise returns where the last thing before `end` that can be seen ends, or 0.
pub inline fn skip_invisibles_back(text: Str, end: Size) -> Size {
  require text.is_boundary(end)
  claim result <= end and text.is_boundary(result)
  claim never panics
  claim terminates

  var at = end
  while at > 0 {
    start = utf8.find_char_start(text, at - 1)
    (c, _) = text.bytes.decode_char(start) else never
    if not is_invisible(c) { break }
    at = start
  }

  at
}

// Returns the part of a line that the rules see.
pub fn visible(line: Str) -> Str {
  claim never panics
  claim terminates

  without_final_blanks(without_indent(line))
}

pub fn without_final_blanks(line: Str) -> Str {
  claim result.size <= line.size and result == line.bytes[..result.size]

  unicode.split_suffix_where(line, c => c.is_space()).0
}

pub fn without_final_invisibles(line: Str) -> Str {
  claim result.size <= line.size and line.is_boundary(result.size)
  claim never panics
  claim terminates

  line[..skip_invisibles_back(line, line.size)]
}

fn is_invisible(c: Char) -> Bool {
  claim if c == ' ' { result }
  claim never panics
  claim terminates

  c.is_space() or is_format(c)
}

// Every byte that an invisible character can start with, and some others.
pub type IndentBytes { pub readonly set: ByteSet }
  claim every c: Char {
    if is_invisible(c) { @set.has(utf8_of(Int(c))[0]) }
  }

pub const indent_bytes = IndentBytes.new()

fn IndentBytes.new() -> IndentBytes {
  var set = ByteSet.new(byte => byte >= 0xe0)
  for code in 0..0x800 {
    invariant every c: Char {
      if Int(c) >= 0x800 or (Int(c) < code and is_invisible(c)) { set.has(utf8_of(Int(c))[0]) }
    }

    if Char.of(u32(code)) is some(c) and is_invisible(c) {
      set.add(u8(if code < 0x80 { code } else { 0xc0 + code / 64 }))
    }
  }

  IndentBytes { set }
}

// After its spaces, a line has its first visible character, or an invisible one.
pub proof fn starts_after_spaces(line: Str) {
  spec first = line.bytes.skip(0, " ")

  require line.size <= Size.max_items()

  claim if visible(line).get(0) is some(byte) {
    first < line.size and (line[first] == byte or indent_bytes.set.has(line[first]))
  }

  if first < line.size { utf8.spells(line, first) }
}

// What the rules see of a line is in the line.
pub proof fn has_visible(line: Str, part: [u8]) {
  require line.size <= Size.max_items()
  claim if has_part(visible(line), part) { has_part(line, part) }
}

pub spec fn has_part(line: [u8], part: [u8]) -> Bool {
  any at in 0..=line.size { appears_at(line, part, at) }
}
