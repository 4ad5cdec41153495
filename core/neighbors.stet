// Finds the characters that a reader sees on either side of an offset. A text reads as if it had a
// line end on each side.

import unicode
import ./utf8 { char_around }

// True for a character that takes no room, such as a direction mark, a soft hyphen or a joiner.
pub fn is_format(c: Char) -> Bool {
  claim if result { Int(c) >= 0x80 }
  claim never panics
  claim terminates

  Int(c) >= 0x80 and unicode.category(c) is :format
}

pub const soft_hyphen = '\u{ad}'

pub spec fn seen_before(text: [u8], at: Int) -> Char {
  decreases at

  c = char_around(text, at - 1)
  if at > 0 and is_format(c) { seen_before(text, at - c.utf8_size()) } else { c }
}

pub spec fn seen_from(text: [u8], at: Int) -> Char {
  decreases text.size - at

  c = char_around(text, at)
  if at < text.size and is_format(c) { seen_from(text, at + c.utf8_size()) } else { c }
}

pub spec fn has_soft_hyphen_before(text: [u8], at: Int) -> Bool {
  decreases at

  c = char_around(text, at - 1)
  at > 0 and is_format(c) and (c == soft_hyphen or has_soft_hyphen_before(text, at - c.utf8_size()))
}

// Returns the last character before this offset that isn't a format character.
pub fn before(text: Str, end: Size) -> Char {
  claim if text.is_boundary(end) { result == seen_before(text, end) }
  claim never panics
  claim terminates

  var at: Int = end
  while at > 0 {
    invariant if text.is_boundary(end) {
      text.is_boundary(at) and seen_before(text, at) == seen_before(text, end)
    }

    c = char_before(text, at)
    if not is_format(c) { return c }
    proof if at <= text.size { utf8.spells(text, at - 1) }
    at -= c.utf8_size()
  }

  '\n'
}

// True if there's a soft hyphen between that character and this offset.
pub fn follows_soft_hyphen(text: Str, end: Size) -> Bool {
  claim if text.is_boundary(end) { result == has_soft_hyphen_before(text, end) }
  claim never panics
  claim terminates

  var at: Int = end
  while at > 0 {
    invariant if text.is_boundary(end) {
      text.is_boundary(at) and has_soft_hyphen_before(text, at) == has_soft_hyphen_before(text, end)
    }

    c = char_before(text, at)
    if not is_format(c) { return false }
    if c == soft_hyphen { return true }
    proof if at <= text.size { utf8.spells(text, at - 1) }
    at -= c.utf8_size()
  }

  false
}

const soft_hyphen_text: Text = "{soft_hyphen}"

// Returns the offset of the first soft hyphen in `start..end`.
pub inline fn find_soft_hyphen(text: Str, start: Size, end: Size) -> Size? {
  require start <= end <= text.size
  claim if result is some(at) { at + soft_hyphen.utf8_size() <= end }

  // The range is nearly always empty, and then this saves a call.
  if start == end { return none }
  start + try text.bytes[start..end].find_bytes(soft_hyphen_text)
}

// Returns the first character from this offset on that isn't a format character.
pub fn after(text: Str, start: Size) -> Char {
  claim if text.is_boundary(start) { result == seen_from(text, start) }
  claim never panics
  claim terminates

  var at = start
  while text.bytes.decode_char(at) is some((c, width)) {
    invariant if text.is_boundary(start) {
      text.is_boundary(at) and seen_from(text, at) == seen_from(text, start)
    }

    proof utf8.spells(text, at)
    prove text.is_boundary(at) and c == char_around(text, at) and width == c.utf8_size()
    if not is_format(c) { return c }
    at += width
  }

  '\n'
}

// Returns the offset of that character, or of the text's end.
pub fn skip_formats(text: Str, start: Size) -> Size {
  claim result >= start
  claim if text.get(start) is some(0..=0x7f) { result == start }
  claim never panics
  claim terminates

  var at = start
  while text.bytes.decode_char(at) is some((c, width)) and is_format(c) { at += width }
  at
}

pub fn char_before(text: Str, at: Size) -> Char {
  claim if text.is_boundary(at) { result == char_around(text, at - 1) }

  proof if 0 < at <= text.size { utf8.spells(text, at - 1) }
  for width in 1..=4 {
    invariant at == 0 or not text.is_boundary(at) or at - width >= utf8.char_start(text, at - 1)

    if text.bytes.decode_char(at - width) is some((c, _)) { return c }
  }

  '\n'
}
