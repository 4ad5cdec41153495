// Where the characters of a text start and end, mostly for the proofs.

// Valid text has a whole character at each boundary, and another boundary after it.
pub proof fn whole_char_at(text: [u8], at: Int) {
  require is_utf8(text), 0 <= at < text.size, text.is_boundary(at)
  claim utf8_whole(text, at) and text.is_boundary(at + utf8_width(text[at]))
}

// Returns where the character that has this byte starts.
pub spec fn char_start(text: [u8], at: Int) -> Int {
  if not is_continuation_byte(text, at) { return at }
  if not is_continuation_byte(text, at - 1) { return at - 1 }
  if is_continuation_byte(text, at - 2) { at - 3 } else { at - 2 }
}

pub fn find_char_start(text: Str, inside: Size) -> Size {
  require inside < text.size
  claim result <= inside
  claim result == char_start(text, inside)

  proof whole_char_around(text, inside)
  var at = inside
  while text[at] is 0x80..=0xbf { at -= 1 }

  at
}

// Every byte of valid text is part of a whole character.
pub proof fn whole_char_around(text: [u8], at: Int) {
  require is_utf8(text), 0 <= at < text.size

  spec start = char_start(text, at)
  claim 0 <= start <= at and text.is_boundary(start)
  claim utf8_whole(text, start) and at < start + utf8_width(text[start])
  claim text.is_boundary(start + utf8_width(text[start]))

  if is_continuation_byte(text, at) {
    if at == 0 { utf8_rest(text) } else { whole_char_around(text, at - 1) }
  }
}

// Returns the character that has this byte. A text reads as if it had a line end on each side.
pub spec fn char_around(text: [u8], at: Int) -> Char {
  start = char_start(text, at)
  if not 0 <= start < text.size or not utf8_whole(text, start) { return '\n' }
  Char.of(u32(utf8_point(text, start))) else '\n'
}

// The character that has this byte is the one that the text spells there.
pub proof fn spells(text: [u8], at: Int) {
  require is_utf8(text), 0 <= at < text.size

  spec start = char_start(text, at)
  spec c = char_around(text, at)
  claim 0 <= start <= at < start + c.utf8_size() <= text.size
  claim utf8_whole(text, start) and Int(c) == utf8_point(text, start)
  claim c.utf8_size() == utf8_width(text[start])
  claim text.is_boundary(start) and text.is_boundary(start + c.utf8_size())
  claim utf8_of(Int(c)) == text[start..start + c.utf8_size()]
  claim if text[at] < 0x80 { Int(c) == text[at] } else { Int(c) >= 0x80 }

  whole_char_around(text, at)
}

pub spec fn boundary_from(text: [u8], at: Int) -> Int {
  if not is_continuation_byte(text, at) { return at }
  if not is_continuation_byte(text, at + 1) { return at + 1 }
  if is_continuation_byte(text, at + 2) { at + 3 } else { at + 2 }
}

// Returns the first boundary at or after this offset.
pub fn next_boundary(text: Str, from: Size) -> Size {
  claim result >= from
  claim result == boundary_from(text, from)
  claim if from <= text.size { text.is_boundary(result) }
  claim every at in from..result { is_continuation_byte(text, at) }
  claim never panics
  claim terminates

  proof if from < text.size { whole_char_around(text, from) }
  var at = from
  while at < text.size and text[at] is 0x80..=0xbf { at += 1 }
  at
}

// A character's first byte says how far it is to the next boundary.
pub proof fn counts_down(text: [u8], at: Int) {
  require is_utf8(text), 0 <= at < text.size

  spec rest = boundary_from(text, at) - at
  claim boundary_from(text, at + 1) - at == if rest > 0 { rest } else { utf8_width(text[at]) }

  whole_char_around(text, at)
}
