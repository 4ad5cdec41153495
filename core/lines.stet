// Says where a line ends, and what's blank within one.

import unicode
import ./blocks { ByteSet }
import ./utf8

// A form feed counts, since text taken from a PDF has one between its pages. CR LF is read as two
// ends with an empty line between them, which no rule can tell from one.
pub const line_ends = ascii_set("\n\r\u{c}")

// True if there's a line end at this offset. A text reads as if it had one on each side.
pub spec fn is_edge(text: [u8], at: Int) -> Bool {
  not 0 <= at < text.size or text[at] is '\n' | '\r' | 0x0c
}

// True if `start..end` is one whole line, without its end.
pub spec fn is_line(text: [u8], start: Int, end: Int) -> Bool {
  0 <= start <= end <= text.size
    and is_edge(text, start - 1)
    and is_edge(text, end)
    and every at in start..end { not is_edge(text, at) }
}

// An offset at which a line can start is a boundary, and so is one at which it can end.
pub proof fn edges_are_boundaries(text: [u8], at: Int) {
  require is_utf8(text), 0 <= at <= text.size
  claim if is_edge(text, at - 1) or is_edge(text, at) { text.is_boundary(at) }

  if at < text.size { utf8.whole_char_around(text, at) }
}

// True if the line ends here, or after nothing but blanks.
pub spec fn ends_line(text: [u8], at: Int) -> Bool {
  decreases text.size - at

  if is_edge(text, at) { return true }
  utf8.char_around(text, at).is_space() and ends_line(text, at + utf8_width(text[at]))
}

// Returns the offset of the first thing from `start` on that isn't a blank, or of the line's end.
pub fn skip_blanks(text: Str, start: Size) -> Size {
  claim result == start or (result > start and text.is_boundary(result))
  claim if text.is_boundary(start) {
    ends_line(text, start) == (result == text.size or line_ends.has(text[result]))
  }

  var at = start
  while text.bytes.decode_char(at) is some((c, width))
      and c.is_space()
      and not line_ends.has(text[at]) {
    invariant at == start or (at > start and text.is_boundary(at))
    invariant ends_line(text, at) == ends_line(text, start)

    proof utf8.spells(text, at)
    at += width
  }

  proof if at < text.size { utf8.spells(text, at) }
  at
}

// True if there are only blanks from `start` to the end of its line.
pub fn is_at_line_end(text: Str, start: Size) -> Bool {
  claim if text.is_boundary(start) { result == ends_line(text, start) }

  next = text.get(skip_blanks(text, start)) else return true
  line_ends.has(next)
}

// Returns the line from its first visible character. A byte order mark or a direction mark would
// otherwise hide the label that follows it.
pub fn without_indent(line: Str) -> Str {
  claim result.size <= line.size and result == line.bytes[line.size - result.size..]

  if line.get(0) is some('!'..='~') { return line }
  unicode.split_prefix_where(line, is_invisible).1
}

pub fn without_final_blanks(line: Str) -> Str {
  claim result.size <= line.size and result == line.bytes[..result.size]

  unicode.split_suffix_where(line, c => c.is_space()).0
}

fn is_invisible(c: Char) -> Bool { c.is_space() or unicode.category(c) is :format }

// Every byte that an invisible character can start with, and some others.
pub const indent_bytes = ByteSet.new(byte => match byte {
  0..=0x7f => is_invisible(Char(byte))
  0xc2..=0xdf =>
    List.filled_by(64, k => u32(byte & 31) * 64 + u32(k)).filter_map(Char.of).any(is_invisible)
  else => byte >= 0xe0
})
