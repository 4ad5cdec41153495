// Says where a line ends, and what's blank within one.

import unicode

// A form feed counts, since text taken from a PDF has one between its pages. CR LF is read as two
// ends with an empty line between them, which no rule can tell from one.
pub const line_ends = ascii_set("\n\r\u{c}")

// Returns the offset of the first thing from `start` on that isn't a blank, or of the line's end.
pub fn skip_blanks(text: [u8], start: Size) -> Size {
  var at = start
  while text.decode_char(at) is some((c, width)) and c.is_space() and not line_ends.has(text[at]) {
    at += width
  }

  at
}

// True if there are only blanks from `start` to the end of its line.
pub fn is_at_line_end(text: [u8], start: Size) -> Bool {
  next = text.get(skip_blanks(text, start)) else return true
  line_ends.has(next)
}

// Returns the line from its first visible character. A byte order mark or a direction mark would
// otherwise hide the label that follows it.
pub fn without_indent(line: Str) -> Str {
  if line.get(0) is some('!'..='~') { return line }
  unicode.split_prefix_where(line, c => c.is_space() or unicode.category(c) is :format).1
}
