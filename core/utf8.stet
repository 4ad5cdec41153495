// What the proofs need to know about UTF-8.

// Valid text has a whole character at each boundary, and another boundary after it.
pub proof fn whole_char_at(text: [u8], at: Int) {
  require is_utf8(text), 0 <= at < text.size, text.is_boundary(at)
  claim utf8_whole(text, at) and text.is_boundary(at + utf8_width(text[at]))

  utf8_chars_cut(text, at)
  utf8_rest(text[at..])
}
