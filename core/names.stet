// Recognizes the usual kind of speaker's label, which is a name and a colon.

import unicode
import ./characters { is_hyphen, is_letter }
import ./neighbors { is_format }

// The words that a name or an office may have in lower case.
const small_words =
  "of for the and to on hon d da de del der den di du la le van von al bin".words().list()

// Some names that a text has had. The same few people speak again and again, and comparing a name
// is much quicker than reading it.
pub type Known { names: List<Str> = [] }
  claim every name in @names { name.is_empty() or is_name(name) }

const slot_bits = 9

pub fn Known.new() -> Known { Known {} }

fn Known.is_name(edit self, name: Str) -> Bool {
  from name
  require not name.is_empty()
  claim result == is_name(name)

  @names.grow_to(1 << slot_bits, "")
  ends = name.bytes.load_le64_padded() ^ name.bytes.last_items(8).load_le64_padded().rotate_left(29)
  slot = Int(((ends +% u64(name.size)) *% 0x9e37_79b9_7f4a_7c15) >> (64 - slot_bits))
  if @names[slot] == name { return true }
  if not is_name(name) { return false }
  @names[slot] = name
  true
}

// What `label_size` returns, whatever names are known.
pub spec fn label_in(line: Str) -> Int? {
  if possible_name(line) is some(name) and is_name(name) { name.size + 1 } else { none }
}

// Returns the size of the label that `line` starts with, colon included. Only words with capitals
// count, so that a line such as "Members will recall this: …" is still read as speech.
pub fn label_size(line: Str, edit known: Known) -> Size? {
  from line
  claim result == label_in(line)
  claim if result is some(size) { size > 0 and line.is_boundary(size) }

  name = try possible_name(line)
  if known.is_name(name) { name.size + 1 } else { none }
}

// Returns what's before the label's colon, if it starts with a capital and isn't part of a time.
fn possible_name(line: Str) -> Str? {
  claim if result is some(name) { name.size > 0 and appears_at(line, ":", name.size) }
  claim never panics
  claim terminates

  colon = try find_colon(line)
  name = line[..colon]
  initial = neighbors.after(name, Int(name.get(0) is some('(' | '[')))
  is_time = is_label_digit(neighbors.before(line, colon))
    and is_label_digit(neighbors.after(line, colon + 1))
  if unicode.is_upper(initial) and not is_time { name } else { none }
}

const colon_or_bracket = ascii_set(":()[]")

// Returns the offset of the first colon that isn't in brackets.
fn find_colon(line: [u8]) -> Size? {
  claim if result is some(at) { line.get(at) == ':' }

  // Most lines with brackets have no colon, and one vector search shows that.
  if line.find(':') is none { return none }

  var at: Size = 0, depth = 0
  while line[at..].find_in(colon_or_bracket) is some(distance) {
    at += distance
    match line[at] {
      ':' => if depth == 0 { return at }
      '(' | '[' => depth += 1
      else => if depth > 0 { depth -= 1 }
    }

    at += 1
  }

  none
}

// Brackets may hold anything, such as a constituency or a party. A bracket that closes without
// having opened is allowed, since a long label may have begun on the line before.
fn is_name(name: Str) -> Bool {
  claim never panics
  claim terminates

  var depth = 0, starts_word = true
  for (at, c) in unicode.char_indices(name) {
    if is_format(c) { continue }
    if c is '(' | '[' {
      depth += 1
    } else if c is ')' | ']' {
      if depth > 0 { depth -= 1 }
    } else if depth == 0 {
      if not can_be_in_name(c) { return false }
      if starts_word and unicode.is_lower(c) and not starts_small_word(name[at..]) { return false }
    }

    starts_word = c.is_space()
  }

  depth == 0
}

fn can_be_in_name(c: Char) -> Bool {
  is_mark = is_hyphen(c) or c is '.' | ',' | '\'' | '‘' | '’' | '&' | '/'
  is_letter(c) or is_label_digit(c) or c.is_space() or is_mark
}

// A label only has 0 to 9, where `characters.is_figure_digit` takes any script's digits.
fn is_label_digit(c: Char) -> Bool { c is '0'..='9' }

fn starts_small_word(text: Str) -> Bool {
  (word, _) = unicode.split_prefix_where(text, c => is_letter(c) or is_format(c))
  small_words.any(small => looks_like(word, small))
}

// True if the word is this ASCII one, apart from any format characters.
fn looks_like(word: Str, ascii: [u8]) -> Bool {
  var rest = ascii
  for c in word.chars {
    if is_format(c) { continue }
    if rest.is_empty() or Char(rest[0]) != c { return false }
    rest = rest[1..]
  }

  rest.is_empty()
}
