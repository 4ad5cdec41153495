// Decides what becomes of each character.

import unicode
import ./lines
import ./neighbors { has_soft_hyphen_before, is_format, seen_before, seen_from, soft_hyphen }
import ./rules { Rules }
import ./utf8 { char_around }

// A `raised_point` is the middle dot of 1·5, which is retained as a full stop.
pub type Treatment = retained | raised_point | ignored | broken_word

pub const middle_dot = '·'
const decimal_comma = ','
const minus_sign = '\u{2212}'

// True if the character at this offset is a hyphen, soft or not, that follows a letter and ends its
// line. Several soft hyphens there are one break, at the first.
pub spec fn breaks_word(text: [u8], at: Int) -> Bool {
  c = char_around(text, at)
  (c is '-' | '\u{2010}' | '\u{2011}' or (c == '\u{ad}' and not has_soft_hyphen_before(text, at)))
    and is_letter(seen_before(text, at))
    and lines.ends_line(text, at + c.utf8_size())
}

spec fn is_between_letters(text: [u8], at: Int) -> Bool {
  0 < at < text.size - 1 and text[at - 1].is_letter() and text[at + 1].is_letter()
}

// True if three of 0 to 9 start here, and then the text ends or has something else in ASCII.
spec fn has_three_plain_digits(text: [u8], at: Int) -> Bool {
  text.get(at) is some('0'..='9')
    and text.get(at + 1) is some('0'..='9')
    and text.get(at + 2) is some('0'..='9')
    and text.get(at + 3) is not some('0'..='9' | 0x80..=0xff)
}

pub spec fn may_be_in_number(c: Char, rules: Rules) -> Bool {
  c == decimal_comma or rules.keep_between_digits.chars.has(c)
}

pub spec fn is_in_number(text: [u8], at: Int, c: Char) -> Bool {
  after = seen_from(text, at + c.utf8_size())
  fits_in_number(seen_before(text, at), c, after) or (is_en_dash(c) and after == '.')
}

// Decides about `c`, which is the character at this offset.
pub fn treatment(text: Str, at: Size, c: Char, rules: Rules) -> Treatment {
  spec is_there = text.is_boundary(at) and c == char_around(text, at)
  require at + c.utf8_size() <= text.size
  claim if is_there { (result is :broken_word) == breaks_word(text, at) }

  // Within a line, a hyphen between letters stays, so that "re-sign" can't pass for "resign".
  claim if is_there
      and c == '-'
      and not rules.ignore.chars.has(c)
      and is_between_letters(text, at) {
    result is :retained
  }

  spec is_ordinary = not is_hyphen(c) and (c != soft_hyphen or result is not :broken_word)
  claim if result is :raised_point {
    c == middle_dot and if is_there { is_in_number(text, at, c) }
  }

  claim if is_ordinary and not is_ignored(c, rules) { result is :retained | :raised_point }
  claim if is_there and is_ordinary and is_ignored(c, rules) {
    result is :ignored or (may_be_in_number(c, rules) and is_in_number(text, at, c))
  }

  // So 1,500 is 1500.
  claim if is_there
      and c == ','
      and is_ignored(c, rules)
      and not rules.keep_between_digits.chars.has(c)
      and has_three_plain_digits(text, at + 1) {
    result is :ignored
  }

  claim never panics
  claim terminates

  end = at + c.utf8_size()
  proof utf8.spells(text, at)
  proof if at > 0 { utf8.spells(text, at - 1) }
  proof if end < text.size { utf8.spells(text, end) }
  if is_word_break(text, at, c) { return :broken_word }
  if not is_ignored(c, rules) { return when_kept(text, at, c) }
  if rules.ignore.chars.has(c) { return :ignored }
  is_kept = if is_hyphen(c) {
    is_attached(text, at, end, rules)
  } else {
    is_number_mark(text, at, c, rules)
  }

  // Without this step, the proof takes a long search.
  prove if is_there and is_kept and not is_hyphen(c) {
    may_be_in_number(c, rules) and is_in_number(text, at, c)
  }

  if is_kept { when_kept(text, at, c) } else { :ignored }
}

inline fn when_kept(text: Str, at: Size, c: Char) -> Treatment {
  require at + c.utf8_size() <= text.size

  if is_raised_point(text, at, c) { :raised_point } else { :retained }
}

// True if a word is broken at `c`, which is the character at this offset.
pub inline fn is_word_break(text: Str, at: Size, c: Char) -> Bool {
  require at + c.utf8_size() <= text.size

  // If each of a run of soft hyphens looked past the others, that would take quadratic time.
  (is_hyphen(c) or (c == soft_hyphen and not neighbors.follows_soft_hyphen(text, at)))
    and is_letter(neighbors.before(text, at))
    and lines.is_at_line_end(text, at + c.utf8_size())
}

// True if the hyphen in `at..end` is part of a word or a number, as in re-sign and -5. One that
// stands alone or is doubled is a dash, which is ordinary punctuation.
fn is_attached(text: Str, at: Size, end: Size, rules: Rules) -> Bool {
  before = neighbors.before(text, at)
  after = neighbors.after(text, end)
  if is_hyphen(before) or is_hyphen(after) { return false }
  is_in_word(before)
    or is_in_word(after)
    or (after == '.' and starts_number(text, end, rules))
    or (may_end_first_part(before) and lines.is_at_line_end(text, end))
}

// True for what isn't a letter, but may come before a compound's hyphen, as in U.S.-backed and
// A+-rated. If the line wraps there, no letter follows to keep the hyphen.
fn may_end_first_part(c: Char) -> Bool {
  match unicode.category(c) {
    :decimal_number | :letter_number | :other_number => true
    :math_symbol | :currency_symbol | :modifier_symbol | :other_symbol => true
    else => c is '.' | '\'' | '’' | '"' | '”' | ')'
  }
}

// True if the point that follows a dash, which ends here, is kept and has a digit after it.
fn starts_number(text: Str, dash_end: Size, rules: Rules) -> Bool {
  point = neighbors.skip_formats(text, dash_end)
  point < text.size
    and is_figure_digit(neighbors.after(text, point + 1))
    and not rules.ignore.chars.has('.')
    and (rules.keep_between_digits.chars.has('.') or rules.keep.chars.has('.'))
}

// Returns the marks that `is_number_mark` can be true for.
pub fn number_marks(rules: Rules) -> List<Char> {
  claim every c: Char { result.has(c) == may_be_in_number(c, rules) }

  var marks = rules.keep_between_digits.char_list()
  marks.push(decimal_comma)
  marks
}

// True for punctuation that's kept because it's part of a number.
fn is_number_mark(text: Str, at: Size, c: Char, rules: Rules) -> Bool {
  require at + c.utf8_size() <= text.size
  claim if result and text.is_boundary(at) and text.is_boundary(at + c.utf8_size()) {
    may_be_in_number(c, rules) and is_in_number(text, at, c)
  }

  claim if result and has_three_plain_digits(text, at + 1) {
    rules.keep_between_digits.chars.has(c)
  }

  is_named = rules.keep_between_digits.chars.has(c)
  if is_named { stands_in_number(text, at, c, rules) } else { is_decimal_comma(text, at, c) }
}

// True if a mark that `keep_between_digits` names is in a number here.
fn stands_in_number(text: Str, at: Size, c: Char, rules: Rules) -> Bool {
  require at + c.utf8_size() <= text.size

  // If each of a run of format characters looked past the others, that would take quadratic time.
  if is_format(c) and not is_figure_digit(neighbors.char_before(text, at)) { return false }

  end = at + c.utf8_size()
  after = neighbors.after(text, end)
  fits_in_number(neighbors.before(text, at), c, after)
    or (is_en_dash(c) and after == '.' and starts_number(text, end, rules))
}

// True for the comma of 2,5, which is kept even if the rules don't name it. One with just three
// digits after it, as in 1,500, separates thousands instead.
fn is_decimal_comma(text: Str, at: Size, c: Char) -> Bool {
  require at + c.utf8_size() <= text.size

  c == decimal_comma and is_between_digits(text, at, c) and not has_three_digits(text, at + 1)
}

// True if 1,500 keeps its comma too. A caller who names the comma means it as a decimal mark.
pub fn keeps_thousands_comma(rules: Rules) -> Bool {
  claim result == rules.keep_between_digits.chars.has(',')

  rules.keep_between_digits.chars.has(decimal_comma)
}

// True for the middle dot of 1·5.
inline fn is_raised_point(text: Str, at: Size, c: Char) -> Bool {
  require at + c.utf8_size() <= text.size

  c == middle_dot and is_between_digits(text, at, c)
}

fn is_between_digits(text: Str, at: Size, c: Char) -> Bool {
  require at + c.utf8_size() <= text.size

  is_figure_digit(neighbors.before(text, at))
    and is_figure_digit(neighbors.after(text, at + c.utf8_size()))
}

// True if just three digits start here.
fn has_three_digits(text: Str, start: Size) -> Bool {
  claim if has_three_plain_digits(text, start) { result }

  var at = start
  for count in 0..3 {
    invariant if has_three_plain_digits(text, start) { at == start + count }

    at = neighbors.skip_formats(text, at)
    (c, width) = text.bytes.decode_char(at) else return false
    if not is_figure_digit(c) { return false }
    at += width
  }

  not is_figure_digit(neighbors.after(text, at))
}

// An en dash may be a minus sign, or in a range that wraps. A point may start a number, as in .5,
// but not where it ends an abbreviation or an ellipsis, as in No.10.
fn fits_in_number(before: Char, mark: Char, after: Char) -> Bool {
  if is_en_dash(mark) { return is_in_amount(before) or is_in_amount(after) }
  is_figure_digit(after)
    and if mark == '.' { not is_letter(before) and before != '.' } else { is_figure_digit(before) }
}

pub fn is_hyphen(c: Char) -> Bool { c is '-' | '\u{2010}' | '\u{2011}' }

// The figure dash and the full-width minus count too.
pub fn is_en_dash(c: Char) -> Bool { c is '–' | '\u{2012}' | '\u{ff0d}' }

fn folds_to_hyphen(c: Char) -> Bool { is_hyphen(c) or is_en_dash(c) or c == minus_sign }

fn is_in_word(c: Char) -> Bool { is_letter(c) or is_in_amount(c) }

// A unit's sign is part of its number, as in -£5 and 5%-10%.
fn is_in_amount(c: Char) -> Bool {
  is_figure_digit(c) or c is '%' | '‰' or unicode.category(c) is :currency_symbol
}

// Any script's decimal digit counts, and so does a fraction, but not a superscript or a subscript.
// Labels and patterns only know 0 to 9, as `Char.is_digit` does.
pub fn is_figure_digit(c: Char) -> Bool {
  if Int(c) < 0x80 { return c.is_digit() }
  c is '¼'..='¾' | '⅐'..='⅞' or unicode.category(c) is :decimal_number
}

// An accent or a vowel sign counts, since a word can be broken after one.
pub fn is_letter(c: Char) -> Bool {
  if Int(c) < 0x80 { return u8(Int(c)).is_letter() }
  unicode.is_letter(c) or unicode.category(c) is :nonspacing_mark | :spacing_mark | :enclosing_mark
}

// True if `c` is ignored wherever its neighbors don't give it a meaning.
pub fn is_ignored(c: Char, rules: Rules) -> Bool {
  claim if rules.ignore.chars.has(c) {
    result
  } else {
    result == (is_spacing_or_punctuation(c) and not rules.keep.chars.has(c))
  }

  rules.ignore.chars.has(c) or (is_spacing_or_punctuation(c) and not rules.keep.chars.has(c))
}

pub fn is_spacing_or_punctuation(c: Char) -> Bool {
  claim never panics
  claim terminates

  match unicode.category(c) {
    :space_separator | :line_separator | :paragraph_separator | :control | :format => true
    :open_punctuation | :close_punctuation | :initial_punctuation | :final_punctuation => true
    :connector_punctuation | :dash_punctuation | :other_punctuation => true
    else => false
  }
}

// Returns the bytes that a retained character folds to.
pub spec fn folded_bytes(c: Char) -> [u8] {
  claim 0 < result.size <= c.utf8_size() and is_utf8(result) and result[0] is not 0x80..=0xbf

  proof utf8_push([], Int(fold(c)))

  if ligature_letters(c) is some(letters) { letters.bytes } else { utf8_of(Int(fold(c))) }
}

// Returns the letters that a ligature stands for. They fit in its three bytes.
pub fn ligature_letters(c: Char) -> Str? {
  match c {
    '\u{fb00}' => "ff"
    '\u{fb01}' => "fi"
    '\u{fb02}' => "fl"
    '\u{fb03}' => "ffi"
    '\u{fb04}' => "ffl"
    '\u{fb05}' | '\u{fb06}' => "st"
    else => none
  }
}

// Unicode's simple case folding, with one spelling for what's typed as a hyphen. The result never
// takes more bytes than `c`, since each of its bytes needs an offset in the original.
pub fn fold(c: Char) -> Char {
  claim result.utf8_size() <= c.utf8_size()
  claim if Int(c) < 0x80 { Int(result) == u8(Int(c)).lower_ascii() }
  claim never panics
  claim terminates

  if Int(c) < 0x80 { return c.lower_ascii() }
  if folds_to_hyphen(c) { return '-' }
  folded = match unicode.fold_char(c) {
    // These two are longer than their capitals.
    'ⱥ' => 'Ⱥ'
    'ⱦ' => 'Ⱦ'
    other => other
  }

  // A later version of Unicode could have more like them, which characters.tests would report.
  if folded.utf8_size() <= c.utf8_size() { folded } else { c }
}
