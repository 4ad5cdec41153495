// A slow and obvious version of the package, written from the rules in REFERENCE.md. It works on
// lists of characters, and shares no code with the package.

part plain_check, plain_sentences

import quotefold { InterruptionKind, Label, Match, Passage, Rules, Span, Verdict }
import unicode

// A byte of the folded text, with its offset in the original and the index of its character.
pub data Retained { byte: u8, offset: Int, char_index: Int, is_before_break: Bool = false }

pub data Found { span: Span, speaker: Text?, interruptions: List<(InterruptionKind, Span)> }

pub fn Found.of(found: Match) -> Found {
  Found {
    span: found.span,
    speaker: found.speaker,
    interruptions: found.interruptions.map(each => (each.kind, each.span)),
  }
}

const hyphens = "-\u{2010}\u{2011}"
const en_dashes = "–\u{2012}\u{ff0d}"
const line_ends = "\n\r\u{c}\u{b}\u{85}\u{2028}\u{2029}"

pub type Record {
  rules: Rules,
  chars: List<Char>,
  // The offset of each character, and then the text's size.
  offsets: List<Int>,
  roles: List<Role>,
  // These include any that are inside brackets.
  headings: List<Span>,
  pub readonly retained: List<Retained>,
}

pub fn Record.new(text: Str, rules: Rules, is_quotation: Bool = false) -> Record {
  chars = text.char_list()
  line_roles = roles_of(chars, rules, is_quotation)
  var roles = copy line_roles
  mark_brackets(chars, rules, edit roles)

  var retained = List<Retained>(), offsets: List<Int> = [0]
  for at, c in chars {
    if roles[at] is :spoken and breaks_word(chars, at) {
      if edit retained.last() is some(last) { last.is_before_break = true }
    } else if roles[at] is :spoken and is_kept(chars, at, rules) {
      is_point = c == '·' and seen_beside(chars, at).all(is_digit)
      for k, byte in lower(if is_point { '.' } else { c }).bytes {
        retained.push(Retained { byte, offset: offsets[at] + k, char_index: at })
      }
    }

    offsets.push(offsets[at] + c.utf8_size())
  }

  var headings = List<Span>()
  for at, role in line_roles {
    if role == :heading(at) {
      end = at + run_size(line_roles[at..], each => each == role)
      headings.push(Span { start: offsets[at], end: offsets[end] })
    }
  }

  Record { rules, chars, offsets, roles, headings, retained }
}

// Returns none if there's nothing in the quotation to look for.
pub fn Record.find(self, quotation: Str) -> List<Found>? {
  wanted = Record.new(unicode.trim(quotation), @rules, is_quotation: true).retained
  if wanted.is_empty() { return none }

  var all_found = List<Found>()
  for start in 0..@retained.size {
    size = match_size(@retained[start..], wanted) else continue
    first = @retained[start].char_index
    end = @retained[start + size - 1].char_index + 1

    // A match has all of each character, which matters for a ligature.
    if @retained.get(start - 1)?.char_index == first { continue }
    if @retained.get(start + size)?.char_index == end - 1 { continue }
    if @roles[first..end].any(role => role is :label(_)) { continue }
    all_found.push(@describe(first, end))
  }

  all_found
}

// Returns how much of the start of `record` reads as `wanted`, by trying every way to allow a
// hyphen at a broken word.
// allow(may-not-terminate): each call has less of the quotation left.
fn match_size(record: [Retained], wanted: [Retained]) -> Int? {
  if wanted.is_empty() { return 0 }
  if record.first()?.byte != wanted[0].byte { return none }

  if match_size(record[1..], wanted[1..]) is some(size) { return 1 + size }
  if wanted[0].is_before_break and record.get(1)?.byte == '-' {
    if match_size(record[2..], wanted[1..]) is some(size) { return 2 + size }
  }

  if record[0].is_before_break {
    for skipped in 1..=run_size(wanted[1..], each => each.byte == '-') {
      if match_size(record[1..], wanted[1 + skipped..]) is some(size) { return 1 + size }
    }
  }

  none
}

fn Record.describe(self, first: Int, end: Int) -> Found {
  var found = Found { span: @span_of(first, end), speaker: none, interruptions: [] }
  if @roles[..first].last_where(role => role is :label(_)) is some(:label(start)) {
    label = Text.from_chars(@chars[start..@part_end(start)])
    found.speaker =
      unicode.trim_where(unicode.trim_where(label, is_invisible).trim_suffix(":"), is_invisible)
  }

  for at in first + 1..end {
    if @roles[at] is :spoken or @roles[at] == @roles[at - 1] { continue }
    kind: InterruptionKind = if @roles[at] is :heading(_) { :heading } else { :bracketed }
    found.interruptions.push((kind, @span_of(at, @part_end(at))))
  }

  found
}

fn Record.part_end(self, start: Int) -> Int {
  start + run_size(@roles[start..], role => role == @roles[start])
}

fn Record.span_of(self, first: Int, end: Int) -> Span {
  Span { start: @offsets[first], end: @offsets[end] }
}

// What a character is part of, with the index of that part's first character.
type Role = spoken | label(Int) | heading(Int) | bracketed(Int)

fn roles_of(chars: [Char], rules: Rules, is_quotation: Bool) -> List<Role> {
  var roles = List.filled(chars.size, Role.spoken), line_start = 0
  for line_end in 0..=chars.size {
    if line_end < chars.size and not is_in(chars[line_end], line_ends) { continue }
    var start = line_start, end = line_end
    while start < end and is_invisible(chars[start]) { start += 1 }
    while start < end and chars[end - 1].is_space() { end -= 1 }
    line = chars[start..end]
    is_spelled_out_heading =
      rules.headings.any(heading => spells_out_colon(heading) and is_heading(heading, line))
    speakers = rules.speakers.filter(label => label is :pattern(_) or not is_spelled_out_heading)
    label_sizes = speakers.filter_map(label => label_size(label, line))
    is_first_or_last = is_quotation and (line_start == 0 or line_end == chars.size)
    if not is_quotation and label_sizes.first() is some(size) {
      roles[start..start + size].fill(:label(start))
    } else if not is_first_or_last and rules.headings.any(heading => is_heading(heading, line)) {
      roles[start..end].fill(:heading(start))
    }

    line_start = line_end + 1
  }

  roles
}

fn mark_brackets(chars: [Char], rules: Rules, edit roles: [Role]) {
  var open = List<Int>()
  for at, c in chars {
    if roles[at] is :label(_) { open.clear() }
    if roles[at] is not :spoken { continue }
    closable = open.filter(
      start => rules.brackets.any(pair => pair.open == chars[start] and pair.close == c)
    )
    if closable.max() is some(start) {
      roles[start..at + 1].fill(:bracketed(start))
      open.retain(other => other < start)
    } else if rules.brackets.any(pair => pair.open == c) {
      open.push(at)
    }
  }
}

fn without_indent(pattern: Str) -> List<Char> {
  unicode.split_prefix_where(pattern, is_invisible).1.char_list()
}

fn seen_size(line: [Char]) -> Int { line.size - run_size(line.reversed(), is_invisible) }

fn is_heading(heading: Str, line: [Char]) -> Bool {
  ends(without_indent(unicode.trim(heading)), line, [0], none)
    .any(end => end == line.size or end == seen_size(line))
}

fn spells_out_colon(heading: Str) -> Bool {
  heading.replace(`\\`, "").replace(`\*`, "").cut('*').0.has(':')
}

fn label_size(label: Label, line: [Char]) -> Int? {
  if label is :pattern(source) {
    return ends(without_indent(source), line, [0], seen_size(line)).filter(n => n > 0).min()
  }

  places = List.filled_by(line.size, at => at).filter(at => not is_format(line[at]))
  places[try find_name_colon(places.map(at => line[at]))] + 1
}

fn find_name_colon(line: [Char]) -> Int? {
  var outside = List<Char>(), depth = 0
  for c in line {
    if is_in(c, "([") { depth += 1 }
    outside.push(if depth > 0 or is_in(c, ")]") { '.' } else { c })
    if is_in(c, ")]") and depth > 0 { depth -= 1 }
  }

  colon = try outside.find(':')
  if not unicode.is_upper(line[if is_in(line[0], "([") { 1 } else { 0 }]) { return none }
  if line[colon - 1].is_digit() and (line.get(colon + 1) else ' ').is_digit() { return none }
  name = Text.from_chars(outside[..colon])
  if unicode.words(name).all(word => is_name_word(word)) { colon } else { none }
}

fn is_name_word(word: Str) -> Bool {
  small_words = " al and bin d da de del der den di du for hon la le of on the to van von "
  (letters, _) = unicode.split_prefix_where(word, is_letter)
  if unicode.is_lower(word.char_list()[0]) and not small_words.contains(" {letters} ") {
    return false
  }

  word.chars.all(c => is_letter(c) or is_in(c, "0123456789.,'‘’&/{hyphens}"))
}

// Returns the end of every way in which the pattern matches from any of `starts`. There's a blank
// of no size at `blank_at`.
// allow(may-not-terminate): each call has less of the pattern left.
fn ends(pattern: [Char], line: [Char], starts: [Int], blank_at: Int?) -> List<Int> {
  first = pattern.first() else return starts
  earliest = starts.min() else return []
  if first == '*' {
    later = List.filled_by(line.size + 1 - earliest, k => earliest + k)
    return ends(pattern[1..], line, later, blank_at)
  }

  if first == '#' or first.is_space() {
    repeats = run_size(pattern, c => if first == '#' { c == '#' } else { c.is_space() })
    run_ends = starts.filter_map(at => {
      size = run_size(line[at..], c => if first == '#' { c.is_digit() } else { c.is_space() })
      if size > 0 or (first != '#' and at == blank_at) { some(at + size) } else { none }
    })

    return ends(pattern[repeats..], line, run_ends, blank_at)
  }

  used = if first == '\\' and pattern.size > 1 { 2 } else { 1 }
  matching = starts.filter(at => line.get(at) == pattern[used - 1])
  ends(pattern[used..], line, matching.map(at => at + 1), blank_at)
}

fn run_size<T>(items: [T], is_part: fn(T) -> Bool) -> Int {
  items.find_where(item => not is_part(item)) else items.size
}

fn is_in(c: Char, set: Str) -> Bool { set.chars.has(c) }

fn is_format(c: Char) -> Bool { unicode.category(c).label == "Cf" }

fn is_invisible(c: Char) -> Bool { c.is_space() or is_format(c) }

// Labels and patterns only know 0 to 9.
fn is_digit(c: Char) -> Bool {
  unicode.category(c).label == "Nd" or is_in(c, "¼½¾⅐⅑⅒⅓⅔⅕⅖⅗⅘⅙⅚⅛⅜⅝⅞")
}

fn is_in_amount(c: Char) -> Bool {
  is_digit(c) or is_in(c, "%‰") or unicode.category(c).label == "Sc"
}

// Returns what a reader sees on each side of a character.
fn seen_beside(chars: [Char], at: Int) -> [Char; 2] {
  [
    chars[..at].last_where(c => not is_format(c)) else ' ',
    chars[at + 1..].first_where(c => not is_format(c)) else ' ',
  ]
}

fn is_letter(c: Char) -> Bool { unicode.category(c).label[0] is 'L' | 'M' }

fn breaks_word(chars: [Char], at: Int) -> Bool {
  is_first_soft_hyphen = chars[at] == '\u{ad}'
    and chars[..at].last_where(c => c == '\u{ad}' or not is_format(c)) != '\u{ad}'
  (is_in(chars[at], hyphens) or is_first_soft_hyphen)
    and is_letter(seen_beside(chars, at)[0])
    and ends_line(chars, at)
}

fn ends_line(chars: [Char], at: Int) -> Bool {
  rest = chars[at + 1..]
  rest[..run_size(rest, c => not is_in(c, line_ends))].all(is_invisible)
}

// allow(may-not-terminate): each call is about a later character.
fn is_kept(chars: [Char], at: Int, rules: Rules) -> Bool {
  c = chars[at]
  beside = seen_beside(chars, at)
  if is_in(c, rules.ignore) { return false }
  if is_in(c, rules.keep) { return true }
  is_before_point = beside[1] == '.' and is_kept_leading_point(chars, at + 1, rules)
  if is_in(c, rules.keep_between_digits) and beside.all(is_digit) {
    // Of a run of format characters, only the first can be kept.
    return not is_format(c) or is_digit(chars[at - 1])
  }

  if is_in(c, rules.keep_between_digits) {
    if is_in(c, en_dashes) and (beside.any(is_in_amount) or is_before_point) { return true }
    if c == '.' and is_digit(beside[1]) { return not is_letter(beside[0]) and beside[0] != '.' }
  }

  if c == ',' and beside.all(is_digit) {
    rest = chars[at + 1..]
    figure = rest[..run_size(rest, each => is_digit(each) or is_format(each))]
    return figure.count(is_digit) != 3
  }

  if is_in(c, hyphens) {
    if beside.any(each => is_in(each, hyphens)) { return false }
    is_number_or_symbol = unicode.category(beside[0]).label[0] is 'N' | 'S'
    if (is_number_or_symbol or is_in(beside[0], ".'’\"”)")) and ends_line(chars, at) { return true }
    return is_before_point or beside.any(each => is_letter(each) or is_in_amount(each))
  }

  not ["P", "Z", "Cc", "Cf"].any(prefix => unicode.category(c).label.starts_with(prefix))
}

// True if the next character to be seen is a point that's kept, with a digit after it.
fn is_kept_leading_point(chars: [Char], from: Int, rules: Rules) -> Bool {
  at = from + run_size(chars[from..], is_format)
  is_digit(seen_beside(chars, at)[1]) and is_kept(chars, at, rules)
}

fn lower(c: Char) -> Text {
  if is_in(c, "{hyphens}{en_dashes}\u{2212}") { return "-" }
  if ["ff", "fi", "fl", "ffi", "ffl", "st", "st"].get(Int(c) - 0xfb00) is some(letters) {
    return letters
  }

  unicode.fold_simple("{c}").replace("ⱥ", "Ⱥ").replace("ⱦ", "Ⱦ")
}
