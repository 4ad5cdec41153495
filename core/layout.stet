// Finds the parts of a transcript that nobody spoke.

part proofs/layout

import masks
import parallel
import ./blocks { block_size }
import ./conventions { Conventions }
import ./lines
import ./names
import ./rules { Brackets }
import ./sieve
import ./utf8

// The bytes from `start` up to, but not including, `end`.
pub data Span { start: Size, end: Size } where start < end

// True if the span is of whole characters of the text.
pub spec fn Span.is_in(self, text: [u8]) -> Bool {
  text.is_boundary(@start) and text.is_boundary(@end)
}

pub type InsertionKind = heading | bracketed
pub data Insertion { kind: InsertionKind, span: Span }

pub type Layout {
  pub readonly labels: List<Span>,
  pub readonly insertions: List<Insertion>,
  // Every heading, even one that's inside brackets and so isn't an insertion of its own.
  pub readonly headings: List<Span>,
}
  claim every i in 1..@labels.size { @labels[i - 1].end <= @labels[i].start }
  claim every i in 1..@insertions.size { @insertions[i - 1].span.end <= @insertions[i].span.start }
  claim every j, later in @headings {
    every i in 0..j { @headings[i].end <= later.start }
  }

// True if each label, insertion and heading is of whole characters of the text.
pub spec fn Layout.fits(self, text: [u8]) -> Bool {
  (every label in @labels { label.is_in(text) })
    and (every each in @insertions { each.span.is_in(text) })
    and every heading in @headings { heading.is_in(text) }
}

// True if this byte is in a label or an insertion.
pub spec fn Layout.skips(self, at: Int) -> Bool {
  (any label in @labels { label.start <= at < label.end })
    or any each in @insertions { each.span.start <= at < each.span.end }
}

// Returns the turn that holds all of the span, or none if it crosses a label. Turn 0 is whatever
// comes before the first label, and each label starts the next.
pub fn Layout.turn_of(self, span: Span) -> Size? {
  claim (result is none) == @labels.any(label => label.start < span.end and span.start < label.end)
  claim if result is some(turn) {
    turn <= @labels.size and every i, label in @labels {
      if i < turn { label.end <= span.start } else { span.end <= label.start }
    }
  }

  turn = @labels.partition_point(label => label.end <= span.start)
  if turn < @labels.size and @labels[turn].start < span.end { none } else { turn }
}

// Returns the insertions that start within the span.
pub fn Layout.insertions_in(self, span: Span) -> [Insertion] {
  claim every each in result {
    @insertions.has(each) and span.start <= each.span.start < span.end
  }

  claim every each in @insertions {
    if span.start <= each.span.start < span.end { result.has(each) }
  }

  claim every i in 1..result.size { result[i - 1].span.end <= result[i].span.start }

  proof is_in_order(self)
  later = @insertions[@insertions.partition_point(each => each.span.start < span.start)..]
  later[..later.find_where(each => each.span.start >= span.end) else later.size]
}

// Returns the span of the insertion that has this byte, if any does.
pub fn Layout.insertion_at(self, at: Size) -> Span? {
  claim (result is none) == not @insertions.any(each => each.span.start <= at < each.span.end)
  claim if result is some(span) {
    span.start <= at < span.end and any each in @insertions { each.span == span }
  }

  proof is_in_order(self)
  next = try @insertions.get(@insertions.partition_point(each => each.span.end <= at))
  if next.span.start <= at { next.span } else { none }
}

// Returns the latest heading that ends by this offset.
pub fn Layout.heading_before(self, at: Size) -> Span? {
  claim result == @headings.last_where(heading => heading.end <= at)

  @headings.get(@headings.partition_point(heading => heading.end <= at) - 1)
}

// A quotation has no labels, and its first and last lines are never headings. Otherwise the start
// of "Order: sit down" would go unchecked, and "1984" would be taken for a page number.
pub type TextKind = transcript | quotation

// Returns the label that this line starts with, by reading nothing but the line.
pub spec fn label_of(text: Str, line: Span, conventions: Conventions) -> Span? {
  opaque

  claim if result is some(label) {
    lines.is_line(text, line.start, line.end)
      and line.start <= label.start
      and label.end <= line.end
  }

  if text.size > Size.max_items()
      or not line.is_in(text)
      or not lines.is_line(text, line.start, line.end) {
    return none
  }

  whole = line_text(text, line)
  start = line.end - lines.without_indent(whole).size
  size = try conventions.label_in(lines.visible(whole))
  if 0 < size <= line.end - start { Span { start, end: start + size } } else { none }
}

fn line_text(text: Str, line: Span) -> Str {
  require text.is_boundary(line.start), text.is_boundary(line.end)

  text[line.start..line.end]
}

// True if these are the labels of the lines that start in `start..end`, and no others.
pub spec fn are_labels_of(
  labels: [Span],
  text: Str,
  conventions: Conventions,
  start: Int,
  end: Int,
) -> Bool {
  (every line: Span {
    if start <= line.start < end and label_of(text, line, conventions) is some(label) {
      labels.has(label)
    }
  })
    and every label in labels {
      any line: Span { label_of(text, line, conventions) == label }
    }
}

// No bracket stays open past a label, so a transcript is cut at labels and scanned on all cores.
// Tests make the parts small.
pub fn scan(
  text: Str,
  conventions: Conventions,
  kind: TextKind,
  part_size: Size = 1 << 20,
) -> Layout {
  require part_size > 0
  claim result.fits(text)
  claim if kind is :transcript {
    are_labels_of(result.labels, text, conventions, 0, text.size)
  } else {
    result.labels.is_empty()
  }

  claim never panics
  claim terminates

  var cuts: List<Size> = [0]
  if kind is :transcript {
    found = parallel.filled_by(text.size / part_size, k => {
      end = (k + 1) * part_size
      find_label_line(text, end - part_size.ceil_div(16), end, conventions)
    })

    for k, cut in found {
      invariant cuts.size > 0 and cuts[0] == 0 and cuts[cuts.size - 1] <= k * part_size
      invariant every i, each in cuts {
        each <= text.size
          and lines.is_line_end_byte(text, each - 1)
          and text.is_boundary(each)
          and (i == 0 or cuts[i - 1] <= each)
      }

      if cut is some(at) { cuts.push(at) }
    }
  }

  cuts.push(text.size)
  parts =
    parallel.filled_by(cuts.size - 1, k => scan_part(text, cuts[k], cuts[k + 1], conventions, kind))

  prove every k, part in parts {
    are_within(text, part.labels, part.insertions, cuts[k], cuts[k + 1])
      and are_headings_within(text, part.headings, cuts[k], cuts[k + 1])
  }

  var label_count = 0, insertion_count = 0
  for k, part in parts {
    invariant 0 <= label_count <= cuts[k] and 0 <= insertion_count <= cuts[k]

    label_count += part.labels.size
    insertion_count += part.insertions.size
  }

  var labels = List<Span>(), insertions = List<Insertion>(), headings = List<Span>()
  labels.reserve_exact(label_count)
  insertions.reserve_exact(insertion_count)
  for k, part in take parts {
    invariant are_within(text, labels, insertions, 0, cuts[k])
    invariant are_headings_within(text, headings, 0, cuts[k])
    invariant has_labels(labels, text, conventions, kind, 0, cuts[k])

    proof appends_labels(labels, part.labels, text, conventions, kind, cuts[k], cuts[k + 1])
    labels.extend(part.labels)
    insertions.extend(part.insertions)
    headings.extend(part.headings)
  }

  Layout { labels, insertions, headings }
}

// Returns the start of a line that has a label, if one follows a line end in `from..to`. Only
// blanks may come before the label, since an invisible bracket there could close an earlier one.
fn find_label_line(text: Str, from: Size, to: Size, conventions: Conventions) -> Size? {
  proved require from <= to <= text.size
  claim if result is some(start) {
    from < start <= to and text.is_boundary(start) and lines.is_line_end_byte(text, start - 1)
  }

  var end = lines.find_end(text, from, to), known = names.Known.new()
  while end < to {
    start = utf8.next_boundary(text, end + 1)
    if start > to { break }
    proof lines.keeps_chars_whole(text, end + 1)
    end = lines.find_end(text, start, text.size)
    whole = text[start..end]
    line = lines.visible(whole)
    if conventions.label_size(line, edit known) is not none and whole.trim().starts_with(line) {
      return start
    }
  }

  none
}

// Scans the lines in `start..end`.
fn scan_part(
  text: Str,
  start: Size,
  end: Size,
  conventions: Conventions,
  kind: TextKind,
) -> Scanner {
  proved require start <= end, is_cut(text, start), is_cut(text, end)
  claim are_within(text, result.labels, result.insertions, start, end)
  claim are_headings_within(text, result.headings, start, end)
  claim has_labels(result.labels, text, conventions, kind, start, end)
  claim result.labels.size <= end - start and result.insertions.size <= end - start

  var scanner = Scanner { kind, brackets: conventions.brackets.map(pair => BracketStack { pair }) }
  var at = start, passed = List<Span>(), known = names.Known.new()
  while at < end {
    invariant scanner.has_read(text, start, at)
      and has_labels(scanner.labels, text, conventions, kind, start, at)
    decreases end - at

    sifted_from = at
    at = sift(text, at, end, conventions, edit passed)
    if at <= sifted_from { never }
    for i, line in passed {
      spec read_to = if i == 0 { sifted_from } else { passed[i - 1].end }

      invariant scanner.has_read(text, start, read_to) and scanner.kind == kind
      invariant has_labels(scanner.labels, text, conventions, kind, start, read_to)

      scanner.read_line(text, line, conventions, edit known, proof_only(start))
    }

    passed.clear()
  }

  prove every i, label in scanner.labels { start + i < label.end }
  prove every i, each in scanner.insertions { start + i < each.span.end }
  scanner
}

// Sifts some of the lines in `start..end`, and returns where the next one starts.
inline fn sift(
  text: Str,
  start: Size,
  end: Size,
  conventions: Conventions,
  edit passed: List<Span>,
) -> Size {
  proved require start < end, is_cut(text, start), is_cut(text, end), passed.is_empty()
  claim start < result <= end
    and is_cut(text, result)
    and sieve.are_lines_in(text, passed, start, result)
  claim every j, later in passed {
    every i in 0..j { passed[i].end <= later.start }
  }

  claim every line: Span {
    if start <= line.start < result and label_of(text, line, conventions) is not none {
      passed.has(line)
    }
  }

  claim every line in passed { line.is_in(text) } by { lines.keeps_chars_whole(text, line.start) }

  prove every at in -1..end {
    lines.is_line_end_byte(text.bytes[..end], at) == lines.is_line_end_byte(text, at)
  }

  conventions.sieve.sift(text[..end], start, edit passed)
}

type Scanner {
  kind: TextKind,
  brackets: List<BracketStack>,
  labels: List<Span> = [],
  insertions: List<Insertion> = [],
  headings: List<Span> = [],
}

// Where one kind of bracket has been opened, and not yet closed. With one stack for all kinds, each
// stray closing bracket would have to search the whole of it.
type BracketStack { pair: Brackets, starts: List<Size> = [] }

simd fn Scanner.read_line(
  edit self,
  text: Str,
  whole: Span,
  conventions: Conventions,
  edit known: names.Known,
  part_start: ProofOnly<Size>,
) {
  from text
  proved require whole.is_in(text), @has_read(text, part_start, whole.start)
  proved require lines.is_line(text, whole.start, whole.end)
  claim @has_read(text, part_start, whole.end) and @kind == old @kind
  claim @labels
    == if @kind is :transcript and label_of(text, whole, conventions) is some(label) {
      old @labels + [label]
    } else {
      old @labels
    }

  visible = lines.without_indent(line_text(text, whole))
  var start = whole.end - visible.size
  line = lines.without_final_blanks(visible)

  // A bracket may be invisible, and so be part of the indent.
  @read_brackets(text, whole.start, start, conventions, part_start)
  if line.is_empty() { return }

  prove text.is_boundary(start + line.size) by { utf8_match(text, line, start) }
  can_be_heading = @kind is :transcript or (whole.start > 0 and whole.end < text.size)

  // A label outranks the rest, since whatever swallowed one would join two speakers' words.
  if @kind is :transcript and conventions.label_size(line, edit known) is some(size) {
    @labels.push(Span { start, end: start + size })
    for edit stack in @brackets { stack.starts.clear() }
    start += size
  } else if can_be_heading and conventions.is_heading(line) {
    span = Span { start, end: start + line.size }
    @insertions.push(Insertion { kind: :heading, span })
    @headings.push(span)
    return
  }

  @read_brackets(text, start, whole.end, conventions, part_start)
}

inline fn Scanner.read_brackets(
  edit self,
  text: Str,
  start: Size,
  end: Size,
  conventions: Conventions,
  part_start: ProofOnly<Size>,
) {
  proved require start <= end, text.is_boundary(end), @has_read(text, part_start, start)
  claim @has_read(text, part_start, end)

  spec var read_to = start
  for block in start..end by block_size {
    bytes = blocks.block_at(text.bytes[block..], 0)
    var found = conventions.bracket_bytes.mask(bytes)
    spec var from = 0
    while found != 0 {
      invariant 0 <= from <= 64 and read_to <= end and @has_read(text, part_start, read_to)
      invariant every i in block + from..read_to { is_continuation_byte(text, i) }
      invariant every k in 0..64 {
        if has_bit(found, k) { k >= from and not is_continuation_byte(text, block + k) }
      }

      at = block + masks.first_set_bit(found)
      if at >= end { return }
      proof utf8.whole_char_at(text, at)
      @read_bracket(text, at, part_start)
      spec read_to = at + utf8_width(text[at])
      spec from = at - block + 1
      found = masks.clear_first_set_bit(found)
    }
  }
}

fn Scanner.read_bracket(edit self, text: Str, at: Size, part_start: ProofOnly<Size>) {
  proved require at < text.size, text.is_boundary(at), @has_read(text, part_start, at)
  claim @has_read(text, part_start, at + utf8_width(text[at]))

  proof utf8.whole_char_at(text, at)
  (c, width) = text.bytes.decode_char(at) else never

  // Closing comes first, so that a character such as * can both open and close.
  if @innermost_closed_by(c) is some(start) {
    @add_bracketed(Span { start, end: at + width }, proof_only(text), part_start)
    return
  }

  // Several pairs may open alike, and any of them can close it.
  for edit stack in @brackets {
    if stack.pair.open == c { stack.starts.push(at) }
  }
}

// Returns the start of the latest open bracket that this character can close.
inline fn Scanner.innermost_closed_by(self, c: Char) -> Size? {
  claim if result is some(start) {
    any stack in @brackets { stack.starts.last() == start }
  }

  var innermost: Size? = none
  for stack in @brackets {
    if stack.pair.close == c and stack.starts.last() is some(start) {
      innermost = max(innermost else start, start)
    }
  }

  innermost
}

// Whatever began inside the span becomes part of it.
fn Scanner.add_bracketed(
  edit self,
  span: Span,
  text: ProofOnly<[u8]>,
  part_start: ProofOnly<Size>,
) {
  proved require part_start <= span.start, span.is_in(text), @has_read(text, part_start, span.end)
  proved require every each in @insertions {
    span.start < each.span.start or each.span.end <= span.start
  }

  claim @has_read(text, part_start, span.end)

  for k, edit stack in @brackets {
    invariant every i in 0..k {
      are_open(text, @brackets[i].starts, @insertions, part_start, span.start)
    }

    while stack.starts.last() is some(start) and start >= span.start { stack.starts.pop() }
  }

  while @insertions.last() is some(inner) and inner.span.start > span.start { @insertions.pop() }

  @insertions.push(Insertion { kind: :bracketed, span })
}
