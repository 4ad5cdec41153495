// Finds the parts of a transcript that nobody spoke.

import masks
import parallel
import unicode
import ./blocks { block_size }
import ./conventions { Conventions }
import ./lines
import ./names
import ./rules { Brackets }

// The bytes from `start` up to, but not including, `end`.
pub data Span { start: Size, end: Size } where start < end

pub type InsertionKind = heading | bracketed
pub data Insertion { kind: InsertionKind, span: Span }

pub type Layout { pub readonly labels: List<Span>, pub readonly insertions: List<Insertion> }
  where every i in 1..labels.size { labels[i - 1].end <= labels[i].start },
    every i in 1..insertions.size { insertions[i - 1].span.end <= insertions[i].span.start }

// Returns the turn that holds all of the span, or none if it crosses a label. Turn 0 is whatever
// comes before the first label, and each label starts the next.
pub fn Layout.turn_of(self, span: Span) -> Size? {
  claim (result is none) == @labels.any(label => label.start < span.end and span.start < label.end)
  claim if result is some(turn) {
    turn <= @labels.size and every i, label in @labels {
      if i < turn { label.end <= span.start } else { span.end <= label.start }
    }
  }

  turn = @labels.partition_point(label => label.end <= span.start)
  if turn < @labels.size and @labels[turn].start < span.end { none } else { turn }
}

// Returns the insertions that start within the span.
pub fn Layout.insertions_in(self, span: Span) -> [Insertion] {
  later = @insertions[@insertions.partition_point(each => each.span.start < span.start)..]
  later[..later.find_where(each => each.span.start >= span.end) else later.size]
}

// A quotation has no labels, and its first and last lines are never headings. Otherwise the start
// of "Order: sit down" would go unchecked, and "1984" would be taken for a page number.
pub type TextKind = transcript | quotation

// No bracket stays open past a label, so a transcript is cut at labels and scanned on all cores.
// Tests make the parts small.
pub fn scan(
  text: Str,
  conventions: Conventions,
  kind: TextKind,
  part_size: Size = 1 << 20,
) -> Layout {
  require part_size > 0

  var cuts: List<Size> = [0]
  if kind is :transcript {
    found = parallel.filled_by(text.size / part_size, k => {
      find_label_line(
        text,
        (k + 1) * part_size - part_size.ceil_div(16),
        (k + 1) * part_size,
        conventions,
      )
    })

    cuts.append(found.filter_map(cut => cut))
  }

  cuts.push(text.size)
  parts = parallel.filled_by(
    cuts.size - 1,
    k => scan_part(text[..cuts[k + 1]], cuts[k], conventions, kind),
  )

  var labels = List<Span>(), insertions = List<Insertion>()
  labels.reserve_exact(parts.sum(part => part.labels.size))
  insertions.reserve_exact(parts.sum(part => part.insertions.size))
  for part in take parts {
    labels.extend(part.labels)
    insertions.extend(part.insertions)
  }

  Layout { labels, insertions }
}

// Returns the start of a line that has a label, if one follows a line end in `from..to`.
fn find_label_line(text: Str, from: Size, to: Size, conventions: Conventions) -> Size? {
  var start = from + text.bytes[from..to].find_in_or_end(lines.line_ends) + 1
  var known = names.Known.new()
  while start <= to {
    end = start + text.bytes[start..].find_in_or_end(lines.line_ends)
    line = unicode.trim(lines.without_indent(text[start..end]))
    if conventions.label_size(line, edit known) is not none { return start }
    start = end + 1
  }

  none
}

// Scans from `start` to the end of `text`.
fn scan_part(text: Str, start: Size, conventions: Conventions, kind: TextKind) -> Scanner {
  var scanner = Scanner { kind, brackets: conventions.brackets.map(pair => BracketStack { pair }) }
  var at = start, passed = List<Span>(), known = names.Known.new()
  while at < text.size {
    at = conventions.sieve.sift(text, at, edit passed)
    for line in passed { scanner.read_line(text, line, conventions, edit known) }
    passed.clear()
  }

  scanner
}

type Scanner {
  kind: TextKind,
  brackets: List<BracketStack>,
  labels: List<Span> = [],
  insertions: List<Insertion> = [],
}

// Where one kind of bracket has been opened, and not yet closed. With one stack for all kinds, each
// stray closing bracket would have to search the whole of it.
type BracketStack { pair: Brackets, starts: List<Size> = [] }

simd fn Scanner.read_line(
  edit self,
  text: Str,
  whole: Span,
  conventions: Conventions,
  edit known: names.Known,
) {
  from text

  visible = lines.without_indent(text[whole.start..whole.end])
  var start = whole.end - visible.size
  line = unicode.trim(visible)
  if line.is_empty() { return }

  can_be_heading = @kind is :transcript or (whole.start > 0 and whole.end < text.size)

  // A label outranks the rest, since whatever swallowed one would join two speakers' words.
  if @kind is :transcript and conventions.label_size(line, edit known) is some(size) {
    @labels.push(Span { start, end: start + size })
    for edit stack in @brackets { stack.starts.clear() }
    start += size
  } else if can_be_heading and conventions.is_heading(line) {
    span = Span { start, end: start + line.size }
    @insertions.push(Insertion { kind: :heading, span })
    return
  }

  for block in start..whole.end by block_size {
    var found = conventions.bracket_bytes.mask(blocks.block_at(text.bytes[block..], 0))
    while found != 0 {
      at = block + masks.first_set_bit(found)
      if at >= whole.end { return }
      @read_bracket(text, at)
      found = masks.clear_first_set_bit(found)
    }
  }
}

fn Scanner.read_bracket(edit self, text: Str, at: Size) {
  (c, width) = text.bytes.decode_char(at) else panic("the scan only stops at first bytes")

  // Closing comes first, so that a character such as * can both open and close.
  if @brackets.find_where(stack => stack.pair.close == c and stack.starts.size > 0) is some(kind) {
    starts = @brackets[kind].starts
    @add_bracketed(Span { start: starts[starts.size - 1], end: at + width })
  } else if edit @brackets.first_where(stack => stack.pair.open == c) is some(stack) {
    stack.starts.push(at)
  }
}

// Whatever began inside the span becomes part of it.
fn Scanner.add_bracketed(edit self, span: Span) {
  for edit stack in @brackets {
    while stack.starts.last() is some(start) and start >= span.start { stack.starts.pop() }
  }

  while @insertions.last() is some(inner) and inner.span.start > span.start { @insertions.pop() }
  @insertions.push(Insertion { kind: :bracketed, span })
}
