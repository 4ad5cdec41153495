// Finds the parts of a transcript that nobody spoke.

import masks
import unicode
import ./blocks { ByteSet, block_size }
import ./lines
import ./names
import ./pattern { Pattern }
import ./rules { Brackets, Rules }

// The bytes from `start` up to, but not including, `end`.
pub data Span { start: Size, end: Size } where start < end

pub type InsertionKind = heading | bracketed
pub data Insertion { kind: InsertionKind, span: Span }

pub type Layout { pub readonly labels: List<Span>, pub readonly insertions: List<Insertion> }
  where every i in 1..labels.size { labels[i - 1].end <= labels[i].start },
    every i in 1..insertions.size { insertions[i - 1].span.end <= insertions[i].span.start }

// Returns the turn that holds all of the span, or none if it crosses a label. Turn 0 is whatever
// comes before the first label, and each label starts the next.
pub fn Layout.turn_of(self, span: Span) -> Size? {
  claim (result is none) == @labels.any(label => label.start < span.end and span.start < label.end)
  claim if result is some(turn) {
    turn <= @labels.size and every i, label in @labels {
      if i < turn { label.end <= span.start } else { span.end <= label.start }
    }
  }

  turn = @labels.partition_point(label => label.end <= span.start)
  if turn < @labels.size and @labels[turn].start < span.end { none } else { turn }
}

// Returns the insertions that start within the span.
pub fn Layout.insertions_in(self, span: Span) -> [Insertion] {
  first = @insertions.partition_point(each => each.span.start < span.start)
  @insertions[first..@insertions.partition_point(each => each.span.start < span.end)]
}

// A quotation has no labels, and its first and last lines are never headings. Otherwise the start
// of "Order: sit down" would go unchecked, and "1984" would be taken for a page number.
pub type TextKind = transcript | quotation

pub simd fn scan(text: Str, rules: Rules, kind: TextKind) -> Layout {
  var scanner = Scanner.new(rules, kind)
  first_bytes = rules.brackets.flat_map(pair => ["{pair.open}"[0], "{pair.close}"[0]])
  stops = ByteSet.new(byte => lines.line_ends.has(byte) or first_bytes.has(byte))

  // Brackets wait for the end of their line, since those in a label or a heading don't count.
  var line_start: Size = 0, possible_brackets = List<Size>()
  for index in 0..text.size.ceil_div(block_size) {
    var found = stops.mask(blocks.block_at(text, index))
    while found != 0 {
      at = index * block_size + masks.first_set_bit(found)
      found = masks.clear_first_set_bit(found)
      byte = text.get(at) else break  // The rest of the block is padding.
      if lines.line_ends.has(byte) {
        scanner.read_line(text, line_start, at, possible_brackets)
        possible_brackets.clear()
        line_start = at + 1
      } else {
        possible_brackets.push(at)
      }
    }
  }

  scanner.read_line(text, line_start, text.size, possible_brackets)
  Layout { labels: take scanner.labels, insertions: take scanner.insertions }
}

type LabelMatcher = name_and_colon | pattern(Pattern)

type Scanner {
  kind: TextKind,
  speakers: List<LabelMatcher>,
  headings: List<Pattern>,
  brackets: List<BracketStack>,
  labels: List<Span> = [],
  insertions: List<Insertion> = [],
}

// Where one kind of bracket has been opened, and not yet closed. With one stack for all kinds, each
// stray closing bracket would have to search the whole of it.
type BracketStack { pair: Brackets, starts: List<Size> = [] }

fn Scanner.new(rules: Rules, kind: TextKind) -> Scanner {
  speakers = rules.speakers.map(label => match label {
    :name_and_colon => LabelMatcher.name_and_colon
    :pattern(source) => LabelMatcher.pattern(Pattern.new(source))
  })

  headings = rules.headings.map(source => Pattern.new(unicode.trim(source)))
  Scanner { kind, speakers, headings, brackets: rules.brackets.map(pair => BracketStack { pair }) }
}

fn Scanner.read_line(
  edit self,
  text: Str,
  line_start: Size,
  line_end: Size,
  possible_brackets: [Size],
) {
  visible = lines.without_indent(text[line_start..line_end])
  var start = line_end - visible.size
  line = unicode.trim(visible)
  if line.is_empty() { return }

  can_be_heading = @kind is :transcript or (line_start > 0 and line_end < text.size)

  // A label outranks the rest, since whatever swallowed one would join two speakers' words.
  if @kind is :transcript and @label_size(line) is some(size) {
    @labels.push(Span { start, end: start + size })
    for edit stack in @brackets { stack.starts.clear() }
    start += size
  } else if can_be_heading and @headings.any(pattern => pattern.matches(line)) {
    span = Span { start, end: start + line.size }
    @insertions.push(Insertion { kind: :heading, span })
    return
  }

  for at in possible_brackets {
    if at >= start { @read_bracket(text, at) }
  }
}

fn Scanner.read_bracket(edit self, text: Str, at: Size) {
  (c, width) = text.bytes.decode_char(at) else panic("the scan only stops at first bytes")

  // Closing comes first, so that a character such as * can both open and close.
  if @brackets.find_where(stack => stack.pair.close == c and stack.starts.size > 0) is some(kind) {
    starts = @brackets[kind].starts
    @add_bracketed(Span { start: starts[starts.size - 1], end: at + width })
  } else if edit @brackets.first_where(stack => stack.pair.open == c) is some(stack) {
    stack.starts.push(at)
  }
}

// Whatever began inside the span becomes part of it.
fn Scanner.add_bracketed(edit self, span: Span) {
  for edit stack in @brackets {
    while stack.starts.last() is some(start) and start >= span.start { stack.starts.pop() }
  }

  while @insertions.last() is some(inner) and inner.span.start > span.start { @insertions.pop() }
  @insertions.push(Insertion { kind: :bracketed, span })
}

fn Scanner.label_size(self, line: Str) -> Size? {
  for matcher in @speakers {
    size = match matcher {
      :name_and_colon => names.label_size(line)
      :pattern(pattern) => pattern.prefix_size(line)
    }

    if size is not none { return size }
  }

  none
}
