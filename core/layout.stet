// Finds the parts of a transcript that nobody spoke.

import masks
import unicode
import ./blocks { ByteSet, block_size }
import ./lines
import ./names
import ./pattern { Pattern }
import ./rules { Rules }

// The bytes from `start` up to, but not including, `end`.
pub data Span { start: Size, end: Size } where start < end

pub type InsertionKind = heading | bracketed
pub data Insertion { kind: InsertionKind, span: Span }

// Each list is in order, and nothing in either overlaps anything else.
pub data Layout { labels: List<Span> = [], insertions: List<Insertion> = [] }

pub simd fn scan(text: Str, rules: Rules) -> Layout {
  var scanner = Scanner.new(rules)
  stops = ByteSet.new(byte => lines.line_ends.has(byte))
  var line_start: Size = 0
  for index in 0..text.size.ceil_div(block_size) {
    var found = stops.mask(blocks.block_at(text, index))
    while found != 0 {
      at = index * block_size + masks.first_set_bit(found)
      found = masks.clear_first_set_bit(found)
      scanner.read_line(text, line_start, at)
      line_start = at + 1
    }
  }

  scanner.read_line(text, line_start, text.size)
  scanner.layout
}

type LabelMatcher = name_and_colon | pattern(Pattern)

type Scanner { speakers: List<LabelMatcher>, headings: List<Pattern>, layout: Layout = Layout {} }

fn Scanner.new(rules: Rules) -> Scanner {
  speakers = rules.speakers.map(label => match label {
    :name_and_colon => LabelMatcher.name_and_colon
    :pattern(source) => LabelMatcher.pattern(Pattern.new(source))
  })

  Scanner { speakers, headings: rules.headings.map(source => Pattern.new(unicode.trim(source))) }
}

fn Scanner.read_line(edit self, text: Str, line_start: Size, line_end: Size) {
  start = lines.skip_blanks(text, line_start)
  line = unicode.trim(text[start..line_end])
  if line.is_empty() { return }

  // A label comes first, since a heading that swallowed one would join two speakers' words.
  if @label_size(line) is some(size) {
    @layout.labels.push(Span { start, end: start + size })
  } else if @headings.any(pattern => pattern.matches(line)) {
    span = Span { start, end: start + line.size }
    @layout.insertions.push(Insertion { kind: :heading, span })
  }
}

fn Scanner.label_size(self, line: Str) -> Size? {
  for matcher in @speakers {
    size = match matcher {
      :name_and_colon => names.label_size(line)
      :pattern(pattern) => pattern.prefix_size(line)
    }

    if size is not none { return size }
  }

  none
}
