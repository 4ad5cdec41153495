// Finds the parts of a transcript that nobody spoke.

import masks
import unicode
import ./blocks { ByteSet, block_size }
import ./lines
import ./pattern { Pattern }
import ./rules { Rules }

// The bytes from `start` up to, but not including, `end`.
pub data Span { start: Size, end: Size } where start < end

pub type InsertionKind = heading | bracketed
pub data Insertion { kind: InsertionKind, span: Span }

// The insertions are in order, and don't overlap.
pub data Layout { insertions: List<Insertion> = [] }

pub simd fn scan(text: Str, rules: Rules) -> Layout {
  var scanner = Scanner { headings: rules.headings.map(each => Pattern.new(unicode.trim(each))) }
  stops = ByteSet.new(byte => lines.line_ends.has(byte))
  var line_start: Size = 0
  for index in 0..text.size.ceil_div(block_size) {
    var found = stops.mask(blocks.block_at(text, index))
    while found != 0 {
      at = index * block_size + masks.first_set_bit(found)
      found = masks.clear_first_set_bit(found)
      scanner.read_line(text, line_start, at)
      line_start = at + 1
    }
  }

  scanner.read_line(text, line_start, text.size)
  scanner.layout
}

type Scanner { headings: List<Pattern>, layout: Layout = Layout {} }

fn Scanner.read_line(edit self, text: Str, line_start: Size, line_end: Size) {
  start = lines.skip_blanks(text, line_start)
  line = unicode.trim(text[start..line_end])
  if line.is_empty() { return }

  if @headings.any(pattern => pattern.matches(line)) {
    @layout.insertions.push(Insertion {
      kind: :heading,
      span: Span { start, end: start + line.size },
    })
  }
}
