import ./classes { Classes }
import ./conventions { Conventions }
import ./rules { Rules }

fn folded(text: Str) -> Folded {
  skipped = layout.scan(text, Conventions.new(Rules {}), :quotation)
  folding.fold(text, Classes.new(Rules {}), skipped)
}

test "a segment has the matches that start in it, right up to its last byte, and no others" {
  quotation = folded(each("a", "we will not abandon"))
  size = quotation.text.size
  anchor = Anchor.new(quotation, whole_of(quotation))
  for start in segment_size - size - 1..=segment_size + 1 {
    record = folded("x".repeat(start) + quotation.text + "xx")
    for segment in 0..record.text.size.ceil_div(segment_size) {
      spans = search_segments(
        record,
        [segment],
        quotation,
        anchor,
        proof_only((segment + 1) * segment_size),
      )
      expect spans.size == Int(start / segment_size == segment)
      expect spans.all(span => span == Span { start, end: start + size })
    }
  }
}
