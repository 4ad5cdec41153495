// Shows that searching for the anchor, a few segments at a time, misses no occurrence.

part of search

spec fn Anchor.is_for(self, quotation: Folded) -> Bool {
  if quotation.text.is_empty() { return false }
  exact = longest_exact_stretch(quotation, whole_of(quotation))
  @bytes == quotation.text.bytes[exact.start..exact.end]
    and @min_lead == min_lead(quotation, exact.start)
    and @max_lead == exact.start + quotation.joins_between(0, exact.start)
}

// True if the spans have every occurrence that an anchor at this offset could belong to.
spec fn has_tried(
  record: Folded,
  quotation: Folded,
  anchor: Anchor,
  spans: [Span],
  at: Int,
) -> Bool {
  not appears_at(record.text, anchor.bytes, at)
    or misses_none(record, quotation, spans, at - anchor.max_lead, at - anchor.min_lead + 1)
}

// True if an anchor from `to` on can only lead to spans that these have, or to later ones.
spec fn has_no_hole(
  record: Folded,
  quotation: Folded,
  anchor: Anchor,
  spans: [Span],
  to: Int,
) -> Bool {
  spans.is_empty()
    or misses_none(record, quotation, spans, to - anchor.max_lead, spans[spans.size - 1].start + 1)
}

spec fn has_searched(
  record: Folded,
  quotation: Folded,
  anchor: Anchor,
  spans: [Span],
  from: Int,
  to: Int,
) -> Bool {
  are_occurrences(record, quotation, spans)
    and has_no_hole(record, quotation, anchor, spans, to)
    and every at in from..to { has_tried(record, quotation, anchor, spans, at) }
}

// True if the search can go on with anchors from `to`, and starts from `next_start`.
spec fn is_under_way(
  record: Folded,
  quotation: Folded,
  anchor: Anchor,
  spans: [Span],
  next_start: Int,
  to: Int,
) -> Bool {
  are_occurrences(record, quotation, spans)
    and next_start <= max(to - anchor.min_lead, 0)
    and (every span in spans { span.start < next_start })
    and misses_none(record, quotation, spans, to - anchor.max_lead, next_start)
}

proof fn merges(
  record: Folded,
  quotation: Folded,
  anchor: Anchor,
  spans: [Span],
  batch: [Span],
  known: Size,
  from: Int,
  to: Int,
) {
  spec next_start = if spans.last() is some(last) { last.start + 1 } else { 0 }

  require from <= to, known <= batch.size
  require has_searched(record, quotation, anchor, spans, 0, from),
    has_searched(record, quotation, anchor, batch, from, to)
  require every i, span in batch { (i < known) == (span.start < next_start) }

  spec merged = spans + batch[known..]
  claim has_searched(record, quotation, anchor, merged, 0, to)
}

spec fn min_lead(quotation: Folded, size: Int) -> Int {
  without_hyphens(quotation.text.bytes.first_items(max(size, 0))).size
}

// True if this stretch of the quotation is in the record, as far from `start` as its hyphens allow.
spec fn has_anchor(record: Folded, start: Int, quotation: Folded, exact: Span) -> Bool {
  exact.end <= quotation.text.size
    and any at in start + min_lead(quotation, exact.start)
        ..=start + exact.start + quotation.joins_between(0, exact.start) {
          appears_at(record.text, quotation.text.bytes[exact.start..exact.end], at)
        }
}

proof fn adds_byte(text: [u8], start: Int, end: Int) {
  require 0 <= start <= end < text.size

  spec before = without_hyphens(text[start..end])
  claim without_hyphens(text[start..end + 1])
    == if text[end] == '-' { before } else { before + [text[end]] }
}

pub proof fn adds_hyphens(text: [u8], start: Int, middle: Int, end: Int) {
  require 0 <= start <= middle <= end <= text.size, every at in middle..end { text[at] == '-' }
  decreases end
  claim without_hyphens(text[start..end]) == without_hyphens(text[start..middle])

  if middle < end { adds_hyphens(text, start, middle, end - 1) }
}
