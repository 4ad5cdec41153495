// Finds one folded text in another.

import parallel
import ./folding { Folded }
import ./index { Probe, cache_line, segment_size }
import ./layout { Span }

// How many of the index's groups are worth handing to another core.
const batch_size = 4

// Returns every span of the record's folded text that reads as the quotation does, in order. They
// may overlap, since an earlier one may turn out to cross a label, and mustn't hide a later one.
pub fn occurrences(record: Folded, quotation: Folded) -> List<Span> {
  require not quotation.text.is_empty()

  anchor = Anchor.new(quotation)
  probe = Probe.new(anchor.bytes)
  groups = record.index.group_count()
  batches = parallel.filled_by(groups.ceil_div(batch_size), batch => {
    first = batch * batch_size
    segments = record.index.candidates(probe, first, min(first + batch_size, groups))
    search_segments(record, segments, quotation, anchor)
  })

  // Where hyphens are optional, anchors in two batches can lead back to the same start.
  var spans = List<Span>()
  for batch in batches {
    next_start = if spans.last() is some(last) { last.start + 1 } else { 0 }
    spans.extend(batch[batch.partition_point(span => span.start < next_start)..])
  }

  spans
}

// The part of a quotation that's searched for, and how far before it a match can start.
type Anchor { bytes: [u8], min_lead: Size, max_lead: Size }

fn Anchor.new(quotation: Folded) -> Anchor {
  part = longest_exact_part(quotation)

  // Before the anchor, the record may lack any of the quotation's hyphens, or have one at any join.
  Anchor {
    bytes: quotation.text.bytes[part.start..part.end],
    min_lead: quotation.text.bytes[..part.start].count(byte => byte != '-'),
    max_lead: part.start + quotation.joins.count(join => join <= part.start),
  }
}

// Returns the occurrences whose anchors start in these segments.
fn search_segments(
  record: Folded,
  segments: [Size],
  quotation: Folded,
  anchor: Anchor,
) -> List<Span> {
  var spans = List<Span>(), next_start = 0, k: Size = 0
  while k < segments.size {
    // Searching each of several close segments for a long anchor could read the same text in each.
    var next_anchor = segments[k] * segment_size, end_of_run = next_anchor
    while k < segments.size and segments[k] * segment_size < end_of_run + anchor.bytes.size {
      end_of_run = (segments[k] + 1) * segment_size
      k += 1
    }

    if segments.get(k) is some(next) { prefetch_segment(record.text, next) }
    text = record.text.bytes.first_items(end_of_run + anchor.bytes.size - 1)
    while text[next_anchor..].find_bytes(anchor.bytes) is some(distance) {
      at = next_anchor + distance
      next_anchor = at + 1
      if anchor.bytes.size == quotation.text.size {
        spans.push(Span { start: at, end: at + anchor.bytes.size })
        continue
      }

      for start in max(next_start, at - anchor.max_lead)..=at - anchor.min_lead {
        if match_end(record, start, quotation) is some(end) { spans.push(Span { start, end }) }
        next_start = start + 1
      }
    }
  }

  spans
}

fn prefetch_segment(text: [u8], segment: Size) {
  for at in 0..segment_size by cache_line { text.prefetch(segment * segment_size + at) }
}

// Returns the longest part that has to match byte for byte, as it has no optional hyphen in it.
fn longest_exact_part(quotation: Folded) -> Span {
  var longest = Span { start: 0, end: 1 }, start: Size = 0
  for at in 1..quotation.text.size {
    if quotation.text[at] == '-' { start = at + 1 } else if quotation.has_join(at) { start = at }

    if at + 1 - start > longest.end - longest.start { longest = Span { start, end: at + 1 } }
  }

  longest
}

// Returns where the quotation ends in the record, if it's there at `start`. Nobody can tell whether
// a word that's broken as "well-" and "known" has a hyphen of its own, so where either text has a
// broken word, the other may have a hyphen.
fn match_end(record: Folded, start: Size, quotation: Folded) -> Size? {
  if record.text.get(start) != quotation.text[0] { return none }

  // A join may stand beside other hyphens, so it counts until the next byte that isn't one.
  var at = start + 1, quotation_joins = 0, is_record_joined = false
  for index in 1..quotation.text.size {
    byte = quotation.text[index]
    if quotation.has_join(index) { quotation_joins += 1 }
    if byte == '-' {
      is_record_joined = is_record_joined or record.has_join(at)
    } else {
      at += record.text.bytes[at..].first_items(quotation_joins).skip(0, "-")
      (quotation_joins, is_record_joined) = (0, false)
    }

    if record.text.get(at) == byte { at += 1 } else if not is_record_joined { return none }
  }

  at
}
