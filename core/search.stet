// Finds one folded text in another.

import parallel
import ./folding { Folded }
import ./index { Probe, cache_line, segment_size }
import ./layout { Span }

// How many of the index's groups are worth handing to another core.
const batch_size = 4

// Returns every span of the record's folded text that reads as the quotation does, in order. They
// may overlap, since an earlier one may turn out to cross a label, and mustn't hide a later one.
pub fn occurrences(record: Folded, quotation: Folded) -> List<Span> {
  require not quotation.text.is_empty()

  anchor = Anchor.new(quotation)
  probe = Probe.new(anchor.bytes)
  groups = record.index.group_count()
  batches = parallel.filled_by(groups.ceil_div(batch_size), batch => {
    first = batch * batch_size
    segments = record.index.candidates(probe, first, min(first + batch_size, groups))
    search_segments(record, segments, quotation, anchor)
  })

  // Where hyphens are optional, anchors in two batches can lead back to the same start.
  var spans = List<Span>()
  for batch in batches {
    next_start = if spans.last() is some(last) { last.start + 1 } else { 0 }
    spans.extend(batch[batch.partition_point(span => span.start < next_start)..])
  }

  spans
}

// The part of a quotation that's searched for, and how far before it a match can start.
type Anchor { bytes: [u8], min_lead: Size, max_lead: Size }

fn Anchor.new(quotation: Folded) -> Anchor {
  require not quotation.text.is_empty()

  part = longest_exact_part(quotation)

  // Before the anchor, the record may lack any of the quotation's hyphens, or have one at any join.
  Anchor {
    bytes: quotation.text.bytes[part.start..part.end],
    min_lead: quotation.text.bytes[..part.start].count(byte => byte != '-'),
    max_lead: part.start + quotation.joins.count(join => 0 < join <= part.start),
  }
}

// Returns the occurrences whose anchors start in these segments.
fn search_segments(
  record: Folded,
  segments: [Size],
  quotation: Folded,
  anchor: Anchor,
) -> List<Span> {
  var spans = List<Span>(), next_start = 0, k: Size = 0
  while k < segments.size {
    // Searching each of several close segments for a long anchor could read the same text in each.
    var next_anchor = segments[k] * segment_size, end_of_run = next_anchor
    while k < segments.size and segments[k] * segment_size < end_of_run + anchor.bytes.size {
      end_of_run = (segments[k] + 1) * segment_size
      k += 1
    }

    if segments.get(k) is some(next) { prefetch_segment(record.text, next) }
    text = record.text.bytes.first_items(end_of_run + anchor.bytes.size - 1)
    while text[next_anchor..].find_bytes(anchor.bytes) is some(distance) {
      at = next_anchor + distance
      next_anchor = at + 1
      if anchor.bytes.size == quotation.text.size {
        spans.push(Span { start: at, end: at + anchor.bytes.size })
        continue
      }

      for start in max(next_start, at - anchor.max_lead)..=at - anchor.min_lead {
        if match_end(record, start, quotation) is some(end) { spans.push(Span { start, end }) }
        next_start = start + 1
      }
    }
  }

  spans
}

fn prefetch_segment(text: [u8], segment: Size) {
  for at in 0..segment_size by cache_line { text.prefetch(segment * segment_size + at) }
}

// True if this part of the quotation has to match byte for byte, as it has no optional hyphen.
spec fn is_exact(quotation: Folded, start: Int, end: Int) -> Bool {
  0 <= start <= end <= quotation.text.size and every at in start..end {
    at == 0 or (quotation.text[at] != '-' and (at == start or not quotation.joins.has(at)))
  }
}

fn longest_exact_part(quotation: Folded) -> Span {
  require not quotation.text.is_empty()
  claim is_exact(quotation, result.start, result.end)
  claim never panics
  claim terminates

  var longest = Span { start: 0, end: 1 }, start: Size = 0
  for at in 1..quotation.text.size {
    invariant is_exact(quotation, longest.start, longest.end) and is_exact(quotation, start, at)

    if quotation.text[at] == '-' { start = at + 1 } else if quotation.has_join(at) { start = at }

    if at + 1 - start > longest.end - longest.start { longest = Span { start, end: at + 1 } }
  }

  longest
}

pub spec fn without_hyphens(text: [u8]) -> [u8] { text.filter(byte => byte != '-') }

// True if neither the quotation nor this stretch of the record has a broken word.
pub spec fn is_unbroken(record: Folded, start: Int, end: Int, quotation: Folded) -> Bool {
  quotation.joins.is_empty() and every join in record.joins { join <= start or join > end }
}

// Returns where the quotation ends in the record, if it's there at `start`. Nobody can tell whether
// a word that's broken as "well-" and "known" has a hyphen of its own, so where either text has a
// broken word, the other may have a hyphen.
pub fn match_end(record: Folded, start: Size, quotation: Folded) -> Size? {
  require not quotation.text.is_empty()
  claim if appears_at(record.text, quotation.text, start) { result == start + quotation.text.size }
  claim if result is some(end) {
    start < end <= record.text.size
      and record.text[start] == quotation.text[0]
      and without_hyphens(record.text.bytes[start..end]) == without_hyphens(quotation.text)
  }

  claim if result is some(end) and is_unbroken(record, start, end, quotation) {
    record.text.bytes[start..end] == quotation.text
  }

  claim if result is not none {
    has_anchor(record, start, quotation, longest_exact_part(quotation))
  }

  claim never panics
  claim terminates

  if record.text.get(start) != quotation.text[0] { return none }

  spec part = longest_exact_part(quotation)
  spec var anchor_at = start

  // A join may stand beside other hyphens, so it counts until the next byte that isn't one.
  var at = start + 1, quotation_joins = 0, is_record_joined = false
  for index in 1..quotation.text.size {
    spec said = record.text.bytes[start..at]
    spec wanted = quotation.text.bytes[..index]

    invariant start < at <= record.text.size and 0 <= quotation_joins <= index
    invariant if appears_at(record.text, quotation.text, start) { at == start + index }
    invariant without_hyphens(said) == without_hyphens(wanted)
    invariant if is_unbroken(record, start, at, quotation) {
      said == wanted and quotation_joins == 0 and not is_record_joined
    }

    invariant start + min_lead(quotation, index) <= at
      and at + quotation_joins <= start + index + joins_up_to(quotation, index - 1)
    invariant if part.start < index {
      start + min_lead(quotation, part.start)
          <= anchor_at
          <= start + part.start + joins_up_to(quotation, part.start)
        and appears_at(
          record.text,
          quotation.text.bytes[part.start..min(index, part.end)],
          anchor_at,
        )
    }

    invariant if part.start < index <= part.end {
      at == anchor_at + index - part.start and quotation_joins == 0
    }

    proof counts_join(quotation, index)
    byte = quotation.text[index]
    if quotation.has_join(index) { quotation_joins += 1 }
    if byte == '-' {
      is_record_joined = is_record_joined or record.has_join(at)
    } else {
      hyphens = record.text.bytes[at..].first_items(quotation_joins).skip(0, "-")
      proof adds_hyphens(record.text, start, at, at + hyphens)
      at += hyphens
      (quotation_joins, is_record_joined) = (0, false)
    }

    spec anchor_at = if index == part.start { at } else { anchor_at }
    proof adds_byte(quotation.text, 0, index)
    proof if at < record.text.size { adds_byte(record.text, start, at) }
    if record.text.get(at) == byte { at += 1 } else if not is_record_joined { return none }
  }

  prove appears_at(record.text, quotation.text.bytes[part.start..part.end], anchor_at)
  at
}

spec fn min_lead(quotation: Folded, size: Int) -> Int {
  without_hyphens(quotation.text.bytes.first_items(max(size, 0))).size
}

spec fn joins_up_to(quotation: Folded, at: Int) -> Int {
  quotation.joins.count(join => 0 < join <= at)
}

// True if this part of the quotation is in the record, as far from `start` as its hyphens allow.
spec fn has_anchor(record: Folded, start: Int, quotation: Folded, part: Span) -> Bool {
  part.end <= quotation.text.size
    and any at in start + min_lead(quotation, part.start)
        ..=start + part.start + joins_up_to(quotation, part.start) {
          appears_at(record.text, quotation.text.bytes[part.start..part.end], at)
        }
}

proof fn counts_join(quotation: Folded, at: Size) {
  require at > 0
  claim joins_up_to(quotation, at) >= joins_up_to(quotation, at - 1) + Int(quotation.joins.has(at))

  counts_item(quotation.joins, at)
}

proof fn counts_item(joins: [Size], at: Size) {
  require at > 0
  claim joins.count(join => 0 < join <= at)
    >= joins.count(join => 0 < join <= at - 1) + Int(joins.has(at))
}

proof fn adds_byte(text: [u8], start: Int, end: Int) {
  require 0 <= start <= end < text.size

  spec before = without_hyphens(text[start..end])
  claim without_hyphens(text[start..end + 1])
    == if text[end] == '-' { before } else { before + [text[end]] }
}

proof fn adds_hyphens(text: [u8], start: Int, middle: Int, end: Int) {
  require 0 <= start <= middle <= end <= text.size, every at in middle..end { text[at] == '-' }
  decreases end
  claim without_hyphens(text[start..end]) == without_hyphens(text[start..middle])

  if middle < end {
    adds_hyphens(text, start, middle, end - 1)
    adds_byte(text, start, end - 1)
  }
}
