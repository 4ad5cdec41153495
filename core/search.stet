// Finds one folded text in another.

part proofs/search

import parallel
import ./folding { Folded }
import ./index { Probe, cache_line, group_segments, segment_size }
import ./layout { Span }
import ./utf8 { boundary_from }

// How many of the index's groups are worth handing to another core.
const batch_size = 4
const batch_bytes = batch_size * group_segments * segment_size

// True if these are spans where the record reads as the quotation does, in order.
pub spec fn are_occurrences(record: Folded, quotation: Folded, spans: [Span]) -> Bool {
  not quotation.text.is_empty() and every j, span in spans {
    match_end(record, span.start, quotation) == span.end
      and every i in 0..j { spans[i].start < span.start }
  }
}

// True if no occurrence that starts in `from..to` is missing from the spans.
pub spec fn misses_none(
  record: Folded,
  quotation: Folded,
  spans: [Span],
  from: Int,
  to: Int,
) -> Bool {
  not quotation.text.is_empty() and every start in max(from, 0)..min(to, record.text.size) {
    match_end(record, start, quotation) is none or any span in spans { span.start == start }
  }
}

// Returns every span of the record's folded text that reads as the quotation does, in order. They
// may overlap, since an earlier one may turn out to cross a label, and mustn't hide a later one.
pub fn occurrences(record: Folded, quotation: Folded) -> List<Span> {
  require not quotation.text.is_empty()
  claim are_occurrences(record, quotation, result)
  claim misses_none(record, quotation, result, 0, record.text.size)
  claim never panics
  claim terminates

  anchor = Anchor.new(quotation, whole_of(quotation))
  probe = Probe.new(anchor.bytes)
  batches = parallel.filled_by(record.index.group_count().ceil_div(batch_size), batch => {
    search_batch(record, batch, quotation, anchor, probe)
  })

  // Where hyphens are optional, anchors in two batches can lead back to the same start.
  var spans = List<Span>()
  for k, batch in batches {
    invariant has_searched(record, quotation, anchor, spans, 0, k * batch_bytes)

    next_start = if spans.last() is some(last) { last.start + 1 } else { 0 }
    known = batch.partition_point(span => span.start < next_start)
    proof merges(
      record,
      quotation,
      anchor,
      spans,
      batch,
      known,
      k * batch_bytes,
      (k + 1) * batch_bytes,
    )
    spans.extend(batch[known..])
  }

  // Each occurrence has an anchor, so trying every anchor has found them all.
  prove every at in 0..record.text.size { has_tried(record, quotation, anchor, spans, at) }
  spans
}

// The longest stretch of some words that has no optional hyphen. It's what is searched for, by a
// lookup and by each part of a check alike.
pub type Anchor {
  pub readonly bytes: [u8],
  // How far before it those words can start in the record.
  pub readonly min_lead: Size,
  pub readonly max_lead: Size,
} where 0 < bytes.size and min_lead <= max_lead

// Returns the anchor of this span of the quotation's folded text.
pub inline fn Anchor.new(quotation: Folded, wanted: Span) -> Anchor {
  require wanted.end <= quotation.text.size
  claim result.max_lead <= 2 * (wanted.end - wanted.start)
  claim if wanted == whole_of(quotation) { result.is_for(quotation) }
  claim never panics
  claim terminates

  exact = longest_exact_stretch(quotation, wanted)
  lead = quotation.text.bytes[wanted.start..exact.start]

  // Before the anchor, the record may lack any of the quotation's hyphens, or have one at any join.
  Anchor {
    bytes: quotation.text.bytes[exact.start..exact.end],
    min_lead: lead.count(byte => byte != '-'),
    max_lead: lead.size + quotation.count_joins(wanted.start, exact.start),
  }
}

fn whole_of(quotation: Folded) -> Span {
  require not quotation.text.is_empty()

  Span { start: 0, end: quotation.text.size }
}

// True if `start..end` of what's wanted has to match byte for byte, as it has no optional hyphen.
spec fn is_exact(quotation: Folded, wanted: Span, start: Int, end: Int) -> Bool {
  wanted.start <= start <= end <= wanted.end <= quotation.text.size and every at in start..end {
    at == wanted.start
      or (quotation.text[at] != '-' and (at == start or not quotation.joins.has(at)))
  }
}

fn longest_exact_stretch(quotation: Folded, wanted: Span) -> Span {
  require wanted.end <= quotation.text.size
  claim is_exact(quotation, wanted, result.start, result.end)
  claim never panics
  claim terminates

  var longest = Span { start: wanted.start, end: wanted.start + 1 }, start = wanted.start
  for at in wanted.start + 1..wanted.end {
    invariant is_exact(quotation, wanted, longest.start, longest.end)
      and is_exact(quotation, wanted, start, at)

    if quotation.text[at] == '-' { start = at + 1 } else if quotation.has_join(at) { start = at }

    if at + 1 - start > longest.end - longest.start { longest = Span { start, end: at + 1 } }
  }

  longest
}

fn search_batch(
  record: Folded,
  batch: Size,
  quotation: Folded,
  anchor: Anchor,
  probe: Probe,
) -> List<Span> {
  require batch * batch_size < record.index.group_count()
  proved require anchor.is_for(quotation), probe.is_for(anchor.bytes)
  claim has_searched(
    record,
    quotation,
    anchor,
    result,
    batch * batch_bytes,
    (batch + 1) * batch_bytes,
  )

  first = batch * batch_size
  segments =
    record.index.candidates(probe, first, min(first + batch_size, record.index.group_count()))
  prove every at in batch * batch_bytes..(batch + 1) * batch_bytes {
    if appears_at(record.text, anchor.bytes, at) { segments.has(at / segment_size) }
  } by {
    index.hides_nothing(record.index, record.text, probe, anchor.bytes, at)
  }

  search_segments(record, segments, quotation, anchor, proof_only((batch + 1) * batch_bytes))
}

// Returns the occurrences whose anchors start in these segments, which all end by `limit`.
fn search_segments(
  record: Folded,
  segments: [Size],
  quotation: Folded,
  anchor: Anchor,
  limit: ProofOnly<Int>,
) -> List<Span> {
  proved require anchor.is_for(quotation), limit >= 0
  proved require every j, segment in segments {
    segment * segment_size < record.text.size
      and (segment + 1) * segment_size <= limit
      and every i in 0..j { segments[i] < segment }
  }

  claim are_occurrences(record, quotation, result)
    and has_no_hole(record, quotation, anchor, result, limit)
  claim every at in 0..record.text.size {
    if segments.has(at / segment_size) { has_tried(record, quotation, anchor, result, at) }
  }

  var spans = List<Span>(), next_start: Size = 0, k: Size = 0
  spec var searched = 0
  while k < segments.size {
    invariant k <= segments.size
      and searched == if k == 0 { 0 } else { (segments[k - 1] + 1) * segment_size }
    invariant every at in 0..searched {
      if segments.has(at / segment_size) { has_tried(record, quotation, anchor, spans, at) }
    }

    decreases segments.size - k

    // Searching each of several close segments for a long anchor could read the same text in each.
    spec first = k
    start_of_run = segments[k] * segment_size
    var end_of_run = start_of_run + segment_size
    k += 1
    while k < segments.size and segments[k] * segment_size < end_of_run + anchor.bytes.size {
      invariant first < k <= segments.size and end_of_run == (segments[k - 1] + 1) * segment_size

      end_of_run = (segments[k] + 1) * segment_size
      k += 1
    }

    if segments.get(k) is some(next) { prefetch_segment(record.text, next) }
    search_run(record, start_of_run, end_of_run, quotation, anchor, edit spans, edit next_start)
    spec searched = end_of_run
  }

  spans
}

// Adds the occurrences whose anchors start in `from..to`. Those before `next_start` are known.
inline fn search_run(
  record: Folded,
  from: Size,
  to: Size,
  quotation: Folded,
  anchor: Anchor,
  edit spans: List<Span>,
  edit next_start: Size,
) {
  proved require anchor.is_for(quotation), from < to, from < record.text.size
  proved require is_under_way(record, quotation, anchor, spans, next_start, from)
  claim is_under_way(record, quotation, anchor, spans, next_start, to)
  claim (old spans).is_prefix_of(spans)
  claim every at in from..to { has_tried(record, quotation, anchor, spans, at) }

  text = record.text.bytes.first_items(to + anchor.bytes.size - 1)
  var next_anchor = from
  while text[next_anchor..].find_bytes(anchor.bytes) is some(distance) {
    invariant every at in from..next_anchor { has_tried(record, quotation, anchor, spans, at) }
    decreases text.size - next_anchor

    at = next_anchor + distance
    try_starts(record, at, quotation, anchor, edit spans, edit next_start)
    next_anchor = at + 1
  }
}

// Adds the occurrences that an anchor at this offset could belong to.
inline fn try_starts(
  record: Folded,
  at: Size,
  quotation: Folded,
  anchor: Anchor,
  edit spans: List<Span>,
  edit next_start: Size,
) {
  proved require anchor.is_for(quotation), appears_at(record.text, anchor.bytes, at)
  proved require is_under_way(record, quotation, anchor, spans, next_start, at)
  claim is_under_way(record, quotation, anchor, spans, next_start, at + 1)
  claim (old spans).is_prefix_of(spans) and has_tried(record, quotation, anchor, spans, at)

  // An anchor that's the whole quotation has no lead, and is a match by itself.
  if anchor.bytes.size == quotation.text.size {
    spans.push(Span { start: at, end: at + anchor.bytes.size })
    next_start = at + 1
    return
  }

  next_start = max(next_start, at - anchor.max_lead)
  while next_start <= at - anchor.min_lead {
    if match_end(record, next_start, quotation) is some(end) {
      spans.push(Span { start: next_start, end })
    }

    next_start += 1
  }
}

fn prefetch_segment(text: [u8], segment: Size) {
  for at in 0..segment_size by cache_line { text.prefetch(segment * segment_size + at) }
}

pub spec fn without_hyphens(text: [u8]) -> [u8] { text.filter(byte => byte != '-') }

// True if neither the quotation nor this stretch of the record has a broken word.
pub spec fn is_unbroken(record: Folded, start: Int, end: Int, quotation: Folded) -> Bool {
  quotation.joins.is_empty() and every join in record.joins { join <= start or join > end }
}

// True if `start..end` of the record has the first `size` bytes of the quotation, apart from
// hyphens that one of them has just where the other has a broken word.
pub spec fn reads_as(record: Folded, start: Int, end: Int, quotation: Folded, size: Int) -> Bool {
  decreases end - start + size

  if not (0 <= start < end <= record.text.size and 0 < size <= quotation.text.size) { return false }
  said = record.text[end - 1]
  wanted = quotation.text[size - 1]
  (said == wanted
      and ((end == start + 1 and size == 1)
        or reads_as(record, start, end - 1, quotation, size - 1)))
    or (wanted == '-'
      and follows_join(record, end)
      and reads_as(record, start, end, quotation, size - 1))
    or (said == '-'
      and follows_join(quotation, size)
      and reads_as(record, start, end - 1, quotation, size))
}

// True if a broken word was joined at this offset, or with only hyphens between there and here.
spec fn follows_join(folded: Folded, at: Int) -> Bool {
  decreases at

  (any join in folded.joins { join == at })
    or (folded.text.bytes.get(at - 1) == '-' and follows_join(folded, at - 1))
}

// Returns where the quotation ends in the record, if it's there at `start`. Nobody can tell whether
// a word that's broken as "well-" and "known" has a hyphen of its own, so where either text has a
// broken word, the other may have a hyphen.
pub fn match_end(record: Folded, start: Size, quotation: Folded) -> Size? {
  require not quotation.text.is_empty()
  claim if appears_at(record.text, quotation.text, start) { result == start + quotation.text.size }
  claim if result is some(end) {
    start < end <= record.text.size
      and record.text.is_boundary(start)
      and record.text.is_boundary(end)
      and reads_as(record, start, end, quotation, quotation.text.size)
      and without_hyphens(record.text.bytes[start..end]) == without_hyphens(quotation.text)
  }

  claim if result is some(end) and is_unbroken(record, start, end, quotation) {
    record.text.bytes[start..end] == quotation.text
  }

  claim if result is not none {
    has_anchor(record, start, quotation, longest_exact_stretch(quotation, whole_of(quotation)))
  }

  claim never panics
  claim terminates

  if record.text.get(start) != quotation.text[0] { return none }

  proof utf8.whole_char_around(quotation.text, 0)
  proof utf8.counts_down(record.text, start)
  spec exact = longest_exact_stretch(quotation, whole_of(quotation))
  spec var anchor_at = start

  // A join may stand beside other hyphens, so it counts until the next byte that isn't one.
  var at = start + 1, quotation_joins = 0, is_record_joined = false
  for index in 1..quotation.text.size {
    spec said = record.text.bytes[start..at]
    spec wanted = quotation.text.bytes[..index]

    invariant start < at <= record.text.size and 0 <= quotation_joins <= index
    invariant if appears_at(record.text, quotation.text, start) { at == start + index }
    invariant boundary_from(record.text, at) - at == boundary_from(quotation.text, index) - index
    invariant reads_as(record, start, at, quotation, index)
    invariant if is_record_joined { follows_join(record, at) }
    invariant if quotation_joins > 0 { follows_join(quotation, index) }
    invariant without_hyphens(said) == without_hyphens(wanted)
    invariant if is_unbroken(record, start, at, quotation) {
      said == wanted and quotation_joins == 0 and not is_record_joined
    }

    invariant start + min_lead(quotation, index) <= at
      and at + quotation_joins <= start + index + quotation.joins_between(0, index - 1)
    invariant if exact.start < index {
      start + min_lead(quotation, exact.start)
          <= anchor_at
          <= start + exact.start + quotation.joins_between(0, exact.start)
        and appears_at(
          record.text,
          quotation.text.bytes[exact.start..min(index, exact.end)],
          anchor_at,
        )
    }

    invariant if exact.start < index <= exact.end {
      at == anchor_at + index - exact.start and quotation_joins == 0
    }

    byte = quotation.text[index]
    if quotation.has_join(index) { quotation_joins += 1 }
    if byte == '-' {
      is_record_joined = is_record_joined or record.has_join(at)
    } else {
      hyphens = record.text.bytes[at..].first_items(quotation_joins).skip(0, "-")
      proof adds_hyphens(record.text, start, at, at + hyphens)
      prove every end in at..=at + hyphens { reads_as(record, start, end, quotation, index) }
      at += hyphens
      (quotation_joins, is_record_joined) = (0, false)
    }

    spec anchor_at = if index == exact.start { at } else { anchor_at }
    proof {
      adds_byte(quotation.text, 0, index)
      utf8.counts_down(quotation.text, index)
    }

    proof if at < record.text.size {
      adds_byte(record.text, start, at)
      utf8.counts_down(record.text, at)
    }

    if record.text.get(at) == byte { at += 1 } else if not is_record_joined { return none }
  }

  at
}
