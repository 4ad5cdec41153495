// Finds the places where the record has one part of a quotation, word for word.
//
// A part may be as short as "I", with millions of places. So it's only looked for near the other
// parts, a place at a time, where `search.occurrences` would list them all.

import ./folding { Folded }
import ./index { Probe, segment_size }
import ./layout { Span }
import ./words { Edges, Wording, are_same, count_joins }

// Some words of a quotation, with no edit between them.
pub type Part {
  quotation: read Folded,
  // Each is a span of the quotation's folded text.
  words: [Span],
  text: [u8],
  // Whether a word starts or ends at each offset of `text`, and at its end.
  edges: List<Bool>,
  // True if the record has to have just this text, as it has no hyphen or broken word.
  is_exact: Bool,
  // The longest stretch with no optional hyphen, and how far before it a place can start.
  anchor: [u8],
  min_lead: Size,
  max_lead: Size,
  probe: Probe,
  // The record's edges at the latest places. A long part may have many places that overlap.
  seen: Edges,
}

pub fn Part.new(quotation: Folded, words: [Span]) -> Part {
  require not words.is_empty()

  text = quotation.text.bytes
  (first, end) = (words[0].start, words[words.size - 1].end)
  var edges = List.filled(end - first + 1, false)
  edges[0] = true
  for word in words { edges[word.end - first] = true }

  var longest = Span { start: first, end: first + 1 }, start = first
  for at in first + 1..end {
    if text[at] == '-' { start = at + 1 } else if quotation.has_join(at) { start = at }
    if at + 1 - start > longest.end - longest.start { longest = Span { start, end: at + 1 } }
  }

  anchor = text[longest.start..longest.end]
  Part {
    quotation,
    words,
    text: text[first..end],
    edges,
    is_exact: anchor.size == end - first and not quotation.has_join(end),
    anchor,
    min_lead: text[first..longest.start].count(byte => byte != '-'),
    max_lead: longest.start - first + count_joins(quotation, first, longest.start),
    probe: Probe.new(anchor),
    seen: Edges.new(),
  }
}

// Returns the first place that starts in `from..to` of the record's folded text. It may cross a
// label.
pub fn Part.first_place(edit self, record: Wording, from: Size, to: Size) -> Span? {
  require to <= record.folded.text.size

  var start = from
  while start < to {
    at = try @find_anchor(record.folded, start + @min_lead, to + @max_lead)
    start = max(start, at - @max_lead)
    if @place_at(record, start) is some(place) { return place }
    start += 1
  }

  none
}

// Returns the last place that ends by `end`, given one that does. Each step halves the stretch
// that's left, so the places in between aren't all visited.
pub fn Part.last_place(edit self, record: Wording, known: Span, end: Size) -> Span {
  require known.end <= end <= record.folded.text.size

  var last = known, to = end
  while last.start + 1 < to {
    middle = (last.start + 1 + to) / 2
    if @first_place(record, middle, to) is some(place) and place.end <= end {
      last = place
    } else {
      to = middle
    }
  }

  last
}

// Returns the first offset in `from..to` at which the anchor starts.
fn Part.find_anchor(self, record: Folded, from: Size, to: Size) -> Size? {
  text = record.text.bytes.first_items(to + @anchor.size - 1)
  var at = from
  while at + @anchor.size <= text.size {
    // Shorter steps would read the same text many times over, if the anchor is long.
    step = segment_size + @anchor.size
    if text[at..].first_items(step + @anchor.size - 1).find_bytes(@anchor) is some(distance) {
      return at + distance
    }

    at = record.index.skip_ahead(@probe, at + step, to)
  }

  none
}

fn Part.place_at(edit self, record: Wording, start: Size) -> Span? {
  require start < record.folded.text.size

  if record.folded.text.bytes[start..].starts_with(@text) and @seen.are_at(record, start, @edges) {
    return Span { start, end: start + @text.size }
  }

  if @is_exact { none } else { @place_with_other_hyphens(record, start) }
}

fn Part.place_with_other_hyphens(self, record: Wording, start: Size) -> Span? {
  require start < record.folded.text.size

  if not record.starts_word(start) { return none }
  var at = start
  for wanted in @words {
    if at == record.folded.text.size { return none }

    // The record's word has at most one more hyphen for each byte.
    end = try record.word_end(at, at + 2 * (wanted.end - wanted.start))
    if not are_same(record.folded, Span { start: at, end }, @quotation, wanted) { return none }
    at = end
  }

  Span { start, end: at }
}
