// Finds the places where the record has one part of a quotation, word for word.
//
// A part may be as short as "I", with millions of places. So it's only looked for near the other
// parts, a place at a time, where `search.occurrences` would list them all.

import ./folding { Folded }
import ./index { Probe, segment_size }
import ./layout { Span }
import ./quotations { are_adjacent }
import ./search { Anchor }
import ./words { Edges, Wording, are_alike, are_same }

// Some words of a quotation, with no edit between them.
pub type Part {
  quotation: read Folded,
  // Each is a span of the quotation's folded text.
  words: [Span],
  text: [u8],
  // Whether a word starts or ends at each offset of `text`, and at its end.
  edges: List<Bool>,
  // True if the record has to have just this text, as it has no hyphen or broken word.
  is_exact: Bool,
  anchor: Anchor,
  probe: Probe,
  // The record's edges at the latest places. A long part may have many places that overlap.
  seen: Edges,
} where anchor.max_lead <= 2 * text.size

// True if it's ready to look for these words in this record.
pub spec fn Part.is_for(self, wording: Wording, quotation: Folded, words: [Span]) -> Bool {
  opaque

  identical(@quotation, quotation)
    and @words == words
    and is_spelled(quotation, words, @text, @edges)
    and @seen.are_of(wording)
}

spec fn is_spelled(quotation: Folded, words: [Span], text: [u8], edges: [Bool]) -> Bool {
  are_adjacent(quotation, words)
    and text == quotation.text.bytes[words[0].start..words[words.size - 1].end]
    and edges.size == text.size + 1
    and every k, is_edge in edges {
      is_edge == (k == 0 or any word in words { word.end == words[0].start + k })
    }
}

// Returns where the record's first `count` words from `start` on end.
spec fn after_words(wording: Wording, start: Int, count: Int) -> Int {
  decreases count

  if count <= 0 {
    start
  } else {
    wording.next_word_edge(after_words(wording, start, count - 1))
  }
}

// True if the place is of whole words of the record, and they're these, one for one.
pub spec fn has_words(wording: Wording, place: Span, quotation: Folded, words: [Span]) -> Bool {
  opaque

  claim if result { place.end <= wording.folded.text.size }

  wording.is_word_edge(place.start)
    and place.end == after_words(wording, place.start, words.size)
    and place.end <= wording.folded.text.size
    and every k in 0..words.size { has_word(wording, place.start, quotation, words, k) }
}

spec fn has_word(wording: Wording, start: Int, quotation: Folded, words: [Span], k: Int) -> Bool {
  0 <= k < words.size
    and are_alike(
      wording.folded,
      after_words(wording, start, k),
      after_words(wording, start, k + 1),
      quotation,
      words[k],
    )
}

// Where the record has the same bytes and the same edges, it has the same words.
proof fn spells_words(
  wording: Wording,
  start: Size,
  quotation: Folded,
  words: [Span],
  text: [u8],
  edges: [Bool],
  count: Int,
) {
  require is_spelled(quotation, words, text, edges), appears_at(wording.folded.text, text, start)
  require every k, is_edge in edges { is_edge == wording.is_word_edge(start + k) }
  require 0 <= count <= words.size
  decreases count
  claim after_words(wording, start, count)
    == if count == 0 { start } else { start + words[count - 1].end - words[0].start }
  claim every k in 0..count { has_word(wording, start, quotation, words, k) }

  if count > 0 {
    spells_words(wording, start, quotation, words, text, edges, count - 1)
    word = words[count - 1]
    to = start + word.end - words[0].start
    prove edges[word.end - words[0].start] and wording.is_word_edge(to)
  }
}

internal fn Part.new(quotation: Folded, words: [Span], wording: ProofOnly<Wording>) -> Part {
  proved require are_adjacent(quotation, words)
  claim result.is_for(wording, quotation, words)

  (first, end) = (words[0].start, words[words.size - 1].end)
  var edges = List.filled(end - first + 1, false)
  edges[0] = true
  for done, word in words {
    invariant edges.size == end - first + 1 and every k, is_edge in edges {
      is_edge == (k == 0 or any each in words[..done] { each.end == first + k })
    }

    edges[word.end - first] = true
  }

  anchor = Anchor.new(quotation, Span { start: first, end })
  probe = Probe.new(anchor.bytes)
  Part {
    quotation,
    words,
    text: quotation.text.bytes[first..end],
    edges,
    is_exact: anchor.bytes.size == end - first and not quotation.has_join(end),
    anchor,
    probe,
    seen: Edges.new(wording),
  }
}

// Returns the first place that starts in `from..to` of the record's folded text. It may cross a
// label.
internal fn Part.first_place(edit self, wording: Wording, from: Size, to: Size) -> Span? {
  require to <= wording.folded.text.size
  proved require @is_for(wording, @quotation, @words)
  claim @is_for(wording, old @quotation, old @words)
  claim if result is some(place) { from <= place.start < to }
  claim if result is some(place) { has_words(wording, place, @quotation, @words) }

  var start = from
  while start < to {
    decreases to - start

    at = try @find_anchor(wording.folded, start + @anchor.min_lead, to + @anchor.max_lead)
    start = max(start, at - @anchor.max_lead)
    if @place_at(wording, start) is some(place) { return place }
    start += 1
  }

  none
}

// Returns the last place that ends by `end`, given one that does. Each step halves the stretch
// that's left, so the places in between aren't all visited.
internal fn Part.last_place(edit self, wording: Wording, known: Span, end: Size) -> Span {
  require known.end <= end <= wording.folded.text.size
  proved require @is_for(wording, @quotation, @words)
  claim @is_for(wording, old @quotation, old @words)
  claim known.start <= result.start and result.end <= end

  var last = known, to = end
  while last.start + 1 < to {
    decreases to - last.start

    middle = (last.start + 1 + to) / 2
    if @first_place(wording, middle, to) is some(place) and place.end <= end {
      last = place
    } else {
      to = middle
    }
  }

  last
}

// Returns the first offset in `from..to` at which the anchor starts.
fn Part.find_anchor(self, record: Folded, from: Size, to: Size) -> Size? {
  require to <= 4 * Size.max_items()
  claim if result is some(at) { from <= at < to }

  text = record.text.bytes.first_items(to + @anchor.bytes.size - 1)
  var at = from
  while at + @anchor.bytes.size <= text.size {
    decreases text.size - at

    // Shorter steps would read the same text many times over, if the anchor is long.
    step = segment_size + @anchor.bytes.size
    if text[at..].first_items(step + @anchor.bytes.size - 1).find_bytes(@anchor.bytes)
        is some(distance) {
      return at + distance
    }

    at = record.index.skip_ahead(@probe, at + step, to)
  }

  none
}

fn Part.place_at(edit self, wording: Wording, start: Size) -> Span? {
  require start < wording.folded.text.size
  proved require @is_for(wording, @quotation, @words)
  claim @is_for(wording, old @quotation, old @words)
  claim if result is some(place) { place.start == start }
  claim if result is some(place) { has_words(wording, place, @quotation, @words) }

  if wording.folded.text.bytes[start..].starts_with(@text)
      and @seen.are_at(wording, start, @edges) {
    proof spells_words(wording, start, @quotation, @words, @text, @edges, @words.size)
    return Span { start, end: start + @text.size }
  }

  if @is_exact { none } else { @place_with_other_hyphens(wording, start) }
}

fn Part.place_with_other_hyphens(self, wording: Wording, start: Size) -> Span? {
  require start < wording.folded.text.size
  proved require are_adjacent(@quotation, @words)
  claim if result is some(place) { place.start == start }
  claim if result is some(place) { has_words(wording, place, @quotation, @words) }

  if not wording.starts_word(start) { return none }
  var at = start
  for wanted in @words {
    if at == wording.folded.text.size { return none }

    // The record's word has at most one more hyphen for each byte.
    end = try wording.word_end(at, at + 2 * (wanted.end - wanted.start))
    if not are_same(wording.folded, Span { start: at, end }, @quotation, wanted) { return none }
    at = end
  }

  Span { start, end: at }
}
