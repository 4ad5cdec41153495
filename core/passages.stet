// Joins the places of a quotation's parts into passages, and gives the verdict.

import ./layout { Span }
import ./matches { Interruption }
import ./parts { Part }
import ./quotations { PrintedEdit, Quotation }
import ./words { Wording }

// The first two confirm the quotation, and have at least one passage.
pub type Verdict = verbatim(List<Passage>) | edited(List<Passage>) | not_found(Mismatch)

// Where a quotation that isn't in the record goes wrong. Nothing here confirms it.
pub data Mismatch {
  // The largest number of its opening words that do have passages, which may be 0.
  opening_words: Size,
  // Their passages, as if the quotation stopped right after the last of them.
  opening_passages: List<Passage>,
}

// A stretch of one speaker's words that has the quotation. It's described as a Match is.
pub data Passage {
  span: Span,
  text: Str,
  speaker: Str?,
  // This includes those among the omitted words.
  interruptions: List<Interruption>,
  // Every edit in the quotation, in order.
  edits: List<Edit>,
  // The latest heading before it, even one in an earlier turn or inside an interruption.
  heading: Excerpt?,
}

// `text` is borrowed from the quotation, and `omitted` is none if the edit leaves out no words.
pub data Edit { text: Str, omitted: Excerpt? }

// A span of the original, and what it has there.
pub data Excerpt { span: Span, text: Str }

// The quotation's edits are passed by themselves, so that the verdict can outlive its folded text.
pub fn check(record: Wording, quotation: Quotation, edits: [PrintedEdit]) -> Verdict {
  from record, edits
  require not quotation.words.is_empty()

  passages = all_passages(record, divide(quotation, quotation.words.size), edits)
  if not passages.is_empty() {
    return if edits.is_empty() { :verbatim(passages) } else { :edited(passages) }
  }

  count = count_opening_words(record, quotation)
  if count == 0 {
    return :not_found(Mismatch { opening_words: 0, opening_passages: [] })
  }

  opening_edits = edits[..edits.partition_point(each => each.words_before < count)]
  opening_passages = all_passages(record, divide(quotation, count), opening_edits)
  :not_found(Mismatch { opening_words: count, opening_passages })
}

// Returns how many opening words have a passage, of a quotation that has none. Whenever some words
// have one, so do any fewer.
fn count_opening_words(record: Wording, quotation: Quotation) -> Size {
  var found: Size = 0, missing = quotation.words.size
  while found + 1 < missing {
    count = (found + missing) / 2
    if has_passage(record, divide(quotation, count)) { found = count } else { missing = count }
  }

  found
}

// Returns the parts of the quotation's first `count` words.
fn divide(quotation: Quotation, count: Size) -> List<Part> {
  require 0 < count <= quotation.words.size

  var parts = List<Part>(), start: Size = 0
  for each in quotation.edits {
    if start < each.words_before < count {
      parts.push(Part.new(quotation.folded, quotation.words[start..each.words_before]))
      start = each.words_before
    }
  }

  parts.push(Part.new(quotation.folded, quotation.words[start..count]))
  parts
}

fn has_passage(record: Wording, take parts: List<Part>) -> Bool {
  earliest_in_one_turn(record, edit parts, 0, record.folded.text.size) is not none
}

fn all_passages(record: Wording, take parts: List<Part>, edits: [PrintedEdit]) -> List<Passage> {
  from record, edits

  var passages = List<Passage>(), from: Size = 0
  while next_places(record, edit parts, from, record.folded.text.size) is some(places) {
    passages.push(describe(record, places, edits))
    from = places[0].start + 1
  }

  passages
}

// Returns a place for each part, in the first passage in `from..to` that contains no shorter one.
fn next_places(record: Wording, edit parts: [Part], from: Size, to: Size) -> List<Span>? {
  // No passage ends sooner than this, so the shortest is the one that ends here and starts latest.
  earliest = try earliest_in_one_turn(record, edit parts, from, to)
  var start = earliest[parts.size - 1].start
  for i in reverse 0..parts.size - 1 {
    start = parts[i].last_place(record, earliest[i], start).start
  }

  if start == earliest[0].start {
    earliest
  } else {
    earliest_in_one_turn(record, edit parts, start, to)
  }
}

// Returns the earliest place for each part, in the first turn that has them all in order.
fn earliest_in_one_turn(record: Wording, edit parts: [Part], from: Size, to: Size) -> List<Span>? {
  var places = List<Span>(), start = from
  loop {
    var end = start
    for edit part in parts {
      place = try part.first_place(record, end, to)
      places.push(place)
      end = place.end
    }

    // No earlier turn has them all, so try again in the one where they ended.
    turn_start = record.turn_start(end - 1)
    if turn_start <= places[0].start { return places }
    start = turn_start
    places.clear()
  }
}

fn describe(record: Wording, places: [Span], edits: [PrintedEdit]) -> Passage {
  span = record.original_span(Span { start: places[0].start, end: places[places.size - 1].end })
  found = matches.describe_one(span, record.original, record.skipped)

  // The first edit follows the first part, unless it opens the quotation.
  parts_before_first = Int(edits.first()?.words_before != 0)
  Passage {
    span,
    text: found.text,
    speaker: found.speaker,
    interruptions: found.interruptions,
    edits: List.filled_by(edits.size, i => Edit {
      text: edits[i].text,
      omitted: omitted_before(record, places, parts_before_first + i),
    }),
    heading: record.skipped.heading_before(span.start).map(heading => excerpt(record, heading)),
  }
}

// Returns the record's words between this part and the one before it, if there are any.
fn omitted_before(record: Wording, places: [Span], part: Size) -> Excerpt? {
  start = (try places.get(part - 1)).end
  end = (try places.get(part)).start
  if start < end { excerpt(record, record.original_span(Span { start, end })) } else { none }
}

fn excerpt(record: Wording, span: Span) -> Excerpt {
  Excerpt { span, text: record.original[span.start..span.end] }
}
