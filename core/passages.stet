// Combines the places of a quotation's parts into passages, and gives the verdict.

import ./layout { Layout, Span }
import ./matches { Interruption, Match }
import ./parts { Part, has_words }
import ./quotations { PrintedEdit, Quotation }
import ./words { Wording }

// The first two confirm the quotation, and have at least one passage.
pub type Verdict = verbatim(List<Passage>) | edited(List<Passage>) | not_found(Mismatch)

// Where a quotation that isn't in the record goes wrong. Nothing here confirms it.
pub data Mismatch {
  // The largest number of its opening words that do have passages, which may be 0.
  opening_words: Size,
  // Their passages, as if the quotation stopped right after the last of them.
  opening_passages: List<Passage>,
}

// A stretch of one speaker's words that has the quotation. It's described as a Match is.
pub data Passage {
  span: Span,
  text: Str,
  speaker: Str?,
  // This includes those among the omitted words.
  interruptions: List<Interruption>,
  // Every edit in the quotation, in order.
  edits: List<Edit>,
  // The latest heading before it, even one in an earlier turn or inside an interruption.
  heading: Excerpt?,
}

// `text` is borrowed from the quotation, and `omitted` is none if the edit leaves out no words.
pub data Edit { text: Str, omitted: Excerpt? }

// A span of the original, and what it has there.
pub data Excerpt { span: Span, text: Str }

// Returns the passages that it has, whether or not they confirm the quotation.
pub spec fn Verdict.all_passages(self) -> [Passage] {
  match self {
    :verbatim(passages) | :edited(passages) => passages
    :not_found(mismatch) => mismatch.opening_passages
  }
}

// True if each of the verdict's passages has the words that the verdict says it has.
pub spec fn is_sound(verdict: Verdict, wording: Wording, quotation: Quotation) -> Bool {
  all_words = quotation.words.size
  count = if verdict is :not_found(mismatch) { mismatch.opening_words } else { all_words }
  (verdict is :not_found(_)) == (count < all_words)
    and (verdict is :verbatim(_)) == (count == all_words and quotation.edits.is_empty())
    and count <= all_words
    and (verdict is :not_found(_) or not verdict.all_passages().is_empty())
    and every passage in verdict.all_passages() { is_passage(passage, wording, quotation, count) }
}

// True if the passage has the quotation's first `count` words, and no others but those it omits.
spec fn is_passage(passage: Passage, wording: Wording, quotation: Quotation, count: Size) -> Bool {
  any places: List<Span> {
    are_places(places, wording, quotation, count)
      and lies_at(passage, places, wording, quotation, count)
  }
}

// True if there's a place for each part of the first `count` words, in order.
spec fn are_places(places: [Span], wording: Wording, quotation: Quotation, count: Size) -> Bool {
  0 < count <= quotation.words.size
    and places.size == quotation.part_count(count)
    and are_first_places(places, wording, quotation, count)
}

spec fn are_first_places(
  places: [Span],
  wording: Wording,
  quotation: Quotation,
  count: Size,
) -> Bool {
  0 < count <= quotation.words.size
    and places.size <= quotation.part_count(count)
    and every j, place in places {
      has_words(wording, place, quotation.folded, quotation.part(count, j))
        and every i in 0..j { places[i].end <= place.start }
    }
}

// True if the passage runs from the first place to the last, and its edits omit what's between
// them.
spec fn lies_at(
  passage: Passage,
  places: [Span],
  wording: Wording,
  quotation: Quotation,
  count: Size,
) -> Bool {
  not places.is_empty()
    and wording.maps(places[0].start, places[places.size - 1].end, passage.span)
    and wording.has_kept_ends(passage.span)
    and passage.edits.size == quotation.edit_count(count)
    and places.size <= quotation.parts_before(passage.edits.size)
    and every i, each in passage.edits {
      each.text == quotation.edits[i].text
        and is_omitted(each.omitted, wording, places, quotation.parts_before(i))
    }
}

spec fn is_omitted(omitted: Excerpt?, wording: Wording, places: [Span], part: Int) -> Bool {
  if not 0 < part < places.size or places[part - 1].end >= places[part].start {
    return omitted is none
  }

  omitted is some(words)
    and wording.maps(places[part - 1].end, places[part].start, words.span)
    and matches.is_text_at(words.text, wording.original, words.span)
}

// True if the passage is in one turn, and has the text, the speaker, the interruptions and the
// heading that go with its span.
pub spec fn is_described(passage: Passage, original: Str, skipped: Layout) -> Bool {
  latest = skipped.headings.last_where(heading => heading.end <= passage.span.start)
  matches.is_in_one_turn(skipped, passage.span)
    and matches.is_described(
      Match {
        span: passage.span,
        text: passage.text,
        speaker: passage.speaker,
        interruptions: passage.interruptions,
      },
      original,
      skipped,
    )
    and passage.heading?.span == latest
    and if passage.heading is some(heading) {
      matches.is_text_at(heading.text, original, heading.span)
    }
}

// The quotation's edits are also passed by themselves, so that the verdict can outlive its folded
// text.
internal fn check(wording: Wording, quotation: Quotation, edits: [PrintedEdit]) -> Verdict {
  from wording, edits
  require not quotation.words.is_empty()
  proved require edits == quotation.edits
  claim is_sound(result, wording, quotation)
  claim every passage in result.all_passages() {
    is_described(passage, wording.original, wording.skipped)
  }

  claim never panics
  claim terminates

  passages = all_passages(wording, quotation, quotation.words.size, edits)
  if not passages.is_empty() {
    return if edits.is_empty() { :verbatim(passages) } else { :edited(passages) }
  }

  count = count_opening_words(wording, quotation)
  opening_passages = if count == 0 { [] } else { all_passages(wording, quotation, count, edits) }
  :not_found(Mismatch { opening_words: count, opening_passages })
}

// Returns how many opening words have a passage, of a quotation that has none. Whenever some words
// have one, so do any fewer.
fn count_opening_words(wording: Wording, quotation: Quotation) -> Size {
  require not quotation.words.is_empty()
  claim result < quotation.words.size

  var found: Size = 0, missing = quotation.words.size
  while found + 1 < missing {
    count = (found + missing) / 2
    var finder = Finder.new(wording, quotation, count)
    if finder.earliest_in_one_turn(0) is not none { found = count } else { missing = count }
  }

  found
}

// Returns the passages of the quotation's first `count` words.
fn all_passages(
  wording: Wording,
  quotation: Quotation,
  count: Size,
  edits: [PrintedEdit],
) -> List<Passage> {
  from wording, edits
  require 0 < count <= quotation.words.size
  proved require edits == quotation.edits
  claim every passage in result {
    is_passage(passage, wording, quotation, count)
      and is_described(passage, wording.original, wording.skipped)
  }

  var finder = Finder.new(wording, quotation, count), passages = List<Passage>(), from: Size = 0
  while finder.shortest(from) is some(places) {
    decreases wording.folded.text.size - from

    if not from <= places[0].start < wording.folded.text.size { never }
    passages.push(describe(wording, places, quotation, count, edits))
    from = places[0].start + 1
  }

  passages
}

// Finds places for the parts of a quotation's first `count` words.
type Finder { wording: Wording, quotation: read Quotation, count: Size, parts: List<Part> }
  claim 0 < @count <= @quotation.words.size and @parts.size == @quotation.part_count(@count)
  claim every i, part in @parts {
    part.is_for(@wording, @quotation.folded, @quotation.part(@count, i))
  }

spec fn Finder.is_for(self, wording: Wording, quotation: Quotation, count: Size) -> Bool {
  identical(@wording, wording) and identical(@quotation, quotation) and @count == count
}

fn Finder.new(wording: Wording, quotation: Quotation, count: Size) -> Finder {
  require 0 < count <= quotation.words.size
  claim result.is_for(wording, quotation, count)

  searched: ProofOnly<Wording> = proof_only(wording)
  parts = List.filled_by(quotation.part_count(count), i => {
    Part.new(quotation.folded, quotation.part(count, i), searched)
  })

  Finder { wording, quotation, count, parts }
}

// True if the places make a passage that starts at or after `from`.
spec fn Finder.has_found(self, places: [Span], from: Int) -> Bool {
  are_places(places, @wording, @quotation, @count)
    and is_in_one_turn(places, @wording)
    and from <= places[0].start
}

spec fn is_in_one_turn(places: [Span], wording: Wording) -> Bool {
  not places.is_empty()
    and places[0].start < places[places.size - 1].end
    and wording.is_in_one_turn(Span { start: places[0].start, end: places[places.size - 1].end })
}

// Returns a place for each part, in the first passage from this offset of the folded text on that
// contains no shorter one.
fn Finder.shortest(edit self, from: Size) -> List<Span>? {
  claim @is_for(old @wording, old @quotation, old @count)
  claim if result is some(places) { @has_found(places, from) }

  // No passage ends sooner than this, so the shortest is the one that ends here and starts latest.
  earliest = try @earliest_in_one_turn(from)
  var start = earliest[@parts.size - 1].start
  for i in reverse 0..@parts.size - 1 {
    invariant @parts.size == earliest.size
      and earliest[i].start <= start < @wording.folded.text.size
    invariant every k, part in @parts {
      part.is_for(@wording, @quotation.folded, @quotation.part(@count, k))
    }

    start = @parts[i].last_place(@wording, earliest[i], start).start
  }

  if start == earliest[0].start { earliest } else { @earliest_in_one_turn(start) }
}

// Returns the earliest place for each part, in the first turn that has them all in order.
fn Finder.earliest_in_one_turn(edit self, from: Size) -> List<Span>? {
  claim @is_for(old @wording, old @quotation, old @count)
  claim if result is some(places) { @has_found(places, from) }

  end = @wording.folded.text.size
  var start = from
  while @earliest(start) is some(places) {
    decreases end - start

    turn_start = @wording.turn_start(places[places.size - 1].end - 1)
    if turn_start <= places[0].start { return places }

    // No earlier turn has them all, so try again in the one where they ended.
    if not start < turn_start < end { never }
    start = turn_start
  }

  none
}

fn Finder.earliest(edit self, from: Size) -> List<Span>? {
  claim @is_for(old @wording, old @quotation, old @count)
  claim if result is some(places) {
    are_places(places, @wording, @quotation, @count) and from <= places[0].start
  }

  var places = List<Span>(), end = from
  for i in 0..@parts.size {
    invariant @parts.size == @quotation.part_count(@count)
    invariant every k, part in @parts {
      part.is_for(@wording, @quotation.folded, @quotation.part(@count, k))
    }

    invariant places.size == i and are_first_places(places, @wording, @quotation, @count)
    invariant from <= end and every place in places { from <= place.start and place.end <= end }

    place = try @parts[i].first_place(@wording, end, @wording.folded.text.size)
    places.push(place)
    end = place.end
  }

  places
}

fn describe(
  wording: Wording,
  places: [Span],
  quotation: Quotation,
  count: Size,
  edits: [PrintedEdit],
) -> Passage {
  from wording, edits
  proved require are_places(places, wording, quotation, count), is_in_one_turn(places, wording)
  proved require edits == quotation.edits
  claim lies_at(result, places, wording, quotation, count)
  claim is_described(result, wording.original, wording.skipped)

  span = wording.original_span(Span { start: places[0].start, end: places[places.size - 1].end })
  found = matches.describe_one(span, wording.original, wording.skipped)
  Passage {
    span,
    text: found.text,
    speaker: found.speaker,
    interruptions: found.interruptions,
    edits: List.filled_by(quotation.edit_count(count), i => Edit {
      text: edits[i].text,
      omitted: omitted_before(wording, places, quotation.parts_before(i)),
    }),
    heading: wording.skipped.heading_before(span.start).map(heading => excerpt(wording, heading)),
  }
}

// Returns the record's words between this part and the one before it, if there are any.
fn omitted_before(wording: Wording, places: [Span], part: Size) -> Excerpt? {
  from wording
  proved require every place in places { place.end <= wording.folded.text.size }
  claim is_omitted(result, wording, places, part)

  start = (try places.get(part - 1)).end
  end = (try places.get(part)).start
  if start < end { excerpt(wording, wording.original_span(Span { start, end })) } else { none }
}

fn excerpt(wording: Wording, span: Span) -> Excerpt {
  require wording.original.is_boundary(span.start), wording.original.is_boundary(span.end)

  Excerpt { span, text: wording.original[span.start..span.end] }
}
