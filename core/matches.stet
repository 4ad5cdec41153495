// Maps what a search found back to the original, with its speaker and interruptions.

import parallel
import ./layout { Insertion, InsertionKind, Layout, Span }
import ./lines
import ./position_map { PositionMap }
import ./utf8

// A place where the quotation was said. Its texts are borrowed from the transcript.
pub data Match {
  // From the first character that matched to the last, in the original.
  span: Span,
  // What the original has there.
  text: Str,
  // The latest label before it, without its colon, or none if there isn't one.
  speaker: Str?,
  // The headings and bracketed passages that were skipped inside it, in order.
  interruptions: List<Interruption>,
}

pub data Interruption { kind: InsertionKind, span: Span, text: Str }

pub spec fn is_in_one_turn(skipped: Layout, span: Span) -> Bool {
  every label in skipped.labels { label.end <= span.start or span.end <= label.start }
}

// True if the match has the text, the speaker and the interruptions that go with its span.
pub spec fn is_described(found: Match, original: Str, skipped: Layout) -> Bool {
  opaque

  is_text_at(found.text, original, found.span)
    and is_speaker(found.speaker, original, skipped, found.span)
    and are_interruptions(found.interruptions, original, skipped, found.span)
}

pub spec fn is_text_at(text: [u8], original: [u8], span: Span) -> Bool {
  span.is_in(original) and text == original[span.start..span.end]
}

// True if this is the name in the latest label before the span, or none if there's no such label.
spec fn is_speaker(speaker: Str?, original: Str, skipped: Layout, span: Span) -> Bool {
  latest = skipped.labels.last_where(label => label.end <= span.start) else return speaker is none
  original.size <= Size.max_items()
    and latest.is_in(original)
    and speaker == name_in(text_at(original, latest))
}

// True if these are just the insertions that the span overlaps, in order, and it has all of each.
spec fn are_interruptions(
  listed: [Interruption],
  original: [u8],
  skipped: Layout,
  span: Span,
) -> Bool {
  (every i, each in listed {
    skipped.insertions.has(Insertion { kind: each.kind, span: each.span })
      and span.start < each.span.start
      and each.span.end < span.end
      and is_text_at(each.text, original, each.span)
      and (i == 0 or listed[i - 1].span.end <= each.span.start)
  })
    and every insertion in skipped.insertions {
      if insertion.span.start < span.end and span.start < insertion.span.end {
        any each in listed { each.kind == insertion.kind and each.span == insertion.span }
      }
    }
}

// Returns the span of the original from the first of these folded bytes to the last, with the
// whole of its character. There's none if they have only part of a ligature.
pub spec fn located(folded: Span, original: [u8], map: PositionMap) -> Span? {
  if folded.end > map.size { return none }
  start = map.original_offset(folded.start)
  last = map.original_offset(folded.end - 1)
  end = utf8.boundary_from(original, last + 1)
  if not start < end <= Size.max_items() or splits_ligature(start, last, original, map) {
    return none
  }

  Span { start, end }
}

// True if the retained bytes from `first` to `last` leave out some of a character's. The search
// only finds whole characters of the folded text, so that one has to be a ligature.
inline fn splits_ligature(first: Size, last: Size, original: [u8], map: PositionMap) -> Bool {
  original.get(first) is some(0x80..=0xbf)
    or (original.get(last + 1) is some(0x80..=0xbf) and map.retains(last + 1))
}

// True if the span is of whole characters, and someone spoke its first and its last.
pub spec fn has_spoken_ends(span: Span, original: [u8], skipped: Layout) -> Bool {
  span.is_in(original) and not skipped.skips(span.start) and not skipped.skips(span.end - 1)
}

// True if the spans of the folded text lead back to spoken characters in order, apart from any that
// split a ligature.
pub spec fn can_locate(
  folded_spans: [Span],
  original: [u8],
  map: PositionMap,
  skipped: Layout,
) -> Bool {
  every j, folded in folded_spans {
    folded.end <= map.size
      and map.original_offset(folded.start) <= map.original_offset(folded.end - 1) < original.size
      and (if located(folded, original, map) is some(span) {
        has_spoken_ends(span, original, skipped)
      })
      and every i in 0..j {
        folded_spans[i].start < map.size
          and map.original_offset(folded_spans[i].start) < map.original_offset(folded.start)
      }
  }
}

// True if there's a match for each span that's in one turn, and no other, in order.
pub spec fn are_matches(
  matches: [Match],
  folded_spans: [Span],
  original: Str,
  map: PositionMap,
  skipped: Layout,
) -> Bool {
  (every j, found in matches {
    is_in_one_turn(skipped, found.span)
      and is_described(found, original, skipped)
      and (any folded in folded_spans { located(folded, original, map) == found.span })
      and every i in 0..j { matches[i].span.start < found.span.start }
  })
    and every folded in folded_spans {
      if located(folded, original, map) is some(span) and is_in_one_turn(skipped, span) {
        any found in matches { found.span == span }
      }
    }
}

// How many matches are worth handing to another core.
const batch_size = 64

// Returns a match for each span of the folded text that's within one speaker's words, and doesn't
// split a ligature.
//
// Pass this the transcript's parts, and not the whole. If other threads could reach the Text that
// it owns, the compiler would have to copy the record for every caller who also keeps it.
internal fn describe(
  folded_spans: [Span],
  original: Str,
  map: PositionMap,
  skipped: Layout,
) -> List<Match> {
  from original
  proved require skipped.fits(original), can_locate(folded_spans, original, map, skipped)
  claim are_matches(result, folded_spans, original, map, skipped)
  claim never panics
  claim terminates

  batches = parallel.filled_by(folded_spans.size.ceil_div(batch_size), batch => {
    describe_batch(folded_spans.chunk_up_to(batch, batch_size), original, map, skipped)
  })

  var matches = List<Match>()
  matches.reserve_exact(folded_spans.size)
  for k, batch in take batches {
    invariant are_matches(matches, folded_spans.first_items(k * batch_size), original, map, skipped)

    proof appends_matches(
      matches,
      batch,
      folded_spans.first_items((k + 1) * batch_size),
      k * batch_size,
      original,
      map,
      skipped,
    )
    matches.append(batch)
  }

  matches
}

proof fn appends_matches(
  first: [Match],
  second: [Match],
  folded_spans: [Span],
  middle: Size,
  original: Str,
  map: PositionMap,
  skipped: Layout,
) {
  require middle <= folded_spans.size, can_locate(folded_spans, original, map, skipped)
  require are_matches(first, folded_spans[..middle], original, map, skipped)
  require are_matches(second, folded_spans[middle..], original, map, skipped)
  claim are_matches(first + second, folded_spans, original, map, skipped)
}

// Each step is taken for all the spans before the next, so that their reads of memory overlap.
simd fn describe_batch(
  folded_spans: [Span],
  original: Str,
  map: PositionMap,
  skipped: Layout,
) -> List<Match> {
  from original
  proved require skipped.fits(original), can_locate(folded_spans, original, map, skipped)
  claim are_matches(result, folded_spans, original, map, skipped)

  starts = folded_spans.map(span => map.original_offset(span.start))
  for start in starts { original.bytes.prefetch(start) }
  lasts = folded_spans.map(span => map.original_offset(span.end - 1))

  // A character that shrank when it was folded has more bytes after the last one that was retained.
  spans = List.filled_by(starts.size, k => Span {
    start: starts[k],
    end: utf8.next_boundary(original, lasts[k] + 1),
  })

  prove every k, span in spans {
    located(folded_spans[k], original, map)
      == if splits_ligature(starts[k], lasts[k], original, map) { none } else { some(span) }
  }

  turns = spans.map(span => skipped.turn_of(span))
  insertions = spans.map(span => skipped.insertions_in(span))

  var matches = List<Match>()
  matches.reserve_exact(spans.size)
  for k, span in spans {
    invariant are_matches(matches, folded_spans[..k], original, map, skipped)

    if splits_ligature(starts[k], lasts[k], original, map) { continue }
    turn = turns[k] else continue
    found = assemble(span, turn, insertions[k], original, skipped)
    prove are_matches([found], folded_spans[..k + 1][k..], original, map, skipped)
    proof appends_matches(matches, [found], folded_spans[..k + 1], k, original, map, skipped)
    matches.push(found)
  }

  matches
}

// Describes a span of the original that's within one speaker's words.
internal fn describe_one(span: Span, original: Str, skipped: Layout) -> Match {
  from original
  proved require skipped.fits(original),
    has_spoken_ends(span, original, skipped),
    is_in_one_turn(skipped, span)
  claim result.span == span and is_described(result, original, skipped)

  turn = skipped.turn_of(span) else never
  assemble(span, turn, skipped.insertions_in(span), original, skipped)
}

// The span's turn and the insertions inside it are passed in, so that a batch can look them all up
// first.
inline fn assemble(
  span: Span,
  turn: Size,
  inside: [Insertion],
  original: Str,
  skipped: Layout,
) -> Match {
  from original
  proved require skipped.fits(original), has_spoken_ends(span, original, skipped)
  proved require skipped.turn_of(span) == turn, inside == skipped.insertions_in(span)
  claim result.span == span and is_described(result, original, skipped)

  Match {
    span,
    text: text_at(original, span),
    speaker: speaker(original, skipped, turn, proof_only(span)),
    interruptions: interruptions(original, inside, proof_only(skipped), proof_only(span)),
  }
}

fn text_at(original: Str, span: Span) -> Str {
  require original.is_boundary(span.start), original.is_boundary(span.end)

  original[span.start..span.end]
}

fn speaker(original: Str, skipped: Layout, turn: Size, span: ProofOnly<Span>) -> Str? {
  from original
  proved require skipped.fits(original), skipped.turn_of(span) == turn
  claim is_speaker(result, original, skipped, span)

  if turn == 0 { return none }
  name_in(text_at(original, skipped.labels[turn - 1]))
}

fn name_in(label: Str) -> Str {
  claim never panics
  claim terminates

  lines.without_final_invisibles(lines.without_final_invisibles(label).trim_suffix(":"))
}

inline fn interruptions(
  original: Str,
  inside: [Insertion],
  skipped: ProofOnly<Layout>,
  span: ProofOnly<Span>,
) -> List<Interruption> {
  from original
  proved require skipped.fits(original),
    has_spoken_ends(span, original, skipped),
    inside == skipped.insertions_in(span)
  claim are_interruptions(result, original, skipped, span)

  inside.map(each => Interruption {
    kind: each.kind,
    span: each.span,
    text: text_at(original, each.span),
  })
}
