// Maps what a search found back to the original, with its speaker and interruptions.

import parallel
import unicode
import ./layout { InsertionKind, Layout, Span }
import ./position_map { PositionMap }

// A place where the quotation was said. Its texts are borrowed from the transcript.
pub data Match {
  // From the first character that matched to the last, in the original.
  span: Span,
  // What the original has there.
  text: Str,
  // The latest label before it, without its colon, or none if there isn't one.
  speaker: Str?,
  // The headings and bracketed passages that were skipped inside it, in order.
  interruptions: List<Interruption>,
}

pub data Interruption { kind: InsertionKind, span: Span, text: Str }

pub spec fn is_in_one_turn(skipped: Layout, span: Span) -> Bool {
  every label in skipped.labels { label.end <= span.start or span.end <= label.start }
}

// How many matches are worth handing to another core.
const batch_size = 64

// Returns a match for each span of the folded text that's within one speaker's words.
//
// Pass this the transcript's parts, and not the whole. If other threads could reach the Text that
// it owns, the compiler would have to copy the record for every caller who also keeps it.
pub fn describe(
  folded_spans: [Span],
  original: Str,
  map: PositionMap,
  skipped: Layout,
) -> List<Match> {
  from original
  claim every found in result { is_in_one_turn(skipped, found.span) }

  batches = parallel.filled_by(folded_spans.size.ceil_div(batch_size), batch => {
    describe_batch(folded_spans.chunk_up_to(batch, batch_size), original, map, skipped)
  })

  var matches = List<Match>()
  matches.reserve_exact(folded_spans.size)
  for batch in take batches { matches.append(batch) }
  matches
}

// Each step is taken for all the spans before the next, so that their reads of memory overlap.
simd fn describe_batch(
  folded_spans: [Span],
  original: Str,
  map: PositionMap,
  skipped: Layout,
) -> List<Match> {
  from original
  claim every found in result { is_in_one_turn(skipped, found.span) }

  starts = folded_spans.map(span => map.original_offset(span.start))
  for start in starts { original.bytes.prefetch(start) }
  lasts = folded_spans.map(span => map.original_offset(span.end - 1))
  spans =
    List.filled_by(starts.size, k => Span { start: starts[k], end: char_end(original, lasts[k]) })
  turns = spans.map(span => skipped.turn_of(span))
  insertions = spans.map(span => skipped.insertions_in(span))

  var matches = List<Match>()
  matches.reserve_exact(spans.size)
  for k, span in spans {
    turn = turns[k] else continue
    matches.push(Match {
      span,
      text: text_at(original, span),
      speaker: speaker(original, skipped, turn),
      interruptions: insertions[k].map(each => Interruption {
        kind: each.kind,
        span: each.span,
        text: text_at(original, each.span),
      }),
    })
  }

  matches
}

// A character that shrank when it was folded has more bytes after the last one that was retained.
fn char_end(original: Str, last: Size) -> Size {
  var end = last + 1
  while end < original.size and original[end] is 0x80..=0xbf { end += 1 }
  end
}

fn text_at(original: Str, span: Span) -> Str { original[span.start..span.end] }

fn speaker(original: Str, skipped: Layout, turn: Size) -> Str? {
  from original

  if turn == 0 { return none }
  unicode.trim(unicode.trim(text_at(original, skipped.labels[turn - 1])).trim_suffix(":"))
}
