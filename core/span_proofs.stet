// Shows that a span of the folded text and its span in the original have the same words.

import ./fates { Fate, is_retained, text_of }
import ./folding { Folded, maps_back }
import ./layout { Layout, Span }
import ./matches { can_locate, has_spoken_ends, located }
import ./rules { Rules }
import ./search { are_occurrences, match_end }
import ./utf8 { boundary_from }

// Returns how many folded bytes come from before this offset of the original.
pub spec fn folded_offset(expected: [Fate], at: Int) -> Int { text_of(expected, 0, at).size }

// The folded text of a stretch of the original is a stretch of the whole folded text.
pub proof fn is_part(expected: [Fate], start: Int, end: Int) {
  require 0 <= start <= end <= expected.size

  spec whole = text_of(expected, 0, expected.size)
  spec from = folded_offset(expected, start)
  spec to = folded_offset(expected, end)
  claim from <= to <= whole.size and text_of(expected, start, end) == whole[from..to]
}

// A folded byte comes from before an offset of the original if it's before its `folded_offset`.
pub proof fn keeps_order(record: Folded, expected: [Fate], folded: Size, at: Int) {
  require record.follows(expected), folded < record.text.size, 0 <= at <= expected.size
  claim (record.map.original_offset(folded) < at) == (folded < folded_offset(expected, at))

  origin = record.map.original_offset(folded)
  maps_back(record, expected, folded, origin)
  if origin < at { is_part(expected, origin + 1, at) } else { is_part(expected, at, origin) }
}

pub proof fn locates(record: Folded, text: Str, rules: Rules, skipped: Layout, folded: Span) {
  spec expected = fates.of(text, rules, skipped)

  require text.size <= Size.max_items()

  require skipped.fits(text), record.follows(expected), folded.is_in(record.text)

  claim record.map.original_offset(folded.start)
    <= record.map.original_offset(folded.end - 1)
    < text.size
  claim if located(folded, text, record.map) is some(span) {
    has_spoken_ends(span, text, skipped)
      and is_retained(expected, span.start)
      and folded_offset(expected, span.start) == folded.start
      and folded_offset(expected, span.end) == folded.end
  }

  start = record.map.original_offset(folded.start)
  last = record.map.original_offset(folded.end - 1)
  end = boundary_from(text, last + 1)
  maps_back(record, expected, folded.end - 1, last)
  fates.keeps_its_place(text, rules, skipped, start)
  keeps_order(record, expected, folded.start, last + 1)
  utf8.whole_char_around(text, last)
  prove start <= last < end <= text.size and text.is_boundary(end)

  // Unless the span splits a ligature, nothing is retained of the rest of its last character.
  if located(folded, text, record.map) is not none {
    fates.keeps_its_place(text, rules, skipped, last)
    fates.keeps_its_place(text, rules, skipped, last + 2)
    fates.keeps_its_place(text, rules, skipped, last + 3)
    fates.keeps_first(expected, last + 1, end, [])
    is_part(expected, last + 1, end)
  }
}

pub proof fn locates_all(
  record: Folded,
  text: Str,
  rules: Rules,
  skipped: Layout,
  quotation: Folded,
  spans: [Span],
) {
  spec expected = fates.of(text, rules, skipped)

  require text.size <= Size.max_items()

  require skipped.fits(text), record.follows(expected), are_occurrences(record, quotation, spans)

  claim every folded in spans {
    record.map.original_offset(folded.start)
        <= record.map.original_offset(folded.end - 1)
        < text.size
      and if located(folded, text, record.map) is some(span) {
        has_spoken_ends(span, text, skipped)
          and is_retained(expected, span.start)
          and folded_offset(expected, span.start) == folded.start
          and folded_offset(expected, span.end) == folded.end
      }
  } by {
    locates(record, text, rules, skipped, folded)
  }

  claim can_locate(spans, text, record.map, skipped) by {
    prove every j in 0..spans.size {
      every i in 0..j {
        record.map.original_offset(spans[i].start) < record.map.original_offset(spans[j].start)
      }
    } by {
      rises(record, expected, spans[i].start, spans[j].start)
    }
  }
}

proof fn rises(record: Folded, expected: [Fate], earlier: Size, later: Size) {
  require record.follows(expected), earlier < later < record.text.size
  claim record.map.original_offset(earlier) < record.map.original_offset(later)

  origin = record.map.original_offset(later)
  maps_back(record, expected, later, origin)
  keeps_order(record, expected, earlier, origin)
}

// Where the original folds to just the quotation, it's matched within that span.
pub proof fn finds_within(
  record: Folded,
  text: Str,
  rules: Rules,
  skipped: Layout,
  quotation: Folded,
  said: Span,
) {
  spec expected = fates.of(text, rules, skipped)
  spec start = folded_offset(expected, said.start)
  spec end = start + quotation.text.size

  require text.size <= Size.max_items()

  require skipped.fits(text), record.follows(expected), said.is_in(text)
  require not quotation.text.is_empty(), text_of(expected, said.start, said.end) == quotation.text

  claim end <= record.text.size and match_end(record, start, quotation) == end
  claim located(Span { start, end }, text, record.map) is some(span)
    and said.start <= span.start
    and span.end <= said.end

  is_part(expected, said.start, said.end)
  prove match_end(record, start, quotation) == end
  locates(record, text, rules, skipped, Span { start, end })
  keeps_order(record, expected, start, said.start)
  keeps_order(record, expected, end - 1, said.end)

  // The span has all that's retained of whole characters, so it splits no ligature.
  first = record.map.original_offset(start)
  last = record.map.original_offset(end - 1)
  maps_back(record, expected, start, first)
  maps_back(record, expected, end - 1, last)
  fates.keeps_its_place(text, rules, skipped, first)
  if first > said.start { is_part(expected, said.start, first - 1) }
  if last + 1 < said.end { is_part(expected, last + 2, said.end) }
}
