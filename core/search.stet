// Finds one folded text in another.

import ./folding { Folded }
import ./layout { Span }

// Returns every span of the record's folded text that reads as the quotation does, in order. They
// may overlap, since an earlier one may turn out to cross a label, and mustn't hide a later one.
pub fn occurrences(record: Folded, quotation: Folded) -> List<Span> {
  require not quotation.text.is_empty()

  anchor = longest_exact_part(quotation)
  anchor_bytes = quotation.text.bytes[anchor.start..anchor.end]

  // Before the anchor, the record may lack any of the quotation's hyphens, or have one at any join.
  min_lead = quotation.text.bytes[..anchor.start].count(byte => byte != '-')
  max_lead = anchor.start + quotation.joins.count(join => join <= anchor.start)

  var spans = List<Span>(), next_anchor: Size = 0, next_start = 0
  while record.text.bytes[next_anchor..].find_bytes(anchor_bytes) is some(distance) {
    at = next_anchor + distance
    for start in max(next_start, at - max_lead)..=at - min_lead {
      if match_end(record, start, quotation) is some(end) { spans.push(Span { start, end }) }
      next_start = start + 1
    }

    next_anchor = at + 1
  }

  spans
}

// Returns the longest part that has to match byte for byte, as it has no optional hyphen in it.
fn longest_exact_part(quotation: Folded) -> Span {
  var longest = Span { start: 0, end: 1 }, start: Size = 0
  for at in 1..quotation.text.size {
    if quotation.text[at] == '-' { start = at + 1 } else if quotation.has_join(at) { start = at }

    if at + 1 - start > longest.end - longest.start { longest = Span { start, end: at + 1 } }
  }

  longest
}

// Returns where the quotation ends in the record, if it's there at `start`. Nobody can tell whether
// a word that's broken as "well-" and "known" has a hyphen of its own, so where either text has a
// broken word, the other may have a hyphen.
fn match_end(record: Folded, start: Size, quotation: Folded) -> Size? {
  if record.text.get(start) != quotation.text[0] { return none }

  // A join may stand beside other hyphens, so it counts until the next byte that isn't one.
  var at = start + 1, quotation_joins = 0, is_record_joined = false
  for index in 1..quotation.text.size {
    byte = quotation.text[index]
    if quotation.has_join(index) { quotation_joins += 1 }
    if byte == '-' {
      is_record_joined = is_record_joined or record.has_join(at)
    } else {
      at += record.text.bytes[at..].first_items(quotation_joins).skip(0, "-")
      (quotation_joins, is_record_joined) = (0, false)
    }

    if record.text.get(at) == byte { at += 1 } else if not is_record_joined { return none }
  }

  at
}
