// Finds one folded text in another.

import ./folding { Folded }
import ./layout { Span }

// Returns every span of the record's folded text that reads as the quotation does, in order. They
// may overlap, since an earlier one may turn out to cross a label, and mustn't hide a later one.
pub fn occurrences(record: Folded, quotation: Folded) -> List<Span> {
  require not quotation.text.is_empty()

  // Up to its first hyphen or broken word, the quotation has to match byte for byte.
  wanted = quotation.text.bytes
  first_join = quotation.joins.first_where(join => join > 0) else wanted.size
  exact = wanted[..min(1 + wanted[1..].find_or_end('-'), first_join)]

  var spans = List<Span>(), next: Size = 0
  while record.text.bytes[next..].find_bytes(exact) is some(distance) {
    start = next + distance
    if match_rest(record, start + exact.size, quotation, exact.size) is some(end) {
      spans.push(Span { start, end })
    }

    next = start + 1
  }

  spans
}

// Compares the two from these offsets on, and returns where the match ends in the record. Nobody
// can tell whether a word that's broken as "well-" and "known" has a hyphen of its own, so where
// either text has a broken word, the other may have a hyphen.
fn match_rest(
  record: Folded,
  record_start: Size,
  quotation: Folded,
  quotation_start: Size,
) -> Size? {
  var at = record_start, matched = quotation_start
  while matched < quotation.text.size {
    decreases record.text.size - at + quotation.text.size - matched

    if record.text.get(at) == quotation.text[matched] {
      at += 1
      matched += 1
    } else if quotation.text[matched] == '-' and record.has_join(at) {
      matched += 1
    } else if record.text.get(at) == '-' and quotation.has_join(matched) {
      at += 1
    } else {
      return none
    }
  }

  at
}
