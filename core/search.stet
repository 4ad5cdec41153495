// Finds one folded text in another.

import ./folding { Folded }
import ./layout { Span }

// Returns every span of the record's folded text that reads as the quotation does, in order. They
// may overlap, since an earlier one may turn out to cross a label, and mustn't hide a later one.
pub fn occurrences(record: Folded, quotation: Folded) -> List<Span> {
  require not quotation.text.is_empty()

  var spans = List<Span>(), next: Size = 0
  while record.text.bytes[next..].find_bytes(quotation.text) is some(distance) {
    start = next + distance
    spans.push(Span { start, end: start + quotation.text.size })
    next = start + 1
  }

  spans
}
