// Finds the sentences around a passage. Folding keeps no record of where they end, so this looks
// outward through the original for the nearest marks that count.

import ./layout { Span }
import ./matches { Match }
import ./neighbors
import ./utf8
import ./words { Wording }

const marks = ascii_set(".?!")

// A full stop directly after one of these words doesn't end a sentence. They're folded.
const titles: List<Text> = ["hon", "rt", "mr", "mrs", "ms", "dr"]

// True if the span is in one turn, and its first and last characters were kept.
pub fn can_widen(record: Wording, span: Span) -> Bool {
  record.original.is_boundary(span.end)
    and record.original.is_boundary(span.start)
    and record.folded.map.retains(span.start)
    and record.folded.map.retains(utf8.find_char_start(record.original, span.end - 1))
    and record.skipped.turn_of(span) is not none
}

// Returns the sentences that the span is part of. The end of a turn ends one too.
internal fn around(record: Wording, span: Span) -> Match {
  from record
  proved require can_widen(record, span)

  turn = record.skipped.turn_of(span) else never
  turn_start = record.skipped.labels.get(turn - 1)?.end else 0
  turn_end = record.skipped.labels.get(turn)?.start else record.original.size

  var start = last_stop(record, turn_start, span.start) else turn_start
  while not record.folded.map.retains(start) { start += 1 }

  end = if first_stop(record, span.end, turn_end) is some(stop) {
    stop + 1
  } else {
    var last = turn_end - 1
    while not record.folded.map.retains(last) { last -= 1 }
    utf8.next_boundary(record.original, last + 1)
  }

  matches.describe_one(Span { start, end }, record.original, record.skipped)
}

// Returns the first mark in `from..to` that ends a sentence.
fn first_stop(record: Wording, from: Size, to: Size) -> Size? {
  require to <= record.original.size

  var at = from
  while at < to and record.original.bytes[at..to].find_in(marks) is some(distance) {
    passed = passed_over(record, at + distance) else return at + distance
    at = passed.end
  }

  none
}

// Returns the last mark in `from..to` that ends a sentence.
fn last_stop(record: Wording, from: Size, to: Size) -> Size? {
  require to <= record.original.size

  var end = to
  while from < end
      and record.original.bytes[from..end].find_last_where(byte => marks.has(byte))
        is some(distance) {
    passed = passed_over(record, from + distance) else return from + distance
    end = passed.start
  }

  none
}

// Returns none if this mark ends a sentence, and otherwise a span around it in which none does.
// Asking about each mark in a long gap inside a word would take quadratic time.
fn passed_over(record: Wording, mark: Size) -> Span? {
  require mark < record.original.size

  map = record.folded.map
  alone = Span { start: mark, end: mark + 1 }
  if map.retains(mark) { return alone }
  if record.skipped.insertion_at(mark) is some(insertion) { return insertion }

  next = map.count_before(mark)
  if next < map.size and not record.starts_word(next) {
    return Span { start: map.original_offset(next - 1) + 1, end: map.original_offset(next) }
  }

  if record.original[mark] == '.' and follows_title(record, mark) { alone } else { none }
}

// True if a title comes before this offset, with only invisible characters between them.
fn follows_title(record: Wording, at: Size) -> Bool {
  require at < record.original.size

  end = record.folded.map.count_before(at)
  title =
    titles.first_where(each => record.folded.text.bytes[..end].ends_with(each)) else return false
  start = end - title.size
  record.starts_word(start)
    and record.word_end(start, end) == end
    and neighbors.skip_formats(record.original, record.original_span(Span { start, end }).end) == at
}
