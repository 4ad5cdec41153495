// Finds the sentences around a passage. Folding keeps no record of where they end, so this looks
// outward through the original for the nearest marks that count.

import ./blocks { count_before, is_set }
import ./layout { Span }
import ./matches { Match }
import ./neighbors
import ./pauses
import ./position_map
import ./utf8
import ./words { Wording }

const marks = ascii_set(".?!")

// A full stop directly after one of these words doesn't end a sentence. They're folded.
const titles: List<Text> = ["hon", "rt", "mr", "mrs", "ms", "dr"]

// True if this byte is a mark that counts. The first of those after a word ends its sentence.
spec fn is_stop(record: Wording, at: Int) -> Bool {
  opaque

  claim if result {
    record.original.get(at) is some('.' | '?' | '!') and not record.skipped.skips(at)
  }

  record.original.get(at) is some('.' | '?' | '!')
    and not is_set(record.folded.map.kept, at)
    and not record.skipped.skips(at)
    and record.is_word_edge(count_before(record.folded.map.kept, at))
    and not (record.original[at] == '.' and (follows_title(record, at) or is_in_pause(record, at)))
}

// True if `whole` has the sentences that the span is part of, and no others.
pub spec fn are_around(record: Wording, whole: Span, span: Span) -> Bool {
  starts_sentence(record, whole.start)
    and ends_sentence(record, whole.end)
    and (every at in whole.start..span.start { not is_stop(record, at) })
    and every at in span.end..whole.end - 1 { not is_stop(record, at) }
}

// True if this is the first byte that was kept after a stop, a label or the text's start.
spec fn starts_sentence(record: Wording, start: Int) -> Bool {
  is_set(record.folded.map.kept, start) and every earlier in 0..start {
    if is_set(record.folded.map.kept, earlier) {
      (any at in earlier..start { is_stop(record, at) })
        or any label in record.skipped.labels { earlier < label.end <= start }
    }
  }
}

// True just after a stop, or after a turn's last kept character if it has no stop after it.
spec fn ends_sentence(record: Wording, end: Int) -> Bool {
  is_stop(record, end - 1)
    or (is_set(record.folded.map.kept, utf8.char_start(record.original, end - 1))
      and every later in end..record.original.size {
        if is_set(record.folded.map.kept, later) or is_stop(record, later) {
          any label in record.skipped.labels { end <= label.start <= later }
        }
      })
}

// True if the span is in one turn, and its first and last characters were kept.
pub fn can_widen(record: Wording, span: Span) -> Bool {
  claim result
    == (span.is_in(record.original)
      and record.has_kept_ends(span)
      and matches.is_in_one_turn(record.skipped, span))

  record.original.is_boundary(span.end)
    and record.original.is_boundary(span.start)
    and record.folded.map.retains(span.start)
    and record.folded.map.retains(utf8.find_char_start(record.original, span.end - 1))
    and record.skipped.turn_of(span) is not none
}

// Returns the sentences that the span is part of. The end of a turn ends one too.
internal fn around(record: Wording, span: Span) -> Match {
  from record
  proved require can_widen(record, span)
  claim result.span.start <= span.start and span.end <= result.span.end
  claim matches.is_in_one_turn(record.skipped, result.span)
  claim matches.is_described(result, record.original, record.skipped)
  claim are_around(record, result.span, span)
  claim never panics
  claim terminates

  turn = record.skipped.turn_of(span) else never
  whole = Span { start: find_start(record, span, turn), end: find_end(record, span, turn) }
  matches.describe_one(whole, record.original, record.skipped)
}

fn find_start(record: Wording, span: Span, turn: Size) -> Size {
  proved require can_widen(record, span), record.skipped.turn_of(span) == turn
  claim result <= span.start and is_unlabeled(record, result, span.start)
  claim record.original.is_boundary(result) and not record.skipped.skips(result)
  claim starts_sentence(record, result)
  claim every at in result..span.start { not is_stop(record, at) }
  claim never panics
  claim terminates

  turn_start = record.skipped.labels.get(turn - 1)?.end else 0
  from = last_stop(record, turn_start, span.start) else turn_start
  var start = from
  while start < span.start and not record.folded.map.retains(start) { start += 1 }

  start
}

fn find_end(record: Wording, span: Span, turn: Size) -> Size {
  proved require can_widen(record, span), record.skipped.turn_of(span) == turn
  claim span.end <= result and is_unlabeled(record, span.end, result)
  claim record.original.is_boundary(result) and not record.skipped.skips(result - 1)
  claim ends_sentence(record, result)
  claim every at in span.end..result - 1 { not is_stop(record, at) }
  claim never panics
  claim terminates

  proof layout.is_in_order(record.skipped)
  turn_end = record.skipped.labels.get(turn)?.start else record.original.size
  if first_stop(record, span.end, turn_end) is some(stop) { return stop + 1 }

  spec known = utf8.char_start(record.original, span.end - 1)
  var last = turn_end - 1
  while not record.folded.map.retains(last) {
    invariant known <= last < turn_end
    invariant every at in last + 1..turn_end { not is_set(record.folded.map.kept, at) }
    decreases last

    last -= 1
  }

  proof utf8.whole_char_around(record.original, last)
  end = utf8.next_boundary(record.original, last + 1)
  prove utf8.char_start(record.original, end - 1) == utf8.char_start(record.original, last)
  end
}

spec fn is_unlabeled(record: Wording, from: Int, to: Int) -> Bool {
  every label in record.skipped.labels { label.end <= from or to <= label.start }
}

// Returns the first mark in `from..to` that counts.
fn first_stop(record: Wording, from: Size, to: Size) -> Size? {
  require to <= record.original.size
  proved require is_unlabeled(record, from, to)
  claim if result is some(stop) { from <= stop < to and is_stop(record, stop) }
  claim every at in from..(result else to) { not is_stop(record, at) }

  var at = from
  while at < to and record.original.bytes[at..to].find_in(marks) is some(distance) {
    invariant from <= at and every passed in from..at { not is_stop(record, passed) }
    decreases to - at

    passed = passed_over(record, at + distance) else return at + distance
    if passed.end <= at { never }
    at = passed.end
  }

  none
}

// Returns the last mark in `from..to` that counts.
fn last_stop(record: Wording, from: Size, to: Size) -> Size? {
  require to <= record.original.size
  proved require is_unlabeled(record, from, to)
  claim if result is some(stop) { from <= stop < to and is_stop(record, stop) }
  claim every at in (result else from - 1) + 1..to { not is_stop(record, at) }

  var end = to
  while from < end
      and record.original.bytes[from..end].find_last_where(byte => marks.has(byte))
        is some(distance) {
    invariant end <= to and every passed in end..to { not is_stop(record, passed) }
    decreases end

    passed = passed_over(record, from + distance) else return from + distance
    if passed.start >= end { never }
    end = passed.start
  }

  none
}

// Returns none if this mark counts, and otherwise a span around it in which none does.
// Asking about each mark in a long gap inside a word would take quadratic time.
fn passed_over(record: Wording, mark: Size) -> Span? {
  require mark < record.original.size
  proved require marks.has(record.original[mark]), is_unlabeled(record, mark, mark + 1)
  claim (result is none) == is_stop(record, mark)
  claim if result is some(span) {
    span.start <= mark < span.end and every at in span.start..span.end { not is_stop(record, at) }
  }

  map = record.folded.map
  alone = Span { start: mark, end: mark + 1 }
  if map.retains(mark) { return alone }
  if record.skipped.insertion_at(mark) is some(insertion) { return insertion }

  next = map.count_before(mark)
  if next < map.size and not record.starts_word(next) {
    spec (before, after) = (map.original_offset(next - 1), map.original_offset(next))
    proof position_map.keeps_order(map, next - 1, before, mark)
    proof position_map.keeps_order(map, next, after, mark)
    prove every at in before + 1..after { count_before(map.kept, at) == next } by {
      position_map.keeps_order(map, next - 1, before, at)
      position_map.keeps_order(map, next, after, at)
    }

    return Span { start: map.original_offset(next - 1) + 1, end: map.original_offset(next) }
  }

  if record.original[mark] != '.' { return none }
  if follows_title(record, mark) or is_in_pause(record, mark) { alone } else { none }
}

// True if this full stop is part of a pause. It looks at no more stops than it takes to tell,
// so a long run of them takes linear time.
fn is_in_pause(record: Wording, stop: Size) -> Bool {
  require record.original.get(stop) == '.'
  claim never panics
  claim terminates

  text = record.original
  var first = stop, last = stop, count = 1
  while count < pauses.min_stops
      and pauses.stop_before(text, first) is some(earlier)
      and are_ignored_in_a_row(record, earlier, first) {
    first = earlier
    count += 1
  }

  while count < pauses.min_stops
      and pauses.stop_after(text, last) is some(later)
      and are_ignored_in_a_row(record, last, later) {
    last = later
    count += 1
  }

  count == pauses.min_stops
}

// True if both of these stops were spoken and ignored, and nothing between them was skipped.
fn are_ignored_in_a_row(record: Wording, first: Size, last: Size) -> Bool {
  require first < last < record.original.size
  claim never panics
  claim terminates

  span = Span { start: first, end: last + 1 }
  not record.folded.map.retains(first)
    and not record.folded.map.retains(last)
    and record.skipped.turn_of(span) is not none
    and record.skipped.insertion_at(first) is none
    and record.skipped.insertions_in(span).is_empty()
}

// True if a title comes before this offset, with only invisible characters between them.
fn follows_title(record: Wording, at: Size) -> Bool {
  require at < record.original.size
  claim never panics
  claim terminates

  end = record.folded.map.count_before(at)
  title =
    titles.first_where(each => record.folded.text.bytes[..end].ends_with(each)) else return false
  start = end - title.size
  record.starts_word(start)
    and record.word_end(start, end) == end
    and neighbors.skip_formats(record.original, record.original_span(Span { start, end }).end) == at
}
