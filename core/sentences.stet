// Finds the sentences around a passage. Folding keeps no record of where they end, so this looks
// outward through the original for the nearest marks that count.

import ./blocks { count_before, is_set }
import ./layout { Span }
import ./matches { Match }
import ./neighbors
import ./pauses
import ./position_map
import ./utf8
import ./words { Wording }

const marks = ascii_set(".?!")

// A full stop directly after one of these words doesn't end a sentence. They're folded.
const titles: List<Text> = ["hon", "rt", "mr", "mrs", "ms", "dr"]

// True if this byte is a mark that counts. The first of those after a word ends its sentence.
spec fn is_stop(wording: Wording, at: Int) -> Bool {
  opaque

  claim if result {
    wording.original.get(at) is some('.' | '?' | '!') and not wording.skipped.skips(at)
  }

  wording.original.get(at) is some('.' | '?' | '!')
    and not is_set(wording.folded.map.kept, at)
    and not wording.skipped.skips(at)
    and wording.is_word_edge(count_before(wording.folded.map.kept, at))
    and not (wording.original[at] == '.'
      and (follows_title(wording, at) or is_in_pause(wording, at)))
}

// True if `whole` has the sentences that the span is part of, and no others.
pub spec fn are_around(wording: Wording, whole: Span, span: Span) -> Bool {
  starts_sentence(wording, whole.start)
    and ends_sentence(wording, whole.end)
    and (every at in whole.start..span.start { not is_stop(wording, at) })
    and every at in span.end..whole.end - 1 { not is_stop(wording, at) }
}

// True if this is the first byte that was kept after a stop, a label or the text's start.
spec fn starts_sentence(wording: Wording, start: Int) -> Bool {
  is_set(wording.folded.map.kept, start) and every earlier in 0..start {
    if is_set(wording.folded.map.kept, earlier) {
      (any at in earlier..start { is_stop(wording, at) })
        or any label in wording.skipped.labels { earlier < label.end <= start }
    }
  }
}

// True just after a stop, or after a turn's last kept character if it has no stop after it.
spec fn ends_sentence(wording: Wording, end: Int) -> Bool {
  is_stop(wording, end - 1)
    or (is_set(wording.folded.map.kept, utf8.char_start(wording.original, end - 1))
      and every later in end..wording.original.size {
        if is_set(wording.folded.map.kept, later) or is_stop(wording, later) {
          any label in wording.skipped.labels { end <= label.start <= later }
        }
      })
}

// True if the span is in one turn, and its first and last characters were kept.
pub fn can_widen(wording: Wording, span: Span) -> Bool {
  claim result
    == (span.is_in(wording.original)
      and wording.has_kept_ends(span)
      and matches.is_in_one_turn(wording.skipped, span))

  wording.original.is_boundary(span.end)
    and wording.original.is_boundary(span.start)
    and wording.folded.map.retains(span.start)
    and wording.folded.map.retains(utf8.find_char_start(wording.original, span.end - 1))
    and wording.skipped.turn_of(span) is not none
}

// Returns the sentences that the span is part of. The end of a turn ends one too.
internal fn around(wording: Wording, span: Span) -> Match {
  from wording
  proved require can_widen(wording, span)
  claim result.span.start <= span.start and span.end <= result.span.end
  claim matches.is_in_one_turn(wording.skipped, result.span)
  claim matches.is_described(result, wording.original, wording.skipped)
  claim are_around(wording, result.span, span)
  claim never panics
  claim terminates

  turn = wording.skipped.turn_of(span) else never
  whole = Span { start: find_start(wording, span, turn), end: find_end(wording, span, turn) }
  matches.describe_one(whole, wording.original, wording.skipped)
}

fn find_start(wording: Wording, span: Span, turn: Size) -> Size {
  proved require can_widen(wording, span), wording.skipped.turn_of(span) == turn
  claim result <= span.start and is_unlabeled(wording, result, span.start)
  claim wording.original.is_boundary(result) and not wording.skipped.skips(result)
  claim starts_sentence(wording, result)
  claim every at in result..span.start { not is_stop(wording, at) }
  claim never panics
  claim terminates

  turn_start = wording.skipped.labels.get(turn - 1)?.end else 0
  from = last_stop(wording, turn_start, span.start) else turn_start
  var start = from
  while start < span.start and not wording.folded.map.retains(start) { start += 1 }

  start
}

fn find_end(wording: Wording, span: Span, turn: Size) -> Size {
  proved require can_widen(wording, span), wording.skipped.turn_of(span) == turn
  claim span.end <= result and is_unlabeled(wording, span.end, result)
  claim wording.original.is_boundary(result) and not wording.skipped.skips(result - 1)
  claim ends_sentence(wording, result)
  claim every at in span.end..result - 1 { not is_stop(wording, at) }
  claim never panics
  claim terminates

  turn_end = wording.skipped.labels.get(turn)?.start else wording.original.size
  if first_stop(wording, span.end, turn_end) is some(stop) { return stop + 1 }

  spec known = utf8.char_start(wording.original, span.end - 1)
  var last = turn_end - 1
  while not wording.folded.map.retains(last) {
    invariant known <= last < turn_end
    decreases last

    last -= 1
  }

  proof utf8.whole_char_around(wording.original, last)
  end = utf8.next_boundary(wording.original, last + 1)
  prove utf8.char_start(wording.original, end - 1) == utf8.char_start(wording.original, last)
  end
}

spec fn is_unlabeled(wording: Wording, from: Int, to: Int) -> Bool {
  every label in wording.skipped.labels { label.end <= from or to <= label.start }
}

// Returns the first mark in `from..to` that counts.
fn first_stop(wording: Wording, from: Size, to: Size) -> Size? {
  require to <= wording.original.size
  proved require is_unlabeled(wording, from, to)
  claim if result is some(stop) { from <= stop < to and is_stop(wording, stop) }
  claim every at in from..(result else to) { not is_stop(wording, at) }

  var at = from
  while at < to and wording.original.bytes[at..to].find_in(marks) is some(distance) {
    invariant from <= at and every passed in from..at { not is_stop(wording, passed) }
    decreases to - at

    passed = passed_over(wording, at + distance) else return at + distance
    if passed.end <= at { never }
    at = passed.end
  }

  none
}

// Returns the last mark in `from..to` that counts.
fn last_stop(wording: Wording, from: Size, to: Size) -> Size? {
  require to <= wording.original.size
  proved require is_unlabeled(wording, from, to)
  claim if result is some(stop) { from <= stop < to and is_stop(wording, stop) }
  claim every at in (result else from - 1) + 1..to { not is_stop(wording, at) }

  var end = to
  while from < end
      and wording.original.bytes[from..end].find_last_where(byte => marks.has(byte))
        is some(distance) {
    invariant end <= to and every passed in end..to { not is_stop(wording, passed) }
    decreases end

    passed = passed_over(wording, from + distance) else return from + distance
    if passed.start >= end { never }
    end = passed.start
  }

  none
}

// Returns none if this mark counts, and otherwise a span around it in which none does.
// Asking about each mark in a long gap inside a word would take quadratic time.
fn passed_over(wording: Wording, mark: Size) -> Span? {
  require mark < wording.original.size
  proved require marks.has(wording.original[mark]), is_unlabeled(wording, mark, mark + 1)
  claim (result is none) == is_stop(wording, mark)
  claim if result is some(span) {
    span.start <= mark < span.end and every at in span.start..span.end { not is_stop(wording, at) }
  }

  map = wording.folded.map
  alone = Span { start: mark, end: mark + 1 }
  if map.retains(mark) { return alone }
  if wording.skipped.insertion_at(mark) is some(insertion) { return insertion }

  next = map.count_before(mark)
  if next < map.size and not wording.starts_word(next) {
    spec (before, after) = (map.original_offset(next - 1), map.original_offset(next))
    proof position_map.keeps_order(map, next, after, mark)
    prove every at in before + 1..after { count_before(map.kept, at) == next }

    return Span { start: map.original_offset(next - 1) + 1, end: map.original_offset(next) }
  }

  if wording.original[mark] != '.' { return none }
  if follows_title(wording, mark) or is_in_pause(wording, mark) { alone } else { none }
}

// True if this full stop is part of a pause. It looks at no more stops than it takes to tell,
// so a long run of them takes linear time.
fn is_in_pause(wording: Wording, stop: Size) -> Bool {
  require wording.original.get(stop) == '.'
  claim never panics
  claim terminates

  text = wording.original
  var first = stop, last = stop, count = 1
  while count < pauses.min_stops
      and pauses.stop_before(text, first) is some(earlier)
      and are_ignored_in_a_row(wording, earlier, first) {
    first = earlier
    count += 1
  }

  while count < pauses.min_stops
      and pauses.stop_after(text, last) is some(later)
      and are_ignored_in_a_row(wording, last, later) {
    last = later
    count += 1
  }

  count == pauses.min_stops
}

// True if both of these stops were spoken and ignored, and nothing between them was skipped.
fn are_ignored_in_a_row(wording: Wording, first: Size, last: Size) -> Bool {
  require first < last < wording.original.size
  claim never panics
  claim terminates

  span = Span { start: first, end: last + 1 }
  not wording.folded.map.retains(first)
    and not wording.folded.map.retains(last)
    and wording.skipped.turn_of(span) is not none
    and wording.skipped.insertion_at(first) is none
    and wording.skipped.insertions_in(span).is_empty()
}

// True if a title comes before this offset, with only invisible characters between them.
fn follows_title(wording: Wording, at: Size) -> Bool {
  require at < wording.original.size
  claim never panics
  claim terminates

  end = wording.folded.map.count_before(at)
  title =
    titles.first_where(each => wording.folded.text.bytes[..end].ends_with(each)) else return false
  start = end - title.size
  wording.starts_word(start)
    and wording.word_end(start, end) == end
    and neighbors.skip_formats(wording.original, wording.original_span(Span { start, end }).end)
      == at
}
