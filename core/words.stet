// Says where the words of a folded text start and end. Folding keeps no record of that, so it's
// read from the original, just where it's needed.

import ./characters { is_hyphen, is_letter }
import ./fates
import ./folding { Folded }
import ./layout { Layout, Span }
import ./lines
import ./neighbors
import ./rules { Rules }
import ./utf8

// A transcript or a quotation, with its folding. It borrows the original as a Str, for the reason
// that `matches.describe` gives.
pub type Wording {
  pub readonly original: Str,
  pub readonly skipped: read Layout,
  pub readonly folded: read Folded,
  rules: ProofOnly<Rules>,
}
  claim @skipped.fits(@original) and @folded.follows(fates.of(@original, @rules, @skipped))

internal fn Wording.new(
  original: Str,
  skipped: Layout,
  folded: Folded,
  rules: ProofOnly<Rules>,
) -> Wording {
  proved require skipped.fits(original), folded.follows(fates.of(original, rules, skipped))

  Wording { original, skipped, folded, rules }
}

// True if a word starts at this offset of the folded text.
pub fn Wording.starts_word(self, at: Size) -> Bool {
  require at < @folded.text.size

  if at == 0 { return true }
  last = @folded.map.original_offset(at - 1)
  not @joins(last, @folded.map.offset_after(at - 1, last))
}

// Returns the end of the word that has this byte of the folded text, unless that's past `limit`.
pub fn Wording.word_end(self, start: Size, limit: Int) -> Size? {
  require start < @folded.text.size

  var last = @folded.map.original_offset(start)
  for at in start + 1..@folded.text.size {
    if at > limit { return none }
    next = @folded.map.offset_after(at - 1, last)
    if not @joins(last, next) { return at }
    last = next
  }

  if @folded.text.size <= limit { @folded.text.size } else { none }
}

// Returns the offset in the folded text at which the turn that has this byte starts.
pub fn Wording.turn_start(self, at: Size) -> Size {
  require at < @folded.text.size

  offset = @folded.map.original_offset(at)
  labels = @skipped.labels[..]
  label = labels.get(labels.partition_point(each => each.end <= offset) - 1) else return 0
  @folded.map.count_before(label.start)
}

// Returns the span of the original from the first of these folded characters to the last.
pub fn Wording.original_span(self, folded: Span) -> Span {
  require folded.end <= @folded.text.size

  Span {
    start: utf8.find_char_start(@original, @folded.map.original_offset(folded.start)),
    end: utf8.next_boundary(@original, @folded.map.original_offset(folded.end - 1) + 1),
  }
}

// True if the neighboring retained bytes at these offsets of the original are in one word.
inline fn Wording.joins(self, last: Size, next: Size) -> Bool {
  require last < next < @original.size

  next == last + 1
    or (@is_gap_in_word(last, next)
      and @skipped.turn_of(Span { start: last, end: next + 1 }) is not none)
}

fn Wording.is_gap_in_word(self, last: Size, next: Size) -> Bool {
  require last < next < @original.size

  text = @original
  (kept, _) = text.bytes.decode_char(utf8.find_char_start(text, last)) else never
  gap_start = utf8.next_boundary(text, last + 1)
  if (is_hyphen(kept) or kept == '–') and lines.is_at_line_end(text, gap_start) { return true }

  up_to_next = text[..next]
  mark_start = neighbors.skip_formats(up_to_next, gap_start)
  (mark, width) = up_to_next.bytes.decode_char(mark_start) else return true
  if is_hyphen(mark) {
    // The rules can make a hyphen a bracket, which breaks no word.
    return is_letter(neighbors.before(text, mark_start))
      and lines.is_at_line_end(text, mark_start + width)
      and @skipped.insertions_in(Span { start: last, end: mark_start + 1 }).is_empty()
  }

  mark is '\'' | '‘' | '’' | '.' | ','
    and neighbors.skip_formats(up_to_next, mark_start + width) == next
    and fits_in_word(neighbors.before(text, mark_start), mark, neighbors.after(text, next))
}

fn fits_in_word(before: Char, mark: Char, after: Char) -> Bool {
  if mark == ',' {
    before.is_digit() and after.is_digit()
  } else {
    is_letter(before) and is_letter(after)
  }
}

// Says for each offset in a stretch of a folded text whether a word starts or ends there.
pub type Edges { start: Size = 0, known: List<Bool> = [] }

pub fn Edges.new() -> Edges { Edges {} }

// True if the text has these edges from `start` on. What the last calls read isn't read again, if
// it runs on to `start`.
pub fn Edges.are_at(edit self, wording: Wording, start: Size, wanted: [Bool]) -> Bool {
  require start < start + wanted.size - 1 <= wording.folded.text.size

  if not @start <= start < @start + @known.size {
    @start = start
    @known.clear()
    @known.push(wording.starts_word(start))
  }

  map = wording.folded.map
  (from, end) = (@start + @known.size, start + wanted.size - 1)
  if from <= end {
    var last = map.original_offset(from - 1)
    for at in from..min(end + 1, map.size) {
      next = map.offset_after(at - 1, last)
      @known.push(not wording.joins(last, next))
      last = next
    }

    if end == map.size { @known.push(true) }
  }

  @known[start - @start..][..wanted.size] == wanted
}

// True if a word of the record is a word of the quotation. As in `search.match_end`, where either
// has a broken word, the other may have a hyphen.
pub fn are_same(record: Folded, said: Span, quotation: Folded, wanted: Span) -> Bool {
  require said.end <= record.text.size, wanted.end <= quotation.text.size

  heard = record.text.bytes[..said.end]
  printed = quotation.text.bytes[..wanted.end]
  if heard[said.start..] == printed[wanted.start..] { return true }

  var at = said.start, index = wanted.start
  while at < said.end and index < wanted.end and heard[at] == printed[index] {
    next = heard.skip(at + 1, "-")
    next_index = printed.skip(index + 1, "-")
    extra = (next - at) - (next_index - index)
    if extra < 0 and count_joins(record, at, next) == 0 { return false }
    if extra > 0 and count_joins(quotation, index, next_index) < extra { return false }
    (at, index) = (next, next_index)
  }

  at == said.end and index == wanted.end
}

// Returns at how many offsets a broken word was joined, after `start` and up to `end`.
pub fn count_joins(folded: Folded, start: Size, end: Size) -> Size {
  var count: Size = 0
  for at in start..end { count += Int(folded.has_join(at + 1)) }
  count
}
