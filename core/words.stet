// Says where the words of a folded text start and end. Folding keeps no record of that, so it's
// read from the original, just where it's needed.

import ./blocks { is_set }
import ./characters { is_figure_digit, is_en_dash, is_hyphen, is_letter, is_word_break }
import ./fates
import ./folding { Folded }
import ./layout { Layout, Span }
import ./lines
import ./matches
import ./neighbors { soft_hyphen }
import ./position_map { PositionMap }
import ./rules { Rules }
import ./search { without_hyphens }
import ./utf8

// A transcript or a quotation, with its folding. It borrows the original as a Str, for the reason
// that `matches.describe` gives.
pub type Wording {
  pub readonly original: Str,
  pub readonly skipped: read Layout,
  pub readonly folded: read Folded,
}
  claim @skipped.fits(@original) and @original.size <= @folded.map.kept.size * 64
  claim every at in 0..@folded.text.size {
    @folded.map.original_offset(at) < @original.size
      and not @skipped.skips(@folded.map.original_offset(at))
  }
  claim every at in 0..@folded.map.kept.size * 64 {
    is_kept_from_start(@original, @skipped, @folded.map, at)
  }

// True if this byte was only retained if someone spoke it, and along with its character's first.
spec fn is_kept_from_start(original: [u8], skipped: Layout, map: PositionMap, at: Int) -> Bool {
  if is_set(map.kept, at) {
    at < original.size and not skipped.skips(at) and is_set(map.kept, utf8.char_start(original, at))
  }
}

internal fn Wording.new(
  original: Str,
  skipped: Layout,
  folded: Folded,
  rules: ProofOnly<Rules>,
) -> Wording {
  proved require skipped.fits(original), folded.follows(fates.of(original, rules, skipped))
  claim result.original == original
  claim identical(result.skipped, skipped) and identical(result.folded, folded)

  // The plain version only retains what someone spoke.
  prove every at in 0..folded.text.size { not skipped.skips(folded.map.original_offset(at)) }

  prove every at in 0..folded.map.kept.size * 64 {
    is_kept_from_start(original, skipped, folded.map, at)
  } by {
    fates.keeps_its_place(original, rules, skipped, at)
    fates.keeps_its_place(original, rules, skipped, at - 1)
    fates.keeps_its_place(original, rules, skipped, at - 2)
  }

  Wording { original, skipped, folded }
}

// True if a word starts or ends at this offset of the folded text.
pub spec fn Wording.is_word_edge(self, at: Int) -> Bool {
  opaque

  if not 0 < at < @folded.text.size or @original.size > Size.max_items() { return true }
  last = @folded.map.original_offset(at - 1)
  next = @folded.map.original_offset(at)
  not (last < next < @original.size and @are_in_one_word(last, next))
}

// Returns where a word ends, given any byte of it.
pub spec fn Wording.next_word_edge(self, start: Int) -> Int {
  decreases @folded.text.size - start
  claim start < result
    and @is_word_edge(result)
    and every at in start + 1..result { not @is_word_edge(at) }

  if @is_word_edge(start + 1) { start + 1 } else { @next_word_edge(start + 1) }
}

// True if a word starts at this offset of the folded text.
pub fn Wording.starts_word(self, at: Size) -> Bool {
  require at < @folded.text.size
  claim result == @is_word_edge(at)

  if at == 0 { return true }
  last = @folded.map.original_offset(at - 1)
  not @are_in_one_word(last, @folded.map.offset_after(at - 1, last))
}

// Returns the end of the word that has this byte of the folded text, unless that's past `limit`.
pub fn Wording.word_end(self, start: Size, limit: Int) -> Size? {
  require start < @folded.text.size
  claim if result is some(end) {
    end == @next_word_edge(start) and start < end <= @folded.text.size
  }

  var last = @folded.map.original_offset(start)
  for at in start + 1..@folded.text.size {
    invariant last == @folded.map.original_offset(at - 1) and at <= @next_word_edge(start)

    if at > limit { return none }
    next = @folded.map.offset_after(at - 1, last)
    if not @are_in_one_word(last, next) { return at }
    last = next
  }

  if @folded.text.size <= limit { @folded.text.size } else { none }
}

// Returns the offset in the folded text at which the turn that has this byte starts.
pub fn Wording.turn_start(self, at: Size) -> Size {
  require at < @folded.text.size
  claim result <= at
  claim every start in result..=at { @is_in_one_turn(Span { start, end: at + 1 }) }

  proof layout.is_in_order(@skipped)
  offset = @folded.map.original_offset(at)
  labels = @skipped.labels[..]
  label = labels.get(labels.partition_point(each => each.end <= offset) - 1) else return 0
  first = @folded.map.count_before(label.end)
  proof position_map.keeps_order(@folded.map, at, offset, label.end)

  first
}

// True if there's no label between the first of these folded bytes and the last.
pub spec fn Wording.is_in_one_turn(self, folded: Span) -> Bool {
  folded.end <= @folded.text.size and every label in @skipped.labels {
    label.end <= @folded.map.original_offset(folded.start)
      or @folded.map.original_offset(folded.end - 1) < label.start
  }
}

// True if the span runs from the character that the first of these folded bytes came from to the
// one that the last did.
pub spec fn Wording.maps(self, start: Size, end: Size, span: Span) -> Bool {
  start < end <= @folded.text.size
    and span.start == utf8.char_start(@original, @folded.map.original_offset(start))
    and span.end == utf8.boundary_from(@original, @folded.map.original_offset(end - 1) + 1)
}

// True if the span's first and last characters were retained.
pub spec fn Wording.has_kept_ends(self, span: Span) -> Bool {
  is_set(@folded.map.kept, span.start)
    and is_set(@folded.map.kept, utf8.char_start(@original, span.end - 1))
}

pub fn Wording.original_span(self, folded: Span) -> Span {
  require folded.end <= @folded.text.size
  claim @maps(folded.start, folded.end, result) and @has_kept_ends(result)
  claim matches.has_spoken_ends(result, @original, @skipped)
  claim if @is_in_one_turn(folded) { matches.is_in_one_turn(@skipped, result) }
  claim never panics
  claim terminates

  first = @folded.map.original_offset(folded.start)
  last = @folded.map.original_offset(folded.end - 1)
  proof position_map.keeps_order(@folded.map, folded.end - 1, last, first)
  proof utf8.whole_char_around(@original, first)
  proof utf8.whole_char_around(@original, last)
  Span {
    start: utf8.find_char_start(@original, first),
    end: utf8.next_boundary(@original, last + 1),
  }
}

// True if the neighboring retained bytes at these offsets of the original are in one word.
inline fn Wording.are_in_one_word(self, last: Size, next: Size) -> Bool {
  require last < next < @original.size

  next == last + 1
    or (@is_gap_in_word(last, next)
      and @skipped.turn_of(Span { start: last, end: next + 1 }) is not none)
}

// What's between two neighboring retained characters of the original, if any of it can be seen.
// `mark` is the first such character, and only format characters come before it.
data Gap { start: Size, mark_start: Size, mark: Char, end: Size }
  where start <= mark_start and mark_start + mark.utf8_size() <= end

// True if what's between the retained bytes at these offsets leaves them in one word.
inline fn Wording.is_gap_in_word(self, last: Size, next: Size) -> Bool {
  require last < next < @original.size
  claim never panics
  claim terminates

  gap = visible_gap(@original, last, next) else return true
  is_apostrophe_or_stop_in_word(@original, gap)
    or is_comma_in_figure(@original, gap)
    or @follows_broken_word(gap)
    or follows_dash_at_line_end(@original, last, gap)
}

// Returns none if there's nothing to be seen between these retained bytes.
inline fn visible_gap(text: Str, last: Size, next: Size) -> Gap? {
  start = utf8.next_boundary(text, last + 1)
  up_to_next = text.first_bytes(next)
  mark_start = neighbors.skip_formats(up_to_next, start)
  (mark, _) = try up_to_next.bytes.decode_char(mark_start)
  Gap { start, mark_start, mark, end: next }
}

// As in can’t and gov.uk.
inline fn is_apostrophe_or_stop_in_word(text: Str, gap: Gap) -> Bool {
  gap.mark is '\'' | '‘' | '’' | '.' and is_lone_mark_between(text, gap, is_letter)
}

// As in 1,500.
inline fn is_comma_in_figure(text: Str, gap: Gap) -> Bool {
  gap.mark == ',' and is_lone_mark_between(text, gap, is_figure_digit)
}

// True if the gap has nothing to be seen but its mark, with this kind of character on each side.
inline fn is_lone_mark_between(text: Str, gap: Gap, is_of_kind: fn(Char) -> Bool) -> Bool {
  neighbors.skip_formats(text, gap.mark_start + gap.mark.utf8_size()) >= gap.end
    and is_of_kind(neighbors.before(text, gap.mark_start))
    and is_of_kind(neighbors.after(text, gap.end))
}

// True if the gap starts with a broken word's hyphen. A soft one is a format character, so it comes
// before the mark, which is then a blank or the line's end.
inline fn Wording.follows_broken_word(self, gap: Gap) -> Bool {
  require gap.end <= @original.size

  if is_hyphen(gap.mark) { return @is_broken_at(gap.mark_start, gap.mark) }
  neighbors.find_soft_hyphen(@original, gap.start, gap.mark_start) is some(at)
    and @is_broken_at(at, soft_hyphen)
}

// The rules can make a hyphen a bracket, which breaks no word.
fn Wording.is_broken_at(self, at: Size, hyphen: Char) -> Bool {
  require at + hyphen.utf8_size() <= @original.size

  is_word_break(@original, at, hyphen) and @skipped.insertion_at(at) is none
}

// True if the retained byte at `last` is of a hyphen or an en dash that ends its line, as where
// 10-15 wraps.
inline fn follows_dash_at_line_end(text: Str, last: Size, gap: Gap) -> Bool {
  require last < text.size

  proof utf8.whole_char_around(text, last)
  (kept, _) = text.bytes.decode_char(utf8.find_char_start(text, last)) else never
  (is_hyphen(kept) or is_en_dash(kept)) and lines.is_at_line_end(text, gap.start)
}

// Says for each offset in a stretch of a folded text whether a word starts or ends there.
pub type Edges { start: Size = 0, known: List<Bool> = [] }

pub spec fn Edges.are_of(self, wording: Wording) -> Bool {
  @start + @known.size <= wording.folded.text.size + 1
    and every k, is_edge in @known { is_edge == wording.is_word_edge(@start + k) }
}

pub fn Edges.new(wording: ProofOnly<Wording>) -> Edges {
  claim result.are_of(wording)

  Edges {}
}

// True if the text has these edges from `start` on. What the last calls read isn't read again, if
// it runs on to `start`.
internal fn Edges.are_at(edit self, wording: Wording, start: Size, wanted: [Bool]) -> Bool {
  require start < start + wanted.size - 1 <= wording.folded.text.size
  proved require @are_of(wording)
  claim @are_of(wording)
  claim result == every k, is_edge in wanted { is_edge == wording.is_word_edge(start + k) }

  if not @start <= start < @start + @known.size {
    @start = start
    @known.clear()
    @known.push(wording.starts_word(start))
  }

  // A short part's letters are mostly found inside other words, so don't read on from those.
  if @known[start - @start] != wanted[0] { return false }

  map = wording.folded.map
  (from, end) = (@start + @known.size, start + wanted.size - 1)
  if from <= end {
    var last = map.original_offset(from - 1)
    for at in from..min(end + 1, map.size) {
      invariant @are_of(wording)
        and @start + @known.size == at
        and last == map.original_offset(at - 1)

      next = map.offset_after(at - 1, last)
      @known.push(not wording.are_in_one_word(last, next))
      last = next
    }

    if end == map.size { @known.push(true) }
  }

  @known[start - @start..][..wanted.size] == wanted
}

// True if two words differ by nothing but hyphens, and by nothing at all unless one is broken.
pub spec fn are_alike(
  record: Folded,
  start: Int,
  end: Int,
  quotation: Folded,
  wanted: Span,
) -> Bool {
  if not 0 <= start < end <= record.text.size or wanted.end > quotation.text.size { return false }
  said = record.text.bytes[start..end]
  printed = quotation.text.bytes[wanted.start..wanted.end]
  said == printed
    or (without_hyphens(said) == without_hyphens(printed)
      and (record.is_broken(start, end) or quotation.is_broken(wanted.start, wanted.end)))
}

// True if a word of the record is a word of the quotation. As in `search.match_end`, where either
// has a broken word, the other may have a hyphen.
pub fn are_same(record: Folded, said: Span, quotation: Folded, wanted: Span) -> Bool {
  require said.end <= record.text.size, wanted.end <= quotation.text.size
  claim if result { are_alike(record, said.start, said.end, quotation, wanted) }

  heard = record.text.bytes[..said.end]
  printed = quotation.text.bytes[..wanted.end]
  if heard[said.start..] == printed[wanted.start..] { return true }

  var at = said.start, index = wanted.start
  while at < said.end and index < wanted.end and heard[at] == printed[index] {
    spec so_far = record.text.bytes[said.start..at]
    spec wanted_so_far = quotation.text.bytes[wanted.start..index]

    invariant without_hyphens(so_far) == without_hyphens(wanted_so_far)
    invariant so_far == wanted_so_far
      or record.is_broken(said.start, said.end)
      or quotation.is_broken(wanted.start, wanted.end)
    decreases said.end - at

    next = heard.skip(at + 1, "-")
    next_index = printed.skip(index + 1, "-")
    proof {
      search.adds_hyphens(record.text, said.start, at + 1, next)
      search.adds_hyphens(quotation.text, wanted.start, index + 1, next_index)
    }

    extra = (next - at) - (next_index - index)
    if extra < 0 and record.count_joins(at, next) == 0 { return false }
    if extra > 0 and quotation.count_joins(index, next_index) < extra { return false }
    (at, index) = (next, next_index)
  }

  at == said.end and index == wanted.end
}
