// Picks out, by vectors, the few lines that may have a label, a heading or a bracket.

part proofs/sieve

import masks
import ./blocks { ByteSet, block_size, lanes_below }
import ./layout { Span }
import ./lines { is_line_end_byte, is_line }
import ./utf8

pub type Sieve {
  // A line passes if it has one of these bytes,
  anywhere: ByteSet,
  // or if one of these is its first after any spaces,
  first: ByteSet,
  // or if it has one of these pairs.
  pairs: List<Pair>,
}

const max_distance = 8

type Pair { first: u8, last: u8, distance: Int where 0 <= it <= max_distance }

// How much of a text one call sifts, so that its lines are still in the cache when they're read.
const stretch = 16 << 10

// Returns a sieve that passes no line.
pub fn Sieve.new() -> Sieve {
  Sieve { anywhere: ByteSet.empty(), first: ByteSet.empty(), pairs: [] }
}

pub fn Sieve.pass_containing(edit self, part: [u8]) {
  require not part.is_empty()
  claim @includes(old self)
  claim every line: Text {
    if lines.has_part(lines.visible(line), part) { @passes(line) }
  } by {
    lines.has_visible(line, part)
  }

  distance = min(part.size - 1, max_distance)
  if distance == 0 {
    @anywhere.add(part[0])
  } else {
    @pairs.push_unique(Pair { first: part[0], last: part[distance], distance })
  }
}

// Passes each line whose first visible character starts with this byte.
pub fn Sieve.pass_starting(edit self, byte: u8) {
  claim @includes(old self)
  claim every line: Text {
    if lines.visible(line).get(0) == byte { @passes(line) }
  } by {
    lines.starts_after_spaces(line)
  }

  @first.add_all(lines.indent_bytes.set)
  @first.add(byte)
}

pub fn Sieve.pass_all(edit self) {
  claim @includes(old self)
  claim every line: Text {
    if not lines.visible(line).is_empty() { @passes(line) }
  }

  @first = ByteSet.new(_ => true)
}

pub spec fn Sieve.includes(self, other: Sieve) -> Bool {
  every line: Text {
    if other.passes(line) { @passes(line) }
  }
}

// True if the sieve has to pass this line.
pub spec fn Sieve.passes(self, line: [u8]) -> Bool {
  (any at in 0..line.size { @has_mark(line, at) })
    or (line.get(line.skip(0, " ")) is some(byte) and @first.has(byte))
}

spec fn Sieve.has_mark(self, text: [u8], at: Int) -> Bool {
  0 <= at < text.size and (@anywhere.has(text[at]) or any pair in @pairs { pair.is_at(text, at) })
}

spec fn Pair.is_at(self, text: [u8], at: Int) -> Bool {
  text.get(at) == @first and text.get(at + @distance) == @last
}

// True if these are whole lines of the text, in order within `start..end`.
pub spec fn are_lines_in(text: [u8], found: [Span], start: Int, end: Int) -> Bool {
  every i, line in found {
    start <= line.start
      and line.end <= end
      and is_line(text, line.start, line.end)
      and (i == 0 or found[i - 1].end <= line.start)
  }
}

// Sifts some lines from `start`, which has to start one. Adds those that pass to `passed`, with
// perhaps a few others, but no empty ones. Returns where the next line starts, or the text's size.
internal simd fn Sieve.sift(self, text: Str, start: Size, edit passed: List<Span>) -> Size {
  proved require start < text.size, text.is_boundary(start), is_line_end_byte(text, start - 1)
  proved require passed.is_empty()
  claim text.is_boundary(result)
  claim start < result <= text.size and (result == text.size or is_line_end_byte(text, result - 1))
  claim are_lines_in(text, passed, start, result)
  claim every line: Span {
    if start <= line.start < result
        and is_line(text, line.start, line.end)
        and @passes(text.bytes[line.start..line.end]) {
      passed.has(line)
    }
  } by {
    is_passed(self, text, passed, start, result, line)
  }

  claim never panics
  claim terminates

  var at = start, line_start = start, starts_line: u64 = 1, is_passing: u64 = 0, cut_end: u64 = 0
  while line_start < start + stretch and at + block_size + max_distance <= text.size {
    // The two carries say what the line has had before this block.
    invariant starts_line == Int(is_in_indent(text, at))
      and is_passing == Int(@has_hit_before(text, at))

    // The third has the rest of a line end that the last block cut.
    invariant cut_end == lines.rest_of_end(text, at)

    text.bytes.prefetch(at + blocks.prefetch_distance)
    ends = lines.mask_ends(text, at, edit cut_end)
    hits = @find_hits(text, at, ends, edit starts_line)
    proof carries_hits(self, text, at, hits, ends, is_passing)
    passing_ends = ends_after(hits, ends, edit is_passing)
    add_lines(
      at,
      line_start,
      ends,
      passing_ends,
      edit passed,
      proof_only(self),
      proof_only(text),
      proof_only(start),
    )
    line_start = after_last(ends, at, line_start)
    at += block_size
  }

  // The last block may have stopped partway through a line end.
  if line_start >= start + stretch {
    next = utf8.next_boundary(text, line_start)
    prove every i in line_start..next {
      is_line_end_byte(text, i) and not @has_hit_before(text, i)
    } by {
      lines.keeps_chars_whole(text, line_start)
    }

    return next
  }

  // Too little is left to fill a block.
  while line_start < text.size {
    invariant if line_start > text.size {
      at == line_start
    } else {
      is_within_line(text, line_start, at)
    }

    invariant are_lines_in(text, passed, start, min(line_start, text.size))
      and @has_passed(text, passed, start, at)

    at = lines.find_end(text, at, text.size)
    if line_start < at { passed.push(Span { start: line_start, end: at }) }
    at += 1
    line_start = at
  }

  text.size
}

// Returns the mask of the bytes that make their lines pass. `starts_line` says whether the block
// has only spaces before it on its line.
inline fn Sieve.find_hits(self, text: [u8], at: Size, ends: u64, edit starts_line: u64) -> u64 {
  require at + block_size + max_distance <= text.size
  proved require marks_edges(text, at, ends), starts_line == Int(is_in_indent(text, at))
  claim starts_line == Int(is_in_indent(text, at + 64))
  claim every k in 0..64 { has_bit(result, k) == @is_hit(text, at + k) }

  block = blocks.load(text, at)
  spaces = masks.bitmask_x64(k => block[k] == ' ')

  indent = spread_over(spaces, ends, edit starts_line)
  prove every k in 0..64 { has_bit(indent, k) == is_in_indent(text, at + k) }
  var hits = @anywhere.mask(block) | (@first.mask(block) & indent & ~spaces)
  for n, pair in @pairs {
    invariant every k in 0..64 {
      has_bit(hits, k)
        == (@anywhere.has(text[at + k])
          or @starts_well(text, at + k)
          or any i in 0..n { @pairs[i].is_at(text, at + k) })
    }

    later = blocks.load(text, at + pair.distance)
    hits |= masks.bitmask_x64(k => (block[k] == pair.first) & (later[k] == pair.last))
  }

  hits
}

// Returns the mask of the bytes that have only spaces before them on their lines.
inline fn spread_over(spaces: u64, ends: u64, edit starts_line: u64) -> u64 {
  proved require starts_line <= 1, spaces & ends == 0
  claim result == (((result & spaces) | ends) <<% 1) | old starts_line
  claim starts_line == ((result & spaces) | ends) >> 63

  // Adding a bit to a run of ones carries it to the end of the run.
  past_spaces = spaces +% ((ends <<% 1) | starts_line)
  starts_line = (ends >> 63) | u64(past_spaces < spaces)
  past_spaces ^ spaces
}

// Returns the mask of the line ends whose lines have a hit. `is_passing` carries a hit from one
// block to the next.
inline fn ends_after(hits: u64, ends: u64, edit is_passing: u64) -> u64 {
  spec after = after_hits(hits, ends, old is_passing)
  proved require is_passing <= 1
  claim result == after & ends
  claim is_passing == ((after | hits) & ~ends) >> 63

  past_hits = ~ends +% ((hits & ~ends) | is_passing)
  is_passing = u64(past_hits < ~ends)
  past_hits & ends
}

// Adds the lines that end at `passing_ends` in the block at `at`.
inline fn add_lines(
  at: Size,
  line_start: Size,
  ends: u64,
  passing_ends: u64,
  edit passed: List<Span>,
  sieve: ProofOnly<Sieve>,
  text: ProofOnly<[u8]>,
  start: ProofOnly<Size>,
) {
  proved require start <= line_start,
    is_within_line(text, line_start, at),
    marks_edges(text, at, ends),
    text.size <= Size.max_items()
  proved require every k in 0..64 {
    has_bit(passing_ends, k) == (has_bit(ends, k) and sieve.has_hit_before(text, at + k))
  }

  proved require are_lines_in(text, passed, start, line_start),
    sieve.has_passed(text, passed, start, at)
  claim are_lines_in(text, passed, start, after_last(ends, at, line_start))
  claim sieve.has_passed(text, passed, start, at + 64)

  var rest = passing_ends
  spec var from = 0
  while rest != 0 {
    invariant 0 <= from <= 64 and (from == 0 or has_bit(ends, from - 1))
    invariant every k in 0..64 { has_bit(rest, k) == (k >= from and has_bit(passing_ends, k)) }
    invariant are_lines_in(text, passed, start, if from == 0 { line_start } else { at + from })
    invariant sieve.has_passed(text, passed, start, at + from)

    lane = masks.first_set_bit(rest)
    rest = masks.clear_first_set_bit(rest)
    earlier = ends & lanes_below(lane)
    prove every k in 0..64 { has_bit(earlier, k) == (k < lane and has_bit(ends, k)) }
    prove not is_line_end_byte(text, at + lane - 1)
    first = after_last(earlier, at, line_start)
    passed.push(Span { start: first, end: at + lane })
    spec from = lane + 1
  }
}

// Returns the offset after the last of these line ends in the block at `at`, if there are any.
inline fn after_last(ends: u64, at: Size, otherwise: Size) -> Int {
  claim if ends == 0 { result == otherwise } else { has_bit(ends, result - at - 1) }
  claim every k in 0..64 {
    if has_bit(ends, k) { at + k < result }
  }

  if ends == 0 { otherwise } else { at + ends.bit_width() }
}
