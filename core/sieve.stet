// Picks out, by vectors, the few lines that may have a label, a heading or a bracket.

import masks
import ./blocks { ByteSet, block_size, lanes_below }
import ./layout { Span }
import ./lines
import ./utf8

pub type Sieve {
  // A line passes if it has one of these bytes,
  anywhere: ByteSet,
  // or if one of these is its first after any spaces,
  first: ByteSet,
  // or if it has one of these pairs.
  pairs: List<Pair>,
}

const max_distance = 8

type Pair { first: u8, last: u8, distance: Int where 0 <= it <= max_distance }

const line_ends = ByteSet.new(byte => lines.line_ends.has(byte))

// How much of a text one call sifts, so that its lines are still in the cache when they're read.
const stretch = 16 << 10

// Returns a sieve that passes no line.
pub fn Sieve.new() -> Sieve {
  Sieve { anywhere: ByteSet.empty(), first: ByteSet.empty(), pairs: [] }
}

pub fn Sieve.pass_containing(edit self, part: [u8]) {
  require not part.is_empty()

  distance = min(part.size - 1, max_distance)
  if distance == 0 {
    @anywhere.add(part[0])
  } else {
    @pairs.push_unique(Pair { first: part[0], last: part[distance], distance })
  }
}

// Passes each line whose first visible character starts with this byte.
pub fn Sieve.pass_starting(edit self, byte: u8) {
  @first.add_all(lines.indent_bytes)
  @first.add(byte)
}

pub fn Sieve.pass_all(edit self) { @first = ByteSet.new(_ => true) }

// True if these lines are in order within `start..end`, and none of them cuts a character.
pub spec fn are_lines_in(text: [u8], found: [Span], start: Int, end: Int) -> Bool {
  every i, line in found {
    start <= line.start
      and line.end <= end
      and line.is_in(text)
      and (i == 0 or found[i - 1].end <= line.start)
  }
}

// Sifts some lines from `start`, which has to start one. Adds those that pass to `passed`, with
// perhaps a few others, but no empty ones. Returns where the next line starts, or the text's size.
internal simd fn Sieve.sift(self, text: Str, start: Size, edit passed: List<Span>) -> Size {
  proved require start < text.size, text.is_boundary(start), passed.is_empty()
  claim result > start and text.is_boundary(result)
  claim are_lines_in(text, passed, start, result)
  claim never panics
  claim terminates

  var at = start, line_start = start, starts_line: u64 = 1, is_passing: u64 = 0
  while line_start < start + stretch and at + block_size + max_distance <= text.size {
    invariant start <= line_start <= at <= text.size and text.is_boundary(line_start)
    invariant are_lines_in(text, passed, start, line_start)
    invariant is_passing == 0 or (is_passing == 1 and line_start < at)

    text.bytes.prefetch(at + blocks.prefetch_distance)
    block = blocks.load(text, at)
    ends = line_ends.mask(block)
    prove every k in 0..64 {
      if has_bit(ends, k) { text.is_boundary(at + k) and text.is_boundary(at + k + 1) }
    } by {
      utf8.whole_char_at(text, at + k)
    }

    spaces = masks.bitmask_x64(k => block[k] == ' ')

    // Adding a bit to a run of ones carries it to the end of the run.
    past_spaces = spaces +% ((ends <<% 1) | starts_line)
    starts_line = (ends >> 63) | u64(past_spaces < spaces)
    var hits = @anywhere.mask(block) | (@first.mask(block) & past_spaces & ~spaces)
    for pair in @pairs {
      later = blocks.load(text, at + pair.distance)
      hits |= masks.bitmask_x64(k => (block[k] == pair.first) & (later[k] == pair.last))
    }

    var passing_ends = ends_after(hits, ends, edit is_passing)
    spec all_passing = passing_ends
    spec var from = 0
    while passing_ends != 0 {
      invariant 0 <= from <= 64 and (from == 0 or has_bit(ends, from - 1))
      invariant every k in 0..64 {
        has_bit(passing_ends, k) == (k >= from and has_bit(all_passing, k))
      }

      invariant are_lines_in(text, passed, start, if from == 0 { line_start } else { at + from })

      lane = masks.first_set_bit(passing_ends)
      passing_ends = masks.clear_first_set_bit(passing_ends)
      earlier = ends & lanes_below(lane)
      prove every k in 0..64 { has_bit(earlier, k) == (k < lane and has_bit(ends, k)) }
      passed.push(Span { start: after_last(earlier, at, line_start), end: at + lane })
      spec from = lane + 1
    }

    line_start = after_last(ends, at, line_start)
    at += block_size
  }

  if line_start >= start + stretch { return line_start }

  // Too little is left to fill a block.
  while line_start < text.size {
    invariant start <= line_start <= at and line_start <= text.size + 1
    invariant at <= text.size or line_start > text.size
    invariant line_start > text.size or text.is_boundary(line_start)
    invariant are_lines_in(text, passed, start, min(line_start, text.size))

    at += text.bytes[at..].find_in_or_end(lines.line_ends)
    proof if at < text.size { utf8.whole_char_at(text, at) }
    if line_start < at { passed.push(Span { start: line_start, end: at }) }
    at += 1
    line_start = at
  }

  text.size
}

// Returns the mask of the line ends whose lines have a hit. `is_passing` carries a hit from one
// block to the next.
inline fn ends_after(hits: u64, ends: u64, edit is_passing: u64) -> u64 {
  proved require is_passing <= 1
  claim is_passing == 0 or (is_passing == 1 and not has_bit(ends, 63))

  // None of those lines is empty.
  claim every k in 0..64 {
    if has_bit(result, k) {
      has_bit(ends, k) and if k == 0 { old is_passing == 1 } else { not has_bit(ends, k - 1) }
    }
  }

  past_hits = ~ends +% ((hits & ~ends) | is_passing)
  is_passing = u64(past_hits < ~ends)
  past_hits & ends
}

// Returns the offset after the last of these line ends in the block at `at`, if there are any.
inline fn after_last(ends: u64, at: Size, otherwise: Size) -> Int {
  claim if ends == 0 { result == otherwise } else { has_bit(ends, result - at - 1) }
  claim every k in 0..64 {
    if has_bit(ends, k) { at + k < result }
  }

  if ends == 0 { otherwise } else { at + ends.bit_width() }
}
