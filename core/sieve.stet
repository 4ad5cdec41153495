// Picks out, by vectors, the few lines that may have a label, a heading or a bracket.

import masks
import ./blocks { ByteSet, block_size, lanes_below }
import ./layout { Span }
import ./lines

pub type Sieve {
  // A line passes if it has one of these bytes,
  anywhere: ByteSet,
  // or if one of these is its first after any spaces,
  first: ByteSet,
  // or if it has one of these pairs.
  pairs: List<Pair>,
}

const max_distance = 8

type Pair { first: u8, last: u8, distance: Int where 0 <= it <= max_distance }

const line_ends = ByteSet.new(byte => lines.line_ends.has(byte))

// How much of a text one call sifts, so that its lines are still in the cache when they're read.
const stretch = 16 << 10

// Returns a sieve that passes no line.
pub fn Sieve.new() -> Sieve {
  Sieve { anywhere: ByteSet.empty(), first: ByteSet.empty(), pairs: [] }
}

pub fn Sieve.pass_containing(edit self, part: [u8]) {
  require not part.is_empty()

  distance = min(part.size - 1, max_distance)
  if distance == 0 {
    @anywhere.add(part[0])
  } else {
    @pairs.push_unique(Pair { first: part[0], last: part[distance], distance })
  }
}

// Passes each line whose first visible character starts with this byte.
pub fn Sieve.pass_starting(edit self, byte: u8) {
  @first.add_all(lines.indent_bytes)
  @first.add(byte)
}

pub fn Sieve.pass_all(edit self) { @first = ByteSet.new(_ => true) }

// Sifts some lines from `start`, which has to start one. Adds those that pass to `passed`, with
// perhaps a few others, but no empty ones. Returns where the next line starts, or the text's size.
pub simd fn Sieve.sift(self, text: [u8], start: Size, edit passed: List<Span>) -> Size {
  var at = start, line_start = start, starts_line: u64 = 1, is_passing: u64 = 0
  while line_start < start + stretch and at + block_size + max_distance <= text.size {
    text.prefetch(at + blocks.prefetch_distance)
    block = blocks.load(text, at)
    ends = line_ends.mask(block)
    spaces = masks.bitmask_x64(k => block[k] == ' ')

    // Adding a bit to a run of ones carries it to the end of the run.
    past_spaces = spaces +% ((ends <<% 1) | starts_line)
    starts_line = (ends >> 63) | u64(past_spaces < spaces)
    var hits = @anywhere.mask(block) | (@first.mask(block) & past_spaces & ~spaces)
    for pair in @pairs {
      later = blocks.load(text, at + pair.distance)
      hits |= masks.bitmask_x64(k => (block[k] == pair.first) & (later[k] == pair.last))
    }

    past_hits = ~ends +% ((hits & ~ends) | is_passing)
    is_passing = u64(past_hits < ~ends)
    var passing_ends = past_hits & ends
    while passing_ends != 0 {
      lane = masks.first_set_bit(passing_ends)
      passing_ends = masks.clear_first_set_bit(passing_ends)
      earlier = ends & lanes_below(lane)
      first = if earlier == 0 { line_start } else { at + earlier.bit_width() }
      passed.push(Span { start: first, end: at + lane })
    }

    line_start = if ends == 0 { line_start } else { at + ends.bit_width() }
    at += block_size
  }

  if line_start >= start + stretch { return line_start }

  // Too little is left to fill a block.
  while line_start < text.size {
    at += text[at..].find_in_or_end(lines.line_ends)
    if line_start < at { passed.push(Span { start: line_start, end: at }) }
    at += 1
    line_start = at
  }

  text.size
}
