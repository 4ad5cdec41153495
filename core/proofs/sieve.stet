// Says what the sieve's masks and carries mean, a byte at a time.

part of sieve

spec fn marks_edges(text: [u8], at: Int, ends: u64) -> Bool {
  0 <= at <= text.size - 64
    and every i in at..at + 64 { has_bit(ends, i - at) == is_line_end_byte(text, i) }
}

spec fn is_within_line(text: [u8], line_start: Int, at: Int) -> Bool {
  0 <= line_start <= at <= text.size
    and is_line_end_byte(text, line_start - 1)
    and every i in line_start..at { not is_line_end_byte(text, i) }
}

// True if there are only spaces before this offset on its line.
spec fn is_in_indent(text: [u8], at: Int) -> Bool {
  decreases at

  is_line_end_byte(text, at - 1) or (text[at - 1] == ' ' and is_in_indent(text, at - 1))
}

spec fn Sieve.starts_well(self, text: [u8], at: Int) -> Bool {
  0 <= at < text.size and text[at] != ' ' and @first.has(text[at]) and is_in_indent(text, at)
}

spec fn Sieve.is_hit(self, text: [u8], at: Int) -> Bool {
  @has_mark(text, at) or @starts_well(text, at)
}

// True if there's a hit before this offset on its line.
spec fn Sieve.has_hit_before(self, text: [u8], at: Int) -> Bool {
  decreases at

  not is_line_end_byte(text, at - 1) and (@is_hit(text, at - 1) or @has_hit_before(text, at - 1))
}

// True if each line that has a hit, and whose end is in `start..end`, has been passed.
spec fn Sieve.has_passed(self, text: [u8], passed: [Span], start: Int, end: Int) -> Bool {
  every at in start..end {
    if is_line_end_byte(text, at) and @has_hit_before(text, at) {
      any line in passed { line.end == at }
    }
  }
}

// The lanes that the sum in `ends_after` carries into.
spec fn after_hits(hits: u64, ends: u64, is_passing: u64) -> u64 {
  added = (hits & ~ends) | is_passing
  ((~ends +% added) ^ ~ends ^ added) | is_passing
}

proof fn carries_hits(sieve: Sieve, text: [u8], at: Int, hits: u64, ends: u64, is_passing: u64) {
  spec after = after_hits(hits, ends, is_passing)

  require marks_edges(text, at, ends), is_passing == Int(sieve.has_hit_before(text, at))
  require every k in 0..64 { has_bit(hits, k) == sieve.is_hit(text, at + k) }

  claim every k in 0..64 {
    has_bit(after & ends, k) == (has_bit(ends, k) and sieve.has_hit_before(text, at + k))
  }

  claim ((after | hits) & ~ends) >> 63 == Int(sieve.has_hit_before(text, at + 64))

  carries_one_lane(hits, ends, is_passing)
  prove every k in 0..64 { has_bit(after, k) == sieve.has_hit_before(text, at + k) }
}

proof fn carries_one_lane(hits: u64, ends: u64, is_passing: u64) {
  spec after = after_hits(hits, ends, is_passing)

  require is_passing <= 1

  claim has_bit(after, 0) == (is_passing == 1)
  claim every k in 1..64 {
    has_bit(after, k)
      == (not has_bit(ends, k - 1) and (has_bit(hits, k - 1) or has_bit(after, k - 1)))
  }
}

proof fn is_passed(sieve: Sieve, text: [u8], passed: [Span], start: Int, end: Int, line: Span) {
  require are_lines_in(text, passed, start, end),
    end == text.size or is_line_end_byte(text, end - 1)
  require sieve.has_passed(text, passed, start, if end == text.size { end + 1 } else { end })
  claim if start <= line.start < end
      and is_line(text, line.start, line.end)
      and sieve.passes(text[line.start..line.end]) {
    passed.has(line)
  }

  if is_line(text, line.start, line.end) and sieve.passes(text[line.start..line.end]) {
    has_hit(sieve, text, line.start, line.end)
  }
}

proof fn has_hit(sieve: Sieve, text: [u8], start: Int, end: Int) {
  require is_line(text, start, end), sieve.passes(text[start..end])
  claim sieve.has_hit_before(text, end)

  line = text[start..end]
  indent = line.skip(0, " ")
  prove every at in start..=start + indent { is_in_indent(text, at) }

  prove every at in start..=end {
    sieve.has_hit_before(text, at) == any i in start..at { sieve.is_hit(text, i) }
  }
}
