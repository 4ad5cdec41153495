// Narrows a search down to a few segments of a text. Each segment has a Bloom filter of the grams
// that start at every fourth byte. The filters are stored sideways, so that one cache line says
// which of 512 segments may have a gram.

import masks
import parallel

pub const segment_size = 2048

const gram_size = 8
const stride = 4
const hash_bits = 11
const hash_count = 1 << hash_bits

// How many grams a search asks about. A segment's filter runs this far into the next segment, so
// that it has them all, however late in the segment the search's text starts.
const max_grams = 8
const overlap = max_grams * stride

pub const cache_line = 64

// Shorter texts take so little time to search that they aren't worth a group of rows.
const min_indexed_size = 32 * segment_size

const row_words = 8
pub const group_segments = row_words * 64

type Hash = Int where 0 <= it < hash_count

// A bit for each segment of a group.
type Row = [u64; row_words]

pub type Index {
  pub readonly segment_count: Size,
  // For each group of segments, a row for each hash. It's empty if the text is short.
  rows: List<Row>,
} where rows.is_empty() or rows.size == segment_count.ceil_div(group_segments) * hash_count
  // No bit stands for a segment that isn't there.
  claim every row in 0..@rows.size {
    every segment in 0..group_segments {
      if is_marked(@rows, row, segment) {
        row / hash_count * group_segments + segment < @segment_count
      }
    }
  }

// True if this is an index of `text`.
pub spec fn Index.covers(self, text: [u8]) -> Bool {
  @segment_count == text.size.ceil_div(segment_size)
    and (@rows.is_empty() or every segment in 0..@segment_count {
      every k in 0..grams_per_segment {
        if has_gram(text, segment, k) { @marks(segment, gram_hash(text, segment, k)) }
      }
    })
}

const grams_per_segment = (segment_size + overlap) / stride

spec fn has_gram(text: [u8], segment: Int, k: Int) -> Bool {
  0 <= segment * segment_size + k * stride <= text.size - gram_size
}

spec fn gram_hash(text: [u8], segment: Int, k: Int) -> Int {
  hash_at(text, segment * segment_size + k * stride)
}

spec fn hash_at(text: [u8], at: Int) -> Int {
  if 0 <= at <= text.size - gram_size { hash(text.load_le64(at)) } else { 0 }
}

spec fn Index.marks(self, segment: Int, hash: Int) -> Bool {
  is_marked(@rows, segment / group_segments * hash_count + hash, segment % group_segments)
}

spec fn is_marked(rows: [Row], row: Int, segment: Int) -> Bool {
  0 <= row < rows.size
    and 0 <= segment < group_segments
    and has_bit(rows[row][segment / 64], segment % 64)
}

pub fn Index.new(text: [u8]) -> Index {
  claim result.covers(text)

  segment_count = text.size.ceil_div(segment_size)
  if text.size < min_indexed_size { return Index { segment_count, rows: [] } }

  groups = segment_count.ceil_div(group_segments)
  var rows = List.filled(groups * hash_count, [u64(0); row_words])
  parallel.each_index(groups, group => {
    invariant rows.size == groups * hash_count
    invariant every done in 0..group { is_group_of(rows.chunk(done, hash_count), text, done) }

    fill_group(text, group, edit rows.chunk(group, hash_count))
  })

  prove every segment in 0..segment_count {
    every k in 0..grams_per_segment {
      if has_gram(text, segment, k) {
        is_marked(
          rows,
          segment / group_segments * hash_count + gram_hash(text, segment, k),
          segment % group_segments,
        )
      }
    }
  } by {
    group = segment / group_segments
    word = segment % group_segments / 64
    column = rows.chunk(group, hash_count).map(row => row[word])
    prove 0 <= group < groups and is_group_of(rows.chunk(group, hash_count), text, group)
    prove is_column_of(column, text, group * group_segments + word * 64, 64)
    prove group * group_segments + word * 64 + segment % 64 == segment
    prove has_grams(column, text, segment, segment % 64, grams_per_segment)
  }

  Index { segment_count, rows }
}

inline fn hash(gram: u64) -> Hash { Int((gram *% 0x9e37_79b9_7f4a_7c15) >> (64 - hash_bits)) }

// True if the word has a bit for this segment wherever it should, for each hash.
spec fn is_column_of(column: [u64], text: [u8], first: Int, count: Int) -> Bool {
  column.size == hash_count
    and (every bit in 0..count { has_grams(column, text, first + bit, bit, grams_per_segment) })
    and every hash in 0..hash_count {
      every bit in 0..64 {
        if has_bit(column[hash], bit) { (first + bit) * segment_size < text.size }
      }
    }
}

spec fn has_grams(column: [u64], text: [u8], segment: Int, bit: Int, count: Int) -> Bool {
  column.size == hash_count and every k in 0..count {
    if has_gram(text, segment, k) { has_bit(column[gram_hash(text, segment, k)], bit) }
  }
}

spec fn is_group_of(rows: [Row], text: [u8], group: Int) -> Bool {
  every word in 0..row_words {
    is_column_of(rows.map(row => row[word]), text, group * group_segments + word * 64, 64)
  }
}

simd fn fill_group(text: [u8], group: Size, edit rows: [Row]) {
  require rows.size == hash_count, group <= text.size / (group_segments * segment_size)
  claim is_group_of(rows, text, group)

  // One word of every row fits in the fastest cache, which the whole rows don't.
  for word in 0..row_words {
    invariant every done in 0..word {
      is_column_of(rows.map(row => row[done]), text, group * group_segments + done * 64, 64)
    }

    first = group * group_segments + word * 64
    var column = [u64(0); hash_count]
    for bit in 0..64 {
      invariant is_column_of(column, text, first, bit)

      start = (first + bit) * segment_size
      if start >= text.size { break }
      add_grams(text[start..], bit, edit column)
    }

    for at in 0..hash_count { rows[at][word] = column[at] }
  }
}

// Marks the grams of the segment that `text` starts with.
inline fn add_grams(text: [u8], lane: masks.Lane64, edit column: [u64; hash_count]) {
  claim has_grams(column, text, 0, lane, grams_per_segment)
  claim only_adds(old column, column, lane)

  spec before = column
  if text.size < segment_size + overlap + gram_size {
    for k in 0..max(text.size / stride - 1, 0) {
      invariant has_grams(column, text, 0, lane, k) and only_adds(before, column, lane)

      add_gram(text, k, lane, edit column)
    }

    return
  }

  line_grams = cache_line / stride
  for line in 0..segment_size / cache_line {
    invariant only_adds(before, column, lane)

    text.prefetch(line * cache_line + segment_size)
    for k in 0..line_grams {
      invariant has_grams(column, text, 0, lane, line * line_grams + k)

      add_gram(text, line * line_grams + k, lane, edit column)
    }
  }

  for k in segment_size / stride..grams_per_segment {
    invariant has_grams(column, text, 0, lane, k) and only_adds(before, column, lane)

    add_gram(text, k, lane, edit column)
  }
}

inline fn add_gram(text: [u8], k: Size, lane: masks.Lane64, edit column: [u64; hash_count]) {
  require k * stride + gram_size <= text.size
  claim has_bit(column[gram_hash(text, 0, k)], lane)
  claim only_adds(old column, column, lane)

  column[hash(text.load_le64(k * stride))] |= u64(1) << lane
}

// True if no bit was cleared, and none was set but in this lane.
spec fn only_adds(before: [u64], after: [u64], lane: Int) -> Bool {
  before.size == after.size and every hash in 0..before.size {
    every bit in 0..64 {
      if has_bit(before[hash], bit) {
        has_bit(after[hash], bit)
      } else {
        bit == lane or not has_bit(after[hash], bit)
      }
    }
  }
}

// What to ask the index about a text.
pub type Probe {
  // For each of the first few bytes, since the indexed grams may start at any of them, the hashes
  // of the grams from there on. It's none if the text is too short to have them.
  hashes: [[Hash; max_grams]; stride]?,
}

// True if each hash is that of a gram of `wanted`, which the index has if it has one at `first`.
pub spec fn Probe.is_for(self, wanted: [u8]) -> Bool {
  hashes = @hashes else return true
  every first in 0..stride {
    every k in 0..max_grams { is_gram_of(wanted, first, k, hashes[first][k]) }
  }
}

spec fn is_gram_of(wanted: [u8], first: Int, k: Int, hash: Int) -> Bool {
  first + gram_size <= wanted.size
    and hash == hash_at(wanted, first + min(k, (wanted.size - gram_size - first) / stride) * stride)
}

pub fn Probe.new(wanted: [u8]) -> Probe {
  claim result.is_for(wanted)

  if wanted.size < gram_size + stride - 1 { return Probe { hashes: none } }

  var hashes: [[Hash; max_grams]; stride] = [[0; max_grams]; stride]
  for first in 0..stride {
    last = (wanted.size - gram_size - first) / stride
    for k in 0..max_grams {
      hashes[first][k] = hash(wanted.load_le64(first + min(k, last) * stride))
    }
  }

  Probe { hashes }
}

pub fn Index.group_count(self) -> Size { @segment_count.ceil_div(group_segments) }

// True if the segment has all of the probe's grams from one of its first bytes.
pub spec fn Index.allows(self, probe: Probe, segment: Int) -> Bool {
  hashes = probe.hashes else return true
  @rows.is_empty() or any first in 0..stride {
    every k in 0..max_grams { @marks(segment, hashes[first][k]) }
  }
}

// The index allows every segment in which the text that's wanted starts.
pub proof fn hides_nothing(index: Index, text: [u8], probe: Probe, wanted: [u8], at: Int) {
  require index.covers(text), probe.is_for(wanted), appears_at(text, wanted, at)
  claim index.allows(probe, at / segment_size)

  first = (stride - at % stride) % stride
  segment = at / segment_size
  if probe.hashes is some(hashes) and not index.rows.is_empty() {
    prove every k in 0..max_grams { index.marks(segment, hashes[first][k]) } by {
      prove is_gram_of(wanted, first, k, hashes[first][k])
      offset = first + min(k, (wanted.size - gram_size - first) / stride) * stride
      gram = (at + offset - segment * segment_size) / stride
      prove has_gram(text, segment, gram) and gram_hash(text, segment, gram) == hashes[first][k]
    }
  }
}

// Returns the segments of these groups in which the probe's text may start, in order.
pub simd fn Index.candidates(self, probe: Probe, first_group: Size, end_group: Size) -> List<Size> {
  require first_group < end_group <= @group_count()
  claim @lists(result, probe, first_group * group_segments, end_group * group_segments)

  hashes = probe.hashes else return @all_segments(first_group, end_group)
  if @rows.is_empty() { return @all_segments(first_group, end_group) }

  var segments = List<Size>()
  spec start = first_group * group_segments
  for group in first_group..end_group {
    invariant @lists(segments, probe, start, group * group_segments)

    possible = @possible_in(group, hashes)
    for word in 0..row_words {
      first = group * group_segments + word * 64
      var bits = possible[word]
      spec var from = 0
      prove every k in 0..64 { has_bit(bits, k) == (@allows(probe, first + k)) }
      prove every k in 0..64 {
        if has_bit(bits, k) { first + k < @segment_count }
      }

      while bits != 0 {
        invariant 0 <= from <= 64 and @lists(segments, probe, start, first + from)
        invariant every k in 0..64 {
          has_bit(bits, k) == (k >= from and has_bit(possible[word], k))
        }

        segments.push(first + masks.first_set_bit(bits))
        spec from = masks.first_set_bit(bits) + 1
        bits = masks.clear_first_set_bit(bits)
      }
    }
  }

  segments
}

// True if these segments are in order and in `start..end`, and have all there that are allowed.
pub spec fn Index.lists(self, segments: [Size], probe: Probe, start: Int, end: Int) -> Bool {
  (every i, segment in segments {
    start <= segment < min(end, @segment_count) and every j in 0..i { segments[j] < segment }
  })
    and every segment in start..min(end, @segment_count) {
      if @allows(probe, segment) { segments.has(segment) }
    }
}

// Returns the first offset in `from..to` at which the probe's text may start, or else the later of
// those two.
pub simd fn Index.skip_ahead(self, probe: Probe, from: Size, to: Size) -> Size {
  claim result >= from

  hashes = probe.hashes else return from
  if @rows.is_empty() { return from }

  var segment = from / segment_size
  while segment < min(to.ceil_div(segment_size), @segment_count) {
    possible = @possible_in(segment / group_segments, hashes)
    bits = possible[segment % group_segments / 64] >> (segment % 64)
    if bits != 0 {
      return max(from, min((segment + masks.first_set_bit(bits)) * segment_size, to))
    }

    segment = segment / 64 * 64 + 64
  }

  max(from, to)
}

// Returns a bit for each segment of the group that has all the grams from one of the first bytes.
inline fn Index.possible_in(self, group: Size, hashes: [[Hash; max_grams]; stride]) -> Row {
  require group < @group_count(), not @rows.is_empty()
  claim every word in 0..row_words {
    every bit in 0..64 {
      has_bit(result[word], bit) == any first in 0..stride {
        every k in 0..max_grams {
          has_bit(@rows[group * hash_count + hashes[first][k]][word], bit)
        }
      }
    }
  }

  var possible = [u64(0); row_words]
  for first in 0..stride {
    invariant every word in 0..row_words {
      every bit in 0..64 {
        has_bit(possible[word], bit) == any done in 0..first {
          every k in 0..max_grams {
            has_bit(@rows[group * hash_count + hashes[done][k]][word], bit)
          }
        }
      }
    }

    var has_all = [u64.max_value(); row_words]
    for k in 0..max_grams {
      invariant every word in 0..row_words {
        every bit in 0..64 {
          has_bit(has_all[word], bit) == every done in 0..k {
            has_bit(@rows[group * hash_count + hashes[first][done]][word], bit)
          }
        }
      }

      @rows.prefetch((group + 1) * hash_count + hashes[first][k])
      row = @rows[group * hash_count + hashes[first][k]]
      for word in 0..row_words { has_all[word] &= row[word] }
    }

    for word in 0..row_words { possible[word] |= has_all[word] }
  }

  possible
}

fn Index.all_segments(self, first_group: Size, end_group: Size) -> List<Size> {
  require first_group < end_group <= @group_count()

  first = first_group * group_segments
  List.filled_by(min(end_group * group_segments, @segment_count) - first, k => first + k)
}
