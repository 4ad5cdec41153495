// Narrows a search down to a few segments of a text. Each segment has a Bloom filter of the grams
// that start at every fourth byte. The filters are stored sideways, so that one cache line says
// which of 512 segments may have a gram.

import masks
import parallel

pub const segment_size = 2048

const gram_size = 8
const stride = 4
const hash_bits = 11
const hash_count = 1 << hash_bits

// How many grams a search asks about. A segment's filter runs this far into the next segment, so
// that it has them all, however late in the segment the search's text starts.
const max_grams = 8
const overlap = max_grams * stride

pub const cache_line = 64

// Shorter texts take so little time to search that they aren't worth a group of rows.
const min_indexed_size = 32 * segment_size

const row_words = 8
const group_segments = row_words * 64

type Hash = Int where 0 <= it < hash_count

// A bit for each segment of a group.
type Row = [u64; row_words]

pub type Index {
  segment_count: Size,
  // For each group of segments, a row for each hash. It's empty if the text is short.
  rows: List<Row>,
}

pub fn Index.new(text: [u8]) -> Index {
  segment_count = text.size.ceil_div(segment_size)
  if text.size < min_indexed_size { return Index { segment_count, rows: [] } }

  groups = segment_count.ceil_div(group_segments)
  var rows = List.filled(groups * hash_count, [u64(0); row_words])
  parallel.each_index(groups, group => {
    fill_group(text[group * group_segments * segment_size..], edit rows.chunk(group, hash_count))
  })

  Index { segment_count, rows }
}

inline fn hash(gram: u64) -> Hash { Int((gram *% 0x9e37_79b9_7f4a_7c15) >> (64 - hash_bits)) }

simd fn fill_group(text: [u8], edit rows: [Row]) {
  require rows.size == hash_count

  // One word of every row fits in the fastest cache, which the whole rows don't.
  for word in 0..row_words {
    var column = [u64(0); hash_count]
    for bit in 0..64 {
      start = (word * 64 + bit) * segment_size
      if start >= text.size { break }
      add_grams(text[start..], u64(1) << bit, edit column)
    }

    for at in 0..hash_count { rows[at][word] = column[at] }
  }
}

// Marks the grams of the segment that `text` starts with.
inline fn add_grams(text: [u8], bit: u64, edit column: [u64; hash_count]) {
  if text.size < segment_size + overlap + gram_size {
    for at in 0..=text.size - gram_size by stride { column[hash(text.load_le64(at))] |= bit }
    return
  }

  for line in 0..segment_size / cache_line {
    text.prefetch(line * cache_line + segment_size)
    for k in 0..cache_line / stride {
      column[hash(text.load_le64(line * cache_line + k * stride))] |= bit
    }
  }

  for k in 0..max_grams {
    column[hash(text.load_le64(segment_size + k * stride))] |= bit
  }
}

// What to ask the index about a text.
pub type Probe {
  // For each of the first few bytes, since the indexed grams may start at any of them, the hashes
  // of the grams from there on. It's none if the text is too short to have them.
  hashes: [[Hash; max_grams]; stride]?,
}

pub fn Probe.new(wanted: [u8]) -> Probe {
  if wanted.size < gram_size + stride - 1 { return Probe { hashes: none } }

  var hashes: [[Hash; max_grams]; stride] = [[0; max_grams]; stride]
  for first in 0..stride {
    last = (wanted.size - gram_size - first) / stride
    for k in 0..max_grams {
      hashes[first][k] = hash(wanted.load_le64(first + min(k, last) * stride))
    }
  }

  Probe { hashes }
}

pub fn Index.group_count(self) -> Size { @segment_count.ceil_div(group_segments) }

// Returns the segments of these groups in which the probe's text may start, in order. It starts in
// no other.
pub simd fn Index.candidates(self, probe: Probe, first_group: Size, end_group: Size) -> List<Size> {
  require first_group < end_group <= @group_count()

  hashes = probe.hashes else return @all_segments(first_group, end_group)
  if @rows.is_empty() { return @all_segments(first_group, end_group) }

  var segments = List<Size>()
  for group in first_group..end_group {
    rows = @rows.chunk(group, hash_count)
    var possible = [u64(0); row_words]
    for first in 0..stride {
      var has_all = [u64.max_value(); row_words]
      for k in 0..max_grams {
        @rows.prefetch((group + 1) * hash_count + hashes[first][k])
        row = rows[hashes[first][k]]
        for word in 0..row_words { has_all[word] &= row[word] }
      }

      for word in 0..row_words { possible[word] |= has_all[word] }
    }

    for word in 0..row_words {
      var bits = possible[word]
      while bits != 0 {
        segments.push(group * group_segments + word * 64 + masks.first_set_bit(bits))
        bits = masks.clear_first_set_bit(bits)
      }
    }
  }

  segments
}

fn Index.all_segments(self, first_group: Size, end_group: Size) -> List<Size> {
  first = first_group * group_segments
  List.filled_by(min(end_group * group_segments, @segment_count) - first, k => first + k)
}
