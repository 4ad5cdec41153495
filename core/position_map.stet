// Maps offsets between a text and what's left of it, by counting the bits of the compaction masks.

import masks
import ./blocks { block_size, count_below, count_kept, is_set }

// A running count is kept for each cache line of masks, so the map takes 9 bytes for each block.
const group_size = 8

pub type PositionMap {
  // A bit for each byte of the original, which is set if the byte was retained.
  pub readonly kept: List<u64>,
  // How many bytes were retained before each group of masks.
  counts: List<Size>,
  // How many bytes were retained in all.
  pub readonly size: Size,
}
  claim @size == count_kept(@kept)
  claim @counts.size == @kept.size.ceil_div(group_size)
  claim every group, count in @counts { count == count_kept(@kept[..group * group_size]) }

// True if the byte at `original` was retained, and just `folded` bytes before it were.
pub spec fn PositionMap.pairs(self, folded: Int, original: Int) -> Bool {
  is_set(@kept, original) and blocks.count_before(@kept, original) == folded
}

spec fn is_nth_bit(mask: u64, n: Int, lane: Int) -> Bool {
  has_bit(mask, lane) and count_below(mask, lane) == n
}

pub simd fn PositionMap.new(take kept: List<u64>) -> PositionMap {
  claim result.kept == old kept

  var counts = List<Size>(), size: Size = 0
  for index, mask in kept {
    if index % group_size == 0 { counts.push(size) }
    size += mask.count_ones()
  }

  PositionMap { kept, counts, size }
}

// True if the byte at this offset of the original was retained.
pub fn PositionMap.retains(self, original: Size) -> Bool {
  claim result == is_set(@kept, original)

  @kept.get(original / block_size) is some(mask) and (mask >> (original % block_size)) & 1 == 1
}

// Returns where the retained byte at `folded` is in the original.
pub fn PositionMap.original_offset(self, folded: Size) -> Size {
  require folded < @size
  claim @pairs(folded, result)
  claim never panics
  claim terminates

  group = @counts.partition_point(count => count <= folded) - 1
  var index = group * group_size, remaining = folded - @counts[group]
  while remaining >= @kept[index].count_ones() {
    invariant 0 <= remaining and remaining == folded - count_kept(@kept[..index])
    decreases @kept.size - index

    remaining -= @kept[index].count_ones()
    index += 1
  }

  index * block_size + nth_bit(@kept[index], remaining)
}

// Returns where the next retained byte is, given that the one at `folded` is at `original`. It's
// usually close by, which saves a search.
internal inline fn PositionMap.offset_after(self, folded: Size, original: Size) -> Size {
  require folded + 1 < @size
  proved require original == @original_offset(folded)
  claim result == @original_offset(folded + 1) and original < result

  spec next = @original_offset(folded + 1)
  for at in original + 1..original + 5 {
    invariant at <= next

    proof keeps_order(self, folded, original, at)
    proof blocks.count_steps(@kept, at)
    if @retains(at) { return at }
  }

  @original_offset(folded + 1)
}

// A retained byte comes before an offset just if it's one of those that are counted there.
pub proof fn keeps_order(map: PositionMap, folded: Int, original: Int, at: Int) {
  require map.pairs(folded, original), at >= 0
  claim (original < at) == (folded < blocks.count_before(map.kept, at))

  blocks.count_steps(map.kept, original)
  if original < at {
    count_grows(map.kept, original + 1, at)
  } else {
    count_grows(map.kept, at, original)
  }
}

proof fn count_grows(kept: [u64], at: Int, later: Int) {
  require 0 <= at <= later
  decreases later
  claim blocks.count_before(kept, at) <= blocks.count_before(kept, later)

  if at < later {
    count_grows(kept, at, later - 1)
    if later <= kept.size * 64 { blocks.count_steps(kept, later - 1) }
  }
}

// Returns how many of the bytes before `original` were retained.
pub fn PositionMap.count_before(self, original: Size) -> Size {
  require original < @kept.size * block_size
  claim if has_bit(@kept[original / 64], original % 64) { @pairs(result, original) }
  claim result == blocks.count_before(@kept, original) and result <= @size

  proof count_grows(@kept, original, @kept.size * 64)
  index = original / block_size
  group = index / group_size
  in_group = @kept[group * group_size..index].sum(mask => mask.count_ones())
  @counts[group] + in_group + count_below(@kept[index], original % block_size)
}

// Returns the lane of the set bit that has `n` set bits below it.
fn nth_bit(mask: u64, n: masks.Lane64) -> masks.Lane64 {
  require n < mask.count_ones()
  claim is_nth_bit(mask, n, result)

  // The bit is always in `low..high`.
  var low = 0, high = 64
  while high - low > 1 {
    invariant count_below(mask, low) <= n < count_below(mask, high)

    middle = (low + high) / 2
    if count_below(mask, middle) <= n { low = middle } else { high = middle }
  }

  proof blocks.count_steps_at_set_bits(mask, low)
  low
}
