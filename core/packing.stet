// Compacts a marked chunk by its masks.

import ./blocks { block_size, count_before, is_set }
import ./fates { Fate, is_joined, joins_of, text_of }
import ./marking { breaks_in, has_no_breaks, is_done }

pub spec fn is_marked(
  expected: [Fate],
  start: Int,
  own_start: Int,
  kept: [u64],
  lowered: [u8],
) -> Bool {
  every at in 0..kept.size * 64 {
    if start + at < own_start {
      not is_set(kept, at) and not is_joined(expected, start + at)
    } else {
      is_done(expected, start, kept, lowered, at)
    }
  }
}

// Leaves just the bytes that the masks keep, and makes the joins offsets among those.
internal fn pack(
  edit bytes: List<u8>,
  kept: [u64],
  edit block_starts: [Size],
  edit joins: [Size],
  expected: ProofOnly<[Fate]>,
  start: ProofOnly<Size>,
  own_start: ProofOnly<Size>,
  end: ProofOnly<Size>,
) {
  require bytes.size >= kept.size * block_size, block_starts.size >= kept.size
  proved require start <= own_start <= end, end == min(start + kept.size * 64, expected.size)
  proved require is_marked(expected, start, own_start, kept, bytes)
  proved require joins == breaks_in(expected, start, kept.size * 64)
  claim bytes == text_of(expected, own_start, end) and joins == joins_of(expected, own_start, end)

  spec lowered = bytes
  spec breaks = joins
  size = compact(edit bytes, kept, edit block_starts)
  for k, edit join in joins {
    invariant every i in 0..joins.size {
      joins[i] == if i < k { count_before(kept, breaks[i]) } else { breaks[i] }
    }

    index = join / block_size
    join = block_starts[index] + blocks.count_below(kept[index], join % block_size)
  }

  proof has_no_breaks(expected, start, end - start, kept.size * 64)
  proof packs(expected, start, own_start, kept, lowered, bytes, end - start)
  prove every at in end - start..=kept.size * 64 {
    count_before(kept, at) == count_before(kept, end - start)
  } by {
    if at > end - start { blocks.count_steps(kept, at - 1) }
  }

  bytes.truncate(size)
}

// Packs the bytes that the masks keep at the start of `bytes`, and returns how many there are.
simd fn compact(edit bytes: [u8], kept: [u64], edit block_starts: [Size]) -> Size {
  require bytes.size >= kept.size * block_size, block_starts.size >= kept.size
  claim result == blocks.count_kept(kept) and is_packed(old bytes, bytes, kept, kept.size)
  claim every index in 0..kept.size { block_starts[index] == blocks.count_kept(kept[..index]) }
  claim every index in 0..kept.size { block_starts[index] <= index * 64 }

  spec before = bytes
  var size: Size = 0
  for index, mask in kept {
    invariant size == blocks.count_kept(kept[..index]) and size <= index * 64

    invariant every at in index * 64..bytes.size { bytes[at] == before[at] }
    invariant every at in 0..index * 64 {
      if is_set(kept, at) { count_before(kept, at) < size }
    }

    invariant is_packed(before, bytes, kept, index)

    block_starts[index] = size
    prove every k in 0..64 {
      if has_bit(mask, k) { blocks.count_below(mask, k) < mask.count_ones() }
    } by {
      blocks.count_rises(mask, k, 64)
    }

    size = blocks.compact(edit bytes, index * block_size, size, mask)
  }

  size
}

spec fn is_packed(before: [u8], after: [u8], kept: [u64], done: Int) -> Bool {
  every at in 0..done * 64 {
    if is_set(kept, at) { after.get(count_before(kept, at)) == before.get(at) }
  }
}

proof fn packs(
  expected: [Fate],
  start: Int,
  own_start: Int,
  kept: [u64],
  lowered: [u8],
  packed: [u8],
  size: Int,
) {
  require start <= own_start, 0 <= size <= kept.size * 64 <= packed.size
  require is_marked(expected, start, own_start, kept, lowered),
    is_packed(lowered, packed, kept, kept.size)
  decreases size
  claim 0 <= count_before(kept, size) <= size
  claim packed[..count_before(kept, size)] == text_of(expected, own_start, start + size)
  claim breaks_in(expected, start, size).map(at => count_before(kept, at))
    == joins_of(expected, own_start, start + size)

  if size > 0 {
    packs(expected, start, own_start, kept, lowered, packed, size - 1)
    blocks.count_steps(kept, size - 1)
  }
}
