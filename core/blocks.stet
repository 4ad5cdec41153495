// Vector operations on blocks of 64 bytes, and on their masks. A mask has one bit for each byte of
// its block, and the first byte has the lowest bit. Call the inline functions from a `simd fn`.

import masks

pub const block_size = 64

pub type Block = [u8; block_size]

// Returns the block with this index. The last one is padded with zeros.
pub inline fn block_at(bytes: [u8], index: Size) -> Block {
  rest = bytes[index * block_size..]
  var block = [u8(0); block_size]
  if rest.size >= block_size {
    block.copy_from(rest[..block_size])
  } else {
    block[..rest.size].copy_from(rest)
  }

  block
}

// A bit for each value of a byte. The table is small enough to be read by vector shuffles.
pub type ByteSet { bits: [u8; 32] }

const single_bits: [u8; 8] = [1, 2, 4, 8, 16, 32, 64, 128]

pub fn ByteSet.new(is_member: fn(u8) -> Bool) -> ByteSet {
  var bits = [u8(0); 32]
  for byte in 0..256 {
    if is_member(u8(byte)) { bits[byte >> 3] |= single_bits[byte & 7] }
  }

  ByteSet { bits }
}

// Returns the mask of the block's bytes that are in the set.
pub inline fn ByteSet.mask(self, block: Block) -> u64 {
  masks.bitmask_x64(k => @bits[Int(block[k] >> 3)] & single_bits[Int(block[k] & 7)] != 0)
}

// For each mask of 8 lanes, the numbers of the lanes that it keeps, one in each byte.
const kept_lanes: [u64; 256] = list_kept_lanes()

fn list_kept_lanes() -> [u64; 256] {
  var lanes = [u64(0); 256]
  for mask in 0..256 {
    for lane in reverse 0..8 {
      if (mask >> lane) & 1 == 1 { lanes[mask] = (lanes[mask] << 8) | u64(lane) }
    }
  }

  lanes
}

// Writes the bytes that `mask` keeps to the start of `out`, with ASCII letters in lower case, and
// returns how many there are. What it leaves in the rest of `out` means nothing.
pub inline fn compact_lower(block: Block, mask: u64, edit out: [u8]) -> Size {
  require out.size == block_size

  // One shuffle packs two groups of 8 lanes, which keeps the table to 2 KB.
  var size: Size = 0
  for quarter in 0..4 {
    low = u8.wrap(mask >> (quarter * 16))
    high = u8.wrap(mask >> (quarter * 16 + 8))
    var row = [u8(0); 16], order = [u8(0); 16], packed = [u8(0); 16]
    for k in 0..16 { row[k] = block[quarter * 16 + k].lower_ascii() }
    order.store_le64(0, kept_lanes[low])
    order.store_le64(8, kept_lanes[high] | 0x0808_0808_0808_0808)
    for k in 0..16 { packed[k] = row[Int(order[k] & 15)] }

    out.store_le64(size, packed.load_le64(0))
    size += low.count_ones()
    out.store_le64(size, packed.load_le64(8))
    size += high.count_ones()
  }

  size
}

// Returns the mask of the lanes before this one.
pub inline fn lanes_below(lane: masks.Lane64) -> u64 { (u64(1) << lane) - 1 }

// Returns masks that keep every byte of a text of this size.
pub fn full_masks(size: Size) -> List<u64> {
  var kept = List.filled(size.ceil_div(block_size), u64.max_value())
  if size % block_size != 0 { kept[size / block_size] = lanes_below(size % block_size) }
  kept
}

// Clears the bits of the bytes in `start..end`.
pub inline fn clear_range(edit kept: [u64], start: Size, end: Size) {
  require start < end <= kept.size * block_size

  first = start / block_size
  last = (end - 1) / block_size
  before = lanes_below(start % block_size)
  after = ~u64(1) <<% ((end - 1) % block_size)
  if first == last {
    kept[first] &= before | after
  } else {
    kept[first] &= before
    kept[first + 1..last].fill(0)
    kept[last] &= after
  }
}
