// Vector operations on blocks of 64 bytes, and on their masks. A mask has one bit for each byte of
// its block, and the first byte has the lowest bit. Call the inline functions from a `simd fn`.

import masks

pub const block_size = 64

// How far ahead to ask for a text. The processor's own prefetching stops at each page.
pub const prefetch_distance = 4096

pub type Block = [u8; block_size]

pub inline fn load(bytes: [u8], at: Size) -> Block {
  require at + block_size <= bytes.size

  var block = [u8(0); block_size]
  block.copy_from(bytes[at..at + block_size])
  block
}

// Returns the block with this index. The last one is padded with zeros.
pub inline fn block_at(bytes: [u8], index: Size) -> Block {
  require index * block_size <= bytes.size
  claim every k in 0..64 { result[k] == (bytes.get(index * block_size + k) else 0) }

  rest = bytes[index * block_size..]
  var block = [u8(0); block_size]
  if rest.size >= block_size {
    block.copy_from(rest[..block_size])
  } else {
    block[..rest.size].copy_from(rest)
  }

  block
}

// A bit for each value of a byte. The table is small enough to be read by vector shuffles.
pub type ByteSet { bits: [u8; 32] }

const single_bits: [u8; 8] = [1, 2, 4, 8, 16, 32, 64, 128]

pub fn ByteSet.empty() -> ByteSet {
  claim every byte: u8 { not result.has(byte) }

  ByteSet { bits: [0; 32] }
}

pub inline fn ByteSet.has(self, byte: u8) -> Bool {
  @bits[Int(byte >> 3)] & single_bits[Int(byte & 7)] != 0
}

pub fn ByteSet.new(is_member: fn(u8) -> Bool) -> ByteSet {
  var set = ByteSet.empty()
  for byte in 0..256 {
    if is_member(u8(byte)) { set.add(u8(byte)) }
  }

  set
}

pub fn ByteSet.add(edit self, byte: u8) {
  claim every other: u8 { @has(other) == (other == byte or (old self).has(other)) }

  @bits[Int(byte >> 3)] |= single_bits[Int(byte & 7)]
}

pub fn ByteSet.add_all(edit self, other: ByteSet) {
  for k in 0..32 { @bits[k] |= other.bits[k] }
}

pub fn ByteSet.remove(edit self, byte: u8) { @bits[Int(byte >> 3)] &= ~single_bits[Int(byte & 7)] }

// Returns the mask of the block's bytes that are in the set.
pub inline fn ByteSet.mask(self, block: Block) -> u64 {
  claim every k in 0..64 { has_bit(result, k) == @has(block[k]) }

  masks.bitmask_x64(k => @has(block[k]))
}

// A bit for each character of two bytes, in quarters that are each small enough for a shuffle.
pub type PairSet { quarters: [[u8; 64]; 4] }

pub fn PairSet.new(is_member: fn(Char) -> Bool) -> PairSet {
  var quarters = [[u8(0); 64]; 4]
  for code in 0x80..0x800 {
    if Char.of(u32(code)) is some(c) and is_member(c) {
      quarters[code >> 9][(code >> 3) & 63] |= single_bits[code & 7]
    }
  }

  PairSet { quarters }
}

pub fn PairSet.remove(edit self, c: Char) {
  code = Int(c)
  if code < 0x800 {
    @quarters[code >> 9][(code >> 3) & 63] &= ~single_bits[code & 7]
  }
}

// Returns the mask of the lanes where a member starts. `second` is the block one byte further on.
pub inline fn PairSet.mask(self, first: Block, second: Block) -> u64 {
  masks.bitmask_x64(k => {
    at = Int(((first[k] & 7) << 3) | ((second[k] >> 3) & 7))
    low = if first[k] & 8 == 0 { @quarters[0][at] } else { @quarters[1][at] }
    high = if first[k] & 8 == 0 { @quarters[2][at] } else { @quarters[3][at] }
    bits = if first[k] & 16 == 0 { low } else { high }
    (first[k] & 0xe0 == 0xc0) & (bits & single_bits[Int(second[k] & 7)] != 0)
  })
}

type Lane = u8 where it < 8

// For each mask of 8 lanes, the numbers of the lanes that it keeps.
const kept_lanes: [[Lane; 8]; 256] = list_kept_lanes()

fn list_kept_lanes() -> [[Lane; 8]; 256] {
  var lanes: [[Lane; 8]; 256] = [[0; 8]; 256]
  for mask in 0..256 {
    var count = 0
    for lane in 0..8 {
      lanes[mask][count] = u8(lane)
      count += (mask >> lane) & 1
    }
  }

  lanes
}

// Moves the bytes that `mask` keeps from the block at `from` down to `to`, and returns where they
// end. What it leaves between there and the end of the block means nothing.
pub inline fn compact(edit bytes: [u8], from: Size, to: Size, mask: u64) -> Size {
  require to <= from, from + block_size <= bytes.size

  var end = to, rest = mask
  for group in 0..8 {
    lanes = u8.wrap(rest)
    rest >>= 8
    var row = [u8(0); 8], packed = [u8(0); 8]
    for k in 0..8 { row[k] = bytes[from + group * 8 + k] }
    for k in 0..8 { packed[k] = row[Int(kept_lanes[lanes][k])] }
    bytes[end..end + 8].copy_from(packed)
    end += lanes.count_ones()
  }

  end
}

// Returns the mask of the lanes before this one.
pub inline fn lanes_below(lane: masks.Lane64) -> u64 { (u64(1) << lane) - 1 }

// Sets the masks to keep every byte of a text of this size.
pub fn keep_all(edit kept: [u64], size: Size) {
  require kept.size == size.ceil_div(block_size)

  kept.fill(u64.max_value())
  if size % block_size != 0 { kept[size / block_size] = lanes_below(size % block_size) }
}

// Clears the bits of the bytes in `start..end`.
pub inline fn clear_range(edit kept: [u64], start: Size, end: Size) {
  require start < end <= kept.size * block_size

  first = start / block_size
  last = (end - 1) / block_size
  before = lanes_below(start % block_size)
  after = ~u64(1) <<% ((end - 1) % block_size)
  if first == last {
    kept[first] &= before | after
  } else {
    kept[first] &= before
    kept[first + 1..last].fill(0)
    kept[last] &= after
  }
}
