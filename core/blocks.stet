// Vector operations on blocks of 64 bytes, and on their masks. A mask has one bit for each byte of
// its block, and the first byte has the lowest bit. Call the inline functions from a `simd fn`.

import masks

pub const block_size = 64

// How far ahead to ask for a text. The processor's own prefetching stops at each page.
pub const prefetch_distance = 4096

pub type Block = [u8; block_size]

pub inline fn load(bytes: [u8], at: Size) -> Block {
  require at + block_size <= bytes.size
  claim every k in 0..64 { result[k] == bytes[at + k] }

  var block = [u8(0); block_size]
  block.copy_from(bytes[at..at + block_size])
  block
}

// Returns the block with this index. The last one is padded with zeros.
pub inline fn block_at(bytes: [u8], index: Size) -> Block {
  require index * block_size <= bytes.size
  claim every k in 0..64 { result[k] == (bytes.get(index * block_size + k) else 0) }

  rest = bytes[index * block_size..]
  var block = [u8(0); block_size]
  if rest.size >= block_size {
    block.copy_from(rest[..block_size])
  } else {
    block[..rest.size].copy_from(rest)
  }

  block
}

// A bit for each value of a byte. The table is small enough to be read by vector shuffles.
pub type ByteSet { bits: [u8; 32] }

const single_bits: [u8; 8] = [1, 2, 4, 8, 16, 32, 64, 128]

pub fn ByteSet.empty() -> ByteSet {
  claim every byte: u8 { not result.has(byte) }

  ByteSet { bits: [0; 32] }
}

pub inline fn ByteSet.has(self, byte: u8) -> Bool {
  @bits[Int(byte >> 3)] & single_bits[Int(byte & 7)] != 0
}

pub fn ByteSet.new(is_member: fn(u8) -> Bool) -> ByteSet {
  claim every byte: u8 { result.has(byte) == is_member(byte) }

  var set = ByteSet.empty()
  for byte in 0..256 {
    invariant every other: u8 { set.has(other) == (other < byte and is_member(other)) }

    if is_member(u8(byte)) { set.add(u8(byte)) }
  }

  set
}

pub fn ByteSet.add(edit self, byte: u8) {
  claim every other: u8 { @has(other) == (other == byte or (old self).has(other)) }

  @bits[Int(byte >> 3)] |= single_bits[Int(byte & 7)]
}

pub fn ByteSet.add_all(edit self, other: ByteSet) {
  claim every byte: u8 { @has(byte) == (other.has(byte) or (old self).has(byte)) }

  for k in 0..32 { @bits[k] |= other.bits[k] }
}

pub fn ByteSet.remove(edit self, byte: u8) {
  claim every other: u8 { @has(other) == (other != byte and (old self).has(other)) }

  @bits[Int(byte >> 3)] &= ~single_bits[Int(byte & 7)]
}

// Returns the mask of the block's bytes that are in the set.
pub inline fn ByteSet.mask(self, block: Block) -> u64 {
  claim every k in 0..64 { has_bit(result, k) == @has(block[k]) }

  masks.bitmask_x64(k => @has(block[k]))
}

// A bit for each character of two bytes, in quarters that are each small enough for a shuffle.
pub type PairSet { quarters: [[u8; 64]; 4] }

pub fn PairSet.new(is_member: fn(Char) -> Bool) -> PairSet {
  claim every c: Char {
    if result.has(Int(c)) { is_member(c) }
  }

  var set = PairSet { quarters: [[0; 64]; 4] }
  for code in 0x80..0x800 {
    if Char.of(u32(code)) is some(c) and is_member(c) { set.add(code) }
  }

  set
}

fn PairSet.add(edit self, code: Int) {
  require 0 <= code < 0x800
  claim every other in 0..0x800 { @has(other) == (other == code or (old self).has(other)) }

  @quarters[code >> 9][(code >> 3) & 63] |= single_bits[code & 7]
}

pub fn PairSet.has(self, code: Int) -> Bool {
  0 <= code < 0x800 and @quarters[code >> 9][(code >> 3) & 63] & single_bits[code & 7] != 0
}

pub fn PairSet.remove(edit self, c: Char) {
  claim every code in 0..0x800 { @has(code) == (code != Int(c) and (old self).has(code)) }

  code = Int(c)
  if code < 0x800 {
    @quarters[code >> 9][(code >> 3) & 63] &= ~single_bits[code & 7]
  }
}

// Returns the mask of the lanes where a member starts. `second` is the block one byte further on.
pub inline fn PairSet.mask(self, first: Block, second: Block) -> u64 {
  claim every k in 0..64 { has_bit(result, k) == @starts_member(first[k], second[k]) }

  masks.bitmask_x64(k => @starts_member(first[k], second[k]))
}

pub inline fn PairSet.starts_member(self, first: u8, second: u8) -> Bool {
  claim result == (first is 0xc0..=0xdf and @has(Int(first) % 32 * 64 + Int(second) % 64))

  at = Int(((first & 7) << 3) | ((second >> 3) & 7))
  low = if first & 8 == 0 { @quarters[0][at] } else { @quarters[1][at] }
  high = if first & 8 == 0 { @quarters[2][at] } else { @quarters[3][at] }
  bits = if first & 16 == 0 { low } else { high }
  (first & 0xe0 == 0xc0) & (bits & single_bits[Int(second & 7)] != 0)
}

type Lane = u8 where it < 8

// For each mask of 8 lanes, the numbers of the lanes that it keeps.
const kept_lanes: [[Lane; 8]; 256] = list_kept_lanes()

fn list_kept_lanes() -> [[Lane; 8]; 256] {
  var lanes: [[Lane; 8]; 256] = [[0; 8]; 256]
  for mask in 0..256 {
    var count = 0
    for lane in 0..8 {
      lanes[mask][count] = u8(lane)
      count += (mask >> lane) & 1
    }
  }

  lanes
}

proof fn lanes_are_listed(mask: u8) {
  claim every lane in 0..8 {
    if has_bit(mask, lane) { kept_lanes[mask][count_below(mask, lane)] == lane }
  }
}

// Moves the bytes that `mask` keeps from the block at `from` down to `to`, and returns where they
// end. What it leaves between there and the end of the block means nothing.
pub inline fn compact(edit bytes: [u8], from: Size, to: Size, mask: u64) -> Size {
  require to <= from, from + block_size <= bytes.size
  claim result == to + mask.count_ones()
  claim has_packed(old bytes, bytes, from, to, mask, 64)

  spec before = bytes
  var end = to, rest = mask
  for group in 0..8 {
    invariant end == to + count_below(mask, group * 8) and end <= to + group * 8
    invariant group == 8 or rest == mask >> (group * 8)
    invariant has_packed(before, bytes, from, to, mask, group * 8)

    lanes = u8.wrap(rest)
    proof counts_by_group(mask, group, lanes)
    rest >>= 8
    packed = pack(bytes, from + group * 8, lanes)
    bytes[end..end + 8].copy_from(packed)
    end += lanes.count_ones()
  }

  end
}

// Returns those of the 8 bytes at `from` that `lanes` keeps, and then some that mean nothing.
inline fn pack(bytes: [u8], from: Size, lanes: u8) -> [u8; 8] {
  require from + 8 <= bytes.size
  claim every k in 0..8 {
    if has_bit(lanes, k) { result[count_below(lanes, k)] == bytes[from + k] }
  }

  proof lanes_are_listed(lanes)
  var row = [u8(0); 8], packed = [u8(0); 8]
  for k in 0..8 { row[k] = bytes[from + k] }
  for k in 0..8 { packed[k] = row[Int(kept_lanes[lanes][k])] }
  packed
}

// True if the first lanes of the block at `from` are packed at `to`, and nothing has changed
// before there or after those lanes.
spec fn has_packed(before: [u8], after: [u8], from: Int, to: Int, mask: u64, lanes: Int) -> Bool {
  0 <= to <= from
    and 0 <= lanes <= 64
    and from + 64 <= before.size
    and after.size == before.size
    and (every k in 0..lanes {
      if has_bit(mask, k) { after[to + count_below(mask, k)] == before[from + k] }
    })
    and every i in 0..before.size {
      if i < to or i >= from + lanes { after[i] == before[i] }
    }
}

proof fn counts_by_group(mask: u64, group: Int, lanes: u8) {
  require 0 <= group < 8, lanes == u8.wrap(mask >> (group * 8))

  spec first = group * 8
  claim count_below(mask, first + 8) == count_below(mask, first) + lanes.count_ones()
  claim every k in first..first + 8 {
    has_bit(mask, k) == has_bit(lanes, k - first)
      and count_below(mask, k) == count_below(mask, first) + count_below(lanes, k - first)
  }

  claim every k in 0..first {
    if has_bit(mask, k) { count_below(mask, k) < count_below(mask, first) }
  } by {
    count_rises(mask, k, first)
  }
}

pub proof fn count_rises(mask: u64, lane: Int, later: Int) {
  require 0 <= lane < later <= 64
  decreases later
  claim count_below(mask, lane) + Int(has_bit(mask, lane)) <= count_below(mask, later)

  count_steps_at_set_bits(mask, later - 1)
  if lane + 1 < later { count_rises(mask, lane, later - 1) }
}

// Returns the mask of the lanes before this one.
pub inline fn lanes_below(lane: masks.Lane64) -> u64 {
  claim every k in 0..64 { has_bit(result, k) == (k < lane) }

  (u64(1) << lane) - 1
}

// Counts the set bits in the lanes before `lane`.
pub inline fn count_below(mask: u64, lane: Int) -> Int {
  require 0 <= lane <= 64
  claim 0 <= result <= lane

  if lane == 64 { mask.count_ones() } else { (mask & lanes_below(lane)).count_ones() }
}

// The claims share `count_below` with the code, so this says what it is without using a mask.
pub proof fn count_steps_at_set_bits(mask: u64, lane: masks.Lane64) {
  claim count_below(mask, 0) == 0
  claim count_below(mask, lane + 1) == count_below(mask, lane) + Int(has_bit(mask, lane))
}

// True if the masks keep the byte at this offset.
pub spec fn is_set(kept: [u64], at: Int) -> Bool {
  0 <= at < kept.size * 64 and has_bit(kept[at / 64], at % 64)
}

pub spec fn count_kept(kept: [u64]) -> Int { kept.sum(mask => mask.count_ones()) }

// Returns how many of the bytes before this offset the masks keep.
pub spec fn count_before(kept: [u64], at: Int) -> Int {
  if not 0 <= at < kept.size * 64 { return count_kept(kept) }
  count_kept(kept[..at / 64]) + count_below(kept[at / 64], at % 64)
}

pub proof fn count_steps(kept: [u64], at: Int) {
  require 0 <= at < kept.size * 64
  claim count_before(kept, 0) == 0
  claim count_before(kept, at + 1) == count_before(kept, at) + Int(is_set(kept, at))

  count_steps_at_set_bits(kept[at / 64], at % 64)
}

// Sets the masks to keep every byte of a text of this size.
pub fn keep_all(edit kept: [u64], size: Size) {
  require kept.size == size.ceil_div(block_size)
  claim every at in 0..kept.size * 64 { is_set(kept, at) == (at < size) }

  kept.fill(u64.max_value())
  if size % block_size != 0 { kept[size / block_size] = lanes_below(size % block_size) }
}

// Clears the bits of the bytes in `start..end`.
pub inline fn clear_range(edit kept: [u64], start: Size, end: Size) {
  require start < end <= kept.size * block_size
  claim every at in 0..kept.size * 64 {
    is_set(kept, at) == (is_set(old kept, at) and not start <= at < end)
  }

  first = start / block_size
  last = (end - 1) / block_size
  before = lanes_below(start % block_size)
  after = ~u64(1) <<% ((end - 1) % block_size)
  prove every k in 0..64 { has_bit(after, k) == (k > (end - 1) % block_size) }
  if first == last {
    kept[first] &= before | after
  } else {
    kept[first] &= before
    kept[first + 1..last].fill(0)
    kept[last] &= after
  }
}
