fn has_lane(mask: u64, lane: Int) -> Bool { (mask >> lane) & 1 == 1 }

fn expect_compacts(block: Block, mask: u64) {
  var expected = List<u8>()
  for lane, byte in block {
    if has_lane(mask, lane) { expected.push(byte) }
  }

  for gap in [0, 3] {
    var bytes = concat(["x".repeat(gap), block])
    end = compact(edit bytes, gap, 0, mask)
    expect bytes[..end] == expected
  }
}

test "compaction keeps just the masked bytes, in order" (block: Block, mask: u64) {
  expect_compacts(block, mask)
  expect_compacts(block, ~mask)
}

test "every mask of 8 lanes compacts, in every group" {
  block = block_at("ABCDEFGHIJKLMNOPQRSTUVWXYZ@[`0123456789 !#$%&'()*+,-./:;<=>?^_É", 0)
  for group in 0..8 {
    for lanes in 0..256 {
      expect_compacts(block, u64(lanes) << (group * 8))
      expect_compacts(block, ~(u64(lanes) << (group * 8)))
    }
  }
}

test "a set's mask marks just its members" (members: List<u8>) {
  every_byte = List.filled_by(256, byte => u8(byte))
  set = ByteSet.new(byte => members.has(byte))
  for index in 0..4 {
    mask = set.mask(block_at(every_byte, index))
    for lane in 0..64 {
      expect has_lane(mask, lane) == members.has(u8(index * 64 + lane))
    }
  }
}

test "a set of pairs marks just the first bytes of its members" {
  var set = PairSet.new(c => Int(c) % 3 == 0 or Int(c) % 7 == 0)
  set.remove('ä')
  for code in 0..0x900 {
    bytes = "{try Char.of(u32(code))}".bytes + [0; 65]
    is_member = 0x80 <= code < 0x800 and (code % 3 == 0 or code % 7 == 0) and code != Int('ä')
    expect set.mask(load(bytes, 0), load(bytes, 1)) == u64(is_member)
  }
}

test "clearing a range leaves the other bytes kept" {
  edges = [0, 1, 63, 64, 65, 127, 128, 129, 192, 200]
  for size in edges {
    for end in edges.filter(edge => edge <= size) {
      for start in edges.filter(edge => edge < end) {
        var kept = List.filled(size.ceil_div(64), u64(0))
        keep_all(edit kept, size)
        clear_range(edit kept, start, end)
        for at in 0..kept.size * 64 {
          expect has_lane(kept[at / 64], at % 64) == (at < start or end <= at < size)
        }
      }
    }
  }
}
