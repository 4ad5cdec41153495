fn expect_maps_both_ways(kept: [u64]) {
  map = PositionMap.new(kept)
  var folded = 0
  for original in 0..kept.size * 64 {
    expect map.count_before(original) == folded
    if (kept[original / 64] >> (original % 64)) & 1 == 1 {
      expect map.original_offset(folded) == original
      if folded + 1 < map.size {
        expect map.offset_after(folded, original) == map.original_offset(folded + 1)
      }

      folded += 1
    }
  }

  expect map.size == folded
}

test "offsets map both ways" (kept: List<u64>) { expect_maps_both_ways(kept) }

test "offsets map across whole groups that keep nothing" {
  gap = List.filled(each(0, 7, 8, 9, 30), u64(0))
  expect_maps_both_ways(gap + [u64(1) << 63] + gap + [u64.max_value(), 1] + gap)
}
