import random

fn noise(size: Size) -> List<u8> {
  var rng = random.new(1)
  List.filled_by(size, _ => u8(rng.below(256)))
}

fn candidates(index: Index, wanted: [u8]) -> List<Size> {
  index.candidates(Probe.new(wanted), 0, index.group_count())
}

fn expect_listed(index: Index, text: [u8], start: Size) {
  for size in [1, 10, 11, 12, 14, 15, 38, 39, 40, 100] {
    expect candidates(index, text[start..].first_items(size)).has(start / segment_size)
  }
}

test "a segment is listed for whatever starts in it, even at its edges or the text's end" {
  text = noise(min_indexed_size + each(-1, 0, 1, 7, 8, 35, 36, 39, 40, 41))
  index = Index.new(text)
  for start in 0..8 { expect_listed(index, text, start) }
  for start in segment_size - 45..segment_size + 5 { expect_listed(index, text, start) }
  for start in text.size - 90..text.size { expect_listed(index, text, start) }
}

test "every segment of a large text is told from nearly all the others" {
  text = noise((group_segments + 70) * segment_size)
  index = Index.new(text)
  for segment in 0..text.size / segment_size {
    found = candidates(index, text[segment * segment_size + segment..][..50])
    expect found.has(segment) and found.is_sorted() and found.size <= 3

    probe = Probe.new(text[segment * segment_size + segment..][..50])
    expect index.skip_ahead(probe, 0, text.size) == found[0] * segment_size
    inside = segment * segment_size + 1
    expect index.skip_ahead(probe, inside, text.size) == inside
    expect index.skip_ahead(probe, (found[found.size - 1] + 1) * segment_size, text.size)
      >= text.size
  }
}

expect Index.new("").group_count() == 0
