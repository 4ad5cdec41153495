// Folds a chunk of a text that's small enough to stay in the cache. Its characters are marked, and
// then it's compacted by its masks.

import ./blocks { block_size, is_set, lanes_below }
import ./characters
import ./classes { Classes }
import ./fates { Fate, is_joined, is_retained, joins_of, spoken_fate, text_of }
import ./layout { Layout }
import ./marking { Undecided, clear, fold_in_place, mark, only_first_bytes_join }
import ./packing { pack }
import ./rules { Rules }
import ./utf8 { char_around, char_start, next_boundary }

// What's left of the characters that start in a chunk. One piece serves many chunks in turn, so
// that its memory is only allocated once.
pub type Piece {
  pub readonly text: Text = "",
  // The offsets in `text` at which a broken word was joined, in order.
  pub readonly joins: List<Size> = [],
  undecided: List<Undecided> = [],
  // Where each block's bytes start in `text`.
  block_starts: List<Size> = [],
}

pub fn Piece.new() -> Piece { Piece {} }

// True if this is the folding of the characters that start in `start..end`.
pub spec fn Piece.holds(self, text: [u8], expected: [Fate], start: Int, end: Int) -> Bool {
  if not 0 <= start <= end <= text.size { return false }
  from = utf8.boundary_from(text, start)
  to = utf8.boundary_from(text, end)
  @text == text_of(expected, from, to) and @joins == joins_of(expected, from, to)
}

// True if the masks keep just the bytes from `start` on that should be retained.
pub spec fn are_masks_of(kept: [u64], expected: [Fate], start: Int) -> Bool {
  every at in 0..kept.size * 64 { is_set(kept, at) == is_retained(expected, start + at) }
}

// Folds the chunk that begins at `start` and has a block for each mask in `kept`, and fills those
// in.
internal fn Piece.fold(
  edit self,
  text: Str,
  start: Size,
  classes: Classes,
  skipped: Layout,
  edit kept: [u64],
) {
  spec expected = fates.of(text, classes.rules, skipped)
  require kept.size > 0, start + (kept.size - 1) * block_size < text.size
  proved require skipped.fits(text)
  claim are_masks_of(kept, expected, start)
  claim @holds(text, expected, start, min(start + kept.size * block_size, text.size))

  end = min(start + kept.size * block_size, text.size)
  keep_spoken(edit kept, start, end, skipped)

  // There's room for a character that runs on into the next chunk.
  var bytes = replace(edit @text, "").into_bytes()
  bytes.grow_to(kept.size * block_size + 3, 0)
  @undecided.grow_to(kept.size, Undecided { block: 0, lanes: 0 })
  @block_starts.grow_to(kept.size, 0)
  @joins.clear()
  mark(
    text,
    start,
    classes,
    proof_only(skipped),
    edit kept,
    edit bytes,
    edit @undecided,
    edit @joins,
  )

  // The piece before has all of a character that runs on into this chunk, but its bits are here.
  own_start = next_boundary(text, start)
  is_cut_spoken = own_start > start and kept[0] & 1 == 1

  clear(edit kept, 0, own_start - start)
  prove every at in start..own_start { not is_joined(expected, at) } by {
    only_first_bytes_join(text, classes.rules, skipped, at)
  }

  pack(
    edit bytes,
    kept,
    edit @block_starts,
    edit @joins,
    proof_only(expected),
    proof_only(start),
    proof_only(own_start),
    proof_only(end),
  )
  keep_cut_char(text, start, classes, is_cut_spoken, proof_only(skipped), edit kept)

  add_cut_char(text, end, classes, kept[kept.size - 1] >> 63 == 1, proof_only(skipped), edit bytes)
  spec own_end = next_boundary(text, end)

  prove every at in end..=own_end {
    joins_of(expected, own_start, at) == joins_of(expected, own_start, end)
  }

  proof fates.splits(expected, own_start, end, own_end)
  proof fates.stays_utf8(text, classes.rules, skipped, own_start, own_end)
  @text = bytes.into_text() else never
}

// Sets the masks to keep what's in `start..end`, apart from labels and insertions.
fn keep_spoken(edit kept: [u64], start: Size, end: Size, skipped: Layout) {
  require start < end, kept.size == (end - start).ceil_div(block_size)
  claim every at in 0..kept.size * 64 {
    is_set(kept, at) == (start + at < end and not skipped.skips(start + at))
  }

  proof layout.is_in_order(skipped)
  blocks.keep_all(edit kept, end - start)
  for i in skipped.labels.partition_point(each => each.end <= start)..skipped.labels.size {
    invariant every at in 0..kept.size * 64 {
      is_set(kept, at)
        == (start + at < end and not any j in 0..i {
          skipped.labels[j].start <= start + at < skipped.labels[j].end
        })
    }

    label = skipped.labels[i]
    if label.start >= end { break }
    blocks.clear_range(edit kept, max(label.start, start) - start, min(label.end, end) - start)
  }

  spec unlabeled = kept

  insertions = skipped.insertions[..]
  for i in insertions.partition_point(each => each.span.end <= start)..insertions.size {
    invariant every at in 0..kept.size * 64 {
      is_set(kept, at)
        == (is_set(unlabeled, at) and not any j in 0..i {
          insertions[j].span.start <= start + at < insertions[j].span.end
        })
    }

    span = insertions[i].span
    if span.start >= end { break }
    blocks.clear_range(edit kept, max(span.start, start) - start, min(span.end, end) - start)
  }
}

// Sets the bits of a character that runs on into the chunk.
fn keep_cut_char(
  text: Str,
  start: Size,
  classes: Classes,
  is_spoken: Bool,
  skipped: ProofOnly<Layout>,
  edit kept: [u64],
) {
  spec expected = fates.of(text, classes.rules, skipped)
  require kept.size > 0
  proved require start < text.size, skipped.fits(text)
  proved require is_spoken == (not text.is_boundary(start) and not skipped.skips(start))
  proved require every at in 0..kept.size * 64 {
    is_set(kept, at)
      == (start + at >= next_boundary(text, start) and is_retained(expected, start + at))
  }

  claim are_masks_of(kept, expected, start)

  proof cut_is_skipped_whole(text, skipped, start)
  if is_spoken {
    kept[0] |= lanes_below(retained_after(text, start, classes).size)
  }
}

// Adds the rest of a character that runs on past the chunk's end.
fn add_cut_char(
  text: Str,
  end: Size,
  classes: Classes,
  is_last_kept: Bool,
  skipped: ProofOnly<Layout>,
  edit bytes: List<u8>,
) {
  spec expected = fates.of(text, classes.rules, skipped)
  proved require end <= text.size, skipped.fits(text)
  proved require text.is_boundary(end) or is_last_kept == is_retained(expected, end - 1)
  claim bytes == old bytes + text_of(expected, end, next_boundary(text, end))

  if text.is_boundary(end) { return }
  rest = if is_last_kept { retained_after(text, end, classes) } else { [] }
  proof if not is_last_kept { drops_the_rest(text, classes.rules, end) }
  proof fates.keeps_first(expected, end, next_boundary(text, end), rest)
  bytes.extend(rest)
}

proof fn cut_is_skipped_whole(text: Str, skipped: Layout, edge: Size) {
  require text.size <= Size.max_items()
  require skipped.fits(text)
  claim every at in edge..next_boundary(text, edge) { skipped.skips(at) == skipped.skips(edge - 1) }
}

// Once a character has lost a byte, it keeps no later one.
proof fn drops_the_rest(text: Str, rules: Rules, edge: Size) {
  require text.size <= Size.max_items()
  require is_continuation_byte(text, edge)
  claim spoken_fate(text, rules, edge - 1) is :folded(_)
    or every at in edge..next_boundary(text, edge) { spoken_fate(text, rules, at) is :dropped }
}

// For a spoken character that `edge` cuts in two, returns the folded bytes that come after the cut.
fn retained_after(text: Str, edge: Size, classes: Classes) -> List<u8> {
  proved require is_continuation_byte(text, edge)
  claim edge + result.size <= next_boundary(text, edge)
  claim every at in edge..next_boundary(text, edge) {
    spoken_fate(text, classes.rules, at)
      == if at - edge < result.size { :folded(result[at - edge]) } else { :dropped }
  }

  proof utf8.spells(text, edge)
  start = utf8.find_char_start(text, edge)
  (c, _) = text.bytes.decode_char(start) else never
  prove c == char_around(text, start) and next_boundary(text, edge) == start + c.utf8_size()
  proof fates.fates_of_char(text, classes.rules, start, c)
  if characters.treatment(text, start, c, classes.rules) is not :retained { return [] }
  var bytes = copy text.bytes[start..start + c.utf8_size()]
  size = fold_in_place(edit bytes, c)
  copy bytes[min(edge - start, size)..size]
}
