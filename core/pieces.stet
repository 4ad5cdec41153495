// Folds a chunk of a text that's small enough to stay in the cache. Vector code decides most
// characters, the rest are decided one by one, and then the chunk is compacted by its masks.

import masks
import ./blocks { block_size, is_set, lanes_below }
import ./characters
import ./classes { Carry, Chunk, Classes, ignored_pair, unknown_pair, window_size }
import ./layout { Layout }

// What's left of the characters that start in a chunk. One piece serves many chunks in turn, so
// that its memory is only allocated once.
pub type Piece {
  pub readonly text: Text = "",
  // The offsets in `text` at which a broken word was joined, in order.
  pub readonly joins: List<Size> = [],
  undecided: List<Undecided> = [],
  // Where each block's bytes start in `text`.
  block_starts: List<Size> = [],
}

// The characters of one block that the vector code couldn't decide.
type Undecided { block: Size, lanes: u64 }

pub fn Piece.new() -> Piece { Piece {} }

// Folds the chunk that begins at `start` and has a block for each mask in `kept`, and fills those
// in.
pub fn Piece.fold(
  edit self,
  text: Str,
  start: Size,
  classes: Classes,
  skipped: Layout,
  edit kept: [u64],
) {
  require start < text.size, kept.size > 0

  end = min(start + kept.size * block_size, text.size)
  keep_spoken(edit kept, start, end, skipped)

  // There's room for a character that runs on into the next chunk.
  var bytes = replace(edit @text, "").into_bytes()
  bytes.grow_to(kept.size * block_size + 3, 0)
  @undecided.grow_to(kept.size, Undecided { block: 0, lanes: 0 })
  @block_starts.grow_to(kept.size, 0)
  @joins.clear()

  count = classify(text, start, classes, edit kept, edit bytes, edit @undecided)
  decide(text, start, classes, @undecided[..count], edit kept, edit bytes, edit @joins)

  // The piece before has all of a character that runs on into this chunk, but its bits are here.
  first_mask = kept[0]
  own_start = next_boundary(text, start)
  kept[0] &= ~lanes_below(own_start - start)
  size = compact(edit bytes, kept, edit @block_starts)
  for edit join in @joins {
    index = join / block_size
    join = @block_starts[index] + (kept[index] & lanes_below(join % block_size)).count_ones()
  }

  if own_start > start and first_mask & 1 == 1 {
    kept[0] |= lanes_below(retained_after(text, start, classes).size)
  }

  bytes.truncate(size)
  if not text.is_boundary(end) and kept[kept.size - 1] >> 63 == 1 {
    bytes.extend(retained_after(text, end, classes))
  }

  @text = bytes.into_text() else panic("characters are kept or replaced whole")
}

// Sets the masks to keep what's in `start..end`, apart from labels and insertions.
fn keep_spoken(edit kept: [u64], start: Size, end: Size, skipped: Layout) {
  blocks.keep_all(edit kept, end - start)
  for label in skipped.labels[skipped.labels.partition_point(each => each.end <= start)..] {
    if label.start >= end { break }
    blocks.clear_range(edit kept, max(label.start, start) - start, min(label.end, end) - start)
  }

  for each in skipped.insertions[
    skipped.insertions.partition_point(each => each.span.end <= start)..
  ] {
    if each.span.start >= end { break }
    blocks.clear_range(
      edit kept,
      max(each.span.start, start) - start,
      min(each.span.end, end) - start,
    )
  }
}

// Classifies a block of `text` for each mask, and returns how many have undecided characters.
simd fn classify(
  whole_text: [u8],
  start: Size,
  classes: Classes,
  edit kept: [u64],
  edit lowered: [u8],
  edit undecided: [Undecided],
) -> Size {
  spec chunk = Chunk { text: whole_text, start }
  require lowered.size >= kept.size * block_size, undecided.size >= kept.size
  require start + (kept.size - 1) * block_size <= whole_text.size, start <= whole_text.size
  claim result <= kept.size and are_in_order(undecided[..result], kept.size)
  claim are_sorted(classes, chunk, old kept, kept, lowered, undecided[..result], kept.size)

  spec spoken = kept
  text = whole_text[start..]
  var carry = Carry {}, count: Size = 0
  whole_windows = min(kept.size, max(text.size - 2, 0) / block_size)
  for block in 0..whole_windows {
    invariant count <= block and are_in_order(undecided[..count], block)
    invariant classes.carries(chunk, start + block * 64, carry)
    invariant are_sorted(classes, chunk, spoken, kept, lowered, undecided[..count], block)

    at = block * block_size
    text.prefetch(at + blocks.prefetch_distance)
    classify_block(
      text[at..at + window_size],
      block,
      classes,
      edit carry,
      edit kept,
      edit lowered,
      edit undecided,
      edit count,
      proof_only(chunk),
      proof_only(spoken),
    )
  }

  for block in whole_windows..kept.size {
    invariant count <= block and are_in_order(undecided[..count], block)
    invariant classes.carries(chunk, start + block * 64, carry)
    invariant are_sorted(classes, chunk, spoken, kept, lowered, undecided[..count], block)

    at = block * block_size
    var window = [u8(0); window_size]
    window[..text.size - at].copy_from(text[at..])
    classify_block(
      window,
      block,
      classes,
      edit carry,
      edit kept,
      edit lowered,
      edit undecided,
      edit count,
      proof_only(chunk),
      proof_only(spoken),
    )
  }

  count
}

inline fn classify_block(
  window: [u8],
  block: Size,
  classes: Classes,
  edit carry: Carry,
  edit kept: [u64],
  edit lowered: [u8],
  edit undecided: [Undecided],
  edit count: Size,
  chunk: ProofOnly<Chunk>,
  spoken: ProofOnly<[u64]>,
) {
  require window.size == window_size, count <= block < kept.size <= undecided.size
  require lowered.size >= kept.size * block_size
  proved require 0 <= chunk.start and chunk.start + block * 64 <= chunk.text.size <= 1 << 56
  proved require every k in 0..window_size { window[k] == chunk.byte(chunk.start + block * 64 + k) }
  proved require are_in_order(undecided[..count], block)
  proved require classes.carries(chunk, chunk.start + block * 64, carry)
  proved require are_sorted(classes, chunk, spoken, kept, lowered, undecided[..count], block)
  claim count <= block + 1 and are_in_order(undecided[..count], block + 1)
  claim classes.carries(chunk, chunk.start + block * 64 + 64, carry)
  claim are_sorted(classes, chunk, spoken, kept, lowered, undecided[..count], block + 1)

  spec earlier = undecided[..count]
  at = block * block_size
  lanes = classes.classify(
    window,
    edit kept[block],
    edit lowered[at..at + block_size],
    edit carry,
    chunk,
    proof_only(chunk.start + at),
  )
  undecided[count] = Undecided { block, lanes }
  count += Int(lanes != 0)
  prove undecided[..count]
    == if lanes == 0 { earlier } else { earlier + [Undecided { block, lanes }] }
  prove every i in 0..at { is_listed(undecided[..count], i) == is_listed(earlier, i) }
  prove every i in at..at + 64 { is_listed(undecided[..count], i) == has_bit(lanes, i - at) }
}

spec fn are_in_order(undecided: [Undecided], block_count: Int) -> Bool {
  every i, each in undecided {
    each.block < block_count and every j in 0..i { undecided[j].block < each.block }
  }
}

spec fn is_listed(undecided: [Undecided], at: Int) -> Bool {
  at >= 0 and any each in undecided { each.block == at / 64 and has_bit(each.lanes, at % 64) }
}

// True if the first blocks are classified as the tables allow, and the others are untouched.
spec fn are_sorted(
  classes: Classes,
  chunk: Chunk,
  spoken: [u64],
  kept: [u64],
  lowered: [u8],
  undecided: [Undecided],
  done: Int,
) -> Bool {
  0 <= done <= kept.size
    and spoken.size == kept.size
    and kept.size * 64 <= lowered.size
    and (every block in done..kept.size { kept[block] == spoken[block] })
    and every at in 0..done * 64 {
      lowered[at] == chunk.byte(chunk.start + at).lower_ascii()
        and classes.sorts(
          chunk,
          chunk.start + at,
          is_set(spoken, at),
          is_set(kept, at),
          is_listed(undecided, at),
        )
    }
}

// Clears the bits of the undecided characters that are ignored, and folds the others in `lowered`.
// The joins that it adds are offsets in the chunk.
simd fn decide(
  text: Str,
  start: Size,
  classes: Classes,
  undecided: [Undecided],
  edit kept: [u64],
  edit lowered: [u8],
  edit joins: List<Size>,
) {
  for each in undecided {
    var lanes = each.lanes
    while lanes != 0 {
      at = each.block * block_size + masks.first_set_bit(lanes)
      lanes = masks.clear_first_set_bit(lanes)
      pair = classes.pair_fate(text, start + at)
      if pair == ignored_pair {
        clear(edit kept, at, at + 2)
      } else if pair != unknown_pair {
        lowered.store_le16(at, pair)
      } else {
        decide_by_rules(text, start, at, classes, edit kept, edit lowered, edit joins)
      }
    }
  }
}

fn decide_by_rules(
  text: Str,
  start: Size,
  at: Size,
  classes: Classes,
  edit kept: [u64],
  edit lowered: [u8],
  edit joins: List<Size>,
) {
  (c, width) = text.bytes.decode_char(start + at) else panic("only first bytes are left undecided")
  var retained = 0
  match characters.treatment(text, start + at, c, classes.rules) {
    :ignored => {}
    :broken_word => joins.push(at)
    :retained => {
      folded = characters.fold(c)
      retained = folded.utf8_size()
      if folded != c { write_char(edit lowered[at..at + retained], folded) }
    }
  }

  clear(edit kept, at + retained, at + width)
}

// Writes a character's UTF-8, which has to fill `out`.
fn write_char(edit out: [u8], c: Char) {
  require out.size == c.utf8_size()

  var code = Int(c)
  for at in reverse 1..out.size {
    out[at] = 0x80 | u8(code & 63)
    code >>= 6
  }

  out[0] = [u8(0), 0xc0, 0xe0, 0xf0][out.size - 1] | u8(code)
}

// Clears the bits of those bytes in `start..end` that are in the chunk.
inline fn clear(edit kept: [u64], start: Size, end: Size) {
  limit = min(end, kept.size * block_size)
  if start < limit { blocks.clear_range(edit kept, start, limit) }
}

// Packs the bytes that the masks keep at the start of `bytes`, and returns how many there are.
simd fn compact(edit bytes: [u8], kept: [u64], edit block_starts: [Size]) -> Size {
  require bytes.size >= kept.size * block_size, block_starts.size >= kept.size

  var size: Size = 0
  for index, mask in kept {
    block_starts[index] = size
    size = blocks.compact(edit bytes, index * block_size, size, mask)
  }

  size
}

fn next_boundary(text: Str, from: Size) -> Size {
  var at = from
  while at < text.size and not text.is_boundary(at) { at += 1 }
  at
}

// For a spoken character that `edge` cuts in two, returns the folded bytes that come after the cut.
fn retained_after(text: Str, edge: Size, classes: Classes) -> List<u8> {
  start = text.first_bytes(edge).size
  (c, _) = text.bytes.decode_char(start) else panic("first_bytes ends between characters")
  if characters.treatment(text, start, c, classes.rules) is not :retained { return [] }
  folded = "{characters.fold(c)}"
  copy folded.bytes[min(edge - start, folded.size)..]
}
