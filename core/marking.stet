// Decides about each character of a chunk, by clearing its bits or folding it where it stands.
// Vector code decides most of them, and lists the rest to be decided one by one.

part proofs/marking

import masks
import ./blocks { block_size, is_set }
import ./characters
import ./classes {
  Carry, Chunk, Classes, ignored_pair, sorting_is_right, unknown_pair, window_size,
}
import ./fates { Fate, is_joined, spoken_fate }
import ./layout { Layout }
import ./rules { Rules }
import ./utf8 { char_around, char_start }

// The characters of one block that the vector code couldn't decide.
pub data Undecided { block: Size, lanes: u64 }

// True if the masks and the lowered bytes are right about this byte of the chunk.
pub spec fn is_done(expected: [Fate], start: Int, kept: [u64], lowered: [u8], at: Int) -> Bool {
  if expected.get(start + at) is some(:folded(byte)) {
    is_set(kept, at) and lowered.get(at) == byte
  } else {
    not is_set(kept, at)
  }
}

// Returns where the hyphens of broken words are, among the chunk's first bytes.
pub spec fn breaks_in(expected: [Fate], start: Int, size: Int) -> [Int] {
  decreases size
  claim every at in result { 0 <= at < size }

  if size <= 0 { return [] }
  before = breaks_in(expected, start, size - 1)
  if is_joined(expected, start + size - 1) { before + [size - 1] } else { before }
}

// Decides about each character that starts in the chunk. The joins are offsets in the chunk.
internal fn mark(
  text: Str,
  start: Size,
  classes: Classes,
  skipped: ProofOnly<Layout>,
  edit kept: [u64],
  edit lowered: [u8],
  edit undecided: [Undecided],
  edit joins: List<Size>,
) {
  spec expected = fates.of(text, classes.rules, skipped)
  require kept.size > 0, start + (kept.size - 1) * block_size < text.size
  require lowered.size >= kept.size * block_size + 3, undecided.size >= kept.size
  proved require skipped.fits(text), joins.is_empty()
  proved require every at in 0..kept.size * 64 {
    is_set(kept, at) == (start + at < text.size and not skipped.skips(start + at))
  }

  claim every at in 0..kept.size * 64 {
    if char_start(text, start + at) < start {
      is_set(kept, at) == not skipped.skips(start + at)
    } else {
      is_done(expected, start, kept, lowered, at)
    }
  }

  claim joins == breaks_in(expected, start, kept.size * 64)

  spec spoken = kept
  count = classify(text, start, classes, edit kept, edit lowered, edit undecided)
  spec listed = undecided[..count]
  prove every at in 0..kept.size * 64 {
    is_classified(text, start, classes, skipped, kept, lowered, listed, at)
  } by {
    classifies(text, start, classes, skipped, spoken, kept, lowered, listed, at)
  }

  prove every at in 0..kept.size * 64 {
    if is_listed(listed, at) {
      is_waiting(text, start, classes, expected, kept, lowered, at)
    }
  } by {
    waits(text, start, classes, skipped, kept, lowered, listed, at)
  }

  decide(
    text,
    start,
    classes,
    undecided[..count],
    edit kept,
    edit lowered,
    edit joins,
    proof_only(expected),
  )
}

// Classifies a block of `text` for each mask, and returns how many have undecided characters.
simd fn classify(
  whole_text: [u8],
  start: Size,
  classes: Classes,
  edit kept: [u64],
  edit lowered: [u8],
  edit undecided: [Undecided],
) -> Size {
  spec chunk = Chunk { text: whole_text, start }
  require lowered.size >= kept.size * block_size, undecided.size >= kept.size
  require start + (kept.size - 1) * block_size <= whole_text.size, start <= whole_text.size
  claim result <= kept.size and are_in_order(undecided[..result], kept.size)
  claim are_sorted(classes, chunk, old kept, kept, lowered, undecided[..result], kept.size)

  spec spoken = kept
  text = whole_text[start..]
  var carry = Carry {}, count: Size = 0
  whole_windows = min(kept.size, max(text.size - 2, 0) / block_size)
  for block in 0..whole_windows {
    at = block * block_size
    text.prefetch(at + blocks.prefetch_distance)
    classify_block(
      text[at..at + window_size],
      block,
      classes,
      edit carry,
      edit kept,
      edit lowered,
      edit undecided,
      edit count,
      proof_only(chunk),
      proof_only(spoken),
    )
  }

  for block in whole_windows..kept.size {
    at = block * block_size
    var window = [u8(0); window_size]
    window[..text.size - at].copy_from(text[at..])
    classify_block(
      window,
      block,
      classes,
      edit carry,
      edit kept,
      edit lowered,
      edit undecided,
      edit count,
      proof_only(chunk),
      proof_only(spoken),
    )
  }

  count
}

inline fn classify_block(
  window: [u8],
  block: Size,
  classes: Classes,
  edit carry: Carry,
  edit kept: [u64],
  edit lowered: [u8],
  edit undecided: [Undecided],
  edit count: Size,
  chunk: ProofOnly<Chunk>,
  spoken: ProofOnly<[u64]>,
) {
  require window.size == window_size, count <= block < kept.size <= undecided.size
  require lowered.size >= kept.size * block_size
  proved require 0 <= chunk.start and chunk.start + block * 64 <= chunk.text.size <= 1 << 56
  proved require every k in 0..window_size { window[k] == chunk.byte(chunk.start + block * 64 + k) }
  proved require are_in_order(undecided[..count], block)
  proved require classes.carries(chunk, chunk.start + block * 64, carry)
  proved require are_sorted(classes, chunk, spoken, kept, lowered, undecided[..count], block)
  claim count <= block + 1 and are_in_order(undecided[..count], block + 1)
  claim classes.carries(chunk, chunk.start + block * 64 + 64, carry)
  claim are_sorted(classes, chunk, spoken, kept, lowered, undecided[..count], block + 1)

  at = block * block_size
  lanes = classes.classify(
    window,
    edit kept[block],
    edit lowered[at..at + block_size],
    edit carry,
    chunk,
    proof_only(chunk.start + at),
  )
  undecided[count] = Undecided { block, lanes }
  count += Int(lanes != 0)
}

// Clears the bits of the undecided characters that are ignored, and folds the others in `lowered`.
// The joins that it adds are offsets in the chunk.
simd fn decide(
  text: Str,
  start: Size,
  classes: Classes,
  undecided: [Undecided],
  edit kept: [u64],
  edit lowered: [u8],
  edit joins: List<Size>,
  expected: ProofOnly<[Fate]>,
) {
  require lowered.size >= kept.size * block_size + 3
  proved require are_in_order(undecided, kept.size), joins.is_empty()
  proved require every at in 0..kept.size * 64 {
    if is_listed(undecided, at) {
      is_waiting(text, start, classes, expected, kept, lowered, at)
    } else {
      not is_joined(expected, start + at)
    }
  }

  claim has_decided(
    text,
    start,
    expected,
    undecided,
    old kept,
    old lowered,
    kept,
    lowered,
    kept.size * 64,
  )
  claim joins == breaks_in(expected, start, kept.size * 64)

  spec first_kept = kept
  spec first_lowered = lowered

  // No character from `done` up to the next lane is undecided.
  spec var done = 0
  for n, each in undecided {
    invariant 0 <= done <= if n == 0 { 0 } else { undecided[n - 1].block * 64 + 64 }
    invariant every at in done..kept.size * 64 {
      if is_listed(undecided, at) { n < undecided.size and at >= undecided[n].block * 64 }
    }

    invariant has_decided(
      text, start, expected, undecided, first_kept, first_lowered, kept, lowered, done,
    )
    invariant joins == breaks_in(expected, start, done)

    first = each.block * block_size
    prove every k in 0..64 { is_listed(undecided, first + k) == has_bit(each.lanes, k) }
    var lanes = each.lanes
    while lanes != 0 {
      invariant 0 <= done <= first + 64
      invariant every k in 0..64 {
        has_bit(lanes, k) == (first + k >= done and has_bit(each.lanes, k))
      }

      invariant has_decided(
        text, start, expected, undecided, first_kept, first_lowered, kept, lowered, done,
      )

      at = first + masks.first_set_bit(lanes)
      lanes = masks.clear_first_set_bit(lanes)
      prove done <= at and is_listed(undecided, at)
      prove every i in done..at { not is_listed(undecided, i) }
      proof has_no_breaks(expected, start, done, at)
      prove is_waiting(text, start, classes, expected, first_kept, first_lowered, at)
      proof utf8.spells(text, start + at)
      prove every i in 0..kept.size * 64 {
        (char_start(text, start + i) == start + at) == (at <= i < at + utf8_width(text[start + at]))
      }

      prove is_waiting(text, start, classes, expected, kept, lowered, at)
      decide_one(text, start, at, classes, edit kept, edit lowered, edit joins, expected)
      spec done = at + 1
    }
  }

  proof has_no_breaks(expected, start, done, kept.size * 64)
}

inline fn decide_one(
  text: Str,
  start: Size,
  at: Size,
  classes: Classes,
  edit kept: [u64],
  edit lowered: [u8],
  edit joins: List<Size>,
  expected: ProofOnly<[Fate]>,
) {
  require lowered.size >= kept.size * block_size + 3
  proved require is_waiting(text, start, classes, expected, kept, lowered, at)
  claim has_decided_one(text, start, at, expected, old kept, old lowered, kept, lowered)
  claim joins == if is_joined(expected, start + at) { old joins + [at] } else { old joins }

  pair = classes.pair_fate(text, start + at)
  if pair == ignored_pair {
    clear(edit kept, at, at + 2)
  } else if pair != unknown_pair {
    lowered.store_le16(at, pair)
  } else {
    decide_by_rules(text, start, at, classes, edit kept, edit lowered, edit joins, expected)
  }
}

fn decide_by_rules(
  text: Str,
  start: Size,
  at: Size,
  classes: Classes,
  edit kept: [u64],
  edit lowered: [u8],
  edit joins: List<Size>,
  expected: ProofOnly<[Fate]>,
) {
  require lowered.size >= kept.size * block_size + 3
  proved require is_waiting(text, start, classes, expected, kept, lowered, at)
  claim has_decided_one(text, start, at, expected, old kept, old lowered, kept, lowered)
  claim joins == if is_joined(expected, start + at) { old joins + [at] } else { old joins }

  proof utf8.spells(text, start + at)
  (c, width) = text.bytes.decode_char(start + at) else never
  prove c == char_around(text, start + at) and width == c.utf8_size()
  proof fates.fates_of_char(text, classes.rules, start + at, c)
  var retained = 0
  match characters.treatment(text, start + at, c, classes.rules) {
    :ignored => {}
    :broken_word => joins.push(at)
    :retained => retained = fold_in_place(edit lowered[at..at + width], c)
    :raised_point => {
      lowered[at] = '.'
      retained = 1
    }
  }

  clear(edit kept, at + retained, at + width)
}

// Folds the bytes of `c` where they stand, and returns how many of them are left.
pub inline fn fold_in_place(edit bytes: [u8], c: Char) -> Size {
  require bytes.size == c.utf8_size()
  claim result <= bytes.size and result == characters.folded_bytes(c).size

  // Where a character runs on past its chunk, its last bytes aren't there, and don't matter.
  claim every k, byte in characters.folded_bytes(c) {
    if (old bytes)[k] == utf8_of(Int(c))[k].lower_ascii() { bytes[k] == byte }
  }

  if characters.ligature_letters(c) is some(letters) {
    bytes[..letters.size].copy_from(letters)
    return letters.size
  }

  folded = characters.fold(c)
  if folded != c { write_char(edit bytes[..folded.utf8_size()], folded) }
  folded.utf8_size()
}

// Writes a character's UTF-8, which has to fill `out`.
fn write_char(edit out: [u8], c: Char) {
  require out.size == c.utf8_size()
  claim out == utf8_of(Int(c))

  var code = Int(c)
  for at in reverse 1..out.size {
    out[at] = 0x80 | u8(code & 63)
    code >>= 6
  }

  out[0] = [u8(0), 0xc0, 0xe0, 0xf0][out.size - 1] | u8(code)
}

// Clears the bits of those bytes in `start..end` that are in the chunk.
pub inline fn clear(edit kept: [u64], start: Size, end: Size) {
  claim every at in 0..kept.size * 64 {
    is_set(kept, at) == (is_set(old kept, at) and not start <= at < end)
  }

  limit = min(end, kept.size * block_size)
  if start < limit { blocks.clear_range(edit kept, start, limit) }
}
