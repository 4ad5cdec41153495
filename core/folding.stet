// Folds a text on all cores, a batch of chunks at a time. Meanwhile one core adds the previous
// batch's pieces to the folded text. Making a Text from bytes would instead take a pass of its own,
// on one core, to check the UTF-8.

import parallel
import ./blocks { block_size, count_before, is_set }
import ./classes { Classes }
import ./fates { Fate, is_retained, joins_of, text_of }
import ./index { Index }
import ./layout { Layout }
import ./pieces { Piece, are_masks_of }
import ./position_map { PositionMap }
import ./utf8 { boundary_from }

pub type Folded {
  pub readonly text: Text,
  pub readonly map: PositionMap,
  pub readonly index: Index,
  // The offsets in `text` at which a broken word was joined.
  pub readonly joins: List<Size>,
} where text.size == map.size
  claim @index.covers(@text)
  claim every j, later in @joins {
    every i in 0..j { @joins[i] <= later }
  }

pub fn Folded.has_join(self, at: Size) -> Bool {
  claim result == @joins.has(at)

  @joins.get(@joins.partition_point(join => join < at)) == at
}

// True if a broken word was joined after `start` and up to `end`.
pub spec fn Folded.is_broken(self, start: Int, end: Int) -> Bool {
  any join in @joins { start < join <= end }
}

pub spec fn Folded.joins_between(self, start: Int, end: Int) -> Int {
  decreases end - start

  if end <= start { return 0 }
  @joins_between(start, end - 1) + Int(any join in @joins { join == end })
}

// Returns at how many offsets a broken word was joined, after `start` and up to `end`.
pub fn Folded.count_joins(self, start: Size, end: Size) -> Size {
  claim result == @joins_between(start, end)
  claim result <= max(end - start, 0)
  claim if result > 0 { @is_broken(start, end) }

  var count: Size = 0
  for at in start..end { count += Int(@has_join(at + 1)) }

  count
}

// True if the text, the joins and the masks are all what the plain version makes of these bytes.
pub spec fn Folded.follows(self, expected: [Fate]) -> Bool {
  @text == text_of(expected, 0, expected.size)
    and @joins == joins_of(expected, 0, expected.size)
    and @map.kept.size == expected.size.ceil_div(64)
    and are_masks_of(@map.kept, expected, 0)
}

// Masks that keep the right bytes also count them rightly.
proof fn counts_retained(kept: [u64], expected: [Fate], at: Int) {
  require are_masks_of(kept, expected, 0), 0 <= at <= kept.size * 64
  decreases at
  claim count_before(kept, at) == text_of(expected, 0, at).size

  if kept.size > 0 { blocks.count_steps(kept, max(at - 1, 0)) }
  if at > 0 { counts_retained(kept, expected, at - 1) }
}

// True if the byte at `original` is the one that the plain version folds to this byte of `folded`.
pub spec fn is_origin(expected: [Fate], folded: [u8], at: Int, original: Int) -> Bool {
  expected.get(original) is some(:folded(byte))
    and folded.get(at) == byte
    and text_of(expected, 0, original).size == at
}

pub proof fn maps_back(folded: Folded, expected: [Fate], at: Int, original: Int) {
  require folded.follows(expected), folded.map.pairs(at, original)
  claim is_origin(expected, folded.text, at, original)

  counts_retained(folded.map.kept, expected, original)
  fates.splits(expected, 0, original + 1, expected.size)
}

const batch_size = 32

// How many blocks are folded at once.
pub type ChunkBlocks = Int where 1 <= it <= 512

// Tests make chunks small, so that their edges cut through everything.
internal fn fold(
  text: Str,
  classes: Classes,
  skipped: Layout,
  chunk_blocks: ChunkBlocks = 512,
) -> Folded {
  spec expected = fates.of(text, classes.rules, skipped)
  proved require skipped.fits(text)
  claim result.follows(expected)
  claim never panics
  claim terminates

  var kept = List.filled(text.size.ceil_div(block_size), u64(0))
  var folded = make_room(text, classes, skipped), joins = List<Size>()
  var ready = List<Piece>(), next = List<Piece>(), first: Size = 0
  spec var appended = 0
  while first < kept.size {
    spec reached = min(first * 64, text.size)

    invariant are_masks_of(kept[..first], expected, 0)

    // The text is a batch behind the masks, and `ready` has the difference.
    invariant is_folded_up_to(text, expected, appended, folded, joins)
    invariant are_pieces_of(ready, text, expected, appended, reached, chunk_blocks)
    decreases kept.size - first

    end = min(first + chunk_blocks * batch_size, kept.size)
    spec earlier = kept[..first]
    spec start = reached
    stretch: ProofOnly<Stretch> =
      proof_only(Stretch { text, expected, start: appended, end: start, chunk_blocks })
    edit batch = kept[first..end]
    _ = parallel.both_complete(
      () => append(edit folded, edit joins, ready, stretch),
      () => fold_batch(
        text,
        first * block_size,
        classes,
        skipped,
        chunk_blocks,
        edit batch,
        edit next,
      ),
    )
    proof appends_masks(kept[..end], first, expected, 0)
    spec appended = start
    swap(edit ready, edit next)
    first = end
  }

  append(
    edit folded,
    edit joins,
    ready,
    proof_only(Stretch { text, expected, start: appended, end: text.size, chunk_blocks }),
  )
  proof counts_retained(kept, expected, kept.size * 64)
  prove every at in text.size..=kept.size * 64 {
    text_of(expected, 0, at) == text_of(expected, 0, text.size)
  }

  (map, index) = parallel.both_complete(() => PositionMap.new(kept.take()), () => Index.new(folded))
  Folded { text: folded, map, index, joins }
}

spec fn is_folded_up_to(
  text: [u8],
  expected: [Fate],
  end: Int,
  folded: [u8],
  joins: [Size],
) -> Bool {
  0 <= end <= text.size
    and folded == text_of(expected, 0, boundary_from(text, end))
    and joins == joins_of(expected, 0, boundary_from(text, end))
}

// True if there's a piece for each chunk of `start..end`.
spec fn are_pieces_of(
  pieces: [Piece],
  text: [u8],
  expected: [Fate],
  start: Int,
  end: Int,
  chunk_blocks: Int,
) -> Bool {
  start <= end <= start + pieces.size * chunk_blocks * 64 and every k, piece in pieces {
    piece.holds(
      text,
      expected,
      start + k * chunk_blocks * 64,
      min(start + (k + 1) * chunk_blocks * 64, end),
    )
  }
}

proof fn appends_masks(kept: [u64], middle: Int, expected: [Fate], start: Int) {
  require 0 <= middle <= kept.size
  require are_masks_of(kept[..middle], expected, start),
    are_masks_of(kept[middle..], expected, start + middle * 64)
  claim are_masks_of(kept, expected, start)
}

fn fold_batch(
  text: Str,
  start: Size,
  classes: Classes,
  skipped: Layout,
  chunk_blocks: ChunkBlocks,
  edit kept: [u64],
  edit pieces: List<Piece>,
) {
  spec expected = fates.of(text, classes.rules, skipped)
  spec end = min(start + old kept.size * 64, text.size)
  require kept.size > 0, start + (kept.size - 1) * block_size < text.size
  proved require skipped.fits(text)
  claim are_masks_of(kept, expected, start)
  claim are_pieces_of(pieces, text, expected, start, end, chunk_blocks)

  count = kept.size.ceil_div(chunk_blocks)
  pieces.grow_to(count, Piece.new())
  pieces.truncate(count)
  parallel.each_index(count, k => {
    pieces[k].fold(
      text,
      start + k * chunk_blocks * block_size,
      classes,
      skipped,
      edit kept.chunk_up_to(k, chunk_blocks),
    )
  })
}

spec data Stretch { text: List<u8>, expected: List<Fate>, start: Int, end: Int, chunk_blocks: Int }

fn append(edit folded: Text, edit joins: List<Size>, pieces: [Piece], of: ProofOnly<Stretch>) {
  proved require of.chunk_blocks > 0, is_folded_up_to(of.text, of.expected, of.start, folded, joins)
  proved require are_pieces_of(pieces, of.text, of.expected, of.start, of.end, of.chunk_blocks)
  claim is_folded_up_to(of.text, of.expected, of.end, folded, joins)

  for k, piece in pieces {
    spec start = min(of.start + k * of.chunk_blocks * 64, of.end)

    invariant is_folded_up_to(of.text, of.expected, start, folded, joins)

    spec end = min(of.start + (k + 1) * of.chunk_blocks * 64, of.end)
    proof fates.splits(of.expected, 0, boundary_from(of.text, start), boundary_from(of.text, end))
    spec earlier = joins
    for i, join in piece.joins {
      invariant joins == earlier + piece.joins[..i].map(each => folded.size + each)

      joins.push(folded.size + join)
    }

    folded.add(piece.text)
  }
}

const page_size = 4096
const pages_at_once = 1024

// Returns an empty Text with room for the folded text. The system clears each page when it's first
// written to, which would take one core longer than the others take to fold. So all of them first
// write to the pages that are likely to be needed.
fn make_room(text: Str, classes: Classes, skipped: Layout) -> Text {
  proved require skipped.fits(text)
  claim result.is_empty()

  var bytes = List.filled(text.size, u8(0))
  if text.size > page_size * pages_at_once {
    edit needed = bytes.first_items(estimate_size(text, classes, skipped))
    needed.parallel_chunks(page_size * pages_at_once, (_, edit pages) => {
      for at in 0..pages.size by page_size { pages[at] = 1 }
    })
  }

  bytes.clear()
  bytes.into_text() else never
}

// Guesses the folded text's size from some samples. It aims low, so as not to waste memory.
fn estimate_size(text: Str, classes: Classes, skipped: Layout) -> Size {
  require text.size > page_size * pages_at_once
  proved require skipped.fits(text)

  samples = 64
  var piece = Piece.new(), kept = [u64(0); 8], size: Size = 0
  for sample in 0..samples {
    invariant size <= sample * 515

    piece.fold(text, text.size / samples * sample, classes, skipped, edit kept)
    size += piece.text.size
  }

  text.size / (samples * kept.size * block_size) * size / 100 * 97
}
