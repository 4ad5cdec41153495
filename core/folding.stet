// Folds a text on all cores, a batch of chunks at a time. Meanwhile one core adds the previous
// batch's pieces to the folded text. Making a Text from bytes would instead take a pass of its own,
// on one core, to check the UTF-8.

import parallel
import ./blocks { block_size }
import ./classes { Classes }
import ./index { Index }
import ./layout { Layout }
import ./pieces { Piece }
import ./position_map { PositionMap }

pub data Folded {
  text: Text,
  map: PositionMap,
  index: Index,
  // The offsets in `text` at which a broken word was joined, in order.
  joins: List<Size>,
} where text.size == map.size

pub fn Folded.has_join(self, at: Size) -> Bool {
  @joins.get(@joins.partition_point(join => join < at)) == at
}

const batch_size = 32

// Tests make chunks small, so that their edges cut through everything.
pub fn fold(text: Str, classes: Classes, skipped: Layout, chunk_blocks: Size = 512) -> Folded {
  require chunk_blocks > 0
  proved require skipped.fits(text)

  var kept = List.filled(text.size.ceil_div(block_size), u64(0))
  var folded = make_room(text, classes, skipped), joins = List<Size>()
  batch_blocks = chunk_blocks * batch_size
  var ready = List<Piece>(), next = List<Piece>()
  for first in 0..kept.size by batch_blocks {
    edit batch = kept[first..].first_items(batch_blocks)
    _ = parallel.both_complete(
      () => append(edit folded, edit joins, ready),
      () => fold_batch(
        text,
        first * block_size,
        classes,
        skipped,
        chunk_blocks,
        edit batch,
        edit next,
      ),
    )
    swap(edit ready, edit next)
  }

  append(edit folded, edit joins, ready)
  (map, index) = parallel.both_complete(() => PositionMap.new(kept.take()), () => Index.new(folded))
  Folded { text: folded, map, index, joins }
}

fn fold_batch(
  text: Str,
  start: Size,
  classes: Classes,
  skipped: Layout,
  chunk_blocks: Size,
  edit kept: [u64],
  edit pieces: List<Piece>,
) {
  proved require skipped.fits(text)

  count = kept.size.ceil_div(chunk_blocks)
  pieces.grow_to(count, Piece.new())
  pieces.truncate(count)
  parallel.each_index(count, k => {
    pieces[k].fold(
      text,
      start + k * chunk_blocks * block_size,
      classes,
      skipped,
      edit kept.chunk_up_to(k, chunk_blocks),
    )
  })
}

fn append(edit text: Text, edit joins: List<Size>, pieces: [Piece]) {
  for piece in pieces {
    for join in piece.joins { joins.push(text.size + join) }
    text.add(piece.text)
  }
}

const page_size = 4096
const pages_at_once = 1024

// Returns an empty Text with room for the folded text. The system clears each page when it's first
// written to, which would take one core longer than the others take to fold. So all of them first
// write to the pages that are likely to be needed.
fn make_room(text: Str, classes: Classes, skipped: Layout) -> Text {
  proved require skipped.fits(text)

  var bytes = List.filled(text.size, u8(0))
  if text.size > page_size * pages_at_once {
    edit needed = bytes.first_items(estimate_size(text, classes, skipped))
    needed.parallel_chunks(page_size * pages_at_once, (_, edit pages) => {
      for at in 0..pages.size by page_size { pages[at] = 1 }
    })
  }

  bytes.clear()
  bytes.into_text() else panic("it's empty")
}

// Guesses the folded text's size from some samples. It aims low, so as not to waste memory.
fn estimate_size(text: Str, classes: Classes, skipped: Layout) -> Size {
  proved require skipped.fits(text)

  samples = 64
  var piece = Piece.new(), kept = [u64(0); 8], size: Size = 0
  for sample in 0..samples {
    piece.fold(text, text.size / samples * sample, classes, skipped, edit kept)
    size += piece.text.size
  }

  text.size / (samples * kept.size * block_size) * size / 100 * 97
}
