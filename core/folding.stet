// Folds a text a chunk at a time, and joins the pieces.

import ./blocks { block_size }
import ./classes { Classes }
import ./layout { Layout }
import ./pieces { Piece }
import ./position_map { PositionMap }

pub data Folded {
  text: Text,
  map: PositionMap,
  // The offsets in `text` at which a broken word was joined, in order.
  joins: List<Size>,
} where text.size == map.size

pub fn Folded.has_join(self, at: Size) -> Bool {
  @joins.get(@joins.partition_point(join => join < at)) == at
}

// Tests make chunks small, so that their edges cut through everything.
pub fn fold(text: Str, classes: Classes, skipped: Layout, chunk_blocks: Size = 512) -> Folded {
  require chunk_blocks > 0

  var kept = List.filled(text.size.ceil_div(block_size), u64(0))
  var folded = "", joins = List<Size>(), piece = Piece.new()
  folded.reserve(text.size)
  for chunk in 0..kept.size.ceil_div(chunk_blocks) {
    start = chunk * chunk_blocks * block_size
    piece.fold(text, start, classes, skipped, edit kept.chunk_up_to(chunk, chunk_blocks))
    for join in piece.joins { joins.push(folded.size + join) }
    folded.add(piece.text)
  }

  Folded { text: folded, map: PositionMap.new(kept), joins }
}
