// Lets the tests in other folders choose the size of a chunk.

import ./classes { Classes }
import ./folding { ChunkBlocks, Folded }
import ./layout { Layout }

pub fn fold(text: Str, classes: Classes, skipped: Layout, chunk_blocks: ChunkBlocks) -> Folded {
  folding.fold(text, classes, skipped, chunk_blocks)
}
