// Lets the tests in other folders choose the size of a chunk.

import ./classes { Classes }
import ./conventions { Conventions }
import ./folding { ChunkBlocks, Folded }
import ./layout
import ./rules { Rules }

pub fn fold(text: Str, rules: Rules, chunk_blocks: ChunkBlocks) -> Folded {
  skipped = layout.scan(text, Conventions.new(rules), :transcript)
  folding.fold(text, Classes.new(rules), skipped, chunk_blocks)
}
