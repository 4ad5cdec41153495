// Lets the tests in other folders choose the size of a chunk.
//
// It isn't a .tests file, since `stet test --thorough` damages the texts that those pass, and would
// fold one text with the layout of another.

import ./classes { Classes }
import ./conventions { Conventions }
import ./folding { ChunkBlocks, Folded }
import ./layout
import ./rules { Rules }

pub fn fold(text: Str, rules: Rules, chunk_blocks: ChunkBlocks) -> Folded {
  skipped = layout.scan(text, Conventions.new(rules), :transcript)
  folding.fold(text, Classes.new(rules), skipped, chunk_blocks)
}
