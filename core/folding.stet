// Folds a text in one pass. Vector code decides most bytes a block at a time. Characters that
// aren't ASCII, or that depend on their neighbors, are decided one by one before their block is
// compacted.

import masks
import ./blocks { ByteSet, block_size }
import ./characters
import ./layout { Layout }
import ./position_map { PositionMap }
import ./rules { Rules }

pub data Folded {
  text: Text,
  map: PositionMap,
  // The offsets in `text` at which a broken word was joined, in order.
  joins: List<Size>,
} where text.size == map.size

pub fn Folded.has_join(self, at: Size) -> Bool {
  @joins.get(@joins.partition_point(join => join < at)) == at
}

// A character to write over the compacted bytes at this offset.
type Replacement { at: Size, char: Char }

pub simd fn fold(text: Str, rules: Rules, skipped: Layout) -> Folded {
  ignored_ascii = ByteSet.new(byte => byte < 0x80 and characters.is_ignored(Char(byte), rules))
  number_marks = ByteSet.new(byte => byte < 0x80 and rules.keep_between_digits.bytes.has(byte))
  ignores_only_ascii = rules.ignore.is_ascii()

  var kept = blocks.full_masks(text.size)
  for label in skipped.labels { blocks.clear_range(edit kept, label.start, label.end) }
  for each in skipped.insertions {
    blocks.clear_range(edit kept, each.span.start, each.span.end)
  }

  var out = List.filled(kept.size * block_size, u8(0)), size: Size = 0
  var replacements = List<Replacement>(), joins = List<Size>()
  for index in 0..kept.size {
    block = blocks.block_at(text, index)

    // The first lane may follow a digit too, for all that this block can tell.
    after_digits = (masks.bitmask_x64(k => block[k].is_digit()) <<% 1) | 1
    var undecided = masks.bitmask_x64(k => (block[k] >= 0xc0) | (block[k] == '-'))
    undecided = kept[index] & (undecided | (number_marks.mask(block) & after_digits))
    kept[index] &= undecided | ~ignored_ascii.mask(block)

    while undecided != 0 {
      lane = masks.first_set_bit(undecided)
      undecided = masks.clear_first_set_bit(undecided)
      at = index * block_size + lane
      folded_at = size + (kept[index] & blocks.lanes_below(lane)).count_ones()
      (c, width) = text.bytes.decode_char(at) else panic("only first bytes are left undecided")
      if ignores_only_ascii and characters.is_folded_letter(c) { continue }

      var retained = 0
      match characters.treatment(text, at, c, rules) {
        :ignored => {}
        :broken_word => joins.push(folded_at)
        :retained => {
          folded = characters.fold(c)
          retained = folded.utf8_size()
          if folded != c {
            replacements.push(Replacement { at: folded_at, char: folded })
          }
        }
      }

      if retained < width { blocks.clear_range(edit kept, at + retained, at + width) }
    }

    size += blocks.compact_lower(block, kept[index], edit out[size..size + block_size])
  }

  out.truncate(size)

  // These wait until now because a character can run on into the next block.
  overwrite(edit out, replacements)
  folded_text = out.into_text() else panic("characters are kept or replaced whole")
  Folded { text: folded_text, map: PositionMap.new(kept), joins }
}

fn overwrite(edit out: [u8], replacements: [Replacement]) {
  var encoded = ""
  for replacement in replacements {
    encoded.clear()
    encoded.push_char(replacement.char)
    out[replacement.at..replacement.at + encoded.size].copy_from(encoded.bytes)
  }
}
