// The plain version of folding, for the proofs. It says what becomes of each byte by asking about
// one character at a time, with no tables, vectors, masks or chunks.

import ./characters { Treatment }
import ./rules { Rules }
import ./utf8 { char_around, char_start }

// A byte is folded to another, or is dropped. A broken word is joined at its hyphen's first byte.
pub spec type Fate = folded(u8) | dropped | joined

// Returns what becomes of this byte if it's part of someone's words.
pub spec fn spoken_fate(text: Str, rules: Rules, at: Int) -> Fate {
  opaque

  if not 0 <= at < text.size { return :dropped }
  proof utf8.spells(text, at)
  start = char_start(text, at)
  c = char_around(text, at)
  fate_in_char(characters.treatment(text, start, c, rules), characters.fold(c), at - start)
}

// A character that's folded to fewer bytes keeps its first ones.
pub spec fn fate_in_char(treatment: Treatment, folded: Char, k: Int) -> Fate {
  match treatment {
    :retained => if utf8_of(Int(folded)).get(k) is some(byte) { :folded(byte) } else { :dropped }
    :broken_word => if k == 0 { :joined } else { :dropped }
    :ignored => :dropped
  }
}

// The bytes of one character are decided together.
pub proof fn fates_of_char(text: Str, rules: Rules, start: Size, c: Char) {
  require start < text.size, text.is_boundary(start), c == char_around(text, start)
  claim start + c.utf8_size() <= text.size
  claim every at in start..start + c.utf8_size() {
    char_start(text, at) == start
      and spoken_fate(text, rules, at)
        == fate_in_char(characters.treatment(text, start, c, rules), characters.fold(c), at - start)
  } by {
    unfold spoken_fate(text, rules, at)
  }

  utf8.spells(text, start)
}
