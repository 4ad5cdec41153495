// The plain version of folding, for the proofs. It says what becomes of each byte by asking about
// one character at a time, with no tables, vectors, masks or chunks.

import ./characters { Treatment, folded_bytes }
import ./layout { Layout }
import ./rules { Rules }
import ./utf8 { char_around, char_start }

// A byte is folded to another, or is dropped. A broken word is joined at its hyphen's first byte.
pub spec type Fate = folded(u8) | dropped | joined

// Returns the fate of each byte of the text.
pub spec fn of(text: Str, rules: Rules, skipped: Layout) -> List<Fate> {
  opaque

  claim result.size == text.size
  claim every at in 0..text.size { result[at] == fate(text, rules, skipped, at) }

  range_list(0, text.size).map(at => fate(text, rules, skipped, at))
}

spec fn fate(text: Str, rules: Rules, skipped: Layout, at: Int) -> Fate {
  if skipped.skips(at) { :dropped } else { spoken_fate(text, rules, at) }
}

pub spec fn is_retained(fates: [Fate], at: Int) -> Bool { fates.get(at) is some(:folded(_)) }

pub spec fn is_joined(fates: [Fate], at: Int) -> Bool { fates.get(at) is some(:joined) }

// Returns the folded text of the bytes in `start..end`.
pub spec fn text_of(fates: [Fate], start: Int, end: Int) -> [u8] {
  decreases end - start
  claim result.size <= max(end - start, 0)

  if end <= start { return [] }
  before = text_of(fates, start, end - 1)
  if fates.get(end - 1) is some(:folded(byte)) { before + [byte] } else { before }
}

// Returns the offsets in that folded text at which a broken word was joined.
pub spec fn joins_of(fates: [Fate], start: Int, end: Int) -> [Int] {
  decreases end - start
  claim every join in result { 0 <= join <= text_of(fates, start, end).size }
  claim every j, later in result {
    every i in 0..j { result[i] <= later }
  }

  if end <= start { return [] }
  before = joins_of(fates, start, end - 1)
  if is_joined(fates, end - 1) { before + [text_of(fates, start, end - 1).size] } else { before }
}

// Returns what becomes of this byte if it's part of someone's words.
pub spec fn spoken_fate(text: Str, rules: Rules, at: Int) -> Fate {
  opaque

  if not 0 <= at < text.size <= Size.max_items() { return :dropped }
  proof utf8.spells(text, at)
  start = char_start(text, at)
  c = char_around(text, at)
  fate_in_char(characters.treatment(text, start, c, rules), folded_bytes(c), at - start)
}

// A character that's folded to fewer bytes keeps its first ones.
pub spec fn fate_in_char(treatment: Treatment, folded: [u8], k: Int) -> Fate {
  match treatment {
    :retained => if folded.get(k) is some(byte) { :folded(byte) } else { :dropped }
    :raised_point => if k == 0 { :folded('.') } else { :dropped }
    :broken_word => if k == 0 { :joined } else { :dropped }
    :ignored => :dropped
  }
}

// The bytes of one character are decided together.
pub proof fn fates_of_char(text: Str, rules: Rules, start: Size, c: Char) {
  require text.size <= Size.max_items()
  require start < text.size, text.is_boundary(start), c == char_around(text, start)
  claim start + c.utf8_size() <= text.size
  claim every at in start..start + c.utf8_size() {
    char_start(text, at) == start
      and spoken_fate(text, rules, at)
        == fate_in_char(characters.treatment(text, start, c, rules), folded_bytes(c), at - start)
  }
}

// A word is joined just where someone's hyphen follows a letter and ends its line.
pub proof fn joins_only_broken_words(text: Str, rules: Rules, skipped: Layout, at: Size) {
  require at < text.size <= Size.max_items()
  claim is_joined(of(text, rules, skipped), at)
    == (not skipped.skips(at) and text.is_boundary(at) and characters.breaks_word(text, at))
}

// A text can be folded in two parts.
pub proof fn splits(fates: [Fate], start: Int, middle: Int, end: Int) {
  require start <= middle <= end
  decreases end - middle

  spec first = text_of(fates, start, middle)
  claim text_of(fates, start, end) == first + text_of(fates, middle, end)
  claim joins_of(fates, start, end)
    == joins_of(fates, start, middle) + joins_of(fates, middle, end).map(join => first.size + join)

  if middle < end { splits(fates, start, middle, end - 1) }
}

// Characters are kept or replaced whole.
pub proof fn stays_utf8(text: Str, rules: Rules, skipped: Layout, start: Size, end: Size) {
  require text.size <= Size.max_items()
  require skipped.fits(text), start <= end, text.is_boundary(start), text.is_boundary(end)
  decreases end - start

  spec fates = of(text, rules, skipped)
  claim is_utf8(text_of(fates, start, end))

  if start < end {
    utf8.spells(text, end - 1)
    last = char_start(text, end - 1)
    c = char_around(text, last)
    stays_utf8(text, rules, skipped, start, last)
    splits(fates, start, last, end)
    folds_char(text, rules, skipped, last, c)
    utf8_join(text_of(fates, start, last), text_of(fates, last, end))
  }
}

// The folded text of one character is that character folded, unless it's skipped or ignored.
proof fn folds_char(text: Str, rules: Rules, skipped: Layout, start: Size, c: Char) {
  require text.size <= Size.max_items()
  require skipped.fits(text),
    start < text.size,
    text.is_boundary(start),
    c == char_around(text, start)

  spec fates = of(text, rules, skipped)
  spec bytes = match characters.treatment(text, start, c, rules) {
    :retained if not skipped.skips(start) => folded_bytes(c)
    :raised_point if not skipped.skips(start) => folded_bytes('.')
    else => []
  }

  claim text_of(fates, start, start + c.utf8_size()) == bytes

  prove every at in start..start + c.utf8_size() { skipped.skips(at) == skipped.skips(start) }

  keeps_first(fates, start, start + c.utf8_size(), bytes)
}

// If the first bytes of a range are folded to these and the rest aren't retained, that's its text.
pub proof fn keeps_first(fates: [Fate], start: Int, end: Int, bytes: [u8]) {
  require start + bytes.size <= end
  require every at in start..end {
    if at - start < bytes.size {
      fates.get(at) == some(Fate.folded(bytes[at - start]))
    } else {
      not is_retained(fates, at)
    }
  }

  decreases end - start
  claim text_of(fates, start, end) == bytes

  if start < end {
    keeps_first(fates, start, end - 1, bytes[..min(bytes.size, end - 1 - start)])
  }
}

// A character's first byte is folded to a first byte, and it only keeps another after the one
// before.
pub proof fn keeps_its_place(text: Str, rules: Rules, skipped: Layout, at: Int) {
  require text.size <= Size.max_items(), skipped.fits(text)
  claim if of(text, rules, skipped).get(at) is some(:folded(byte)) {
    not skipped.skips(at)
      and if is_continuation_byte(text, at) {
        is_retained(of(text, rules, skipped), at - 1)
      } else {
        byte is not 0x80..=0xbf
      }
  }
}
