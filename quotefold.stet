// Checks quotations against a transcript, whatever its case, spacing and punctuation, and whatever
// page headings, broken words and bracketed interruptions are in the way. All offsets count bytes.

pub module

import ./core/folding { Folded }
import ./core/layout
import ./core/rules as settings

pub type Rules = settings.Rules
pub type Label = settings.Label
pub type Brackets = settings.Brackets

// A transcript that has been folded, and can be searched any number of times.
pub type Transcript { pub readonly original: Text, folded: Folded }

pub fn Transcript.new(take original: Text, take rules: Rules = Rules {}) -> Transcript {
  folded = folding.fold(original, rules, layout.scan(original, rules))
  Transcript { original, folded }
}

// Returns what's left of the transcript, with its case folded and the ignored bytes removed.
pub fn Transcript.folded_text(self) -> Str { @folded.text }

// Returns the offset in the original of the byte at this offset in the folded text.
pub fn Transcript.original_offset(self, folded_offset: Size) -> Size {
  require folded_offset < @folded_text().size
  claim @folded.map.pairs(folded_offset, result)

  @folded.map.original_offset(folded_offset)
}
