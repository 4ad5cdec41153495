// Checks quotations against a transcript, whatever its case, spacing and punctuation, and whatever
// page headings, broken words and bracketed interruptions are in the way. All offsets count bytes.

pub module

import unicode
import ./core/classes { Classes }
import ./core/conventions { Conventions }
import ./core/fates
import ./core/folding { Folded }
import ./core/layout { Layout }
import ./core/matches
import ./core/places
import ./core/rules as settings
import ./core/search

pub type Rules = settings.Rules
pub type Label = settings.Label
pub type Brackets = settings.Brackets
pub type Span = layout.Span
pub type InterruptionKind = layout.InsertionKind
pub type Match = matches.Match
pub type Interruption = matches.Interruption

// The rules left nothing of the quotation to look for.
pub data EmptyQuotation {}

EmptyQuotation is Shown {
  fn text(self) -> Text { "the quotation has nothing in it but what the rules ignore" }
}

// A transcript that has been folded, and can be searched any number of times.
pub type Transcript {
  pub readonly original: Text,
  conventions: Conventions,
  classes: Classes,
  layout: Layout,
  folded: Folded,
}
  claim @layout.fits(@original) and @folded.follows(@fates())

// What the plain version does with each byte of the original.
spec fn Transcript.fates(self) -> List<fates.Fate> { fates.of(@original, @classes.rules, @layout) }

pub fn Transcript.new(take original: Text, take rules: Rules = Rules {}) -> Transcript {
  claim result.original == original and identical(result.classes.rules, rules)

  conventions = Conventions.new(rules)
  skipped = layout.scan(original, conventions, :transcript)
  classes = Classes.new(rules)
  folded = folding.fold(original, classes, skipped)
  Transcript { original, conventions, classes, layout: skipped, folded }
}

// Returns every place where one speaker said the quotation, in order. The quotation is folded by
// the transcript's rules, so what it has in brackets isn't looked for.
pub fn Transcript.find(self, quotation: Str) -> List<Match> fails EmptyQuotation {
  from self

  // No match runs from one speaker's words into another's.
  claim if succeeds {
    every found in result { matches.is_in_one_turn(@layout, found.span) }
  }

  claim if succeeds {
    every found in result { matches.is_described(found, @original, @layout) }
  }

  trimmed = unicode.trim(quotation)
  wanted = folding.fold(trimmed, @classes, layout.scan(trimmed, @conventions, :quotation))
  if wanted.text.is_empty() { fail EmptyQuotation {} }

  spans = search.occurrences(@folded, wanted)
  proof places.locates_all(@folded, @original, @classes.rules, @layout, wanted, spans)
  matches.describe(spans, @original, @folded.map, @layout)
}

// Returns what's left of the transcript, with its case folded and the ignored bytes removed.
pub fn Transcript.folded_text(self) -> Str {
  // It's the plain version's.
  claim result == fates.text_of(@fates(), 0, @original.size)

  @folded.text
}

// Returns the offset in the original of the byte at this offset in the folded text.
pub fn Transcript.original_offset(self, folded_offset: Size) -> Size {
  require folded_offset < @folded_text().size
  claim @folded.map.pairs(folded_offset, result)

  // It's the very byte that this one came from.
  claim folding.is_origin(@fates(), @folded_text(), folded_offset, result)

  offset = @folded.map.original_offset(folded_offset)
  proof folding.maps_back(@folded, @fates(), folded_offset, offset)
  offset
}
