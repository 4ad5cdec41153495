// The package's calls, with the claims that README.md describes.
//
// They're in this folder so that any function with a `proved require` can be `internal`. If one
// were `pub`, every program that imports the package would have to prove it, and all that it rests
// on.

import unicode
import ./classes { Classes }
import ./conventions { Conventions }
import ./fates
import ./folding { Folded }
import ./layout { Layout, Span }
import ./matches { Match }
import ./passages { Passage, Verdict }
import ./span_proofs
import ./quotations { Quotation }
import ./rules { Rules }
import ./search
import ./sentences
import ./words { Wording }

// The rules left nothing of the quotation to look for.
pub data EmptyQuotation {}

EmptyQuotation is Shown {
  fn text(self) -> Text { "the quotation has nothing in it but what the rules ignore" }
}

// The transcript doesn't have the passage's words at its span, so it came from somewhere else.
pub data ForeignPassage {}

ForeignPassage is Shown {
  fn text(self) -> Text { "the passage isn't from this transcript" }
}

// A transcript that has been folded, and can be searched any number of times.
pub type Transcript {
  pub readonly original: Text,
  conventions: Conventions,
  classes: Classes,
  layout: Layout,
  folded: Folded,
}
  claim @layout.fits(@original) and @folded.follows(@fates())
  claim @conventions.are_for(@classes.rules)
  claim layout.are_labels_of(@layout.labels, @original, @conventions, 0, @original.size)

// What the plain version does with each byte of the original.
spec fn Transcript.fates(self) -> List<fates.Fate> { fates.of(@original, @classes.rules, @layout) }

pub fn Transcript.new(take original: Text, take rules: Rules = Rules {}) -> Transcript {
  claim result.original == original and identical(result.classes.rules, rules)
  claim never panics
  claim terminates

  conventions = Conventions.new(rules)
  skipped = layout.scan(original, conventions, :transcript)
  classes = Classes.new(rules)
  folded = folding.fold(original, classes, skipped)
  Transcript { original, conventions, classes, layout: skipped, folded }
}

// Returns every place where one speaker said the quotation, in order. The quotation is folded by
// the transcript's rules, so what it has in brackets isn't looked for.
pub fn Transcript.find(self, quotation: Str) -> List<Match> fails EmptyQuotation {
  from self
  claim last Transcript.fold_quotation(self, quotation) returned wanted
    and fails == wanted.text.is_empty()

  // No match runs from one speaker's words into another's.
  claim if succeeds {
    every found in result { matches.is_in_one_turn(@layout, found.span) }
  }

  // Each has its own text, speaker and interruptions.
  claim if succeeds {
    every found in result { matches.is_described(found, @original, @layout) }
  }

  claim if succeeds {
    every i in 1..result.size { result[i - 1].span.start < result[i].span.start }
  }

  claim if succeeds {
    last Transcript.fold_quotation(self, quotation) returned wanted
      and (every found in result { @has_words(found.span, wanted) })
      and @misses_none(result, wanted)
      and @denies_nothing(result, wanted)
  }

  claim never panics
  claim terminates

  folded = @fold_quotation(quotation)
  if folded.text.is_empty() { fail EmptyQuotation {} }

  spans = search.occurrences(@folded, folded)
  proof span_proofs.locates_all(@folded, @original, @classes.rules, @layout, folded, spans)
  all_found = matches.describe(spans, @original, @folded.map, @layout)
  prove every found in all_found { @has_words(found.span, folded) } by {
    span_proofs.is_part(@fates(), found.span.start, found.span.end)
  }

  prove @misses_none(all_found, folded)
  prove every said: Span {
    if said.is_in(@original) and @words_in(said) == folded.text {
      span_proofs.folded_offset(@fates(), said.start) < @folded.text.size
        and @match_at(span_proofs.folded_offset(@fates(), said.start), folded) is some(span)
        and said.start <= span.start
        and span.end <= said.end
    }
  } by {
    span_proofs.finds_within(@folded, @original, @classes.rules, @layout, folded, said)
  }

  all_found
}

// Checks a quotation as it will be printed. Its words have to be the record's, one for one, except
// that an ellipsis or a bracketed passage can stand for any number of one speaker's words.
pub fn Transcript.check(self, quotation: Str) -> Verdict fails EmptyQuotation {
  claim last Quotation.new(quotation, _, _) returned printed
    and fails == printed.words.is_empty()
    and if succeeds { passages.is_sound(result, @wording(), printed) }

  // No passage runs from one speaker's words into another's, even across an edit.
  claim if succeeds {
    every passage in result.all_passages() {
      matches.is_in_one_turn(@layout, passage.span)
        and passages.is_described(passage, @original, @layout)
    }
  }

  // Each of them can be widened.
  claim if succeeds {
    every passage in result.all_passages() { @has_passage(passage) }
  }

  claim never panics
  claim terminates

  printed = Quotation.new(quotation, @conventions, @classes)
  if printed.words.is_empty() { fail EmptyQuotation {} }

  passages.check(@wording(), printed, printed.edits)
}

// Widens a passage to its whole sentences, so that a reader can see whether it's out of context.
pub fn Transcript.widen(self, passage: Passage) -> Match fails ForeignPassage {
  from self
  claim fails == not @has_passage(passage)
  claim if succeeds {
    result.span.start <= passage.span.start
      and passage.span.end <= result.span.end
      and sentences.are_around(@wording(), result.span, passage.span)
  }

  // It's one speaker's, and has its own text, speaker and interruptions.
  claim if succeeds {
    matches.is_in_one_turn(@layout, result.span)
      and matches.is_described(result, @original, @layout)
  }

  claim never panics
  claim terminates

  if not @has_passage(passage) { fail ForeignPassage {} }

  sentences.around(@wording(), passage.span)
}

fn Transcript.has_passage(self, passage: Passage) -> Bool {
  @original.slice(passage.span.start, passage.span.end) == passage.text
    and sentences.can_widen(@wording(), passage.span)
}

internal fn Transcript.wording(self) -> Wording {
  Wording.new(@original, @layout, @folded, proof_only(@classes.rules))
}

fn Transcript.fold_quotation(self, quotation: Str) -> Folded {
  spec trimmed = unicode.trim(quotation)
  claim last layout.scan(trimmed, @conventions, :quotation) returned skipped
    and result.follows(fates.of(trimmed, @classes.rules, skipped))

  text = unicode.trim(quotation)
  folding.fold(text, @classes, layout.scan(text, @conventions, :quotation))
}

// Returns what the plain version folds this span of the original to.
spec fn Transcript.words_in(self, span: Span) -> [u8] {
  fates.text_of(@fates(), span.start, span.end)
}

// True if the span folds to the quotation. Only its hyphens can differ, and only if a word is
// broken.
spec fn Transcript.has_words(self, span: Span, quotation: Folded) -> Bool {
  start = span_proofs.folded_offset(@fates(), span.start)
  end = span_proofs.folded_offset(@fates(), span.end)
  search.reads_as(@folded, start, end, quotation, quotation.text.size)
    and search.without_hyphens(@words_in(span)) == search.without_hyphens(quotation.text)
    and (@words_in(span) == quotation.text
      or not search.is_unbroken(@folded, start, end, quotation))
}

// True if whatever reads as the quotation is a match, unless it crosses a label.
spec fn Transcript.misses_none(self, all_found: [Match], quotation: Folded) -> Bool {
  every start in 0..@folded.text.size {
    if @match_at(start, quotation) is some(span) and matches.is_in_one_turn(@layout, span) {
      any found in all_found { found.span == span }
    }
  }
}

// True if there's a match wherever one speaker said just those words. This doesn't rest on the
// search's own idea of a match.
spec fn Transcript.denies_nothing(self, all_found: [Match], quotation: Folded) -> Bool {
  every said: Span {
    if said.is_in(@original)
        and matches.is_in_one_turn(@layout, said)
        and @words_in(said) == quotation.text {
      any found in all_found {
        said.start <= found.span.start and found.span.end <= said.end
      }
    }
  }
}

// Returns the span of the original, if the quotation starts at this offset of the folded text.
spec fn Transcript.match_at(self, start: Size, quotation: Folded) -> Span? {
  if quotation.text.is_empty() { return none }
  end = try search.match_end(@folded, start, quotation)
  matches.located(Span { start, end }, @original, @folded.map)
}

// Returns what's left of the transcript, with its case folded and the ignored bytes removed.
pub fn Transcript.folded_text(self) -> Str {
  // It's the plain version's.
  claim result == fates.text_of(@fates(), 0, @original.size)

  @folded.text
}

// Returns the offset in the original of the byte at this offset in the folded text.
pub fn Transcript.original_offset(self, folded_offset: Size) -> Size {
  require folded_offset < @folded_text().size
  claim @folded.map.pairs(folded_offset, result)

  // It's the very byte that this one came from.
  claim folding.is_origin(@fates(), @folded_text(), folded_offset, result)
  claim never panics
  claim terminates

  offset = @folded.map.original_offset(folded_offset)
  proof folding.maps_back(@folded, @fates(), folded_offset, offset)
  offset
}
