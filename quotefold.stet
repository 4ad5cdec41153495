// Checks quotations against a transcript, whatever its case, spacing and punctuation, and whatever
// page headings, broken words and bracketed interruptions are in the way. All offsets count bytes.

pub module

// A caller's text and rules can be anything, and none of them may crash or hang the caller.
must not panic
must terminate
must be proved

import ./core/layout
import ./core/matches
import ./core/passages
import ./core/rules as settings
import ./core/transcript

pub type Transcript = transcript.Transcript
pub type EmptyQuotation = transcript.EmptyQuotation
pub type ForeignPassage = transcript.ForeignPassage
pub type Rules = settings.Rules
pub type Label = settings.Label
pub type Brackets = settings.Brackets
pub type Span = layout.Span
pub type InterruptionKind = layout.InsertionKind
pub type Match = matches.Match
pub type Interruption = matches.Interruption
pub type Verdict = passages.Verdict
pub type Mismatch = passages.Mismatch
pub type Passage = passages.Passage
pub type Edit = passages.Edit
pub type Excerpt = passages.Excerpt
