// Compares the package's answers with the plain version's, for agreement.tests and at_scale.stet.

import quotefold { Rules, Transcript }
import ./helpers { passages_of }
import ./plain

pub data Difference { what: Text }

Difference is Shown {
  fn text(self) -> Text { "the plain version disagrees about {@what}" }
}

// One record, as each of the two has read it. Each method fails at the first difference.
pub type Comparison { pub readonly transcript: Transcript, expected: plain.Record }

pub fn Comparison.new(text: Str, rules: Rules = Rules {}) -> Comparison {
  Comparison { transcript: Transcript.new(text, rules), expected: plain.Record.new(text, rules) }
}

// Compares the folded text, and where each of its bytes came from.
pub fn Comparison.fold(self) {
  if @transcript.folded_text().bytes != @expected.retained.map(each => each.byte) {
    fail Difference { what: "the folded text" }
  }

  for at, retained in @expected.retained {
    if @transcript.original_offset(at) != retained.offset { fail Difference { what: "byte {at}" } }
  }
}

// Compares the matches, and returns how many there are.
pub fn Comparison.find(self, quotation: Str) -> Size {
  all_found = (some(@transcript.find(quotation).map(each => plain.Found.of(each)))) catch _ { none }
  if all_found != @expected.find(quotation) { fail Difference { what: "finding “{quotation}”" } }
  all_found?.size else 0
}

// Compares the verdict and the sentences around its passages, and returns how many passages it has.
pub fn Comparison.check(self, quotation: Str) -> Size {
  verdict = (some(@transcript.check(quotation))) catch _ { none }
  if verdict.map(each => plain.Checked.of(each)) != @expected.check(quotation) {
    fail Difference { what: "checking “{quotation}”" }
  }

  passages = passages_of(verdict else return 0)
  sentences = @expected.sentences()
  for passage in passages {
    if plain.Found.of(@transcript.widen(passage)) != @expected.widen(sentences, passage.span) {
      fail Difference { what: "widening “{quotation}” at {passage.span.start}" }
    }
  }

  passages.size
}
