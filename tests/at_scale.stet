// Compares the package with the plain version on awkward records that are large enough to be
// divided among cores. test/awkward.sh builds it, so that it has threads and vector instructions.

import quotefold { Rules, Transcript }
import random
import ./awkward { any_excerpt, any_shortened, any_text, sample_rules }
import ./helpers { passages_of }
import ./plain

// The search is divided here, in the folded text. The other steps are divided sooner.
const search_share = 4 << 20

data Difference { what: Text }

Difference is Shown {
  fn text(self) -> Text { "the plain version disagrees about {@what}" }
}

// Looks up the `quotations`, checks the `printed` ones and widens their passages. Returns how many
// matches and passages were compared.
fn compare(
  text: Str,
  rules: Rules,
  printed: [Text],
  quotations: fn(Transcript) -> List<Text>,
) -> Size {
  transcript = Transcript.new(text, rules)
  expected = plain.Record.new(text, rules)
  if transcript.folded_text().bytes != expected.retained.map(each => each.byte) {
    fail Difference { what: "the folded text" }
  }

  for at, retained in expected.retained {
    if transcript.original_offset(at) != retained.offset { fail Difference { what: "byte {at}" } }
  }

  var count: Size = 0
  for quotation in quotations(transcript) {
    found = described(transcript, quotation)
    if found != expected.find(quotation) { fail Difference { what: "“{quotation}”" } }
    count += found?.size else 0
  }

  for quotation in printed {
    verdict = checked(transcript, quotation)
    if verdict != expected.check(quotation) { fail Difference { what: "checking “{quotation}”" } }
    count += verdict?.passages.size else 0
    if verdict is not none { compare_sentences(transcript, expected, quotation) }
  }

  count
}

fn compare_sentences(transcript: Transcript, expected: plain.Record, quotation: Str) {
  sentences = expected.sentences()
  for passage in passages_of(transcript.check(quotation)) {
    if plain.Found.of(transcript.widen(passage)) != expected.widen(sentences, passage.span) {
      fail Difference { what: "widening “{quotation}” at {passage.span.start}" }
    }
  }
}

fn described(transcript: Transcript, quotation: Str) -> List<plain.Found>? {
  matches = transcript.find(quotation) catch _ { return none }
  matches.map(found => plain.Found.of(found))
}

fn checked(transcript: Transcript, quotation: Str) -> plain.Checked? {
  verdict = transcript.check(quotation) catch _ { return none }
  plain.Checked.of(verdict)
}

fn excerpts(transcript: Transcript, edit rng: random.Rng) -> List<Text> {
  var quotations = List<Text>()
  for _ in 0..3 {
    pasted = any_excerpt(transcript.original, edit rng)
    quotations.extend([pasted, pasted.replace("-\n", "-"), pasted.replace("-", "-\n")])
    quotations.push(any_excerpt(transcript.folded_text(), edit rng))
  }

  quotations
}

fn awkward_record(size: Size, edit rng: random.Rng) -> Text {
  var text = ""
  while text.size < size { text.add(any_text(edit rng)) }
  text
}

// Returns a quotation for each way in which the division can cut a passage.
fn across_the_division(transcript: Transcript) -> List<Text> {
  folded = transcript.folded_text()
  var quotations = List<Text>()
  for size in [1, 11, 40] {
    for start in search_share - size..=search_share {
      if folded.slice(start, start + size) is some(passage) { quotations.push(passage) }
    }
  }

  quotations
}

fn main() {
  var rng = random.new(1)
  for rules in sample_rules {
    var count = 0
    for _ in 0..200 {
      small = any_text(edit rng)
      count += compare(
        small,
        rules,
        [any_shortened(small, edit rng)],
        transcript => excerpts(transcript, edit rng),
      )
    }

    large = awkward_record(2_200_000, edit rng)
    count += compare(
      large,
      rules,
      [any_shortened(large, edit rng)],
      transcript => excerpts(transcript, edit rng),
    )
    Console.print("{count} matches")
  }

  said = "We will not aban-\ndon a [Laughter.] well-known village, nor a town, nor a single city. "
  filler = "x".repeat(search_share - said.size)
  Console.print("{compare(filler + said + said, Rules {}, [], across_the_division)} matches")
}
