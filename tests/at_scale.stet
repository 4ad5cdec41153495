// Compares the package with the plain version on awkward records that are large enough to be
// divided among cores. test/awkward.sh builds it, so that it has threads and vector instructions.

import quotefold { Rules, Transcript }
import random
import ./awkward { any_excerpt, any_shortened, any_text, sample_rules }
import ./comparison { Comparison }

// The search is divided here, in the folded text. The other steps are divided sooner.
const search_share = 4 << 20

// Looks up the `quotations`, checks the `printed` ones and widens their passages. Returns how many
// matches and passages were compared.
fn compare(
  text: Str,
  rules: Rules,
  printed: [Text],
  quotations: fn(Transcript) -> List<Text>,
) -> Size {
  both = Comparison.new(text, rules)
  both.fold()

  var count: Size = 0
  for quotation in quotations(both.transcript) { count += both.find(quotation) }
  for quotation in printed { count += both.check(quotation) }
  count
}

fn excerpts(transcript: Transcript, edit rng: random.Rng) -> List<Text> {
  var quotations = List<Text>()
  for _ in 0..3 {
    pasted = any_excerpt(transcript.original, edit rng)
    quotations.extend([pasted, pasted.replace("-\n", "-"), pasted.replace("-", "-\n")])
    quotations.push(any_excerpt(transcript.folded_text(), edit rng))
  }

  quotations
}

fn awkward_record(size: Size, edit rng: random.Rng) -> Text {
  var text = ""
  while text.size < size { text.add(any_text(edit rng)) }
  text
}

// Returns a quotation for each way in which the division can cut a passage.
fn across_the_division(transcript: Transcript) -> List<Text> {
  folded = transcript.folded_text()
  var quotations = List<Text>()
  for size in [1, 11, 40] {
    for start in search_share - size..=search_share {
      if folded.slice(start, start + size) is some(passage) { quotations.push(passage) }
    }
  }

  quotations
}

fn main() {
  var rng = random.new(1)
  for rules in sample_rules {
    var count = 0
    for _ in 0..200 {
      small = any_text(edit rng)
      count += compare(
        small,
        rules,
        [any_shortened(small, edit rng)],
        transcript => excerpts(transcript, edit rng),
      )
    }

    large = awkward_record(2_200_000, edit rng)
    count += compare(
      large,
      rules,
      [any_shortened(large, edit rng)],
      transcript => excerpts(transcript, edit rng),
    )
    Console.print("{count} matches")
  }

  said = "We will not aban-\ndon a [Laughter.] well-known village, nor a town, nor a single city. "
  filler = "x".repeat(search_share - said.size)
  Console.print("{compare(filler + said + said, Rules {}, [], across_the_division)} matches")
}
