// Times some checks of 128 MiB of debates, and of records that give each part many places. The
// verdicts are printed, and the times are logged.

import quotefold { Rules, Transcript }
import ./debates { Language }

const last_speech =
  "\nThe Minister: I say we will [Interruption.] not, at any cost, aban-\ndon a single village.\n"

const sentences: List<Text> = [
  "I say we will not, at any cost, abandon a single village",
  "[W]e will not … abandon a single village",
  "I [the Minister] will not … abandon a … village",
  "I say we will not, at any cost, abandon a single town",
  "Zebras will not, at any cost, abandon a single village",
  "I thank my hon. Friend … question",
]

fn measure(kind: Str, transcript: Transcript, quotation: Str) {
  started = Clock.monotonic()
  verdict = transcript.check(quotation)
  elapsed = Clock.monotonic() - started
  (name, passages) = match verdict {
    :verbatim(passages) => ("verbatim", passages)
    :edited(passages) => ("edited", passages)
    :not_found(mismatch) => ("not found after {mismatch.opening_words}", mismatch.opening_passages)
  }

  last = passages.last().map(passage => ", to {passage.span.start}..{passage.span.end}") else ""
  Console.print("{name}: {passages.size}{last}")
  Log.line(
    "{kind} {(elapsed.float_seconds() * 1000.0).to_fixed(2)} ms: {quotation.first_chars(60)}"
  )
}

fn measure_debates(record: Str, rules: Rules) {
  transcript = Transcript.new(record, rules)
  for sentence in sentences { measure("sentence", transcript, sentence) }

  // Every "the" is a passage of its opening word.
  measure("passages", transcript, "The zebra will not")
}

fn measure_repetitive() {
  one_turn = Transcript.new("Ann: {"we will ".repeat(200_000)}act.")
  measure("places", one_turn, "we … will … act")
  measure("places", one_turn, "we … will … fly")
  measure("places", one_turn, "{"we … ".repeat(1000)}act")
  measure("places", one_turn, "{"we will ".repeat(10_000)}act")
  measure("places", one_turn, "{"we will ".repeat(1000)}we wil")
  measure("places", one_turn, "{"we will ".repeat(1000)}… {"we will ".repeat(1000)}")

  many_turns = Transcript.new("{"Ann: we will\n".repeat(200_000)}{"we ".repeat(1000)}")
  measure("places", many_turns, "{"we … ".repeat(1000)}we")

  far_apart = Transcript.new("we ".repeat(200_000) + "so ".repeat(200_000) + "act ".repeat(200_000))
  measure("places", far_apart, "we … act")
}

fn main() {
  record = debates.generate(128 << 20, 30_000, _ => Language.english) + last_speech
  headings: List<Text> = ["#", "* Column #"]
  measure_debates(record, Rules { headings })

  // With no labels, it's all one turn.
  measure_debates(record, Rules { headings, speakers: [] })
  measure_repetitive()
}
