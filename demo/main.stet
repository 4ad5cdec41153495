// Checks each of its arguments, as a quotation, against a short invented sitting.

import quotefold { Passage, Rules, Transcript }

const sitting: Str = embed "sitting.txt"
const rules = Rules { headings: ["# * Column #"] }

fn report(transcript: Transcript, quotation: Str) -> Text {
  match transcript.check(quotation) {
    :verbatim(passages) => "“{quotation}” is verbatim{describe(transcript, "Said", passages)}"
    :edited(passages) => "“{quotation}” is edited{describe(transcript, "Said", passages)}"
    :not_found(mismatch) => {
      opening = "Only the first {mismatch.opening_words.with_noun("word", "words")}, said"
      "“{quotation}” is not found{describe(transcript, opening, mismatch.opening_passages)}"
    }
  }
}

// Returns a few lines about each passage, the first of which starts with `lead`.
fn describe(transcript: Transcript, lead: Str, passages: [Passage]) -> Text {
  var text = ""
  for passage in passages {
    speaker = passage.speaker else "an unnamed speaker"
    text.add("\n  {lead} by {speaker}, at {passage.span.start}..{passage.span.end}")
    text.add("\n    in “{one_line(transcript.widen(passage).text)}”")
    if passage.heading is some(heading) { text.add("\n    under {one_line(heading.text)}") }
    for each in passage.edits {
      omitted = each.omitted.map(words => "“{one_line(words.text)}”") else "nothing"
      text.add("\n    {each.text} omits {omitted}")
    }

    for each in passage.interruptions {
      text.add("\n    {each.kind.name} at {each.span.start}: {one_line(each.text)}")
    }
  }

  text
}

fn one_line(text: Str) -> Text { text.words().list().join(" ") }

fn main() -> u8 {
  quotations = Env.args()
  if quotations.is_empty() {
    Log.line("Give one or more quotations to check against demo/sitting.txt.")
    return 2
  }

  transcript = Transcript.new(sitting, rules)
  for quotation in quotations { Console.print(report(transcript, quotation.utf8_lossy())) }
  0
}
