// Checks each of its arguments, as a quotation, against a short invented sitting.

import quotefold { Rules, Transcript }

const sitting: Str = embed "sitting.txt"
const rules = Rules { headings: ["# * Column #"] }

fn report(transcript: Transcript, quotation: Str) -> Text {
  matches = transcript.find(quotation)
  if matches.is_empty() { return "“{quotation}” isn't in the record" }

  var lines = List<Text>()
  for found in matches {
    speaker = found.speaker else "an unnamed speaker"
    lines.push("“{quotation}” was said by {speaker}, at {found.span.start}..{found.span.end}")
    for each in found.interruptions {
      lines.push("  {each.kind.name} at {each.span.start}: {each.text.words().list().join(" ")}")
    }
  }

  lines.join("\n")
}

fn main() -> u8 {
  quotations = Env.args()
  if quotations.is_empty() {
    Log.line("Give one or more quotations to look for in demo/sitting.txt.")
    return 2
  }

  transcript = Transcript.new(sitting, rules)
  for quotation in quotations { Console.print(report(transcript, quotation.utf8_lossy())) }
  0
}
