// Times widening the passages in 128 MiB of debates, and in records that are one long sentence. The
// answers are printed, and the times are logged.

import quotefold { Rules, Transcript }
import ./debates { Language }

fn measure(name: Str, record: Str, quotation: Str, rules: Rules = Rules {}) {
  transcript = Transcript.new(record, rules)
  :verbatim(passages) = transcript.check(quotation) else panic("each record has its quotation")

  started = Clock.monotonic()
  size = passages.sum(passage => {
    found = transcript.widen(passage) catch _ { panic("it's this transcript's passage") }
    found.text.size
  })

  elapsed = Clock.monotonic() - started
  Console.print("{name}: {passages.size} widened to {size} bytes")
  Log.line("{elapsed.ms()} ms: {name}")
}

// The passage is in the middle of 16 MiB of the filler.
fn measure_sentence(name: Str, filler: Str) {
  half = filler.repeat((8 << 20) / filler.size)
  measure(name, "Ann: No. {half} zebra {half} end. No.", "zebra")
}

fn main() {
  record = debates.generate(128 << 20, 30_000, _ => Language.english)
  headings: List<Text> = ["#", "* Column #"]
  measure("debates", record, "the", Rules { headings })
  measure("one turn", record, "the", Rules { headings, speakers: [] })

  measure_sentence("no marks", "and so on ")
  measure_sentence("titles", "Mr. ")
  measure_sentence("inside words", "gov.uk ")
  measure_sentence("one pause", ". ")
  measure_sentence("interruptions", "so [No! No!] ")

  broken = "aban-{" ".repeat(1 << 20)}\n{".".repeat(1 << 20)}don"
  measure("long gaps", "Ann: {broken} zebra {broken}.", "zebra")
  measure("many passages", "Ann: {"we will ".repeat(10_000)}act.", "we")
}
