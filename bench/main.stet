// Times the package on a tiny record, on large ones, and on texts that are made to be slow. The
// size is about that of two years of a busy chamber's debates.

import quotefold { Rules, Transcript }
import ./debates { Language }

const size = 128 << 20
const rules = Rules { headings: ["#", "* Column #"] }
const quotation = "E-mail me. We will not abandon a single village"
const short_quotation = "village"

const last_speech =
  "\nThe Minister: E-mail me. We will [Interruption.] not aban-\ndon a single village.\n"

fn measure(name: Str, take text: Text) {
  text.add(last_speech)
  started = Clock.monotonic()
  transcript = Transcript.new(text, rules)
  folded = Clock.monotonic()
  if transcript.find(quotation).size != 1 { panic("the quotation should be found once") }
  searched = Clock.monotonic()
  if transcript.find(short_quotation).size != 1 { panic("the word should be found once") }
  Console.print(
    "{name.pad_end(20)} fold {folded - started}, find {searched - folded}, "
      + "find a word {Clock.monotonic() - searched}"
  )
}

fn measure_tiny() {
  calls = 100_000
  var count = 0
  started = Clock.monotonic()
  for _ in 0..calls {
    count += Transcript.new(copy last_speech, copy rules).folded_text().size
  }

  folded = Clock.monotonic()
  transcript = Transcript.new(last_speech, rules)
  for _ in 0..calls { count += transcript.find(quotation).size }
  Console.print(
    "{count} in {calls} tiny calls: fold {folded - started}, find {Clock.monotonic() - folded}"
  )
}

// Every segment of the record has the start of this quotation.
fn measure_long_quotation() {
  transcript = Transcript.new(fill_with("ab"))
  near_miss = "ab".repeat(250_000) + "bb" + "ab".repeat(250_000)
  started = Clock.monotonic()
  count = transcript.find(near_miss).size
  Console.print("{count} of a long, repetitive quotation: find {Clock.monotonic() - started}")
}

fn fill_with(text: Str) -> Text { text.repeat(size / text.size) }

fn main() {
  measure_tiny()
  measure_long_quotation()
  measure("English", debates.generate(size, 30_000, _ => Language.english))
  measure("Greek", debates.generate(size, 30_000, _ => Language.greek))
  measure("Greek capitals", fill_with("Η ΒΟΥΛΗ ΤΩΝ ΕΛΛΗΝΩΝ ΨΗΦΙΖΕΙ ΤΟ ΝΟΜΟΣΧΕΔΙΟ\n"))
  measure("Japanese", fill_with("これより会議を開きます。法案を、議題といたします。\n"))
  measure("nested brackets", "[".repeat(size / 2) + "]".repeat(size / 2))
  measure("broken words", fill_with("a-\n"))
  measure("labels", fill_with("A:\n"))
  measure("one line of blanks", "a" + " ".repeat(size) + "Column")
}
