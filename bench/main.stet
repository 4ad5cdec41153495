// Times the package on large records, and on texts that are made to be slow. The size is about that
// of two years of a busy chamber's debates.

import quotefold { Rules, Transcript }
import random

const size = 128 << 20
const rules = Rules { headings: ["#", "* Column #"] }
const quotation = "E-mail me. We will not abandon a single village"

const last_speech =
  "\nThe Minister: E-mail me. We will [Interruption.] not aban-\ndon a single village.\n"

const english = """
  the the the the of of to to and and that that in is a a I we it for on be not will have this with
  House Government Minister Member hon. Friend, right Bill people country. question, important
  amendment support constituents are has was as but by an at they my he she there which would should
  can do all about more what been from our their if so. one time new work local public services need
  made very know many years make debate said, today take also those who when were because Minister’s
  long-term £1.5
  """
const greek = "και το της να για Βουλή Κυβέρνηση Υπουργός νομοσχέδιο, πολίτες χώρα. ερώτηση είναι"

fn debates(vocabulary: Str) -> Text {
  words = vocabulary.words().list()
  var rng = random.new(1), text = "", line_number = 0
  while text.size < size {
    line_number += 1
    if line_number % 60 == 0 { text.add("14 May 2026   Column {line_number / 60}\n") }

    line_end = text.size + 70
    if rng.below(12) == 0 { text.add("Ann Lee (Eastmoor) (Ind): ") }
    if rng.below(40) == 0 { text.add("[Interruption.] ") }
    while text.size < line_end { text.add("{words[rng.below(words.size)]} ") }
    text.add(if rng.below(15) == 0 { "con-\n" } else { "a\n" })
  }

  text
}

fn measure(name: Str, take text: Text) {
  text.add(last_speech)
  started = Clock.monotonic()
  transcript = Transcript.new(text, rules)
  folded = Clock.monotonic()
  if transcript.find(quotation).size != 1 { panic("the quotation should be found once") }
  searched = Clock.monotonic()
  Console.print(
    "{name.pad_end(20)} fold {(folded - started).ms()} ms, find {(searched - folded).ms()} ms"
  )
}

fn main() {
  measure("English", debates(english))
  measure("Greek", debates(greek))
  measure("nested brackets", "[".repeat(size / 2) + "]".repeat(size / 2))
  measure("broken words", "a-\n".repeat(size / 3))
  measure("labels", "A:\n".repeat(size / 3))
  measure("one line of blanks", "a" + " ".repeat(size) + "Column")
}
