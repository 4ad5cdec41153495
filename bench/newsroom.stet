// Times a newsroom's check of a parliament's record: it folds 128 MiB of debates and looks up 200
// quotations, five times over. A digest of the answers is printed, and the times and the peak
// memory are logged.

import quotefold { Rules, Transcript }
import random
import unix { Process }
import ./debates { Language }

const rules = Rules { headings: ["#", "* Column #"] }

// Returns 5 to 40 words that one speaker said, as a reporter would take them down.
fn excerpt(record: Str, edit rng: random.Rng) -> List<Text> {
  count = 5 + rng.below(36)
  for _ in 0..1000 {
    passage = record.bytes[rng.below(record.size - 2048)..][..2048].utf8_lossy()
    lines =
      passage.lines()[1..].filter(line => line.to_int() is none and not line.contains("Column"))
    var said = lines.join("\n").replace("-\n", "")
    for interruption in debates.interruptions { said = said.replace(interruption, "") }
    words = said.words_n(count + 1)[..count].map(word => copy word)
    if not words.any(word => word.has(':')) { return words }
  }

  panic("most passages have no label")
}

// A few are stock phrases, and a quarter have one word wrong.
fn quotations(record: Str) -> List<Text> {
  var rng = random.new(2), all = debates.stock_phrases.map(phrase => copy phrase)
  while all.size < 200 {
    var words = excerpt(record, edit rng)
    if all.size % 4 == 0 { words[rng.below(words.size)] = "never" }
    all.push(words.join(" "))
  }

  all
}

type Tally { absent: Int = 0, matches: Int = 0, interruptions: Int = 0, digest: u64 = 0 }

fn Tally.mix(edit self, n: Size) { @digest = (@digest *% 1_000_003) +% u64(n) }

fn Tally.check(edit self, transcript: Transcript, quotation: Str) {
  matches = transcript.find(quotation)
  @absent += Int(matches.is_empty())
  @matches += matches.size
  for found in matches {
    @mix(found.span.start)
    @mix(found.span.end)
    @mix((found.speaker else "").size)
    @interruptions += found.interruptions.size
    for each in found.interruptions { @mix(each.span.start + each.text.size) }
  }
}

fn main() {
  // With an argument, the words are drawn from a few hundred, which is harder on an index.
  rare_words = if Env.args().is_empty() { 30_000 } else { 100 }
  record = debates.generate(128 << 20, rare_words, line => {
    if line / 120 % 10 == 9 { Language.greek } else { Language.english }
  })

  wanted = quotations(record)
  var tally = Tally {}
  for _ in 0..5 {
    started = Clock.monotonic()
    transcript = Transcript.new(copy record, copy rules)
    folded = Clock.monotonic()
    for quotation in wanted { tally.check(transcript, quotation) }
    searched = Clock.monotonic()
    Log.line("fold {folded - started}, find {searched - folded}")
  }

  Console.print("{tally.matches} matches, {tally.interruptions} interruptions")
  Console.print("{tally.absent} absent, digest {tally.digest.hex(16)}")
  :ok(_, _, peak) = Process.resource_usage() else panic("a process can read its own usage")
  Log.line("peak MiB {peak >> 20}")
}
