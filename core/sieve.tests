import random
import ../tests/helpers { any_of }

test "just the lines that were asked for pass, apart from those at the very end" (seed: u32) {
  var rng = random.new(seed), text = ""
  parts = [
    "x",
    "xxxxxxxxxxxxxxxxxxxxxxxxxxxxxxx",
    " ",
    " ".repeat(31),
    "\n",
    "\r",
    "\u{85}",
    "\u{2028}",
    ":",
    "7",
    "a",
    "b",
  ]
  while text.size < 2 * stretch + 500 { text.add(any_of(parts, edit rng)) }

  var sieve = Sieve.new()
  sieve.pass_containing(":")
  sieve.pass_containing("ab")
  sieve.pass_starting('7')
  var at: Size = 0, passed = List<Span>()
  while at < text.size { at = sieve.sift(text, at, edit passed) }

  starts = Map.of(passed, line => (line.start, line.end))
  expect starts.size == passed.size and passed.is_sorted_by(line => line.start)
  var start = 0
  blanked = text.replace("\u{85}", "\n\n").replace("\u{2028}", "\n\n\n").replace("\r", "\n")
  for line in blanked.split('\n') {
    is_wanted = line.has(':') or line.contains("ab") or line.trim().get(0) == '7'
    is_at_end = start + line.size >= text.size - block_size - max_distance
    if is_wanted or (is_at_end and starts.has(start)) {
      expect starts.get(start) == start + line.size
    } else {
      expect not starts.has(start)
    }

    start += line.size + 1
  }
}
