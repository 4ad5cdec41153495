test "a pattern matches a whole line" {
  expect Pattern.new("Page #").matches("Page \t\u{a0}12")
  expect not Pattern.new("Page #").matches("Page 12 says")
  expect not Pattern.new("Page #").matches("page 12")
  expect Pattern.new("# * Column #").matches("3 May Column 1 Column 22")
  expect Pattern.new(`\* \#\`).matches(`* #\`)
  expect not Pattern.new(`\*`).matches("x")
}

test "a prefix is as short as it can be, but never empty" {
  expect Pattern.new("Mr *:").prefix_size("Mr Li: I say: no") == 6
  expect Pattern.new("Mr *:").prefix_size("So Mr Li: no") is none
  expect Pattern.new("Q#").prefix_size("Q12 Chair") == 3
  expect Pattern.new("").prefix_size("no") is none
}

// Returns the end of every way to match from `at`, straight from the pattern's text.
fn all_ends(source: [u8], line: [u8], at: Int, blank_at: Int?) -> List<Int> {
  first = source.first() else return [at]
  match first {
    '*' if at < line.size =>
      all_ends(source[1..], line, at, blank_at) + all_ends(source, line, at + 1, blank_at)
    '*' => all_ends(source[1..], line, at, blank_at)
    '#' | ' ' => {
      var end = at
      while line.get(end) == if first == '#' { '1' } else { ' ' } { end += 1 }
      repeats = source.find_where(byte => byte != first) else source.size
      if end > at or (first == ' ' and at == blank_at) {
        all_ends(source[repeats..], line, end, blank_at)
      } else {
        []
      }
    }
    else => if line.get(at) == first { all_ends(source[1..], line, at + 1, blank_at) } else { [] }
  }
}

fn all_texts(alphabet: Str, max_size: Int) -> List<Text> {
  var texts: List<Text> = [""]
  if max_size == 0 { return texts }
  for rest in all_texts(alphabet, max_size - 1) {
    for c in alphabet.chars { texts.push("{c}{rest}") }
  }

  texts
}

test "every small pattern agrees with a matcher that backtracks" {
  small_lines = all_texts("a1 ", 4)
  for source in all_texts("a1 #*", 4) {
    pattern = Pattern.new(source)
    for line in small_lines {
      expect pattern.matches(line) == all_ends(source, line, 0, none).has(line.size)
      ends = all_ends(source, line, 0, line.trim_end().size)
      expect pattern.prefix_size(line) == ends.filter(end => end > 0).min()
    }
  }
}

test "many stars don't make matching slow" {
  expect not Pattern.new(".:*".repeat(40) + "#").matches(".:".repeat(500))
}
