// The patterns that rules use to describe lines. `Rules` gives their syntax.

import ./lines
import ./sieve { Sieve }
import ./utf8

type Literal = Text where it.size > 0
type Token = literal(Literal) | number | blanks

pub type Pattern {
  // The parts between the stars.
  parts: List<List<Token>>,
  // The longest literal after a star. Most lines lack it, and one vector search shows that.
  clue: Text,
} where parts.size > 0

pub fn Pattern.new(source: Str) -> Pattern {
  var parts = List<List<Token>>(), tokens = List<Token>(), is_escaped = false
  for c in source.chars {
    match c {
      _ if is_escaped => push_literal(edit tokens, c)
      '\\' => {}
      '*' => parts.push(tokens.take())
      '#' => push_run(edit tokens, :number)
      _ if c.is_space() => push_run(edit tokens, :blanks)
      else => push_literal(edit tokens, c)
    }

    is_escaped = c == '\\' and not is_escaped
  }

  if is_escaped { push_literal(edit tokens, '\\') }
  parts.push(tokens)
  clue = longest_literal(parts[1..])
  Pattern { parts, clue }
}

fn longest_literal(parts: [List<Token>]) -> Text {
  var longest = ""
  for tokens in parts {
    for token in tokens {
      if token is :literal(text) and text.size > longest.size { longest = text }
    }
  }

  longest
}

fn push_literal(edit tokens: List<Token>, c: Char) {
  if edit tokens.last() is some(:literal(text)) {
    text.push_char(c)
  } else {
    tokens.push(:literal("{c}"))
  }
}

// A run takes all that it can, so a second one straight after it could never match.
fn push_run(edit tokens: List<Token>, take run: Token) {
  if tokens.last() != run { tokens.push(run) }
}

// Has the sieve pass every line whose visible start the pattern can match.
pub fn Pattern.add_to(self, edit sieve: Sieve) {
  literal = longest_literal(@parts)
  match @parts[0] {
    [:literal(text), ..] => sieve.pass_starting(text[0])
    _ if literal.size > 1 => sieve.pass_containing(literal)
    [:number, ..] => {
      for digit in "0123456789".bytes { sieve.pass_starting(digit) }
    }
    _ if literal.size == 1 => sieve.pass_containing(literal)
    _ if @parts.any(tokens => tokens.has(:number)) => {
      for digit in "0123456789".bytes { sieve.pass_containing([digit]) }
    }
    else => sieve.pass_all()
  }
}

// True if the pattern matches the whole of `line`.
pub fn Pattern.matches(self, line: Str) -> Bool { @match_end(line, line.size) is not none }

// Returns the size of the shortest start of `line` that matches and isn't empty.
pub fn Pattern.prefix_size(self, line: Str) -> Size? {
  claim if result is some(size) { size > 0 and line.is_boundary(size) }

  (_, width) = try line.bytes.decode_char(0)
  proof utf8.whole_char_at(line, 0)
  @match_end(line, width)
}

// Returns the earliest end of a match that's at `min_end` or later. Putting each part as early as
// it will go leaves the most room for the others, so there's no need to backtrack.
fn Pattern.match_end(self, line: Str, min_end: Size) -> Size? {
  proved require line.is_boundary(min_end)
  claim if result is some(end) { end >= min_end and line.is_boundary(end) }

  var at = try match_at(@parts[0], line, 0)
  if not line.bytes[at..].contains(@clue) { return none }
  for index in 1..@parts.size {
    invariant line.is_boundary(at)

    at = try search(@parts[index], line, at, if index == @parts.size - 1 { min_end } else { 0 })
  }

  if at >= min_end { at } else { none }
}

fn search(tokens: [Token], line: Str, first_start: Size, min_end: Size) -> Size? {
  proved require line.is_boundary(first_start), line.is_boundary(min_end)
  claim if result is some(end) { line.is_boundary(end) }

  var start: Int = first_start
  while start <= line.size {
    invariant if tokens.is_empty() { start <= max(first_start, min_end) }

    if match_at(tokens, line, start) is some(end) and end >= min_end { return end }

    // Starting later in the same run would fail in the same way, and take quadratic time.
    run_end = match tokens {
      [:number, ..] | [:blanks, ..] => match_at(tokens[..1], line, start) else start
      else => start
    }

    start = max(start + 1, run_end)
  }

  none
}

const digits = ascii_set("0123456789")

fn match_at(tokens: [Token], line: Str, start: Size) -> Size? {
  proved require start <= line.size
  claim if tokens.is_empty() { result == start }
  claim if result is some(end) and not tokens.is_empty() { line.is_boundary(end) }

  var at = start
  for done, token in tokens {
    invariant if done == 0 { at == start } else { line.is_boundary(at) }

    end = match token {
      :literal(text) => {
        proof utf8_match(line, text, at)
        if line.bytes[at..].starts_with(text) { at + text.size } else { at }
      }
      :number => line.bytes.skip(at, digits)
      :blanks => lines.skip_blanks(line, at)
    }

    if end == at { return none }
    at = end
  }

  at
}
