// The patterns that rules use to describe lines. `Rules` gives their syntax.

import ./lines { has_part }
import ./sieve { Sieve }
import ./utf8

type Literal = Text where it.size > 0
type Token = literal(Literal) | number | blanks

pub type Pattern {
  // The parts between the stars.
  parts: List<List<Token>>,
  // The longest literal after a star. Most lines lack it, and one vector search shows that.
  clue: Text,
  // True if it has a colon with no star before it.
  pub readonly spells_out_colon: Bool,
  source: ProofOnly<Text>,
} where parts.size > 0

pub spec fn Pattern.is_from(self, source: [u8]) -> Bool { @source == source }

pub fn Pattern.new(source: Str) -> Pattern {
  claim result.is_from(source)

  var parts = List<List<Token>>(), tokens = List<Token>(), is_escaped = false
  for c in source.chars {
    match c {
      _ if is_escaped => push_literal(edit tokens, c)
      '\\' => {}
      '*' => parts.push(tokens.take())
      '#' => push_run(edit tokens, :number)
      _ if c.is_space() => push_run(edit tokens, :blanks)
      else => push_literal(edit tokens, c)
    }

    is_escaped = c == '\\' and not is_escaped
  }

  if is_escaped { push_literal(edit tokens, '\\') }
  parts.push(tokens)
  clue = longest_literal(parts[1..])
  spells_out_colon = parts[0].any(token => token is :literal(text) and text.has(':'))
  Pattern { parts, clue, spells_out_colon, source: proof_only(source) }
}

spec fn has_literal(parts: [List<Token>], wanted: [u8]) -> Bool {
  any tokens in parts {
    any token in tokens { token is :literal(text) and text == wanted }
  }
}

fn longest_literal(parts: [List<Token>]) -> Text {
  claim result.is_empty() or has_literal(parts, result)

  var longest = ""
  for tokens in parts {
    for token in tokens {
      if token is :literal(text) and text.size > longest.size { longest = text }
    }
  }

  longest
}

fn push_literal(edit tokens: List<Token>, c: Char) {
  if edit tokens.last() is some(:literal(text)) {
    text.push_char(c)
  } else {
    tokens.push(:literal("{c}"))
  }
}

// A run takes all that it can, so a second one straight after it could never match.
fn push_run(edit tokens: List<Token>, take run: Token) {
  if tokens.last() != run { tokens.push(run) }
}

// Has the sieve pass every line whose visible start the pattern can match.
pub fn Pattern.add_to(self, edit sieve: Sieve) {
  claim sieve.includes(old sieve)
  claim every line: Text {
    if not lines.visible(line).is_empty() and @could_match(lines.visible(line)) {
      sieve.passes(line)
    }
  }

  literal = longest_literal(@parts)
  match @parts[0] {
    [:literal(text), ..] => sieve.pass_starting(text[0])
    _ if literal.size > 1 => sieve.pass_containing(literal)
    [:number, ..] => pass_starting_with_digit(edit sieve)
    _ if literal.size == 1 => sieve.pass_containing(literal)
    _ if @parts.any(tokens => tokens.has(:number)) => pass_with_digit(edit sieve)
    else => sieve.pass_all()
  }
}

fn pass_starting_with_digit(edit sieve: Sieve) {
  claim sieve.includes(old sieve)
  claim every line: Text {
    if lines.visible(line).get(0) is some('0'..='9') { sieve.passes(line) }
  }

  for digit in 0..10 {
    invariant every line: Text {
      if lines.visible(line).get(0) is some(byte) and 0x30 <= byte < 0x30 + digit {
        sieve.passes(line)
      }
    }

    sieve.pass_starting(u8(0x30 + digit))
  }
}

fn pass_with_digit(edit sieve: Sieve) {
  claim sieve.includes(old sieve)
  claim every line: Text {
    if has_digit_below(lines.visible(line), 10) { sieve.passes(line) }
  }

  for digit in 0..10 { sieve.pass_containing([u8(0x30 + digit)]) }
}

spec fn has_digit_below(line: [u8], limit: Int) -> Bool {
  any byte in line { 0x30 <= byte < 0x30 + limit }
}

// True if the line starts as the pattern does, and has its literals and a digit for its numbers.
pub spec fn Pattern.could_match(self, line: [u8]) -> Bool {
  starts_with_token(line, 0, @parts[0]) and every tokens in @parts { has_tokens(line, tokens) }
}

spec fn starts_with_token(line: [u8], at: Int, tokens: [Token]) -> Bool {
  match tokens.first() {
    some(:literal(text)) => line.get(at) == text[0]
    some(:number) => line.get(at) is some('0'..='9')
    else => true
  }
}

spec fn has_tokens(line: [u8], tokens: [Token]) -> Bool {
  every token in tokens {
    match token {
      :literal(text) => has_part(line, text)
      :number => has_digit_below(line, 10)
      :blanks => true
    }
  }
}

// True if the pattern matches the whole of `line`.
pub fn Pattern.matches(self, line: Str) -> Bool { @match_end(line, line.size, none) is not none }

// Returns the size of the shortest start of `line` that matches and isn't empty. The line's end
// counts as a blank, since a speaker's words may start on the next line.
pub fn Pattern.prefix_size(self, line: Str) -> Size? {
  claim if result is some(size) { size > 0 and line.is_boundary(size) and @could_match(line) }
  claim never panics
  claim terminates

  (_, width) = try line.bytes.decode_char(0)
  @match_end(line, width, lines.without_final_invisibles(line).size)
}

// Returns the earliest end of a match that's at `min_end` or later. Putting each part as early as
// it will go leaves the most room for the others, so there's no need to backtrack. A run of blanks
// may be empty at `blank_at`.
fn Pattern.match_end(self, line: Str, min_end: Size, blank_at: Size?) -> Size? {
  proved require line.is_boundary(min_end), line.is_boundary(blank_at else 0)
  claim if result is some(end) {
    end >= min_end and line.is_boundary(end) and @could_match(line)
  }

  var at = try match_at(@parts[0], line, 0, blank_at)
  if not line.bytes[at..].contains(@clue) { return none }
  for index in 1..@parts.size {
    part_min_end = if index == @parts.size - 1 { min_end } else { 0 }
    at = try search(@parts[index], line, at, part_min_end, blank_at)
  }

  if at >= min_end { at } else { none }
}

fn search(tokens: [Token], line: Str, first_start: Size, min_end: Size, blank_at: Size?) -> Size? {
  proved require line.is_boundary(first_start),
    line.is_boundary(min_end),
    line.is_boundary(blank_at else 0)
  claim if result is some(end) { line.is_boundary(end) and has_tokens(line, tokens) }

  var start: Int = first_start
  while start <= line.size {
    invariant if tokens.is_empty() { start <= max(first_start, min_end) }

    if match_at(tokens, line, start, blank_at) is some(end) and end >= min_end { return end }

    // Starting later in the same run would fail in the same way, and take quadratic time.
    run_end = match tokens {
      [:number, ..] | [:blanks, ..] => match_at(tokens[..1], line, start, none) else start
      else => start
    }

    start = max(start + 1, run_end)
  }

  none
}

const digits = ascii_set("0123456789")

fn match_at(tokens: [Token], line: Str, start: Size, blank_at: Size?) -> Size? {
  proved require start <= line.size, line.is_boundary(blank_at else 0)
  claim if tokens.is_empty() { result == start }
  claim if result is not none {
    starts_with_token(line, start, tokens) and has_tokens(line, tokens)
  }

  claim if result is some(end) and not tokens.is_empty() { line.is_boundary(end) }

  var at = start
  for done, token in tokens {
    invariant if done == 0 { at == start } else { line.is_boundary(at) }
    invariant has_tokens(line, tokens[..done])
      and (done == 0 or starts_with_token(line, start, tokens))

    end = match token {
      :literal(text) => {
        proof utf8_match(line, text, at)
        if line.bytes[at..].starts_with(text) { at + text.size } else { at }
      }
      :number => line.bytes.skip(at, digits)
      :blanks => lines.skip_blanks(line, at)
    }

    if end == at and not (token is :blanks and at == blank_at) { return none }
    at = end
  }

  at
}
