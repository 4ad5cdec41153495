// The rules for labels, headings and brackets, made ready for use.

import unicode
import ./blocks { ByteSet }
import ./lines
import ./names
import ./pattern { Pattern }
import ./rules { Brackets, Label, Rules }
import ./sieve { Sieve }

type LabelMatcher = name_and_colon | pattern(Pattern)

pub type Conventions {
  speakers: List<LabelMatcher>,
  headings: List<Pattern>,
  pub readonly brackets: List<Brackets>,
  // The first byte of each bracket.
  pub readonly bracket_bytes: ByteSet,
  // It passes every line that has a label, a heading or a bracket.
  pub readonly sieve: Sieve,
}
  claim every byte in 0x80..0xc0 { not @bracket_bytes.has(u8(byte)) }
  claim passes_labels(@sieve, @speakers)

spec fn LabelMatcher.label_in(self, line: Str) -> Int? {
  match self {
    :name_and_colon => names.label_in(line)
    :pattern(pattern) => pattern.prefix_size(line)
  }
}

spec fn passes_labels(sieve: Sieve, speakers: [LabelMatcher]) -> Bool {
  every matcher in speakers {
    every line: Text {
      if matcher.label_in(lines.visible(line)) is not none { sieve.passes(line) }
    }
  }
}

// Returns the size of the label that the line starts with, by the first rule that fits.
pub spec fn Conventions.label_in(self, line: Str) -> Int? {
  matcher = try @speakers.first_where(each => @fits(each, line))
  matcher.label_in(line)
}

spec fn Conventions.fits(self, matcher: LabelMatcher, line: Str) -> Bool {
  matcher.label_in(line) is not none
    and not (matcher is :name_and_colon and @is_spelled_out_heading(line))
}

// The sieve hides no label.
pub proof fn passes_label(conventions: Conventions, line: Text) {
  require line.size <= Size.max_items()
  claim if conventions.label_in(lines.visible(line)) is not none { conventions.sieve.passes(line) }
}

// True if it has each of the rules' labels, headings and brackets, and no others.
pub spec fn Conventions.are_for(self, rules: Rules) -> Bool {
  @speakers.size == rules.speakers.size
    and (every i, label in rules.speakers { @speakers[i].is_for(label) })
    and @headings.size == rules.headings.size
    and (every i, source in rules.headings { @headings[i].is_from(trim_heading(source)) })
    and @brackets == rules.brackets
}

spec fn LabelMatcher.is_for(self, label: Label) -> Bool {
  match label {
    :name_and_colon => self is :name_and_colon
    :pattern(source) => self is :pattern(pattern) and pattern.is_from(lines.without_indent(source))
  }
}

// `lines.visible` has the same result, but with it the compiler copies the record for a caller who
// also keeps it. test/newsroom.sh checks the peak memory.
fn trim_heading(source: Str) -> Str { lines.without_indent(unicode.trim(source)) }

pub fn Conventions.new(rules: Rules) -> Conventions {
  claim result.are_for(rules)
  claim never panics
  claim terminates

  // A pattern is trimmed as the lines are, or else it could never match.
  speakers = rules.speakers.map(label => match label {
    :name_and_colon => LabelMatcher.name_and_colon
    :pattern(source) => LabelMatcher.pattern(Pattern.new(lines.without_indent(source)))
  })

  headings = rules.headings.map(source => Pattern.new(trim_heading(source)))

  var sieve = Sieve.new(), bracket_bytes = ByteSet.empty()
  for pattern in headings { pattern.add_to(edit sieve) }
  for done, matcher in speakers {
    invariant passes_labels(sieve, speakers[..done])

    match matcher {
      :name_and_colon => sieve.pass_containing(":")
      :pattern(pattern) => pattern.add_to(edit sieve)
    }
  }

  for pair in rules.brackets {
    invariant passes_labels(sieve, speakers)
    invariant every byte in 0x80..0xc0 { not bracket_bytes.has(u8(byte)) }

    for bracket in ["{pair.open}", "{pair.close}"] {
      invariant passes_labels(sieve, speakers)
      invariant every byte in 0x80..0xc0 { not bracket_bytes.has(u8(byte)) }

      bracket_bytes.add(bracket[0])
      sieve.pass_containing(bracket)
    }
  }

  Conventions { speakers, headings, brackets: rules.brackets, bracket_bytes, sieve }
}

pub fn Conventions.label_size(self, line: Str, edit known: names.Known) -> Size? {
  from line
  claim result == @label_in(line)
  claim if result is some(size) { size > 0 and line.is_boundary(size) }
  claim never panics
  claim terminates

  for done, matcher in @speakers {
    invariant every i in 0..done { not @fits(@speakers[i], line) }

    size = match matcher {
      :name_and_colon => names.label_size(line, edit known)
      :pattern(pattern) => pattern.prefix_size(line)
    }

    if size is not none and not (matcher is :name_and_colon and @is_spelled_out_heading(line)) {
      return size
    }
  }

  none
}

pub fn Conventions.is_heading(self, line: Str) -> Bool {
  claim never panics
  claim terminates

  seen = lines.without_final_invisibles(line)
  @headings.any(pattern => matches_heading(pattern, line, seen))
}

// True for a heading such as "Floods: Funding", whose pattern spells it out up to its colon. That
// outranks a guess at a name. A star before the colon could stand for any speaker, so it doesn't.
fn Conventions.is_spelled_out_heading(self, line: Str) -> Bool {
  claim never panics
  claim terminates

  @headings.any(pattern => {
    pattern.spells_out_colon
      and matches_heading(pattern, line, lines.without_final_invisibles(line))
  })
}

// A pattern may name the invisible characters at the line's end, but it doesn't have to.
fn matches_heading(pattern: Pattern, line: Str, seen: Str) -> Bool {
  pattern.matches(line) or (seen.size < line.size and pattern.matches(seen))
}
