// The rules for labels, headings and brackets, made ready for use.

import unicode
import ./blocks { ByteSet }
import ./names
import ./pattern { Pattern }
import ./rules { Brackets, Rules }
import ./sieve { Sieve }

type LabelMatcher = name_and_colon | pattern(Pattern)

pub type Conventions {
  speakers: List<LabelMatcher>,
  headings: List<Pattern>,
  pub readonly brackets: List<Brackets>,
  // The first byte of each bracket.
  pub readonly bracket_bytes: ByteSet,
  // It passes every line that has a label, a heading or a bracket.
  pub readonly sieve: Sieve,
}
  claim every byte in 0x80..0xc0 { not @bracket_bytes.has(u8(byte)) }

pub fn Conventions.new(rules: Rules) -> Conventions {
  claim never panics
  claim terminates

  speakers = rules.speakers.map(label => match label {
    :name_and_colon => LabelMatcher.name_and_colon
    :pattern(source) => LabelMatcher.pattern(Pattern.new(source))
  })

  headings = rules.headings.map(source => Pattern.new(unicode.trim(source)))

  var sieve = Sieve.new(), bracket_bytes = ByteSet.empty()
  for pattern in headings { pattern.add_to(edit sieve) }
  for matcher in speakers {
    match matcher {
      :name_and_colon => sieve.pass_containing(":")
      :pattern(pattern) => pattern.add_to(edit sieve)
    }
  }

  for pair in rules.brackets {
    for bracket in ["{pair.open}", "{pair.close}"] {
      bracket_bytes.add(bracket[0])
      sieve.pass_containing(bracket)
    }
  }

  Conventions { speakers, headings, brackets: rules.brackets, bracket_bytes, sieve }
}

// Returns the size of the label that the line starts with, by the first rule that fits.
pub fn Conventions.label_size(self, line: Str, edit known: names.Known) -> Size? {
  from line
  claim if result is some(size) { size > 0 and line.is_boundary(size) }
  claim never panics
  claim terminates

  for matcher in @speakers {
    size = match matcher {
      :name_and_colon => names.label_size(line, edit known)
      :pattern(pattern) => pattern.prefix_size(line)
    }

    if size is not none { return size }
  }

  none
}

pub fn Conventions.is_heading(self, line: Str) -> Bool {
  claim never panics
  claim terminates

  @headings.any(pattern => pattern.matches(line))
}
