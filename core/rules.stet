// Says what to ignore. Spacing, punctuation and invisible characters are ignored to begin with, and
// letters, digits and symbols such as £ are kept.
//
// In a pattern, `*` is any text, `#` is a whole run of digits, a space is a whole run of blanks,
// and a backslash makes the next character literal. Patterns tell capitals from small letters, and
// their indent is ignored. In a label, a space also matches the end of the line.
pub data Rules {
  // The labels that start a speaker's turn, at the start of a line. The first that fits is used.
  speakers: List<Label> = [:name_and_colon],
  // Patterns for whole lines to skip, such as page headings and page numbers. A label outranks one,
  // except that a pattern with a colon and no `*` before it outranks `:name_and_colon`.
  headings: List<Text> = [],
  // What encloses an interruption or an editor's note. It may nest, and run over several lines, but
  // it has to close within the speaker's turn. A bracket with no partner is an ordinary character.
  brackets: List<Brackets> = [Brackets { open: '[', close: ']' }],
  // Characters to ignore as well. This outranks the rules that keep a character.
  ignore: Text = "",
  // Spacing or punctuation to keep.
  keep: Text = "%‰",
  // Punctuation to keep between two digits, so that 1.5 isn't taken for 15. If it has the full
  // stop, .5 keeps its point too. If it has the en dash, –5% keeps its dash, and likewise with the
  // figure dash and the full-width minus. A comma between digits is kept in any case, unless just
  // three digits follow it. If it's here, it's kept then too.
  keep_between_digits: Text = ".·:/–\u{2012}\u{ff0d}",
}

// `:name_and_colon` is a label such as "Mr Speaker:" or "Ann Lee (Leeds East) (Lab):". A pattern's
// label is the shortest start of the line that it matches, as with "Mr. *." or "Q#".
pub type Label = name_and_colon | pattern(Text)

pub data Brackets { open: Char, close: Char } where not open.is_space() and not close.is_space()
