// Says what to ignore. Spacing, punctuation and invisible characters are ignored to begin with, and
// letters, digits and symbols such as £ are kept.
//
// In a pattern, `*` is any text, `#` is a whole run of digits, a space is a whole run of blanks,
// and a backslash makes the next character literal. Patterns tell capitals from small letters.
pub data Rules {
  // The labels that start a speaker's turn, at the start of a line. The first that fits is used.
  speakers: List<Label> = [:name_and_colon],
  // Patterns for whole lines to skip, such as page headings and page numbers.
  headings: List<Text> = [],
  // Characters to ignore as well. This outranks the rules that keep a character.
  ignore: Text = "",
  // Spacing or punctuation to keep.
  keep: Text = "%",
  // Punctuation to keep between two digits, so that 1.5 isn't taken for 15.
  keep_between_digits: Text = ".:/–",
}

// `:name_and_colon` is a label such as "Mr Speaker:" or "Ann Lee (Leeds East) (Lab):". A pattern's
// label is the shortest start of the line that it matches, as with "Mr. *." or "Q#".
pub type Label = name_and_colon | pattern(Text)
