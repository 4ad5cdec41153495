// Says what to ignore. Spacing, punctuation and invisible characters are ignored to begin with, and
// letters, digits and symbols such as £ are kept.
//
// In a pattern, `*` is any text, `#` is a whole run of digits, a space is a whole run of blanks,
// and a backslash makes the next character literal. Patterns tell capitals from small letters.
pub data Rules {
  // Patterns for whole lines to skip, such as page headings and page numbers.
  headings: List<Text> = [],
  // Characters to ignore as well. This outranks the rules that keep a character.
  ignore: Text = "",
  // Spacing or punctuation to keep.
  keep: Text = "%",
  // Punctuation to keep between two digits, so that 1.5 isn't taken for 15.
  keep_between_digits: Text = ".:/–",
}
