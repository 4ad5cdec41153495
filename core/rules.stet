// Says what to ignore. Spacing, punctuation and invisible characters are ignored to begin with, and
// letters, digits and symbols such as £ are kept.
pub data Rules {
  // Characters to ignore as well. This outranks the rules that keep a character.
  ignore: Text = "",
  // Spacing or punctuation to keep.
  keep: Text = "%",
  // Punctuation to keep between two digits, so that 1.5 isn't taken for 15.
  keep_between_digits: Text = ".:/–",
}
