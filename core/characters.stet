// Decides what becomes of each character.

import unicode
import ./rules { Rules }

pub fn is_ignored(c: Char, rules: Rules) -> Bool {
  rules.ignore.chars.has(c) or (is_spacing_or_punctuation(c) and not rules.keep.chars.has(c))
}

fn is_spacing_or_punctuation(c: Char) -> Bool {
  match unicode.category(c) {
    :space_separator | :line_separator | :paragraph_separator | :control | :format => true
    :open_punctuation | :close_punctuation | :initial_punctuation | :final_punctuation => true
    :connector_punctuation | :dash_punctuation | :other_punctuation => true
    else => false
  }
}

// Unicode's simple case folding, except that the result never takes more bytes than `c`, since each
// of its bytes needs an offset in the original. Only two letters are longer in lower case.
pub fn fold_case(c: Char) -> Char {
  match unicode.fold_char(c) {
    'ⱥ' => 'Ⱥ'
    'ⱦ' => 'Ⱦ'
    folded => folded
  }
}
