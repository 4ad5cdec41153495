// A slow and obvious version of the package, written from the rules in README.md. It works on lists
// of characters, and shares no code with the package.

import quotefold { Rules }
import unicode

// A byte of the folded text, and its offset in the original.
pub data Retained { byte: u8, offset: Int }

pub fn fold(text: Str, rules: Rules) -> List<Retained> {
  var retained = List<Retained>(), offset = 0
  for c in text.chars {
    if is_kept(c, rules) {
      for k, byte in lower(c).bytes { retained.push(Retained { byte, offset: offset + k }) }
    }

    offset += c.utf8_size()
  }

  retained
}

fn is_in(c: Char, set: Str) -> Bool { set.chars.has(c) }

fn is_kept(c: Char, rules: Rules) -> Bool {
  if is_in(c, rules.ignore) { return false }
  if is_in(c, rules.keep) { return true }
  not ["P", "Z", "Cc", "Cf"].any(prefix => unicode.category(c).label.starts_with(prefix))
}

fn lower(c: Char) -> Text {
  unicode.fold_simple("{c}").replace("ⱥ", "Ⱥ").replace("ⱦ", "Ⱦ")
}
