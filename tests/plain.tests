// A slow and obvious version of the package, written from the rules in README.md. It works on lists
// of characters, and shares no code with the package.

import quotefold { Rules }
import unicode

// A byte of the folded text, and its offset in the original.
pub data Retained { byte: u8, offset: Int }

const hyphens = "-\u{2010}\u{2011}"
const line_ends = "\n\r\u{c}"

pub fn fold(text: Str, rules: Rules) -> List<Retained> {
  chars = text.char_list()
  var retained = List<Retained>(), offset = 0
  for at, c in chars {
    if not breaks_word(chars, at) and is_kept(chars, at, rules) {
      for k, byte in lower(c).bytes { retained.push(Retained { byte, offset: offset + k }) }
    }

    offset += c.utf8_size()
  }

  retained
}

fn is_in(c: Char, set: Str) -> Bool { set.chars.has(c) }

fn is_letter(c: Char) -> Bool { unicode.category(c).label[0] is 'L' | 'M' }

fn breaks_word(chars: [Char], at: Int) -> Bool {
  if not is_in(chars[at], hyphens) or at == 0 or not is_letter(chars[at - 1]) { return false }
  rest = chars[at + 1..]
  line_size = rest.find_where(c => is_in(c, line_ends)) else rest.size
  rest[..line_size].all(c => c.is_space())
}

fn is_kept(chars: [Char], at: Int, rules: Rules) -> Bool {
  c = chars[at]
  beside = [chars.get(at - 1) else ' ', chars.get(at + 1) else ' ']
  if is_in(c, rules.ignore) { return false }
  if is_in(c, rules.keep) { return true }
  if is_in(c, rules.keep_between_digits) and beside.all(each => each.is_digit()) { return true }
  if is_in(c, hyphens) {
    if beside.any(each => is_in(each, hyphens)) { return false }
    return beside.any(each => is_letter(each) or each.is_digit())
  }

  not ["P", "Z", "Cc", "Cf"].any(prefix => unicode.category(c).label.starts_with(prefix))
}

fn lower(c: Char) -> Text {
  if is_in(c, "{hyphens}–\u{2212}") { return "-" }
  unicode.fold_simple("{c}").replace("ⱥ", "Ⱥ").replace("ⱦ", "Ⱦ")
}
