import ./rules { Brackets }

// Returns the folded words with a space between them, and each edit in angle brackets.
fn reading(printed: Str, rules: Rules = Rules { headings: ["Page #*"] }) -> Text {
  quotation = Quotation.new(printed, Conventions.new(rules), Classes.new(rules))
  var items = quotation.words.map(word => copy quotation.folded.text[word.start..word.end])
  for each in reverse quotation.edits { items.insert(each.words_before, "<{each.text}>") }
  items.join(" ")
}

test "an ellipsis or a bracketed passage is an edit, and ends a word" {
  mark = each("…", "...", ". . .", ".\n.\u{200e}.\u{a0}.", "[…]", "[the [new] Minister]", "[]")
  expect reading("We{mark}will") == "we <{mark}> will"
  expect reading(" “{mark} aban-\n{mark}don, {mark}” ") == "<{mark}> aban <{mark}> don <{mark}>"
}

test "edits with no word between them are one edit" {
  expect reading("We. … , [ever] ...! act") == "we <… , [ever] ...> act"
  expect reading("We.… act…..") == "we <…> act <…>"
  expect reading("a….\u{a0}.\u{a0}.b", Rules { keep: "\u{a0}" }) == "a <….\u{a0}.\u{a0}.> b"
  expect reading("… [sic]") == "<… [sic]>"
}

test "full stops are only an edit if three are ignored, with only spacing between them" {
  expect reading("a.. b ., .. c .. [x] . d") == "a b c <[x]> d"
  expect reading("a . . .5 b...5") == "a .5 b <...> 5"
  expect reading("a … b ... c", Rules { keep: "….", keep_between_digits: "" }) == "a … b ... c"
  expect reading("a .\u{a0}.\u{a0}. b", Rules { keep: "\u{a0}" }) == "a <.\u{a0}.\u{a0}.> b"
}

test "a heading isn't an edit, and nor is a bracket with no partner" {
  expect reading("aban-\nPage 7 ... [x]\ndon [it") == "abandon it"
}

test "a letter in brackets is read as that letter, if another directly follows" {
  expect reading("[W]e … [É]\u{ad}tat un[w]ise [x] -[a]b") == "we <…> état unwise <[x]> -ab"
  expect reading("[I] will [We]re [1]st [W]1 [[W]]e")
    == "<[I]> will <[We]> re <[1]> st <[W]> 1 <[[W]]> e"
  expect reading("[a][b]c") == "<[a]> bc"
  expect reading("【W】e 【x】 [W]e", Rules { brackets: [Brackets { open: '【', close: '】' }] })
    == "we <【x】> w e"
}
