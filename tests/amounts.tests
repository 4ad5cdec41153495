// Checks that an amount is only confirmed by the same amount.

import quotefold { Rules, Transcript }
import ./answers { checked, folded, found, found_at, is_verbatim }
import ./awkward { characters_in, invisibles }
import ./helpers { paged }

test "numbers keep the marks that give them their value" {
  expect folded("£1.5 billion.") == "£1.5billion"
  expect folded("by -5% or \u{2212}6%") == "by-5%or-6%"
  expect folded("10-\n15, 10–15") == "10-1510-15"
  expect folded("1,000 in 1990. 2 more") == "1000in19902more"
  expect folded("1,5 und 1.000", Rules { keep_between_digits: "," }) == "1,5und1000"
}

test "an abbreviation's point, an ellipsis and a spaced dash aren't part of a number" {
  expect folded("Ann: at No.10 – 5 days...6 days") == "atno105days6days"
}

test "a number isn't confirmed by another with the same digits" {
  expect found("Ann: It cost £1.5 billion", "cost £15 billion") == []
  expect found("Ann: some 10-\n15 people", "some 1015 people") == []
}

test "a hyphen beside a currency or percent sign is part of the number" {
  expect found("Ann: It stands at -£5 billion", "stands at £5 billion") == []
  expect found("Ann: It stands at £5 billion", "stands at -£5 billion") == []
  expect found("Ann: by 5%-\n10% a year", "5%-10%") == ["5%-\n10%"]
}

test "an en dash or a point before a figure is part of it" {
  transcript = Transcript.new("Ann: growth of –5%, then a rise of .5%")
  expect transcript.folded_text() == "growthof-5%thenariseof.5%"
  expect found_at(transcript, each("growth of 5%", "a rise of 5%")) == []
  expect found_at(transcript, "growth of -5%") == ["5..20"]
  expect found_at(transcript, "a rise of .5%") == ["27..40"]
}

test "a dash before a leading point is a minus sign" {
  transcript = Transcript.new("Ann: growth of -.5%, then –.5%")
  expect transcript.folded_text() == "growthof-.5%then-.5%"
  expect found_at(transcript, each("growth of .5%", "then .5%")) == []
  expect found_at(transcript, "growth of –.5%") == ["5..19"]
}

test "the sign before a leading point is checked" {
  text = "Ann: growth of -.5%, then –.5%"
  expect checked(text, "growth of .5%") == "not found after 2: Ann 5..14"
  expect checked(text, "growth of –.5%") == "verbatim: Ann 5..19"
}

test "an en dash after a figure is kept, even at the end of a line" {
  transcript = Transcript.new("Ann: 10–\n15 days, 5%–10%")
  expect found_at(transcript, "1015 days") == []
  expect found_at(transcript, "10-15 days") == ["5..18"]
  expect found_at(transcript, "5%-10%") == ["20..28"]
}

test "a decimal comma or a middle dot is part of its figure" {
  text = "Ann: Up 2,5% to £1·5 million, or 1,500 each."
  expect Transcript.new(text).folded_text() == "up2,5%to£1.5millionor1500each"
  expect checked(text, "Up 2,5%") == "verbatim: Ann 5..12"
  expect checked(text, "£1.5 million") == "verbatim: Ann 16..30"
  expect checked(text, "1500 each") == "verbatim: Ann 35..45"
  expect checked(text, "Up 25%") == "not found after 1: Ann 5..7"
  expect checked(text, "to £1") == "not found after 1: Ann 13..15"
  expect checked(text, "5 million") == "not found after 0"
  expect found_at(Transcript.new(text, paged), each("Up 25%", "£15 million")).is_empty()
}

test "each comma of a figure is decided by the digits that follow it" {
  text = "Ann: It cost 1,50,000 rupees."
  expect Transcript.new(text).folded_text() == "itcost1,50000rupees"
  expect checked(text, "cost 1,50,000 rupees") == "verbatim: Ann 8..28"
  expect checked(text, "cost 150,000 rupees") == "not found after 1: Ann 8..12"
}

test "a middle dot's full stop maps back to its first byte" {
  transcript = Transcript.new("Ann: £1·5")
  expect transcript.folded_text() == "£1.5"
  expect List.filled_by(5, k => transcript.original_offset(k)) == [5, 6, 7, 8, 10]
}

test "a figure keeps its sign and its unit, even if it's a fraction" {
  text = "Ann: It was -½%, then \u{2012}5%, then \u{ff0d}6%, then 7‰."
  expect Transcript.new(text).folded_text() == "itwas-½%then-5%then-6%then7‰"
  expect checked(text, "was –½% then -5% then -6% then 7‰") == "verbatim: Ann 8..51"
  expect checked(text, "was ½%") == "not found after 1: Ann 8..11"
  expect checked(text, each("then 5%", "then 6%", "then 7"))
    == "not found after 1: Ann 18..22; Ann 30..34; Ann 42..46"
}

test "a figure in another script keeps its point" {
  expect checked("Ann: १.५ करोड़", "१.५ करोड़") == "verbatim: Ann 5..28"
  expect checked("Ann: १.५ करोड़", "५ करोड़") == "not found after 0"
}

const minus_signs = "-\u{2010}\u{2011}\u{2012}–\u{2212}\u{ff0d}"
const fractions = "¼½¾⅐⅑⅒⅓⅔⅕⅖⅗⅘⅙⅚⅛⅜⅝⅞"

// Returns the figure with each unit that's written as a sign, on either side of it.
fn amounts(figure: Str = "1.5") -> List<Text> {
  units = characters_in(:currency_symbol).map(sign => "{sign}") + ["", "%", "‰"]
  units.flat_map(unit => ["{unit}{figure}", "{figure}{unit}"])
}

fn is_found(said: Str, quoted: Str) -> Bool {
  not Transcript.new("Ann: It is {said} now").find("it is {quoted} now").is_empty()
}

test "an amount's minus sign is always checked" {
  minus = each(minus_signs.char_list())
  for amount in amounts() + amounts(".5") {
    expect is_found("{minus}{amount}", "-{amount}")
    expect not is_found("{minus}{amount}", amount)
    expect not is_found(amount, "{minus}{amount}")
  }
}

test "a range keeps its hyphen wherever the line wraps" {
  dash = each("-", "–", "\u{2012}", "\u{ff0d}")
  hyphen = each("{dash}", "{dash}\n", "\n{dash}")
  for amount in amounts() {
    expect is_found("{amount}{hyphen}{amount}", "{amount}-{amount}")
    expect not is_found("{amount}{hyphen}{amount}", "{amount}{amount}")
  }
}

test "a point with no digit before it is always checked" {
  before = each("", "\n", "(", "“", "+", "\u{2212}")
  for amount in amounts(".5") {
    said = before + amount
    expect is_found(said, said)
    expect not is_found(said, said.replace(".", ""))
    expect not is_found(said.replace(".", ""), said)
  }
}

// Amounts, and punctuation that only looks like part of one, with what each folds to.
const readings: List<(Text, Text)> = [
  (" –5", "-5"),
  (" –$5", "-$5"),
  ("a–£5", "a-£5"),
  ("5%– ", "5%-"),
  ("5€–\n", "5€-"),
  (" .5", ".5"),
  ("£.5", "£.5"),
  (" -. 5", "5"),
  (" –...5", "5"),
  (" --.5", ".5"),
  ("No.5", "no5"),
  ("É.5", "é5"),
  (" ..5", "5"),
  ("5. 5", "55"),
  ("5 – 5", "55"),
  ("a–\nb", "ab"),
  ("2,5", "2,5"),
  ("2,50 1", "2,501"),
  ("2,500,000", "2500000"),
  ("2,5000", "2,5000"),
  ("2,500½", "2,500½"),
  ("2, 5 ,5 a,5", "255a5"),
  (" ·5· 5 l·l", "55ll"),
]

const signed_points: List<(Text, Text)> = [(" -.5", "-.5"), (" –.5", "-.5"), ("(\u{2011}.5", "-.5")]

test "a figure reads the same wherever a block cuts it, whatever invisible characters it has" {
  for (typed, folded) in readings + signed_points + [("1·5", "1.5")] {
    for gap in [""] + invisibles {
      spread = typed.char_list().map(c => "{c}").join(gap)
      for padding in 52..=64 {
        expect Transcript.new(" ".repeat(padding) + spread).folded_text() == folded
      }
    }
  }
}

test "a figure only has the marks that the rules keep, and don't ignore" {
  (rules, lost) = each(
    (Rules { keep_between_digits: "." }, "-"),
    (Rules { keep_between_digits: "–" }, "."),
    (Rules { ignore: "–" }, "-"),
    (Rules { ignore: "." }, "."),
  )

  for (typed, folded) in readings {
    expect Transcript.new(typed, rules).folded_text() == folded.replace(lost, "")
  }
}

test "a dash before a point is only kept if the point is, and the rules keep the dash" {
  (rules, folded) = each(
    (Rules { keep_between_digits: "." }, "-.5.5"),
    (Rules { keep_between_digits: "–" }, "55"),
    (Rules { keep_between_digits: "–", keep: "." }, "-.5-.5"),
    (Rules { ignore: "." }, "55"),
    (Rules { ignore: "-–" }, ".5.5"),
  )

  expect Transcript.new("-.5 –.5", rules).folded_text() == folded
}

test "a comma or a middle dot in a figure yields to the rules" {
  (rules, folded) = each(
    (Rules {}, "2,525001.5ll"),
    (Rules { keep_between_digits: "" }, "2,5250015ll"),
    (Rules { keep_between_digits: "," }, "2,52,50015ll"),
    (Rules { keep: "·" }, "2,525001.5l·l"),
    (Rules { ignore: ",·" }, "25250015ll"),
  )

  expect Transcript.new("2,5 2,500 1·5 l·l", rules).folded_text() == folded
}

test "an en dash is never a broken word" {
  expect not is_found("well–\nknown", "well-known")
  expect not is_found("5–\n6", "56")
}

// One way to write a number, and what a reader takes it for.
data Figure { typed: Text, value: Text }

// Returns the same few digits with each kind of mark in each place.
fn figures() -> List<Figure> {
  var all = List<Figure>()
  for (whole, value) in [
    ("1", "1"),
    ("15", "15"),
    ("1555", "1555"),
    ("1,555", "1555"),
    ("15,555", "15555"),
  ] {
    all.push(Figure { typed: whole, value })
    for places in ["5", "55", "555", "5555"] {
      points = if places.size == 3 { ".·" } else { ".·," }
      for point in points.chars {
        all.push(Figure { typed: "{whole}{point}{places}", value: "{value}.{places}" })
      }
    }
  }

  all
}

// The record confirms the figure as it's written, and nothing that has another value.
fn expect_just_its_value(said: Figure, others: [Figure]) {
  transcript = Transcript.new("Ann: It is {said.typed} now")
  expect is_verbatim(transcript, "it is {said.typed} now")
  for other in others.filter(each => each.value != said.value) {
    expect not is_verbatim(transcript, "is {other.typed}")
    expect transcript.find("is {other.typed} now").is_empty()
  }

  for cut in 1..said.typed.size {
    head = said.typed.slice(0, cut) else continue
    is_dash = minus_signs.contains(head)
    expect is_dash or not is_verbatim(transcript, "is {head}")
    expect not is_verbatim(transcript, "{said.typed[cut..]} now")
  }
}

test "a figure confirms no other value, and no piece of itself, whatever marks it has" {
  all = figures()
  for said in all { expect_just_its_value(said, all) }
}

test "an amount confirms itself, and not its bare figure or another unit" {
  others = ["1.5", "1.5%", "1.5‰", "£1.5"].map(typed => Figure { typed, value: typed })
  for typed in amounts() {
    expect_just_its_value(Figure { typed, value: typed }, others)
  }
}

test "every script's digits, and fractions, keep their signs and marks as 0 to 9 do" {
  for digit in characters_in(:decimal_number) + fractions.char_list() {
    for shape in ["5.5", "5·5", "5,5", "5,555", "5:5", ".5", "5-\n5"] {
      expect Transcript.new(shape.replace("5", "{digit}")).folded_text()
        == Transcript.new(shape).folded_text().replace("5", "{digit}")
    }

    unsigned = Figure { typed: "{digit},{digit}{digit}{digit}%", value: "positive" }
    for minus in minus_signs.chars {
      expect_just_its_value(Figure { typed: "{minus}{unsigned.typed}", value: "negative" }, [
        unsigned,
      ])
    }
  }
}

test "a superscript, a subscript or another kind of number isn't a digit" {
  number = each("²", "₂", "⅟", "Ⅴ", "①")
  expect Transcript.new("-{number}.{number},{number}–").folded_text()
    == Transcript.new(number.repeat(3)).folded_text()
}

test "labels and patterns only take 0 to 9 for digits" {
  expect Transcript.new("Page ५\nPage 5\nAnn ५: no\nAnn 5:५", paged).folded_text() == "page५ann५no५"
}
