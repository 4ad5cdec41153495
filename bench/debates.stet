// Generates the record of a parliament's debates, for the benchmarks.

import random

pub type Language = english | greek

pub const stock_phrases: List<Text> = [
  "I thank my hon. Friend for that question",
  "Will the Minister give way?",
  "I beg to move, That the Bill be now read a Second time",
  "with all due respect to the House",
]

const english = """
  the the the the the the of of of to to to and and that that in in is a a I we it for on be not
  will have this with House Government Minister Member hon. Friend, right Bill people country.
  question, important amendment support constituents are has was as but by an at they my he she
  there which would should can do all about more what been from our their if so. one time new work
  local public services need made very know many years make debate said, today take also those who
  when were because Minister’s don’t “fair” that—and long-term £1.5 2026 40% Siân Müller
  """
const greek = """
  και και το της της να για του που την των δεν με στην είναι Βουλή Κυβέρνηση Υπουργός νομοσχέδιο,
  πολίτες χώρα. ερώτηση «όχι» 2026
  """

const english_syllables = """
  re in con de pro ex com per ter ment tion al er ing ed ly es en an or ar is it ic at ble ty ous
  ver sup port gov min ser pub lo na po li ca ma ti si ra le ne st ch th nd ct ow ea ou
  """
const greek_syllables = "κα το πο λι τι κή με νο μο σχέ δι ος ρα γω γή συ νε προ ευ θυ ση ας ων ει"

const english_speakers: List<Text> = [
  "Mr Speaker:",
  "The Prime Minister:",
  "Ann Lee (Eastmoor) (Ind):",
  "Tom Achebe (Leeds North West) (Lab/Co-op):",
  "The Minister for Rivers (Siân O’Dell):",
  "José Núñez (Ayr) (Con):",
  "Sir Éamon de Courcy:",
]

const greek_speakers: List<Text> = ["Ο Πρόεδρος:", "Ελένη Παππά (Αθήνα):", "ΝΙΚΟΣ ΔΗΜΟΥ:"]

pub const interruptions: List<Text> = [
  "[Interruption.]",
  "[Laughter.]",
  "[Hon. Members: “Hear, hear!”]",
]

type Vocabulary { common: List<Str>, rare: List<Text> }

fn Vocabulary.new(
  common: Str,
  syllables: Str,
  rare_words: Size,
  edit rng: random.Rng,
) -> Vocabulary {
  from common

  parts = syllables.words().list()
  rare = List.filled_by(rare_words, _ => {
    List.filled_by(2 + rng.below(3), _ => parts[rng.below(parts.size)]).join("")
  })

  Vocabulary { common: common.words().list(), rare }
}

// Adds a word and returns how many characters it has. Early rare words are the likeliest.
fn Vocabulary.add_word(self, edit text: Text, edit rng: random.Rng) -> Size {
  word = if rng.below(4) > 0 {
    @common[rng.below(@common.size)]
  } else {
    @rare[rng.below(1 + ((@rare.size - 1) >> rng.below(8)))][..]
  }

  text.add(word)
  word.char_count()
}

// Lines have about 70 characters. One in 12 has a label, one in 40 an interruption and one in 15 a
// broken word, and every 60th is a page heading.
pub fn generate(size: Size, rare_words: Size, language_of: fn(Int) -> Language) -> Text {
  var rng = random.new(1), text = "", line = 0
  english_words = Vocabulary.new(english, english_syllables, rare_words, edit rng)
  greek_words = Vocabulary.new(greek, greek_syllables, rare_words, edit rng)
  text.reserve(size + 1024)
  while text.size < size {
    line += 1
    if line % 120 == 0 { text.add("14 May 2026   Column {line / 60}\n") }
    if line % 120 == 60 { text.add("{line / 60}\n") }

    is_greek = language_of(line) is :greek
    words = if is_greek { greek_words } else { english_words }
    var width = 0
    if rng.below(12) == 0 {
      names = if is_greek { greek_speakers[..] } else { english_speakers[..] }
      name = names[rng.below(names.size)]
      text.add("{name} ")
      width += name.char_count() + 1
      if not is_greek and rng.below(10) == 0 {
        phrase = stock_phrases[rng.below(stock_phrases.size)]
        text.add("{phrase} ")
        width += phrase.size + 1
      }
    }

    var is_interrupted = rng.below(40) == 0
    while width < 62 {
      width += words.add_word(edit text, edit rng) + 1
      text.push(' ')
      if is_interrupted {
        interruption = interruptions[rng.below(interruptions.size)]
        text.add("{interruption} ")
        width += interruption.char_count() + 1
        is_interrupted = false
      }
    }

    if rng.below(15) == 0 {
      text.add(if is_greek { "συ-" } else { "con-" })
    } else {
      _ = words.add_word(edit text, edit rng)
    }

    text.push('\n')
  }

  text
}
