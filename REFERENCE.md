# Reference

This page has quotefold's calls, its exact rules and its speed. [README.md](README.md) has an example to start from, what's proved, and the limits of these rules.

## Calls

| Call | What it gives |
|-|-|
| `Transcript.new(text, rules)` | The folded transcript, to search as often as you like. The rules are optional. |
| `check(quotation)` | The verdict on a quotation as it will be printed, by whole words and allowing for edits. It fails with `EmptyQuotation` if the quotation has no words. |
| `widen(passage)` | The whole sentences around one of a verdict's passages, as a match. It fails with `ForeignPassage` if the passage came from another transcript and doesn't fit this one. |
| `find(quotation)` | Every match, with its `span`, `text`, `speaker` and `interruptions`. It fails with `EmptyQuotation` if the rules leave nothing to look for. |
| `folded_text()` | The folded text. |
| `original_offset(at)` | Where a byte of the folded text is in `original`. All offsets count bytes of UTF-8. |

To rely in a proof on these calls never panicking, write `claim never panics` on your own function. A `must not panic` line in your program is refused, since it doesn't use the package's claims.

## Checking

`check` folds the quotation by the transcript's rules, which are under [Folding](#folding), and then compares its words.

**Whole words.** The quotation's words must equal the record's, one for one, so "We can" isn't found in "We can’t". In both, two neighboring kept characters of one turn are in the same word just when, looking past invisible characters, what's between them is one of these:
- nothing
- one ', ‘, ’ or full stop, between letters
- one comma, between digits
- whatever is skipped after a broken word, or after a kept hyphen or en dash that ends its line.

A hyphen that ends a quotation is a broken word. So "going to-" is confirmed by both `going to-` and `going to`.

**Edits.** An edit is a bracketed passage, an ignored "…", or three or more ignored full stops with only spacing between them. It always ends a word, and edits with no word between them are one edit. But a single letter in brackets that's directly followed by a letter, as in "[W]e", is read as that letter. Edits divide the quotation into parts. One between two parts stands for any number of the record's words, even none, and one at either end stands for none.

**Passages.** A passage lies in one turn. It starts with the first part, ends with the last, and has all the parts in order, without overlap. Every passage that contains no shorter one is given, in order, and they may overlap. A middle part that fits in several places takes the earliest.

| A passage's field | What it has |
|-|-|
| `span`, `text`, `speaker`, `interruptions` | What a match has. That includes interruptions among the omitted words. |
| `edits` | Every edit, in order, with its `text` as printed. If it omits words, `omitted` has their `span` and `text`. |
| `heading` | The `span` and `text` of the latest heading before it, if any, even one in an earlier turn or inside an interruption. |

| Verdict | When |
|-|-|
| `:verbatim(passages)` | There are passages, and the quotation has no edit. |
| `:edited(passages)` | There are passages, and it has an edit. |
| `:not_found(mismatch)` | There are none. `opening_words` is the largest number of its opening words that do have passages, perhaps 0. `opening_passages` has those, as if the quotation stopped right after that word. They confirm nothing. |

A verdict borrows its texts from the transcript and the quotation.

## Widening

`widen` takes any passage, including a not-found verdict's opening passages. It gives a match, with its `span`, `text`, `speaker` and `interruptions`. That runs from the start of the sentence that has the passage's first word to the end of the one that has its last.
- A sentence starts at its first word's first kept character.
- It ends just after the first ignored ".", "?" or "!" that follows in its turn. If there's none, it ends with its last word's last kept character. The next word starts the next sentence.
- A mark doesn't count inside a word, a heading or a bracketed interruption. Words are as `check` reads them.
- A full stop doesn't count directly after the whole word hon, Rt, Mr, Mrs, Ms or Dr, in any letter case.
- Nor does one in a pause, which is three or more ignored full stops with only spacing between them, as in a quotation's edit.

## Finding

`find` folds the quotation by the transcript's rules, and looks for that in the folded text. So spacing doesn't count, and what the quotation has in brackets is taken for an editor's and left out.

```stet
import press/quotefold { Rules, Transcript }

fn main() {
  record = """
    The Minister: We will [Interruption.] not aban-
    Page 12
    don a single village. We will
    Tom Achebe (Ind): Resign!
    """

  transcript = Transcript.new(record, Rules { headings: ["Page #"] })
  for found in transcript.find("we will not abandon") {
    Console.print("{found.speaker else "Nobody"}, at {found.span.start}..{found.span.end}")
    for each in found.interruptions { Console.print("  skipped {each.text}") }
  }

  Console.print("{transcript.find("We will resign").size} matches across speakers")
}
```
```text
The Minister, at 14..59
  skipped [Interruption.]
  skipped Page 12
0 matches across speakers
```

## Folding

Spacing, punctuation and invisible characters are ignored, in any script. Letters, digits and symbols such as £ are kept. A line ends at LF, CR, a form feed, a vertical tab, U+0085, U+2028 or U+2029.

The ligatures U+FB00 to U+FB06 are folded to their letters (ff, fi, fl, ffi, ffl, st and st), which map to the ligature's first bytes, in order. A match never starts or ends inside one, so "oﬃce" has "office" but not "off". Patterns, `ignore` and `keep` see a ligature as it's written.

These are the fields of `Rules`.

| Field | Default | Meaning |
|-|-|-|
| `speakers` | `[:name_and_colon]` | The labels that start a turn, at the start of a line. For other styles, give patterns, as in `[:pattern("Mr. *."), :pattern("Q#")]`. |
| `headings` | `[]` | Patterns for whole lines to skip, as in `["#", "* Column #"]`. |
| `brackets` | `[Brackets { open: '[', close: ']' }]` | What encloses an interruption. It may nest and run over lines, but has to close within the turn. |
| `ignore` | `""` | More characters to ignore. This outranks the rules that keep one. |
| `keep` | `"%‰"` | Spacing or punctuation to keep. |
| `keep_between_digits` | `".·:/–\u{2012}\u{ff0d}"` | Punctuation to keep inside a number, so that 1.5 isn't 15. |

### Labels and headings

In a pattern, `*` is any text, `#` is a whole run of the digits 0 to 9, a space is a whole run of blanks, and a backslash makes the next character literal. Case matters. A pattern's indent is ignored, as a line's is, and a label's blank may be the end of its line.

`:name_and_colon` is words with capitals and then a colon, as in `The Minister for Rivers (Ann Lee):`. Its brackets may hold anything, and it may have a few small words: of, for, the, and, to, on, hon, and particles such as de and van.

A heading whose pattern has a colon, with no wildcard `*` before it, outranks `:name_and_colon`. So `"Floods: Funding Column #"` finds its lines, but `"*: * Column #"` leaves them to be read as labels. A label that your own pattern finds still wins.

Any label outranks brackets and all other headings, so that a stray bracket can't join two speakers' words.

### Hyphens, dashes and figures

In the rules for words, hyphens, dashes and figures, a digit is any script's decimal digit, or a fraction from ¼ to ¾ or ⅐ to ⅞. A superscript or a subscript isn't one. What they say of the en dash goes for the figure dash (U+2012) and the full-width minus (U+FF0D) too, and what they say of % goes for ‰.

A hyphen after a letter at the end of a line is a broken word, which is found with or without the hyphen. So is a soft hyphen (U+00AD) there, which is invisible anywhere else. Another hyphen that touches a letter, a digit, a currency sign or % is kept, so "re-sign" isn't "resign", and -£5 isn't £5. So is one that ends its line directly after any other number or symbol, or after one of . ' ’ " ” ), so "U.S.-backed" and "CO₂-free" can wrap at the hyphen. That isn't a broken word. Any other, or one that's doubled, is a dash, and is ignored.

A comma between digits is kept unless exactly three digits follow it, so 2,5 isn't 25, but 1,500 is 1500. If `keep_between_digits` has the comma, it's kept before three digits too. A middle dot (U+00B7) that's kept between digits folds to a full stop, so 1·5 is 1.5.

Two marks needn't be between digits, as long as `keep_between_digits` has them:
- An en dash that touches a digit, a currency sign or % is kept, so –5% isn't 5%. It folds to `-`, and is never a broken word.
- A full stop directly before a digit is kept, so .5% isn't 5%, unless it follows a letter or another full stop, as in "No.10" and "days...6".

A hyphen or an en dash directly before such a point counts as touching a digit, so -.5% isn't .5%.

## Speed

`Transcript.new` and `find` use every idle core, and give the same answers on any number of them. Set `STET_CORES` to limit that. Inside a server's request they use one. `check` searches on one.

| Step | How | Where |
|-|-|-|
| Find labels, headings and brackets | A vector sieve picks out the few lines worth reading. | core/sieve.stet, core/layout.stet |
| Fold | Blocks of 64 bytes are classified and compacted by vector shuffles. Their masks, with a running count for every eight, are the position map, which is 14% of the original's size. | core/classes.stet, core/marking.stet, core/packing.stet, core/folding.stet |
| Look up | An index, an eighth of the folded text's size, says which 2 KB segments may have the quotation. It needs 11 folded bytes in a row with no hyphen or broken word, and otherwise the whole text is searched. | core/index.stet, core/search.stet |
| Check | Each part is looked for by the same index, a place at a time, and words are told from the original just there. | core/words.stet, core/quotations.stet, core/parts.stet, core/passages.stet |
| Widen | The original is read outward from the passage, as far as the nearest marks that count. | core/sentences.stet |

bench/newsroom.stet folds 128 MiB of generated debates, a tenth of them in Greek, and looks up 200 quotations. On a recent Xeon:

| | Four cores | One core |
|-|-|-|
| Folding | 50 ms | 150 ms |
| 200 lookups, with 13,000 matches | 11 ms | 33 ms |

Its peak memory is about 2.2 times the record's size, the record included.

bench/main.stet times the unusual cases. A tiny record is folded or searched in 1 or 2 µs, and one short word is looked up in 128 MiB in 4 ms. Japanese is folded in about 0.3 s. Texts of nothing but brackets, labels or broken words take up to 1.7 s, and 12 times their size.

bench/checks.stet times checks. An ordinary sentence takes from 0.1 to 15 ms in 128 MiB, found or not. Each passage adds about 0.6 µs, so a quotation that goes wrong straight after "The" takes 0.6 s to give its 900,000. A word of one letter that the record never has takes about 0.4 s to rule out. Many places for each part take at most linear time: "we … will … act" takes 0.1 ms among 200,000 of "we will".

bench/sentences.stet times widening. An ordinary passage takes about 1 µs, whatever the record's size. A long sentence takes linear time: 0.3 ms for each MiB, and up to 0.4 µs for each mark that doesn't count.
