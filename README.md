# quotefold

A Stet package that checks quotations against a transcript. It folds letter case and squeezes out spacing, punctuation, page headings and bracketed interruptions, and then maps each match back to its exact place in the original.

## Using it

Add it to your project with `stet add PATH/TO/THIS/FOLDER press/quotefold`. That takes about a minute, while it proves that the package can't panic.

```stet
import press/quotefold { Rules, Transcript }

fn main() {
  record = """
    The Minister: We will [Interruption.] not aban-
    Page 12
    don a single village. We will
    Tom Achebe (Ind): Resign!
    """

  transcript = Transcript.new(record, Rules { headings: ["Page #"] })
  for found in transcript.find("we will not abandon") {
    Console.print("{found.speaker else "Nobody"}, at {found.span.start}..{found.span.end}")
    for each in found.interruptions { Console.print("  skipped {each.text}") }
  }

  Console.print("{transcript.find("We will resign").size} matches across speakers")
}
```
```text
The Minister, at 14..59
  skipped [Interruption.]
  skipped Page 12
0 matches across speakers
```

| Call | What it gives |
|-|-|
| `Transcript.new(text, rules)` | The folded transcript, to search as often as you like. The rules are optional. |
| `check(quotation)` | The verdict on a quotation as it will be printed, by whole words and allowing for edits. It fails with `EmptyQuotation` if the quotation has no words. |
| `widen(passage)` | The whole sentences around one of a verdict's passages, as a match. It fails with `ForeignPassage` if the passage came from another transcript and doesn't fit this one. |
| `find(quotation)` | Every match, with its `span`, `text`, `speaker` and `interruptions`. It fails with `EmptyQuotation` if the rules leave nothing to look for. |
| `folded_text()` | The squeezed text. |
| `original_offset(at)` | Where a byte of the squeezed text is in `original`. All offsets count bytes of UTF-8. |

`find` ignores spacing, so a match can start or end inside a word or a number: "legal" is found in "illegal". What a quotation has in brackets is taken for an editor's and isn't looked for, so "We will resign" confirms "We will [not] resign". Use `check` to confirm a quotation.

The demo checks its arguments against demo/sitting.txt, and shows each verdict, the sentence, the omitted words and the heading:

    stet build demo/main.stet -o tmp/demo
    tmp/demo "we will not abandon a single village" "I shall resign" "I shall … agreement"

## Checking a quotation as it's printed

```stet
import press/quotefold { Transcript }

fn main() {
  transcript = Transcript.new("Ann: We will not, at any cost, abandon it.")
  match transcript.check("We will … abandon it") {
    :verbatim(passages) => Console.print("Said word for word, at {passages[0].span.start}")
    :edited(passages) => {
      for each in passages[0].edits {
        if each.omitted is some(words) { Console.print("{each.text} omits “{words.text}”") }
      }
    }
    :not_found(mismatch) => Console.print("It goes wrong after {mismatch.opening_words} words")
  }
}
```
```text
… omits “not, at any cost”
```

`check` folds and compares as `find` does, with these further rules. **An edit can change the meaning,** as this one does, so show your reader what it omits.

**Whole words.** The quotation's words must equal the record's, one for one, so "We can" isn't found in "We can’t". In both, two neighboring kept characters of one turn are in the same word just when, looking past invisible characters, what's between them is one of these:
- nothing
- one ', ‘, ’ or full stop, between letters
- one comma, between digits
- whatever is skipped after a broken word, or after a kept hyphen or en dash that ends its line.

So a whole phrase is one word in a script without spaces, such as Chinese, Japanese or Thai. **Those scripts need `find`.**

Another limit is that **a hyphen at the edge of a word is part of it.** So `going to- [Interruption.]` denies "going to", and `pre-` with `and post-war` on the next line denies "pre- and post-war", since a broken word is one word. `find` confirms both. Quoting "going to-" with its hyphen is confirmed, from both `going to-` and `going to`, since a hyphen that ends a quotation is a broken word.

**Edits.** An edit is a bracketed passage, an ignored "…", or three or more ignored full stops with only spacing between them. It always ends a word, and edits with no word between them are one edit. But a single letter in brackets that's directly followed by a letter, as in "[W]e", is read as that letter. Edits divide the quotation into parts. One between two parts stands for any number of the record's words, even none, and one at either end stands for none.

**Passages.** A passage lies in one turn. It starts with the first part, ends with the last, and has all the parts in order, without overlap. Every passage that contains no shorter one is given, in order, and they may overlap. A middle part that fits in several places takes the earliest.

| A passage's field | What it has |
|-|-|
| `span`, `text`, `speaker`, `interruptions` | What a match has. That includes interruptions among the omitted words. |
| `edits` | Every edit, in order, with its `text` as printed. If it omits words, `omitted` has their `span` and `text`. |
| `heading` | The `span` and `text` of the latest heading before it, if any, even one in an earlier turn or inside an interruption. |

| Verdict | When |
|-|-|
| `:verbatim(passages)` | There are passages, and the quotation has no edit. |
| `:edited(passages)` | There are passages, and it has an edit. |
| `:not_found(mismatch)` | There are none. `opening_words` is the largest number of its opening words that do have passages, perhaps 0. `opening_passages` has those, as if the quotation stopped right after that word. They confirm nothing. |

A verdict borrows its texts from the transcript and the quotation.

**Limits.** These are confirmed, and shouldn't be, so show your reader the passage's own text:
- **Punctuation isn't compared.** "I will not. Resign!" confirms "I will not resign", and "We’re" confirms "Were".
- **A stray character from a conversion splits a word.** "can′t" with a prime, or with U+0092, confirms "can", and `il¬` with `legal` on the next line confirms "legal".
- **A mistyped bracket gives a heckle to the speaker,** as in `[Hon. Members: Resign!)`. Nothing reports a bracket with no partner.
- **A quotation's inner line goes unchecked if it fits a heading,** as a line of just "5000" does under `"#"`. The verdict doesn't say so.

These are denied, and shouldn't be:
- **An exact copy that has brackets.** "says [t]he scheme" doesn't confirm itself, since only a quotation reads "[t]" as a letter. Nor does a broken word with an interruption inside it.
- **Some other wraps:** after the slash of "9/11", the en dash of "mid–1990s" or the hyphen of `non-“essential”`. With `ignore: "-"`, so is "well-known" where it wraps at its hyphen.
- **An edit before an apostrophe,** as in "[I]’m" or "[The Minister]’s", since the "m" or the "s" is read as a word.

## Showing the whole sentence

A verbatim quotation can still be out of context, so show your reader its sentence.

```stet
import press/quotefold { Transcript }

fn main() {
  transcript = Transcript.new("Ann: Thank you. I deny that we will resign. Next question.")
  if transcript.check("we will resign") is :verbatim(passages) {
    for passage in passages { Console.print(transcript.widen(passage).text) }
  }
}
```
```text
I deny that we will resign.
```

`widen` takes any passage, including a not-found verdict's opening passages. It gives a match, with its `span`, `text`, `speaker` and `interruptions`. That runs from the start of the sentence that has the passage's first word to the end of the one that has its last.
- A sentence starts at its first word's first kept character.
- It ends just after the first ignored ".", "?" or "!" that follows in its turn. If there's none, it ends with its last word's last kept character. The next word starts the next sentence.
- A mark doesn't count inside a word, a heading or a bracketed interruption. Words are as `check` reads them.
- A full stop doesn't count directly after the whole word hon, Rt, Mr, Mrs, Ms or Dr, in any letter case.
- Nor does one in a pause, which is three or more ignored full stops with only spacing between them, as in a quotation's edit.

That has four limits:
- **Other abbreviations cut a sentence short.** In "Prof. Lee agrees.", "agrees" widens to "Lee agrees." The stops of "U.S." and "No. 10" can hide a denial in that way.
- **A mark in quoted speech ends a sentence.** In `I did not say “Yes! We will resign”.`, the second sentence starts at "We".
- **A page heading divides a pause.** If a page ends between the stops of "I deny . . . that we will resign", the sentence starts at "that".
- **Other scripts' stops don't end one.** A sentence runs on past "。" or "।", perhaps to the end of its turn.

## Rules

Spacing, punctuation and invisible characters are ignored, in any script. Letters, digits and symbols such as £ are kept. A line ends at LF, CR, a form feed, a vertical tab, U+0085, U+2028 or U+2029.

The ligatures U+FB00 to U+FB06 are folded to their letters (ff, fi, fl, ffi, ffl, st and st), which map to the ligature's first bytes, in order. A match never starts or ends inside one, so "oﬃce" has "office" but not "off". Patterns, `ignore` and `keep` see a ligature as it's written. A letter with a separate accent is a different spelling, so e followed by U+0301 isn't é.

| Field | Default | Meaning |
|-|-|-|
| `speakers` | `[:name_and_colon]` | The labels that start a turn, at the start of a line. For other styles, give patterns, as in `[:pattern("Mr. *."), :pattern("Q#")]`. |
| `headings` | `[]` | Patterns for whole lines to skip, as in `["#", "* Column #"]`. |
| `brackets` | `[Brackets { open: '[', close: ']' }]` | What encloses an interruption. It may nest and run over lines, but has to close within the turn. |
| `ignore` | `""` | More characters to ignore. This outranks the rules that keep one. |
| `keep` | `"%‰"` | Spacing or punctuation to keep. |
| `keep_between_digits` | `".·:/–\u{2012}\u{ff0d}"` | Punctuation to keep inside a number, so that 1.5 isn't 15. |

In a pattern, `*` is any text, `#` is a whole run of the digits 0 to 9, a space is a whole run of blanks, and a backslash makes the next character literal. Case matters. A pattern's indent is ignored, as a line's is, and a label's blank may be the end of its line.

`:name_and_colon` is words with capitals and then a colon, as in `The Minister for Rivers (Ann Lee):`. Its brackets may hold anything, and it may have a few small words: of, for, the, and, to, on, hon, and particles such as de and van. It's only a guess, so **give patterns if you know your record's labels:**
- A label that it misses is read as the previous speaker's words, as any label in the middle of a line is. It misses `Minister without Portfolio:`, `[10:32] Ann Lee:`, `Bob Lee 10:32:`, `1. Bob Lee:`, a name that starts with a particle, such as `von der Leyen:`, a label that wraps before a small word, and any script that has no capitals.
- It takes a wrapped line of speech that starts `Government:` or `(I deny it):` for a label, and also a page heading such as `Floods: Funding`, unless you spell that out. The words after it then go to the wrong speaker.
- A pattern can take speech for a label too. Under `"Mr. *."`, the wrapped line "Mr. Cole and deny it." is all a label, so its words aren't found.

A heading whose pattern has a colon, with no wildcard `*` before it, outranks `:name_and_colon`. So `"Floods: Funding Column #"` finds its lines, but `"*: * Column #"` leaves them to be read as labels. A label that your own pattern finds still wins. Don't start a heading's pattern with a speaker's name and colon, or that speaker's lines can be skipped as headings, and not end the turn before.

**Any label outranks brackets and all other headings,** so that a stray bracket can't join two speakers' words. If an interruption wraps as `[Hon.` and then `Members: No!]`, `:name_and_colon` starts a turn for "Members". Giving patterns for the labels avoids that.

In the rules for words, hyphens, dashes and figures, a digit is any script's decimal digit, or a fraction from ¼ to ¾ or ⅐ to ⅞. A superscript or a subscript isn't one. What they say of the en dash goes for the figure dash (U+2012) and the full-width minus (U+FF0D) too, and what they say of % goes for ‰.

A hyphen after a letter at the end of a line is a broken word, which is found with or without the hyphen. So is a soft hyphen (U+00AD) there, which is invisible anywhere else. Another hyphen that touches a letter, a digit, a currency sign or % is kept, so "re-sign" isn't "resign", and -£5 isn't £5. So is one that ends its line directly after any other number or symbol, or after one of . ' ’ " ” ), so "U.S.-backed" and "CO₂-free" can wrap at the hyphen. That isn't a broken word. Any other, or one that's doubled, is a dash, and is ignored.

A comma between digits is kept unless exactly three digits follow it, so 2,5 isn't 25, but 1,500 is 1500. If `keep_between_digits` has the comma, it's kept before three digits too. A middle dot (U+00B7) that's kept between digits folds to a full stop, so 1·5 is 1.5.

Two marks needn't be between digits, as long as `keep_between_digits` has them:
- An en dash that touches a digit, a currency sign or % is kept, so –5% isn't 5%. It folds to `-`, and is never a broken word.
- A full stop directly before a digit is kept, so .5% isn't 5%, unless it follows a letter or another full stop, as in "No.10" and "days...6".

A hyphen or an en dash directly before such a point counts as touching a digit, so -.5% isn't .5%.

These rules have limits:
- By default, "2,500" is always read as 2500, even where it means two and a half. "£150 000" is two words, so it confirms "£150". "·5" loses its dot.
- A sign is lost if the line wraps after it, so `growth of –` with `5%` on the next line confirms "growth of 5%", as it does with a hyphen. Nothing tells it from a dash in a sentence.
- A sentence's dash is kept in `no.-` at the end of a line, and joins the next line's first word. So `no.-` with `We go` on the next line denies "no. We go". Nothing tells it from the hyphen of "U.S.-backed".
- A sentence's en dash is kept beside a figure, so "in 1990–and" denies "in 1990 – and" and "in 1990—and". Nothing tells it from a range's.

## Speed

`Transcript.new` and `find` use every idle core, and give the same answers on any number of them. Set `STET_CORES` to limit that. Inside a server's request they use one. `check` searches on one.

| Step | How | Where |
|-|-|-|
| Find labels, headings and brackets | A vector sieve picks out the few lines worth reading. | core/sieve.stet, core/layout.stet |
| Fold | Blocks of 64 bytes are classified and compacted by vector shuffles. Their masks, with a running count for every eight, are the position map, which is 14% of the original's size. | core/classes.stet, core/marking.stet, core/packing.stet, core/folding.stet |
| Look up | An index, an eighth of the folded text's size, says which 2 KB segments may have the quotation. It needs 11 folded bytes in a row with no hyphen or broken word, and otherwise the whole text is searched. | core/index.stet, core/search.stet |
| Check | Each part is looked for by the same index, a place at a time, and words are told from the original just there. | core/words.stet, core/quotations.stet, core/parts.stet, core/passages.stet |
| Widen | The original is read outward from the passage, as far as the nearest marks that count. | core/sentences.stet |

bench/newsroom.stet folds 128 MiB of generated debates, a tenth of them in Greek, and looks up 200 quotations. On a recent Xeon:

| | Four cores | One core |
|-|-|-|
| Folding | 50 ms | 150 ms |
| 200 lookups, with 13,000 matches | 11 ms | 33 ms |

Its peak memory is about 2.2 times the record's size, the record included.

bench/main.stet times the unusual cases. A tiny record is folded or searched in 1 or 2 µs, and one short word is looked up in 128 MiB in 4 ms. Japanese is folded in about 0.3 s. Texts of nothing but brackets, labels or broken words take up to 1.7 s, and 12 times their size.

bench/checks.stet times checks. An ordinary sentence takes from 0.1 to 15 ms in 128 MiB, found or not. Each passage adds about 0.6 µs, so a quotation that goes wrong straight after "The" takes 0.6 s to give its 900,000. A word of one letter that the record never has takes about 0.4 s to rule out. Many places for each part take at most linear time: "we … will … act" takes 0.1 ms among 200,000 of "we will".

bench/sentences.stet times widening. An ordinary passage takes about 1 µs, whatever the record's size. A long sentence takes linear time: 0.3 ms for each MiB, and up to 0.4 µs for each mark that doesn't count. Each call reads its sentence afresh, so widening all 10,000 passages of one 80 KB sentence takes 0.3 s, and that grows quadratically. So it can take minutes in a few MB with no labels or stops, such as automatic captions.

A record that's made to repeat itself can take quadratic time. 400 KB of "abab…" takes 5 s to search for a 40 KB quotation that has a hyphen. `check` also compares the whole of a part at each place, so 100 words with hyphens take 1 s where 200,000 places overlap and the record has broken them all. A huge run of digits under a pattern such as `*20#`, or of blanks in a label, is slow too.

## What's proved, and what's tested

The proofs hold for every text, quotation and set of rules, on any number of cores. The main claims are in core/transcript.stet.

**Proved of folding:**
- The folded text is the same as a plain version's, which reads one character at a time (core/fates.stet).
- `original_offset` gives the very byte that a folded byte came from.
- A hyphen, soft or not, is a broken word just where it follows a letter and nothing visible follows it on its line. Several soft hyphens there are one break.
- Within a line, a `-` between two ASCII letters is kept, unless the rules ignore it.

**Proved of every match, passage and widened match:**
- It never runs over a speaker's label. Every line is tried against your rules for labels, but a label that they miss isn't one.
- Its text is the original's at its span, and its speaker comes from the latest label before it.
- It lists just the interruptions that were found within its span, in order.

**Proved of `find`:**
- A match is of whole characters, and folds to the same text as the quotation. The only difference allowed is a hyphen in one where the other has a broken word.
- Wherever one speaker's words fold to exactly the same text as the quotation, there's a match. Matches are in order, and none is repeated.
- It fails just when the quotation folds to nothing.

**Proved of `check`:**
- A passage has the words that were read in the quotation, whole, in order and one for one. It has no others, except those that it reports as omitted. The same goes for an opening passage and the opening words.
- A word can differ from the record's only by hyphens, and only if one of the two is broken.
- A passage cites the latest heading that was found before it.
- A verbatim or edited verdict has a passage, and is verbatim just when no edit was read.
- It fails just when no words were read.

**Proved of `widen`:**
- It accepts every passage that the same transcript's `check` gave.
- Its match has the whole passage, the rest of its sentences, and no more. That means sentences by the rules above, which can be shorter than a reader's.

**Proved of every call:** it never panics or runs forever, unless memory runs out or you break one of the two rules below. To rely on that in a proof, write `claim never panics` on your own function. A `must not panic` line in your program is refused, since it doesn't use the package's claims.

**Checked at run time,** with a panic: the offset given to `original_offset` has to be within the folded text, and a bracket in `Brackets` can't be a space or a line end.

**Only tested,** by examples and against the independent version in tests/plain.stet:
- **That `check` misses nothing.** So "not found" is only tested, and so are its count of opening words and the rules for which passages are given, in what order.
- **Reading a quotation for `check`:** folding it, and dividing it into words and edits. The proofs start from the words that were read, so they wouldn't notice one that was dropped.
- Whether a line fits a rule for labels, whether a heading outranks it, and how the speaker's name is trimmed from it.
- Finding the headings and the brackets. The proofs start from the ones that were found.
- Where a word ends, and whether a full stop directly follows a title, such as Mr, or is in a pause.
- The other rules for one character: what counts as a letter, as punctuation or as a line end, how case and ligatures are folded, and when a dash, or a mark in a number, is kept.
- That a broken word is also found when it's quoted with a hyphen, and that `check` only allows that hyphen at the very place of the break.

The plain version could share a mistaken rule, so six files in tests/ do without it. They build records whose speakers, words, sentences, interruptions or amounts are known, or typeset one record in two ways.

The proofs are about the source, and take the compiler's threads and vector instructions on trust. Two scripts check a real build on one core and on four. test/awkward.sh compares it with tests/plain.stet on megabytes of awkward transcripts under six sets of rules, and also without AVX-512. test/newsroom.sh checks the answers for the whole 128 MiB, and that the peak memory leaves no room for a second copy of the record. test/checks.sh checks the answers and times of bench/checks.stet, and test/sentences.sh does the same for bench/sentences.stet. slow/caller.sh, which is run by hand, checks what a program that adds the package is told and has to prove.
