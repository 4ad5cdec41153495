# quotefold

quotefold is a Stet package for reporters who need to check a quotation against a transcript, such as a parliament's record. It tells you whether one speaker really said those words, who it was, and in what sentence. It looks past letter case, spacing, punctuation, page headings, broken words and bracketed interruptions, and gives each answer as an exact place in the original.

## Check a quotation and show its sentence

Add the package to your project with `stet add PATH/TO/THIS/FOLDER press/quotefold`. That takes about a minute, while it proves that the package can't panic. Then put this in src/main.stet, and run it with `stet run`.

```stet
import press/quotefold { Passage, Rules, Transcript }

fn main() {
  record = """
    Ann Lee: Thank you. I deny that we will resign. We will not,
    Page 12
    at any cost, abandon it.
    Tom Achebe (Ind): Resign!
    """

  transcript = Transcript.new(record, Rules { headings: ["Page #"] })
  for quotation in ["we will resign", "at … cost", "abandon it … resign"] {
    match transcript.check(quotation) {
      :verbatim(passages) => {
        Console.print("“{quotation}” is word for word.")
        for passage in passages { show(transcript, passage) }
      }
      :edited(passages) => {
        Console.print("“{quotation}” is edited.")
        for passage in passages { show(transcript, passage) }
      }
      :not_found(mismatch) => {
        Console.print("“{quotation}” goes wrong after {mismatch.opening_words} words.")
      }
    }
  }
}

fn show(transcript: Transcript, passage: Passage) {
  sentence = transcript.widen(passage).text.replace("\n", " / ")
  Console.print("  {passage.speaker else "Someone"} said: {sentence}")
  for each in passage.edits {
    if each.omitted is some(words) { Console.print("  {each.text} omits “{words.text}”") }
  }
}
```
```text
“we will resign” is word for word.
  Ann Lee said: I deny that we will resign.
“at … cost” is edited.
  Ann Lee said: We will not, / Page 12 / at any cost, abandon it.
  … omits “any”
“abandon it … resign” goes wrong after 2 words.
```

`Transcript.new` reads the record once, and you can then check as many quotations as you like. Its rules are optional, and say what your record's headings, speakers' labels and brackets look like.

`check` compares whole words, and gives a passage for each place where one speaker said them. An edit, such as an ellipsis or an editor's brackets, can stand for any of that speaker's words. The last quotation above isn't found, because its last word is Tom Achebe's.

`widen` gives the sentences around a passage. **Always show your reader the sentence, and what each edit omits.** The first quotation above is word for word, and is still the opposite of what Ann Lee meant.

There's also `find`, which searches for letters and ignores where words start and end. It's for looking things up, and doesn't confirm a quotation. [REFERENCE.md](REFERENCE.md) has every call, the exact rules and the speed. Read the [limits](#limits) below before you rely on an answer.

To try the package without a project, run its demo from this folder. It checks its arguments against demo/sitting.txt.

    stet build demo/main.stet -o tmp/demo
    tmp/demo "we will not abandon a single village" "I shall resign" "I shall … agreement"

## What's proved, and what's only tested

In short, it's proved that a confirmed passage has the words that were read in the quotation, and doesn't run over a speaker's label. It's only tested that the quotation is read rightly, and that "not found" is right.

The proofs hold for every text, quotation and set of rules, on any number of cores. The main claims are in core/transcript.stet.

**These are proved.**
- **Checking.** A passage has the words that were read in the quotation, whole, in order and one for one. It has no others, except those that it reports as omitted. The same goes for the opening words of a quotation that isn't found. A word can differ from the record's only by hyphens, and only if one of the two is broken at a line's end. A passage cites the latest heading that was found before it.
- **Verdicts.** A verbatim or edited verdict has a passage, and is verbatim just when no edit was read. `check` fails just when no words were read.
- **Widening.** `widen` accepts every passage that the same transcript's `check` gave. Its match has the whole passage, the rest of its sentences, and no more. Those are sentences by the package's rules, which can be shorter than a reader's.
- **Speakers and interruptions.** No match, passage or widened match runs over a speaker's label. Every line is tried against your rules for labels, but a label that they miss isn't one. Each has the original's text at its span, and its speaker comes from the latest label before it. It lists just the interruptions that were found within its span, in order.
- **Finding.** A match is of whole characters, and folds to the same text as the quotation, except that one may have a hyphen where the other has a broken word. Wherever one speaker's words fold to exactly the same text as the quotation, there's a match. Matches are in order, and none is repeated. `find` fails just when the quotation folds to nothing.
- **Folding.** To fold a text is to even out its case and drop what's ignored. The folded text is the same as a plain version's, which reads one character at a time (core/fates.stet), and `original_offset` gives the very byte that a folded byte came from.
- **Hyphens.** A hyphen, soft or not, is a broken word just where it follows a letter and nothing visible follows it on its line. Several soft hyphens there are one break. Within a line, a `-` between two ASCII letters is kept, unless the rules ignore it.
- **No crashes.** No call panics or runs forever, unless memory runs out or you break one of two rules that are checked at run time. The offset given to `original_offset` has to be within the folded text, and a bracket in `Brackets` can't be a space or a line end.

**These are only tested,** by examples and against the independent version in tests/plain.stet.
- It's only tested that `check` misses nothing. That covers "not found", its count of opening words, and which passages are given, in what order.
- Reading a quotation for `check` is only tested, from folding it to dividing it into words and edits. The proofs start from the words that were read, so they wouldn't notice one that was dropped.
- Finding the headings and the brackets is only tested. So is whether a line fits a rule for labels, whether a heading outranks it, and how the speaker's name is trimmed from it.
- Where a word ends is only tested, and so is whether a full stop follows a title, such as Mr, or is in a pause.
- The other rules for one character are only tested. They say what's a letter, punctuation or a line end, how case and ligatures are folded, and when a dash, or a mark in a number, is kept.
- It's only tested that a broken word is also found when it's quoted with a hyphen, and that `check` only allows that hyphen at the very place of the break.

The plain version could share a mistaken rule, so other tests do without it. They build records whose answers are known, or typeset one record in two ways. The proofs take the compiler's threads and vector instructions on trust, so scripts in test/ check real builds, on one core and on four, and on records of up to 128 MiB.

## Limits

tests/limits.tests shows each of these, apart from the slow cases.

### Some quotations are confirmed that shouldn't be
Show your reader the passage's own text, which has the difference.
- Punctuation isn't compared. "I will not. Resign!" confirms "I will not resign", and "We’re" confirms "Were".
- Some figures are misread. By default, "2,500" is always 2500, even where it means two and a half. "£150 000" is two words, so it confirms "£150". "·5" loses its dot.
- A sign is lost if the line wraps after it, since nothing tells it from a sentence's dash. So `growth of –` with `5%` on the next line confirms "growth of 5%", as it does with a hyphen.
- A stray character from a conversion splits a word. "can′t" with a prime, or with U+0092, confirms "can", and `il¬` with `legal` on the next line confirms "legal".
- A mistyped bracket gives a heckle to the speaker, as in `[Hon. Members: Resign!)`. Nothing reports a bracket with no partner.
- A quotation's inner line goes unchecked if it fits a heading, as a line of just "5000" does under `"#"`. The verdict doesn't say so.
- `find` can match inside a word or a number, so it finds "legal" in "illegal". It doesn't look for what a quotation has in brackets, so it finds "We will [not] resign" in "We will resign".

### Some true quotations are denied
- A whole phrase is one word in a script without spaces, such as Chinese, Japanese or Thai. Those scripts need `find`.
- A hyphen at the edge of a word is part of it. So `going to- [Interruption.]` denies "going to", and `pre-` with `and post-war` on the next line denies "pre- and post-war". `find` has a match for both.
- A sentence's dash can be taken for part of a word or a range. So `no.-` with `We go` on the next line denies "no. We go", and "in 1990–and" denies "in 1990 – and" and "in 1990—and".
- A word is denied if the line wraps after the slash of "9/11", the en dash of "mid–1990s" or the hyphen of `non-“essential”`. With `ignore: "-"`, so is "well-known" where it wraps at its hyphen.
- An exact copy can be denied if it has brackets. "says [t]he scheme" doesn't confirm itself, since only a quotation reads "[t]" as a letter. Nor does a broken word with an interruption inside it.
- An edit before an apostrophe is denied, as in "[I]’m" or "[The Minister]’s", since the "m" or the "s" is read as a word.
- A letter with a separate accent is a different spelling, so e followed by U+0301 isn't é.

### Words can go to the wrong speaker
By default a label is guessed from its capitals and its colon, so **give patterns if you know your record's labels.**
- A label that the guess misses is read as the previous speaker's words, as any label in the middle of a line is. It misses `Minister without Portfolio:`, `[10:32] Ann Lee:`, `Bob Lee 10:32:`, `1. Bob Lee:`, a name that starts with a particle, such as `von der Leyen:`, a label that wraps before a small word, and any script that has no capitals.
- The guess takes a wrapped line of speech that starts `Government:` or `(I deny it):` for a label. It also takes a page heading such as `Floods: Funding` for one, unless a heading's pattern spells that out.
- If an interruption wraps as `[Hon.` and then `Members: No!]`, the guess starts a turn for "Members".
- A pattern can take speech for a label too. Under `"Mr. *."`, the wrapped line "Mr. Cole and deny it." is all a label, so its words aren't found.
- If a heading's pattern starts with a speaker's name and colon, that speaker's lines can be skipped as headings, and then they don't end the turn before.

### A sentence can be too short, or too long
A sentence that's cut short can hide a denial.
- An abbreviation ends a sentence, unless it's hon, Rt, Mr, Mrs, Ms or Dr. In "Prof. Lee agrees.", "agrees" widens to "Lee agrees." The stops of "U.S." and "No. 10" do the same.
- A mark in quoted speech ends a sentence. In `I did not say “Yes! We will resign”.`, the second sentence starts at "We".
- A page heading divides a pause. If a page ends between the stops of "I deny . . . that we will resign", the sentence starts at "that".
- Other scripts' stops don't end a sentence. It runs on past "。" or "।", perhaps to the end of its turn.

### Some records are slow
- `widen` reads its sentence afresh on each call, so widening every passage of one long sentence takes quadratic time. That's 0.3 s for 10,000 passages in 80 KB, and can be minutes in a few MB with no labels or stops, such as automatic captions.
- A record that's made to repeat itself can take quadratic time. 400 KB of "abab…" takes 5 s to search for a 40 KB quotation that has a hyphen. `check` compares the whole of a part at each place, so 100 words with hyphens take 1 s where 200,000 places overlap and the record has broken them all.
- A huge run of digits under a pattern such as `*20#`, or of blanks in a label, is slow too.
