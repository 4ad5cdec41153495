# Reviews

## 2027-01-09, of 5e99d3b
The rules are the default unless given. `\n` is LF, and `\u{…}` is that character.

### Bug
**1. A word that's broken at a soft hyphen is checked as two words, so the opposite of what was said is confirmed.** Text from a PDF can have U+00AD where a word is broken at a line's end. The record is `Ann: It is il\u{ad}\nlegal to do so.`

| `check` | The right answer | What it gave |
|-|-|-|
| "legal to do so" | Not found after 0 | Verbatim |
| "It is illegal to do so" | Verbatim | Not found after 2 |

Ann said "illegal", and on the page that's `il-` and then `legal`. With an ordinary hyphen there, both answers are right. A page heading after the break makes no difference. Likewise the quotation `It is il\u{ad}\nlegal to do so` is denied by "Ann: It is illegal to do so." NOTES.md calls a soft hyphen invisible, but these answers break its rule 5, and `check` is there so that "illegal" doesn't confirm "legal". README.md doesn't give this as a limit.

### For the owner to decide
Each of these follows a written rule, but could hurt a user. The worst are first.

1. **A wrong figure can be verbatim.** "Prices rose 2,5%" confirms "Prices rose 25%". "It cost £1·5 million" confirms "It cost £1" and "5 million", and `find` has "£15 million" there. "We spent £150 000" confirms "We spent £150". Adding the comma to `keep_between_digits` cured the first, but README.md warns of none of them.
2. **A line of a quotation can go unchecked.** With the heading "#", `We lost\n5000\njobs today` is verbatim in "Ann: We lost jobs today". The line is taken for a page number, and nothing in the verdict says so. Only NOTES.md has this rule.
3. **A widened sentence can still hide the denial.** "I deny that the U.S. Government will resign." is shown as "Government will resign.", and "I deny that No. 10 will go." as "10 will go." README.md gives that limit for abbreviations. It doesn't warn that "I deny . . . that we will resign." is shown as "that we will resign.", or "I did not say “Yes! We will resign”." as "We will resign”."
4. **A wrong label gives the wrong speaker.** In `Ann: I deny what was said by the\nPrime Minister: we will resign.`, "we will resign" is verbatim, by the Prime Minister, and widens to just "we will resign." In `Ann: We will\n1. Bob Lee (Con): Resign now.`, "we will … resign now" is edited, by Ann. Patterns aren't always a cure: under README.md's `"Mr. *."`, the wrapped line "Mr. Cole and deny that we will resign." is all taken for a label, so its words aren't found.
5. **An exact copy of the record can be denied.** "The report says “[t]he scheme failed”" isn't found in a record that has just that, while "he scheme failed" is verbatim, since only a quotation reads "[t]" as a letter. `aban-\n[Interruption.]\ndon` doesn't confirm itself either.
6. **Widening every passage can take minutes** where a record has no labels and no stops, as automatic captions may not. In 4 MB of those, checking "the zebra" took 17 ms, and widening its 41,400 opening passages took 50 s. In 4 MB of Hindi, whose stops and labels aren't recognized, 20,000 took 16 s. README.md says that this is quadratic, but its example and the demo widen every passage.
7. **The limits that are already settled are as README.md says.** `Growth was -\n5%` confirms "Growth was 5%", `going to- [Interruption.]` denies "going to", and `find` confirms "We will [not] resign" from "We will resign".

### What was tried
All of it went through a caller that isn't committed.
- 950,000 random checks were compared with a separate model, written from README.md and NOTES.md. That covered the folded text, verdicts, passages, edits, headings and widened sentences. Four differed, all with minus signs in a row: one broken word can stand for several, so `re-\nsign` confirms "re−−sign". That's harmless.
- 45,000 quotations with known answers, in typeset records of 0.3 and 9 MB, were all right. Those records are large enough to use the index, and some quotations had an edit or ran into the next turn.
- About 170 cases by hand, of figures, abbreviations, labels, pasted text, empty text, other scripts and other rules, and the demo.
- 124 MiB of prose, in many turns and in one, and 30 MB on one line. The slowest check took 13 s, with eleven tiny parts and 650,000 opening passages. Nothing panicked, except that `Brackets` refuses a space that way.

## 2027-01-09, a second review, of c17ff76
The code is as it was above, and the soft hyphen's bug is still there. The notation is the same.

### Bug
**1. If a line wraps after the hyphen of "U.S.-backed", the true quotation is denied and one with another meaning is confirmed.** The record is `Ann: The U.S.-\nbacked rebels lost.`

| Quotation | The right answer | What it gave |
|-|-|-|
| "The U.S.-backed rebels lost" | Verbatim, and one match from `find` | Not found after 2, and no match from `find` |
| "The U.S. backed rebels" | Not found | Verbatim |

Both answers are right when the record is on one line, and when it has `US-\nbacked`. A hyphen is an ordinary place to wrap, and that shouldn't change what Ann said (NOTES.md, rule 5). Both calls also deny the true quotation at `CO₂-\nfree`, `2½-\nyear`, `A+-\nrated`, `Members’-\nonly`, `2(b)-\ntype` and `5 per cent.-\na-year`. It's the same with CR LF, with a page heading after the break, and when it's the quotation that wraps.

README.md's rule for hyphens does call this one a dash. I count it as a bug even so, since the limits there only warn of a sign that's lost before a figure, and of a hyphen at a word's edge, which `find` confirms. Here neither call finds what was said.

### For the owner to decide
Each of these follows a written rule, but could hurt a user. The worst are first, and none is in the list above.

1. **A figure can lose its sign or its unit within a line.** "Growth was -½%" and "Growth was ½%" confirm each other, since only 0 to 9 are digits. For the same reason "१.५ करोड़" (1.5 crore) confirms "५ करोड़" (5 crore). A figure dash (U+2012) or a full-width minus (U+FF0D) before "5%" is dropped, and "It rose 5‰" confirms "It rose 5".
2. **One mistyped bracket gives a heckle to the speaker.** In "Ann: I deny it. [Hon. Members: We will resign!) Next.", "we will resign" is verbatim, by Ann, with no interruption. Nothing tells a caller that a record has a bracket with no partner.
3. **`:name_and_colon` misses a name that starts with a particle,** though README.md lists de and van among the words that a name may have. In `Ann: We will\nvon der Leyen: Resign now.`, "We will … resign now" is edited, by Ann. It also misses `de Valera:` and `Bob Lee 10:32:`. And it takes the wrapped line `(I deny that we will resign): it is false.` for a label, so "I deny" isn't found.
4. **Stray characters from a conversion split a word, and so can confirm its opposite.** "We can" is verbatim in `We can\u{92}t`, which is Windows-1252 read as Latin-1, and in "We can′t", with a prime. "legal" is verbatim in `il\u{2}\nlegal` and in `il¬\nlegal`.
5. **Punctuation that carries the meaning isn't compared.** "I will not. Resign!" confirms "I will not resign" as verbatim, and "We’re opposed" confirms "Were opposed". Only the passage's text shows the difference.
6. **Other wraps deny a true quotation.** Both calls deny "9/11-style" at `9/\n11-style`, and "mid–1990s" at `mid–\n1990s`. `check` alone denies `non-“essential”` at `non-\n“essential”`. With `ignore: "-"`, it also denies "well-known" at `well-\nknown`, though README.md says that a broken word is found with or without its hyphen.
7. **An edit before an apostrophe is denied.** "[I]’m going" isn't found in "I’m going", nor "[The Minister]’s plan failed" in "Her plan failed", since the "m" or the "s" is read as a word.

### What was tried
All of it went through callers that aren't committed, which took the package by `stet add`. Nothing else was wrong, and nothing panicked.
- 41 phrases, wrapped at each space, hyphen, dash and slash in four ways, in the record and in the quotation. Also about 70 records by hand, and README.md's three examples.
- 1,500 known quotations in 8 MiB, with headings and nested brackets that run over lines. The answers were the same on one to four cores, from 16 tasks that shared the transcript, and with 650 patterns for the speakers. In the same record twice over, each came twice, at the right offsets.
- 130 MiB with 650 patterns for speakers, 500 for headings, or 880 ignored characters, and quotations of 3,000 words or 1,000 parts. No call took 3 s. A 4.6 GB record was folded in 4 s, and the spans at its end were right.
- `widen` with passages from other transcripts, and with every span of a short one, built by hand.
- 400 records through Python, WebAssembly and JavaScript builds. They agreed on each verdict and on where `find` matched, as did eight Python threads at once.
