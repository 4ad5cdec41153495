# Notes

## Rules that must always hold
1. Every retained byte maps back to its exact offset in the original.
2. The folded text is the same as a plain, character by character version's.
3. A match or a passage never runs from one speaker's words into another's, however the lines end, and even across an edit or when it's widened to its sentences.
4. A hyphen, soft or not, is treated as a broken word only at the end of a line.
5. A quotation is found wherever one speaker said it, and nowhere else.
6. A match or a passage lists every interruption and page heading that was skipped inside it.
7. A passage's words are exactly the quotation's, whole and in order, plus those that it reports as omitted.
8. A check gives every passage that contains no shorter one, and what it gives for a quotation that isn't found can't be taken for a confirmation.
9. Many places for each part of a quotation don't make a check quadratic.
10. A widened match contains the whole passage, and its text is the original's at its span.

## Other rules
README.md and its REFERENCE.md give the rest.
- An invisible character is one of Unicode's format characters, such as a soft hyphen or a direction mark. The rules look past them, except that a pattern sees those inside a line. A variation selector isn't one, and is kept.
- Case is folded by Unicode's simple folding, so ß isn't ss. Accents count. ⱥ and ⱦ fold to their capitals, which are shorter.
- A character that folds to fewer bytes maps to its first bytes in the original. A span always covers whole characters.
- `ignore`, `keep` and `keep_between_digits` name characters as they're written, before folding. So naming the en dash doesn't name the figure dash, and naming % doesn't name ‰.
- U+2010 and U+2011 are hyphens too. The minus sign (U+2212) isn't, but all three fold to `-`.
- Blanks may follow a broken word's hyphen, and the end of a text ends a line. Of several soft hyphens there, the break is at the first. A break outranks `keep` and `ignore`.
- A digit isn't folded to another script's, so ५ isn't 5. In a label, a digit is 0 to 9.
- A comma that's kept in a figure stays a comma, so 2,5 isn't 2.5. Only `ignore` drops it.
- Every label ends a turn, even if the same person speaks again.
- A heading is matched without the blanks around its line. When one outranks `:name_and_colon`, the later rules for speakers are still tried on that line.
- A bracket with no partner is an ordinary character. Pairs may share a character, and a closing bracket closes the innermost one that it can. A heading or brackets inside other brackets are reported as part of the outer interruption.
- A quotation has no labels, and its first and last lines are never headings. A heading among its other lines isn't an edit, and nor is anything in it.
- The single letter of "[W]e" is one character, in any of the rules' brackets, and may be in the middle of a word, as in "un[w]ise".
- A pause takes in every stop of its run, and an edit's text runs from its first mark to its last. So in "will. . . . Next" the sentence runs on, and the edit has all four stops. An interruption or a label divides a pause, as a heading does.
- A title is a word as the check reads it, so the last stop of "M.S." doesn't end a sentence, and that of "Rt.hon." does. Only invisible characters may come between a title and its stop.
- The matches that `find` gives may overlap.
- Another transcript's passage fits this one, and is widened, if this one has its text at its span, in one turn, and keeps its first and last characters.
