# Notes

## Open questions about the spec
- **What is a hyphen that isn't at the end of a line?** If it were squeezed out like other punctuation, "re-sign" would be treated just as a broken "resign" is. So it's kept.
- **How is a change of speaker marked?** The spec doesn't say. It's taken to be a label at the start of a line, such as `Mr Speaker:`, and the caller's rules say what a label looks like.

## Rules that must always hold
1. Every retained byte maps back to its exact offset in the original.
2. The folded text is the same as a plain, character by character version's.
3. A match never runs from one speaker's words into another's.
4. A hyphen is treated as a broken word only at the end of a line.
5. A quotation is found wherever one speaker said it, and nowhere else.
6. A match lists every interruption and page heading that was skipped inside it.
