# Notes

## Open questions about the spec
- **What is a word?** Here it's what Unicode's line breaking keeps together, and a hyphenated word is one word. A word that's wider than the box can't stay on one line, so it's split, and the split is fixed before any of it appears.
- **When has text been seen?** Here it's once it has been in the box in an earlier showing of the same passage, with the same speaker and the same words. Text that has only just appeared doesn't count, or a held fast-forward button would turn a new page the moment that it was typed.
- **When is a press ignored?** Here it's for a moment after a page is finished, and until the choices open. Each early press makes the choices wait again, so hammering the button never picks one.

## Rules that must always hold
1. Every cue fires exactly once and in order, whether I read the text or skip it.
2. A word never changes lines while it's appearing.
3. One press never both finishes a page and picks a choice, and nothing but my press picks one.
4. Fast-forward stops at text that I haven't seen.
5. No text is lost: all of it fits in the box, and a page is never turned before it has been shown in full.
