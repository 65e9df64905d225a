# Notes

## Open questions about the spec
- **What is a word?** Here it's what lies between spaces or after a long dash, with its punctuation, so a hyphenated word is one word. Chinese and Japanese may break between characters. A word that's wider than the box can't stay on one line, so it's split, and the split is fixed before any of it appears.
- **Should these be words too?** "Wait...what" is one word here, so it's cut anywhere if it's wider than the box. A dash that opens speech, as in "dijo —Hola", may be left at a line's end. Full-width letters, digits and brackets and emoji go by the Japanese rule, so "１，０００" may break, and typing lingers in it. Each could have a rule of its own, but the same marks are used the other way too, as in "１，２，３".
- **Does "exactly once" hold across a saved game?** Here it's once for each `start`. The place in a passage isn't saved, so a game that saves partway and starts the passage again gets its earlier cues again, such as one that gives an item. The alternative is to save the place too, which would also let a passage be wrapped again for a new box.
- **When has text been seen?** Here it's once it has been in the box in an earlier showing of the same passage, with the same speaker and the same words. Text that has only just appeared doesn't count, or a held fast-forward button would turn a new page the moment that it was typed.
- **When is a press ignored?** Here it's for a moment after a page is finished, and until the choices open. Each early press makes the choices wait again, so hammering the button doesn't pick one, as long as no frame stalls.
- **Should the reader allow for a stalled frame itself?** Here it counts all the time that it's given, and README.md tells a game to limit a frame to 100 ms. If a game doesn't, one stall of 400 ms opens the choices, and a press that was made during it picks one. The reader could open them one tick later instead, but a game that only ticks just before each press could then never pick.

## Rules that must always hold
1. Every cue fires exactly once and in order, whether I read the text or skip it.
2. A word never changes lines while it's appearing.
3. One press never both finishes a page and picks a choice, and nothing but my press picks one.
4. Fast-forward stops at text that I haven't seen.
5. No text is lost: all of it fits in the box, and a page is never turned before it has been shown in full.

## Other rules
- A press is ignored for 150 ms after a page is finished, and choices open after 400 ms with no press. A press at open choices is ignored unless it names one of them.
- Time that's left over in a tick is dropped when a page is finished or turned, or fast-forward stops. So no one frame, however long, both finishes a page and turns it.
- A space or a line break at the end of a line has no glyph, and takes no time.
- Typing lingers once after a run of punctuation that ends a word, so not in "3.14". The marks are those that Unicode says end a sentence or a clause, an ellipsis and the long dashes. It doesn't linger at the end of a page. A linger follows the speed of the text after it, but a pause is the same at any speed.
- A word that's wider than the box starts a new line, and is split after a hyphen or a slash if it has one.
- A mark belongs to the word that it touches, so a line may break before the quote in `so—"no"` or `so »nein«`. One that French sets off by a space stays with its word. In Chinese or Japanese, a straight quote stays with both of its neighbors.
- Blank lines are dropped where text runs on to a new page.
- A page break with no text before or after it makes no page, and the cues beside it fire on the nearest page. A form feed in the text is a page break.
- A passage with no text has one empty page, which waits to be turned like any other.
- Between two pages, a cue or a pause that's before the space or break is on the first, and one after it is on the second.
- A passage is unseen again if its id, speaker or words change, but not if its styles, speeds, pauses, cues, choices or box do. Its spaces, line breaks and page breaks count as part of its words.
- Fast-forward shows each page for 50 ms, and skips pauses, except those just before unseen text. It stays on between passages, and a press doesn't turn it off, unless that press leads to unseen text or choices.
- Text that `close` left out isn't seen, and isn't in the backlog.
- A page enters the backlog when it leaves the box. An empty one is kept only if a choice was picked on it.
