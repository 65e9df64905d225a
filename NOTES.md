# Notes

## Open questions about the spec
- **Does `。` count as a Chinese character for the rule on curly quotes?** Here it does, as any full-width mark, letter or digit does. Otherwise a sentence that ends in a Latin name, as in `“我叫Tom。”“你好。”`, would still be missed.

## Rules that must always hold
1. Every cue fires exactly once and in order, whether I read the text or skip it.
2. A word never changes lines while it's appearing.
3. One press never both finishes a page and picks a choice, and nothing but my press picks one.
4. Fast-forward stops at text that I haven't seen.
5. No text is lost: all of it fits in the box, and a page is never turned before it has been shown in full.
6. Loading or changing the box never skips text or repeats a page I've turned: while the words stay the same, the pages I turn add up to the passage, each letter once.
7. However often I load or change the box, every cue reaches my saved game exactly once and in order.
8. Once I've read a passage to its end, I can fast-forward to its end or its choices, whatever is filled in.
9. Marking text as filled in changes neither how it looks nor when it appears.
10. Setting the box and widths that I already have changes nothing, however often I do it.
11. A quote stays with the word that it belongs to, if that word fits the box.
12. Typing lingers at most once for the punctuation that ends a word, and never before its closing quote.

## Other rules
- A word is what lies between spaces or after a long dash, with its punctuation, so a hyphenated word is one word. Chinese and Japanese may break between characters, and so may full-width letters, digits and brackets, and emoji.
- Text is seen once it has been in the box in an earlier showing of the same passage. Text that has only just appeared doesn't count, even after a change of box, or a held fast-forward button would turn a new page the moment that it was typed.
- The reader counts all the time that it's given. It's the game that limits a frame that has stalled.
- A press is ignored for 150 ms after a page is finished, and choices open after 400 ms with no press. Each early press makes the choices wait again. A press at open choices is ignored unless it names one of them.
- Time that's left over in a tick is dropped when a page is finished or turned, or fast-forward stops. So no one frame, however long, both finishes a page and turns it.
- A space or a line break at the end of a line has no glyph, and takes no time.
- Typing lingers once after a run of punctuation that ends a word, so not in "3.14". The marks are those that Unicode says end a sentence or a clause, an ellipsis and the long dashes, and the last of them decides for how long. It doesn't linger at the end of a page. A linger follows the speed of the text after it, but a pause is the same at any speed.
- A word that's wider than the box starts a new line, and is split after a hyphen or a slash if it has one. The split is fixed before any of it appears.
- A mark belongs to the word that it touches, so a line may break before the quote in `so—"no"` or `so »nein«`. One that French sets off by a space stays with its word. Those that close are `!`, `?`, `:`, `;`, `»` and `›`, unless a word touches them that isn't Chinese, Japanese or an emoji. A `«` after an apostrophe opens, as in `qu’« il`. In Chinese or Japanese, a straight quote stays with both of its neighbors.
- A word touches a quote if only marks and no-break spaces are between them, and no long dash. An emoji counts as a word. The low quotes `„` and `‚` never close.
- For the rule on curly quotes, an emoji is neither a Chinese character nor a mark. No word ends between two opening marks, as in `（“` or `“‘`.
- Blank lines are dropped where text runs on to a new page.
- A page break with no text before or after it makes no page, and the cues beside it fire on the nearest page. A form feed in the text is a page break.
- A passage with no text has one empty page, which waits to be turned like any other.
- Between two pages, a cue or a pause that's before the space or break is on the first, and one after it is on the second.
- A passage is unseen again if its id, speaker or words change, but not if its styles, speeds, pauses, cues, choices or box do. Its spaces, line breaks and page breaks count as part of its words, but the values that are filled in don't.
- Fast-forward shows each page for 50 ms, and skips pauses, except those just before unseen text. It stays on between passages, and a press doesn't turn it off, unless that press leads to unseen text or choices.
- Text that `close` left out isn't in the backlog. It isn't seen either, unless it had been in the box before a change of box.
- A page enters the backlog when it leaves the box. An empty one is kept only if a choice was picked on it.

### Text that's filled in
- A new value isn't new text. A passage is unseen again if it has another number of filled-in pieces, or has one at another place among its words, even an empty one.
- A piece is seen once all of one of its values has been in the box. An empty one is seen once the character after it has, or the last page is finished.
- A value that was cut short is seen as far as it was shown, as any text is. With another value, fast-forward goes as many bytes into that, and stops before its last character at the latest.
- The record has one entry for a passage, whatever is filled in, and holds none of the values.
- A bookmark goes by the words as they're shown, values and all. So marking a piece doesn't lose its place, but if a value has changed, the passage starts from its top.

### Carrying on, from a bookmark or in a new box
- The widths have changed if any of the passage's characters has another, even one on a page that has been turned. Those of other characters don't count.
- A bookmark doesn't vouch for the pages before it. If the record of what's seen lacks them, nothing that's read of the resumed passage is added to it.
- The rest of a word that had begun to appear comes back whole, even if it's wider than the box. What doesn't fit is part of the remainder, and its cues fall due when it appears. A cue just after the word waits for the next tick.
- A pause that had run out isn't waited for again. One that hadn't starts afresh.
- A page is finished at once if what comes back leaves nothing on it to type, wait for or fire.
- The remainder takes none of its tick's time. It comes back under fast-forward too, which then stops if any of it is unseen.
- If a patch has moved a cue that wasn't taken to before the bookmark's place, it falls due on resuming.
- Cues that an idle reader still holds from an earlier passage stay due when it resumes, as they do when it starts one.
- A character that's too wide is refused even if it's on a page that has been turned.
