# Notes

## Rules that must always hold
1. Every cue reaches my game exactly once and in order, whether I read the text or skip it, and however often I load or change the box.
2. No text is lost or repeated. All of it fits in the box, and a page is never turned before it has been shown in full. While the words stay the same, the pages I turn add up to the passage, each letter once, however often I load or change the box.
3. A word never changes lines while it's appearing.
4. One press never both finishes a page and picks a choice, and nothing but my press picks one.
5. Fast-forward stops at text that I haven't seen. Once I've read a passage to its end, I can fast-forward to its end or its choices, whatever is filled in.
6. Marking text as filled in changes neither how it looks nor when it appears.
7. Setting the box and widths that I already have changes nothing, however often I do it.
8. A quote stays with the word that it belongs to, if that word fits the box.
9. Typing lingers at most once for the punctuation that ends a word, and never before its closing quote.

## Other rules

### Words and quotes
- A hyphenated word is one word. A line may break beside an emoji or a full-width bracket, as it may between Chinese characters.
- A word that's wider than the box starts a new line, and is split after a hyphen or a slash if it has one. The split is fixed before any of it appears.
- A mark belongs to the word that it touches, so a line may break before the quote in `so—"no"` or `so »nein«`. A word touches a quote if only marks and no-break spaces are between them, and no long dash. An emoji counts as a word. The low quotes `„` and `‚` never close.
- A mark that French sets off by a space stays with its word. Those that close are `!`, `?`, `:`, `;`, `»` and `›`, unless a word touches them that isn't Chinese, Japanese or an emoji. A `«` after an apostrophe opens, as in `qu’« il`.
- For the rule on curly quotes, `。` and the other full-width marks, letters and digits count as Chinese characters. An emoji is neither a Chinese character nor a mark. No word ends between two opening marks, as in `（“` or `“‘`.
- In Chinese or Japanese, a straight quote stays with both of its neighbors.

### Pages
- A space or a line break at the end of a line has no glyph, and takes no time.
- Blank lines are dropped where text runs on to a new page.
- A page break with no text before or after it makes no page, and the cues beside it fire on the nearest page. A form feed in the text is a page break.
- A passage with no text has one empty page, which waits to be turned like any other. The backlog keeps an empty page only if a choice was picked on it.
- Between two pages, a cue or a pause that's before the space or break is on the first, and one after it is on the second.

### Time and presses
- Typing lingers after a run of punctuation that ends a word, so not in "3.14". The marks are those that Unicode says end a sentence or a clause, an ellipsis and the long dashes, and the last of them decides for how long. It doesn't linger at the end of a page.
- A linger follows the speed of the text after it, but a pause is the same at any speed.
- A press is ignored for 150 ms after a page is finished, and choices open after 400 ms with no press. A press at open choices is ignored unless it names one of them.
- Time that's left over in a tick is dropped when a page is finished or turned, or fast-forward stops. So no one frame, however long, both finishes a page and turns it.

### What's seen
- Text is seen once it has been in the box in an earlier showing of the same passage. Text that has only just appeared doesn't count, even after a change of box, or a held fast-forward button would turn a new page the moment that it was typed.
- Text that `close` left out isn't in the backlog. It isn't seen either, unless it had been in the box before a change of box.
- A passage's spaces, line breaks and page breaks count as part of its words, so changing one makes it unseen. Its styles, speeds, pauses, cues and choices don't.
- Fast-forward shows each page for 50 ms, and skips pauses, except those just before unseen text. It stays on between passages.
- A filled-in piece is seen once all of one of its values has been in the box. An empty one is seen once the character after it has, or the last page is finished.
- A value that was cut short is seen as far as it was shown, as any text is. With another value, fast-forward goes as many bytes into that, and stops before its last character at the latest.
- If the record lacks the pages before a bookmark, nothing that's read of the resumed passage is added to it.

### Carrying on, from a bookmark or in a new box
- All of the passage's characters are measured, even those on a page that has been turned. The widths have changed if any of them has another, and any that's too wide is refused. The widths of other characters don't count.
- A bookmark keeps its place if a patch only marks some of the words as filled in.
- The rest of a word that had begun to appear comes back whole, even if it's wider than the box. What doesn't fit is part of the remainder, and its cues fall due when it appears. A cue just after the word waits for the next tick.
- A pause that had run out isn't waited for again.
- A page is finished at once if what comes back leaves nothing on it to type, wait for or fire.
- The remainder takes none of its tick's time.
- If a patch has moved a cue that wasn't taken to before the bookmark's place, it falls due on resuming.
- Cues that an idle reader still holds from an earlier passage stay due when it starts or resumes another.
