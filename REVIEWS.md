# Reviews

## 2027-01-09, at 033f14a

One small bug, in wrapping. I found no way to lose or repeat a cue, lose text, pick a choice early or panic, and none to skip unseen text beyond what NOTES.md allows.

### What I tried
- 150,000 random games, with values, accents, flags, joiners and all kinds of break, and widths that depend on the style. They mixed ticks, presses, fast-forward, changes of box, and loads through JSON and bytes, some with new values. Each cue and letter came once, the same box gave the same pages, and marked and unmarked twins matched. Fast-forward got just as far as the player had, and to the end with any values once the passage had been read.
- Wrapping and lingering in about 50 lines of English, German, French, Chinese, Japanese, Korean, Hindi and Arabic.
- 300,000 repeats of each of 21 awkward texts, plain and filled in, and 100,000 passages in one reader. No layout or playthrough took more than about 2 s. Also the largest and smallest paces, speeds and boxes.
- Bookmarks with impossible or missing numbers. A record and a bookmark from before values could be filled in are the same, byte for byte, as today's.
- The demo: saving and loading twice, changing the box while typing and at choices, and a tiny terminal.

### Bug: a German closing quote after a long dash is parted from its word
**Input.** `:text("„Aber ich wollte—“")`, in a box 17 wide with 1 line, measured by `unicode.display_width`.

**Right answer.** The pages `„Aber ich` and `wollte—“`. NOTES.md says that a mark belongs to the word that it touches, and this word fits the box. With the English `”` in place of `“`, those are the pages.

**What it did.** The pages are `„Aber ich wollte—` and `“`, so the player has to turn to a page that holds only the quote.

The same happens with:
- `‚Aber ich wollte—‘` in that box, and `„Ich mag dich 😀“` in one that's 16 wide.
- `»Aber ich wollte—« sagte er.` in a box 17 wide with 2 lines, whose second line is `« sagte er.`
- Lingering, in any box. `„Ich wollte—“ sagte er` lingers before the closing quote, and `“I want—” he said` lingers after it, as it should.

### For the owner to decide
README.md or NOTES.md allows each of these, but they could hurt a player or a game.

1. **A load repeats pages when a value has changed, and the passage's own cue can change it.** The pages are "You have {12} coins.", "Take five more." with a cue that gives five coins, and "Goodbye." Save on the third, after acting on the cue, as README.md says to. A game that builds the passage from that save fills in {17}. `resume` returns `:from_top`, and the player reads "You have 17 coins." and "Take five more." again, with no cue. This is NOTES.md's second question. To avoid it, a game has to save the values that the passage started with too.
2. **A patch that swaps two cues fires one twice, and the other never.** Save "One", cue 1, " two", cue 2 after taking cue 1, and resume with the cues swapped. It returns `:at_bookmark`, and gives cue 1 again.
3. **Fast-forward runs through a piece that has only ever been empty.** Read "Hi.{}", and all of "Hi.{ The code is 4711.}" can be skipped. The ticket asks for this, but README.md both suggests `:filled("")` and warns against marking text that has to be read, so an optional sentence is an easy mistake.
4. **A patch that marks a piece can leave a passage unseen after it has been read to its end.** Save on the second page of "Hi Ada.", page break, "Bye.", with the record. Resume it as "Hi {Ada}.", which returns `:at_bookmark`, and read to the end. Next time, fast-forward can't be turned on. It costs one more reading.
5. **Calling `set_box` on every frame stops the typing,** even with the same box, since each call starts the waits afresh. After 600 frames of 16 ms, "Hello there" had shown nothing. A game would meet this while a window is dragged or a box is animated.
6. **French spacing changes the lingering.** `« Oui. » Puis`, with no-break spaces inside the quotes, doesn't linger at all. `Quoi... ? Non`, with plain spaces, lingers twice.
