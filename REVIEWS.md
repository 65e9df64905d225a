# Reviews

## 2027-01-09, at 033f14a

One small bug, in wrapping. I found no way to lose or repeat a cue, lose text, pick a choice early or panic, and none to skip unseen text beyond what NOTES.md allows.

### What I tried
- 150,000 random games, with values, accents, flags, joiners and all kinds of break, and widths that depend on the style. They mixed ticks, presses, fast-forward, changes of box, and loads through JSON and bytes, some with new values. Each cue and letter came once, the same box gave the same pages, and marked and unmarked twins matched. Fast-forward got just as far as the player had, and to the end with any values once the passage had been read.
- Wrapping and lingering in about 50 lines of English, German, French, Chinese, Japanese, Korean, Hindi and Arabic.
- 300,000 repeats of each of 21 awkward texts, plain and filled in, and 100,000 passages in one reader. No layout or playthrough took more than about 2 s. Also the largest and smallest paces, speeds and boxes.
- Bookmarks with impossible or missing numbers. A record and a bookmark from before values could be filled in are the same, byte for byte, as today's.
- The demo: saving and loading twice, changing the box while typing and at choices, and a tiny terminal.

### Bug: a German closing quote after a long dash is parted from its word
**Input.** `:text("„Aber ich wollte—“")`, in a box 17 wide with 1 line, measured by `unicode.display_width`.

**Right answer.** The pages `„Aber ich` and `wollte—“`. NOTES.md says that a mark belongs to the word that it touches, and this word fits the box. With the English `”` in place of `“`, those are the pages.

**What it did.** The pages are `„Aber ich wollte—` and `“`, so the player has to turn to a page that holds only the quote.

The same happens with:
- `‚Aber ich wollte—‘` in that box, and `„Ich mag dich 😀“` in one that's 16 wide.
- `»Aber ich wollte—« sagte er.` in a box 17 wide with 2 lines, whose second line is `« sagte er.`
- Lingering, in any box. `„Ich wollte—“ sagte er` lingers before the closing quote, and `“I want—” he said` lingers after it, as it should.

### For the owner to decide
README.md or NOTES.md allows each of these, but they could hurt a player or a game.

1. **A load repeats pages when a value has changed, and the passage's own cue can change it.** The pages are "You have {12} coins.", "Take five more." with a cue that gives five coins, and "Goodbye." Save on the third, after acting on the cue, as README.md says to. A game that builds the passage from that save fills in {17}. `resume` returns `:from_top`, and the player reads "You have 17 coins." and "Take five more." again, with no cue. This is NOTES.md's second question. To avoid it, a game has to save the values that the passage started with too.
2. **A patch that swaps two cues fires one twice, and the other never.** Save "One", cue 1, " two", cue 2 after taking cue 1, and resume with the cues swapped. It returns `:at_bookmark`, and gives cue 1 again.
3. **Fast-forward runs through a piece that has only ever been empty.** Read "Hi.{}", and all of "Hi.{ The code is 4711.}" can be skipped. The ticket asks for this, but README.md both suggests `:filled("")` and warns against marking text that has to be read, so an optional sentence is an easy mistake.
4. **A patch that marks a piece can leave a passage unseen after it has been read to its end.** Save on the second page of "Hi Ada.", page break, "Bye.", with the record. Resume it as "Hi {Ada}.", which returns `:at_bookmark`, and read to the end. Next time, fast-forward can't be turned on. It costs one more reading.
5. **Calling `set_box` on every frame stops the typing,** even with the same box, since each call starts the waits afresh. After 600 frames of 16 ms, "Hello there" had shown nothing. A game would meet this while a window is dragged or a box is animated.
6. **French spacing changes the lingering.** `« Oui. » Puis`, with no-break spaces inside the quotes, doesn't linger at all. `Quoi... ? Non`, with plain spaces, lingers twice.

## 2027-01-09, at fc04978

A second look at the same code, where the review above didn't go. Two small bugs, both in Chinese with curly quotes. I found nothing that loses text or a cue, or panics.

### What I tried
- Releasing a caller of my own, whose styles and cues were optionals, texts, tuples, and records with floats and maps. It saved and loaded with quotes, a line break and a NUL in the id.
- The package in a web page. 300 random games, with loads and changes of box, gave the same text, cues and saves as in a native build. That was in the simulated browser, since there's no Chromium here.
- 40,000 random passages, changing one thing at a time. One long tick typed the same as many short ones, and multiplying the widths and the box by a million gave the same pages.
- Bookmarks and records cut short at every byte, as JSON and as bytes, which were all refused. Of 212,000 saves with one bit flipped, each was refused or played to its end.
- Eight ways to end a Chinese sentence, each with five ways to begin the next. About 60 other lines, with Russian, Spanish, Greek, Hebrew, Armenian, Amharic, Tibetan and Thai, symbols, emoji and invisible characters.

Widths below are by `unicode.display_width`, and the pace is the usual one.

### Bug: a Chinese closing quote after a long dash is parted from its word, if a Latin name or a number follows
**Input.** `:text("“你等一下——”Tom说。")`, in a box 11 wide with 1 line. A player's name is often in Latin letters.

**Right answer.** `下——”` stays together, as it does with `汤姆` in place of `Tom`. README.md says that in Chinese, punctuation stays with its neighbor.

**What it did.** The pages are `“你等一下——` and `”Tom说。`, so the second begins with the closing quote. In any box, typing lingers before the quote, and not after it. `——”3个人` does the same. This is like the German bug above, but with the quote that works there.

### Bug: the end of a Chinese sentence is missed between two quotes
**Input.** `:text("“你好。”“再见。”")`.

**Right answer.** Typing lingers for 300 ms at the end of the first sentence, as it does in `“你好。”他走了。` and `「你好。」「再见。」`. A line may break between `”` and `“`, and the opening quote stays with `再`.

**What it did.** It doesn't linger at all, in a box of any width. In one that's 6 wide with 1 line, the pages are `“你`, `好。”“`, `再` and `见。”`, so a page ends with the opening quote.

The linger is also missing in `。”Tom说`, `。”3个人`, `！’“再见”` and `……“再见”`.

### For the owner to decide
An owner could fairly have wanted each of these, but they could hurt a player or a game.

1. **A patch that adds a cue leaves no safe way to load.** Save "Take this", gift, " and go on." after taking the gift, and add a sound at the end. `resume` refuses with `:different_cue_count`, as the ticket asks. The only call left is `start`, which gives the gift again. README.md doesn't say what a game should do then.
2. **Loading an earlier save forgets what has been read since.** README.md's example keeps `seen()` in the save. Save, read a passage, and load, and that passage can't be skipped. No call joins two records. The demo avoids this by keeping one record apart from its save, which README.md doesn't mention.
3. **Fast-forward runs through a scene that has never been played, if it has no text.** A cue, a pause of 5 s and another cue, as for an animation, gives both cues in one tick of 0 ms, and fast-forward stays on.
4. **A button that's held through a load finishes the page.** README.md says that a held button stays as it is after `resume`, but also to load into a new reader, which doesn't know of it. If the button that chose "Load" is still down, `set_button(true)` returns `:finished_page`.
5. **A space before `:speed` decides how long the linger is.** With `:speed(10), :text("Go. "), :speed(100), :text("Now")`, the N comes 3,330 ms after the full stop. With the space moved to `" Now"`, it's 360 ms. NOTES.md says that a linger follows the speed of the text after it, and the space counts as that text.
6. **Some marks that translations use aren't known.** A line may begin with the ellipsis `⋯⋯`, the dash `──` or `♪`, so `ありがとう♪` in a box 10 wide with 1 line has a page with only the note. Typing doesn't linger on `⋯⋯`, `‥‥` or `・・・`, or on a full stop that's followed by a right-to-left mark. French `50 %`, with a plain space, may be split.
