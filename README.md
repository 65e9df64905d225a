# dialogue

This Stet package types text into a small box, a character at a time, for story games and guided lessons. You give it a passage of text, and then the time and the player's presses on each frame. It tells you which characters to draw, and whether a press finished the page, turned it, picked a choice or was ignored. It draws nothing and reads no clock, so it works with any screen.

It wraps pages in advance, lingers on punctuation, and tells you when the typing reaches a *cue*, which is an event of your own, such as a sound or a gift. It also has automatic advance, a backlog, and fast-forward through text that has been seen. A player can save, or change the box, in the middle of a passage.

A first game needs only [Start here](#start-here), [The reader](#the-reader) and [Passages](#passages). [What's proved and what's only tested](#whats-proved-and-whats-only-tested) says how far you can rely on it.

## Start here

Make a project, and add this package to it:

```sh
stet new game tool empty
cd game
stet add PATH/TO/THIS/FOLDER story/dialogue
```

Put this in src/main.stet, and run it with `stet run src/main.stet`. It writes a `Passage`, wraps it into a `Script` for one box, and plays that with a `Reader`.

```stet
import unicode
import story/dialogue { Passage, Reader, Script, TextBox }

// Styles and cues are your own types.
type Look = loud
type Cue = thunder

fn main() {
  passage = Passage<Look, Cue> {
    id: "door",
    speaker: "Keeper",
    parts: [
      :text("Nobody comes here in a storm."),
      :cue(:thunder),
      :pause(500ms),
      :speed(50),
      :styled(:loud, " Who are you?"),
    ],
    choices: ["A friend", "The inspector"],
  }

  box = TextBox { width: 18, lines: 2 }
  var reader = Reader<Look, Cue>.new()
  reader.start(Script.new(passage, box, (text, _style) => unicode.display_width(text)))

  var frame = 0
  while reader.phase is not :idle {
    // On each frame, pass in the time, and then any press. This player presses every 1.5
    // seconds, with the second choice highlighted.
    elapsed = 20ms
    reader.tick(min(elapsed, 100ms))  // The player can't read while the game is stalled.
    frame += 1
    if frame % 75 == 0 {
      Console.print(dialogue.plain_text(reader.visible))  // A game draws these on every frame.
      Console.print("> {reader.press(highlighted: 1)}")
    }

    for cue in reader.take_cues() { Console.print("* {cue}") }
  }
}
```

It prints:

```text
* thunder
Nobody comes here
in a storm.
> finished_page
Nobody comes here
in a storm. Who
> advanced
are you?
> picked(1)
```

demo/ is a short story to play on the terminal. In this package's folder, build it with `stet build demo/main.stet -o tmp/demo`, and run `tmp/demo`. Space goes on, and Enter picks a choice. V saves (until you quit), L loads, and B switches between two boxes.

## The reader

Make one `Reader` for each text box, and give it one passage after another. On each frame, pass in the time and then any press, act on the cues that are due, and draw what's visible.

| Call | What it does |
|-|-|
| `start(script)` | Begins a passage. It fails with `Busy` unless `phase` is `:idle`. |
| `tick(elapsed)` | Lets time pass. The time mustn't be negative, and all of it is counted. So limit it, as in `min(elapsed, 100ms)`, or a stall counts as time to read, and a press that was made during it may pick a choice. |
| `press(highlighted)` | Returns `:finished_page`, `:advanced`, `:picked(position)` or `:ignored`. Leave the argument out if no choice is highlighted. |
| `set_button(is_down, highlighted)` | Does the same for a button that you poll or that repeats. Holding it is one press. If you aren't told when a key comes up, as on a terminal, pick choices with a key of their own. |
| `take_cues()` | Returns the cues that have fallen due since you last asked. |
| `close()` | Ends the passage now. The rest of its cues fall due, and no choice is picked. |

| To draw | Read |
|-|-|
| The text | `visible`, whose glyphs each have `text`, `style`, `x`, `line` and `width`, and `speaker()` |
| A "more" arrow | `phase is :page_finished` |
| The choices | `choices()` and `can_pick()`. Afterward, `picked` has the position. |
| The backlog | `backlog`, whose pages each have `id`, `speaker`, `glyphs` and `choice`. It grows until you call `trim_backlog(keep)`. |

These calls are for the player's settings and saved games:

| Call | What it does |
|-|-|
| `set_pace(pace)` | Changes the speed and the other delays, at any time. pace.stet lists them. |
| `set_auto_advance(is_on)` | Turns finished pages after time to read them. It waits at choices. |
| `set_fast_forward(is_on)` | Skips seen text, and turns itself off at unseen text or choices. `can_fast_forward()` says whether it would start. |
| `seen()` | Returns what has been seen, which can be saved as JSON or bytes. Load it with `Reader.new(seen: saved)`. A passage is unseen again if its id, speaker or words change, but not if the box does. |
| `bookmark()`, `resume(bookmark, passage, box, width_of)` | Give the player's place, and begin a passage there. See [Saving and loading](#saving-and-loading). |
| `set_box(box, width_of)` | Wraps the rest of the passage for another box. See [Changing the box](#changing-the-box). |

A call that's refused leaves the reader as it was, and its failure prints as the reason.

## Passages

A `Passage` is one speaker's turn. It has an `id`, `parts`, and optionally a `speaker` and `choices`.

| Part | What it does |
|-|-|
| `:text(text)`, `:styled(style, text)` | Adds text. A word may run across several parts, and `\n` starts a line. |
| `:filled(value)`, `:styled_filled(style, value)` | Adds text in the same way, for a name or a number that changes. See [Filling in names and numbers](#filling-in-names-and-numbers). |
| `:speed(percent)` | Types the rest of the passage at that share of the player's speed. |
| `:pause(duration)` | Waits, unless the player skips. |
| `:cue(cue)` | Falls due when the typing gets here. |
| `:page_break` | Starts a page. |

`Script.new(passage, box, width_of)` wraps a passage into pages. `width_of` is given each character (a grapheme) and its style, and returns a whole number in the same unit as the box's width. For fractions of a pixel, use a smaller unit. It fails with `BadWidth` if a width is negative or more than the box's. `script.pages()` shows the result, for a preview or a check of your translations.

## Saving and loading

A `Bookmark` can be saved as JSON or bytes, whatever your styles and cues are. It has the passage's `id`, but none of its text, and no backlog. The cues that you've taken never fire again, so **act on them before you save**, and save what they changed together with the bookmark.

```stet
import json { Json }
import unicode
import story/dialogue { Bookmark, Passage, Reader, Script, Seen, TextBox }

type Look = loud
type Cue = gift | thunder

// Each save slot has one of these.
data Save { gifts: Int, bookmark: Bookmark }
Save is Json { is_saved = true }

// The player has just one of these, whichever slot is loaded.
data Profile { seen: Seen }
Profile is Json { is_saved = true }

fn width_of(text: Str, _style: Look?) -> Int { unicode.display_width(text) }

fn main() {
  passage = Passage<Look, Cue> {
    id: "door",
    parts: [:text("Take this"), :cue(:gift), :text(" and light the lamp.")],
  }

  var reader = Reader<Look, Cue>.new(), gifts = 0
  reader.start(Script.new(passage, TextBox { width: 20, lines: 2 }, width_of))
  reader.tick(450ms)
  Console.print(dialogue.plain_text(reader.visible))

  // Save. The gift has to be counted first, or it would be lost.
  for cue in reader.take_cues() {
    if cue is :gift { gifts += 1 }
  }

  slot_file = json.encode(Save { gifts, bookmark: reader.bookmark() })
  profile_file = json.encode(Profile { seen: reader.seen() })

  // Load, in a new reader and another box. A game finds the passage by `save.bookmark.id`.
  (save, profile) = (json.decode<Save>(slot_file), json.decode<Profile>(profile_file))
  (reader, gifts) = (Reader<Look, Cue>.new(seen: profile.seen), save.gifts)
  resumed = reader.resume(save.bookmark, passage, TextBox { width: 30, lines: 1 }, width_of)
  Console.print("> {resumed}")
  Console.print(dialogue.plain_text(reader.visible))

  _ = reader.press()
  for cue in reader.take_cues() {
    if cue is :gift { gifts += 1 }
  }

  Console.print(dialogue.plain_text(reader.visible))
  Console.print("gifts: {gifts}")
}
```

It prints:

```text
Take this and l
> at_bookmark
Take this and light
Take this and light the lamp.
gifts: 1
```

A game that saves has to take care of four more things:

- **Load into a new reader.** If you `close` the old one to make it idle, the rest of its cues fall due, and you have to take them and throw them away first.
- **Tell the new reader of a held button.** It doesn't know of one, so the button that chose "Load" would finish the page. If that's still down, call `set_button(true)` before `resume`.
- **Keep one record of what's seen, apart from the save slots,** as the example and the demo do. Otherwise loading an earlier save forgets what was read since. A bookmark alone makes nothing skippable.
- **Keep the old passage for old saves** if a patch adds or removes a cue. The patched passage refuses the bookmark, and `start` would fire the cues that were taken again.

The two calls answer like this:

- `bookmark()` fails with `NoBookmark` between passages (`:between_passages`), and while a cue is due (`:cue_not_taken`).
- `resume` returns `:at_bookmark`. If the speaker or words have changed, as after a patch, a change of language or a new value that's filled in, it starts the passage again and returns `:from_top`. Either way, it leaves out as many cues as had been taken, since it tells them apart by their order alone.
- `resume` fails with `Busy`, `BadWidth`, or a `BadBookmark`: `:different_id`, `:different_cue_count` or `:impossible_place`.

## Changing the box

`set_box(box, width_of)` wraps the rest of the passage for another box, at any moment. With the box and widths that the passage already has it changes nothing, so you may call it on every frame. Between passages it does nothing either, so give the new box to `Script.new` too. It fails with `BadWidth`, as that does.

After `resume`, or a `set_box` that changes the box or any width, the passage carries on like this:

- It's wrapped afresh from the start of the page that was in the box. Earlier pages never come back, and the same box gives the same pages.
- What had appeared of that page comes back at once. So does the rest of a word that had begun, and the cues inside that fall due.
- If that no longer fits, the page is finished, and the remainder comes back on the next page's first tick. A finished page stays finished unless more text now fits.
- Every wait starts afresh, including the one before the choices open. The backlog, the pace, automatic advance and a held button stay as they are.

So typing stands still while the box keeps changing, as when a window is dragged or a box is animated, and so do the waits before a page may be turned or a choice picked.

## Filling in names and numbers

Mark a value as `:filled`, and the passage stays seen when the value changes. It may be any text, even none, and it's shown just as it would be without the mark.

```stet
import unicode
import story/dialogue { Passage, Reader, Script, TextBox }

type Look = name
type Cue = bell

fn shop(player: Str, coins: Int) -> Script<Look, Cue> {
  passage = Passage<Look, Cue> {
    id: "shop",
    parts: [
      :text("Welcome back, "),
      :styled_filled(:name, player),
      :text(". You have "),
      :filled("{coins}"),
      :text(" coins."),
    ],
  }

  Script.new(passage, TextBox { width: 30, lines: 2 }, (text, _style) => unicode.display_width(text))
}

fn main() {
  var reader = Reader<Look, Cue>.new()
  for script in [shop("Ada", 12), shop("Bartholomew", 1500)] {
    reader.start(script)
    Console.print("> can skip: {reader.can_fast_forward()}")
    _ = reader.press()
    Console.print(dialogue.plain_text(reader.visible))
    reader.close()
  }
}
```

It prints:

```text
> can skip: false
Welcome back, Ada. You have 12
coins.
> can skip: true
Welcome back, Bartholomew. You
have 1500 coins.
```

- The id, the speaker and the other words still have to be the same, with as many pieces at the same places. So marking a piece, or taking its mark away, makes the passage unseen. If you have no value, keep the piece, as `:filled("")`.
- Fast-forward runs through any value of a piece that has been seen, so don't mark text that the player has to read.
- The record has one entry for the passage, and none of the values.
- A bookmark goes by the words as they were shown. Resume with the same values, or the passage starts from its top. So save the values that the passage started with, since its own cues may change them, as when one gives the player coins.

## Words, quotes and translations

Lines break between words, and a word includes its punctuation. A word ends at a space, after a long dash, and between Chinese or Japanese characters. Nothing is hyphenated or reordered for right-to-left scripts, and Thai needs zero-width spaces between its words. A no-break space keeps "Mr. Li" on one line, and stops the typing from lingering on its full stop. A closing mark that French sets off by a space, plain or no-break, is part of its word's punctuation, so `« Oui ! »` lingers once, after the `»`.

After a Chinese or Japanese character, with only marks between, `”` and `’` close and `“` and `‘` open, whatever follows. A word ends after the closing quote and any marks that stay with it, or before the opening one. Elsewhere, a quote straight after a long dash or an emoji closes that word, as in the German `wollte—“`, unless a word touches its other side, as in `so—“no”`.

Some text has no rule of its own, mostly because the same marks are used the other way too:

| Text | What happens | What to write |
|-|-|-|
| Wait...what | It's one word, so it's cut anywhere if it's wider than the box. | A zero-width space after the dots: `"Wait...\u{200b}what"` |
| —Hola | A dash that opens speech may be left at a line's end. | A word joiner after the dash: `"—\u{2060}Hola"` |
| —« Oui » | The `«` is taken to close the word before it, so it may be left at a line's end. | A no-break space after the opening quote: `"—«\u{a0}Oui »"` |
| Er ging. »😀« | A `»` between a space and an emoji is taken as French, so it closes the word before it. | Low quotes in German: `"Er ging. „😀“"` |
| １，０００ | Full-width digits and letters go by the Japanese rule, so a line may break among them, and typing lingers at the comma. | `"1,000"`, or a word joiner between each two characters |
| `⋯⋯`, `‥‥`, `・・・`, `──` and `♪` | Typing doesn't linger on them, and a line may begin with `⋯⋯`, `──` or `♪`. | `……` or `——`, or a `:pause` after the mark |

Give the zero-width space and the word joiner a width of 0, as `unicode.display_width` does.

## What's proved and what's only tested

A proof covers every passage and every order of calls, though some are made for just a few sample ways of measuring text. A test covers only the cases that it tries. In short:

| Subject | What's proved | What's only tested |
|-|-|-|
| Cues | Each cue comes once and in order, however the passage is read, skipped, loaded or wrapped again, so long as no patch changes its list of cues. | Each cue falls due at its place in the text. |
| Text | Every letter is laid out once, in order and inside the box. It stays put until its page leaves or the box changes. | Words and their quotes are found rightly and drawn whole, and the typing pauses and lingers when it should. |
| Presses | Only a press picks a choice, and a press that finishes a page picks nothing. | The demo doesn't take a held key for a pick. |
| Fast-forward | It doesn't skip text that the record has as unseen, apart from values that are filled in and text that comes back after a load or a change of box. | It stops at a passage that has been rewritten, and at a filled-in piece that has never been shown. |
| Saving | With the same words and values, no letter is lost and no turned page is repeated, however often the game is loaded. | A good bookmark is accepted, an impossible one is refused, and the saved forms stay the same. |

The rest of this page gives the details. To check it all yourself, run `stet prove --thorough` and `stet test --thorough --scripts` in this package's folder.

### What's proved

These hold for every passage and every order of calls, unless a call panics. The proofs use Int, or the demo's types, as the styles and cues. Wrapping is proved for any widths. `Script.new`, `resume` and `set_box`, which also measure the text, are proved for a few sample `width_of` functions.

**Cues**
- The cues that you take are the passage's cues, once each and in order, whether it's read, skipped, fast-forwarded or closed. None that the typing has passed is held back, and none at all once the passage has ended.

**Text**
- Each character of the passage that isn't white space gets a glyph, once and in order, and every glyph is inside the box, to the right of or below those before it on its page. The characters add up to the text that you wrote. With a width of 1 for each, no passage is refused by a box that's at least that wide.
- Wrapping puts a word that fits the box on one line of one page. Finding where words begin, and copying those places to the glyphs, are only tested.
- A glyph that's in the box doesn't move or change until its page leaves or you change the box, and nothing else but `close` removes a page that isn't finished.
- A passage that's played from `start` to its end, without `set_box`, `close` or `trim_backlog`, leaves all of its glyphs in the backlog, in order.
- From `start` until the box is changed, the pages come one at a time and in order, and each is finished just as `script.pages()` has it.
- The backlog only grows by the page that has left the box, with its id, its speaker and the choice that was picked. `trim_backlog` keeps the newest pages.

**Loading and changing the box**
- However often the game is loaded into a new reader or the box is changed, it gets each cue once and in order. A patch may change the words or move the cues, but it has to keep the same cues in the same order. If it swaps two, one may fire twice and the other never.
- However often the passage is loaded with the same words and values, or the box is changed, the pages that are turned and those still to come have each letter once and in order, if you don't `close` it.
- Giving `set_box` the box and widths that the passage was last given changes nothing, however often you do it.
- After `resume`, or a `set_box` that changes anything, the reader is on the first page of the new layout, every glyph is inside the new box, every wait has begun afresh, and no choice is open. Neither call adds to the backlog, and one that's refused changes nothing.
- `bookmark()` fails between passages and while a cue is due, and at no other time.
- `resume` fails if the reader is busy, or the passage has another id or another number of cues. It returns `:at_bookmark` just when the hash of the id, speaker, words and values is the same.
- That `resume` accepts a good bookmark, and that `set_box` notices any other box or width and accepts a box that's wide enough, are only tested.

**Presses**
- Only a press picks a choice, and only if the choices were already open. They open on a later `tick` than the call that finished the page, and not while a button given to `set_button` is down. So a press that finishes a page picks nothing.
- Choices come with the last page, and nothing but a pick or `close` ends a passage that has any.
- A press that says it advanced has emptied the box. One that's ignored changes nothing, except that choices that haven't opened wait again.
- A button given to `set_button` is one `press` when it goes down, and none while it's held, even from one passage to the next.
- Only `set_pace` changes the pace, and only `set_auto_advance` turns automatic advance on or off.
- A `tick` turns a finished page just when automatic advance or fast-forward is on, and the page has stayed for the time that the pace gives.

**Fast-forward**

Fast-forward goes by the record of what's been seen, which `seen()` returns. The proofs keep it from skipping unseen text that isn't filled in. That it also stops at a piece that the player has never been shown is only tested.

- It shows no character that the record doesn't have as seen, and turns no page that has one. The exception is text that comes back after a load or a change of box. If any of that is unseen, fast-forward stops on that tick.
- Nothing but unseen text, choices or your own call turns it off, and one `tick` shows all that it may of a page.
- The record starts empty, or as you loaded it, and never shrinks. It grows by just what was shown, so never by the pages before a bookmark. It means the same text in any box.
- Which entry a passage has in the record depends only on its id, its speaker, the text that isn't filled in, and where its pieces are.
- Once a passage has been played from `start` to its end, without `set_box` or `close`, nothing but its choices stops fast-forward when it's started again, whatever is filled in and in any box.
- If a passage was left partway, new values don't let fast-forward go any further into the text that isn't filled in.

**Crashes**
- `start`, `close`, `press` and a `tick` that isn't negative never panic.
- A tick or a press never loops forever, even if every delay is 0.

### What's only tested

Wrapping is compared with a plain model, and so are long games with generated passages, paces, calls, loads and changes of box. Quotes and lingering are checked on speech that's written a word at a time, with English, German, French and Chinese punctuation. These things are tested, but not proved:

- Where a word begins, which word a quote belongs to, that lines and pages are filled, and where a word that's wider than the box is split.
- Where one character ends and the next begins, which spaces get a glyph, and each glyph's style and width.
- The timing of the typing: speeds, pauses, lingering, and that each cue falls due at its place in the text.
- How much comes back after a load or a change, and so what's in the remainder: the rest of a word, the pauses that are skipped, and whether the page is finished. That the same box gives the same pages.
- Saving a bookmark as JSON or bytes, and refusing one whose place can't be in the passage.
- That a different id, speaker, words or pieces make a passage unseen, which goes by a hash of them, and saving what has been seen.
- That marking text as filled in changes neither how it looks nor when it appears. What's proved above about text does cover values.
- When a filled-in piece counts as seen, and how far fast-forward goes into one that was cut short.
- That with new values, fast-forward gets through all that was shown of a passage that was left partway, or read across loads and changes of box.
- That the examples above can be released from another project, and print what they say.

### What's checked at run time

A negative time, pause or box size, a box with no lines, or a speed below 1 is the caller's mistake, and is caught by the compiler or by a panic. On every call, `Script.new` checks that the Unicode library's characters aren't empty and reach the end of the text, and it checks some of its own indexes and sums. If anything is filled in, it also checks that the record's count never falls from one character to the next, which the proofs about the record rely on. So do `resume` and `set_box`, and `bookmark` checks its indexes.
