// The two hashes that a passage is known by in players' saves. A bookmark has its words key, and
// the record of what's seen has its seen key. They're hashed so that a save doesn't have to hold
// the whole story.

import codec
import sha256
import ./passage { Passage, Wording }

// Returns a passage's words key and its seen key.
pub fn of<Style: Owned + Copy, Cue: Owned + Copy>(passage: Passage<Style, Cue>) -> (Text, Text) {
  claim result.0 == words_key(passage.id, passage.speaker, passage.words())
  claim result.1 == seen_key(passage.id, passage.speaker, passage.wording())

  by_words = words_key(passage.id, passage.speaker, passage.words())
  wording = passage.wording()
  if wording.places.is_empty() { return (by_words, by_words) }
  (by_words, pieces_key(passage.id, passage.speaker, wording))
}

// This covers the words as they're shown, with the values that are filled in.
pub fn words_key(id: Str, speaker: Str, words: Str) -> Text {
  hash("{id.size}:{id}{speaker.size}:{speaker}{words}")
}

// This leaves the values out, so a passage is unseen if it's rewritten, but not for a new value.
pub spec fn seen_key(id: Str, speaker: Str, wording: Wording) -> Text {
  if wording.places.is_empty() {
    words_key(id, speaker, wording.text)
  } else {
    pieces_key(id, speaker, wording)
  }
}

// What `words_key` hashes begins with a digit, so no passage that has a piece filled in shares a
// seen key with one that has none.
fn pieces_key(id: Str, speaker: Str, wording: Wording) -> Text {
  places = wording.places.map(place => "{place}").join(",")
  hash("@{places}:{id.size}:{id}{speaker.size}:{speaker}{wording.text}")
}

fn hash(text: Str) -> Text { codec.hex(sha256.sha256(text)[..16]) }
