// Remembers how much of each passage the player has been shown.

import bytes { Bytes }
import codec
import json { Json }
import sha256

// Save this with the game. It counts text and not pages, so it holds for any box or font.
pub type Seen { characters: Map<Text, Size> = Map() }

pub Seen is Json, Bytes

pub fn Seen.new() -> Seen {
  claim every passage: Text { result.count(passage) == 0 }

  Seen {}
}

// The words that a passage has whatever is filled in, and the offset of each piece among them.
pub data Wording { text: Text, places: List<Size> }

// The words are part of the key, so a passage that has been rewritten is unseen. They're hashed so
// that a save doesn't have to hold the whole story.
internal fn key(id: Str, speaker: Str, text: Str) -> Text {
  hash("{id.size}:{id}{speaker.size}:{speaker}{text}")
}

// The key of a passage's entry. What `key` hashes begins with a digit, so no passage that has a
// piece filled in shares an entry with one that has none.
internal fn entry_key(id: Str, speaker: Str, wording: Wording) -> Text {
  if wording.places.is_empty() { return key(id, speaker, wording.text) }
  places = wording.places.map(place => "{place}").join(",")
  hash("@{places}:{id.size}:{id}{speaker.size}:{speaker}{wording.text}")
}

fn hash(text: Str) -> Text { codec.hex(sha256.sha256(text)[..16]) }

// How much has been seen from the passage's start. ruler.stet says what's counted.
internal fn Seen.count(self, passage: Str) -> Size { @characters.get(passage) else 0 }

internal fn Seen.record(edit self, passage: Str, count: Size) {
  if count > @count(passage) { @characters[passage] = count }
}
