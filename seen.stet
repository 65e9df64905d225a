// Remembers how much of each passage the player has been shown.

import bytes { Bytes }
import codec
import json { Json }
import sha256

// Save this with the game. It counts characters and not pages, so it holds for any box or font.
pub type Seen { characters: Map<Text, Size> = Map() }

pub Seen is Json, Bytes

pub fn Seen.new() -> Seen {
  claim every passage: Text { result.count(passage) == 0 }

  Seen {}
}

// The words are part of the key, so a passage that has been rewritten, or that has another name or
// number filled in, is unseen. They're hashed so that a save doesn't have to hold the whole story.
internal fn key(id: Str, speaker: Str, text: Str) -> Text {
  codec.hex(sha256.sha256("{id.size}:{id}{speaker.size}:{speaker}{text}")[..16])
}

// How many characters from the passage's start have been seen.
internal fn Seen.count(self, passage: Str) -> Size { @characters.get(passage) else 0 }

internal fn Seen.record(edit self, passage: Str, count: Size) {
  if count > @count(passage) { @characters[passage] = count }
}
