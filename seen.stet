// Remembers how much of each passage the player has been shown.

import bytes { Bytes }
import json { Json }

// Save this with the game. It counts text and not pages, so it holds for any box or font.
pub type Seen { characters: Map<Text, Size> = Map() }

pub Seen is Json, Bytes

pub fn Seen.new() -> Seen {
  claim every key: Text { result.count(key) == 0 }

  Seen {}
}

// How much has been seen from the start of the passage with this seen key. ruler.stet says what's
// counted.
internal fn Seen.count(self, key: Str) -> Size { @characters.get(key) else 0 }

internal fn Seen.record(edit self, key: Str, count: Size) {
  if count > @count(key) { @characters[key] = count }
}
