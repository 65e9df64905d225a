// A player's place in a passage, for a saved game.

import bytes { Bytes }
import json { Json }
import ./characters
import ./keys
import ./passage { Passage, count_cues }
import ./progress { Progress }

// It has only an id, a hash and counts, so it can be saved whatever the styles and cues are.
pub type Bookmark {
  // The id of the passage to resume.
  pub readonly id: Text,
  // The passage's words key. That covers the values that are filled in, since the place is a count
  // of their characters too. Saves have this field's name.
  internal readonly key: Text,
  internal readonly cue_count: Size,
  internal readonly progress: Progress,
}

pub Bookmark is Json, Bytes

// Why a reader gave no bookmark.
pub type NoBookmark = between_passages | cue_not_taken

NoBookmark is Shown {
  fn text(self) -> Text {
    match self {
      :between_passages => "no passage is being shown"
      :cue_not_taken => "a cue is due, and hasn't been taken"
    }
  }
}

// Why a bookmark can't be used with a passage.
pub type BadBookmark = different_id | different_cue_count | impossible_place

BadBookmark is Shown {
  fn text(self) -> Text {
    match self {
      :different_id => "the bookmark is for a passage with another id"
      :different_cue_count => "the bookmark is for a passage with another number of cues"
      :impossible_place => "the bookmark's place can't be in this passage"
    }
  }
}

// Where a passage was resumed. It starts from its top if its speaker or words have changed.
pub type Resumed = at_bookmark | from_top

internal fn Bookmark.new(id: Str, key: Str, cue_count: Size, progress: Progress) -> Bookmark {
  Bookmark { id, key, cue_count, progress }
}

// Returns where to carry on from. A bookmark comes from a file, so it may hold any numbers.
internal fn Bookmark.find_in<Style: Owned + Copy, Cue: Owned + Copy>(
  self,
  passage: Passage<Style, Cue>,
) -> (Progress, Resumed) fails BadBookmark {
  if @id != passage.id { fail :different_id }
  if @cue_count != count_cues(passage.parts) { fail :different_cue_count }
  if @progress.cues > @cue_count { fail :impossible_place }
  words = passage.words()
  if @key != keys.words_key(passage.id, passage.speaker, words) {
    return (progress.at_top(@progress.cues), :from_top)
  }

  if not @progress.is_possible_in(characters.split(words)) { fail :impossible_place }
  (@progress, :at_bookmark)
}
