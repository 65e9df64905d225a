// Lets a test go through Unicode's own tables, so that it doesn't share a list with the code.

import unicode

// Returns each character that has one of Unicode's properties, such as Punctuation.
pub fn all_with(property: Str) -> List<Text> {
  ranges = unicode.property_ranges(property) else panic("Unicode has that property")
  var all = List<Text>()
  for range in ranges.chunks(2) {
    for code in range[0]..=range[1] {
      if Char.of(u32(code)) is some(char) { all.push("{char}") }
    }
  }

  all
}
