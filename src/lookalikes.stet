// Finds the names that a shopper couldn't tell apart.

import unicode

// Returns a flag for each name, which says whether another in the list looks the same.
pub fn find(names: [Str]) -> List<Bool> {
  var first_rows = Map<Text, Size>(), has_lookalike = List.filled(names.size, false)
  for row, name in names {
    first = first_rows.get_or_insert(outline(name), row)
    if first != row {
      has_lookalike[first] = true
      has_lookalike[row] = true
    }
  }

  has_lookalike
}

// Keeps just what a reader would notice, so two names look the same if their outlines are equal.
pub fn outline(name: Str) -> Text {
  // The order matters. Taking some punctuation apart leaves an accent, so that's dropped first. And
  // `name_key` only joins a letter to its accent once there's nothing between them.
  unicode.name_key(noticed_part(unicode.nfkd(noticed_part(name))))
}

fn noticed_part(text: Str) -> Text {
  var kept = ""
  for char in text.chars {
    if is_noticed(char) { kept.push_char(char) }
  }

  kept
}

fn is_noticed(char: Char) -> Bool {
  // The short names of the categories of letters, marks, numbers and symbols start with these.
  unicode.category(char).label[0] is 'L' | 'M' | 'N' | 'S'
    and not unicode.is_default_ignorable(char)
    and char != '\u{fffd}'  // A character that's unsafe to print is shown as this one.
}

// Of the characters that an outline drops, these are the ones that don't even show as a space.
pub fn is_invisible(char: Char) -> Bool {
  (unicode.category(char).label is "Cc" | "Cf" or unicode.is_default_ignorable(char))
    and not char.is_space()
}
