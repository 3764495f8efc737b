// Finds the names that a shopper couldn't tell apart.

import unicode

// Returns a flag for each name, which says whether another in the list looks the same.
pub fn find(names: [Str]) -> List<Bool> {
  var first_rows = Map<Text, Size>(), has_lookalike = List.filled(names.size, false)
  for row, name in names {
    first = first_rows.get_or_insert(outline(name), row)
    if first != row {
      has_lookalike[first] = true
      has_lookalike[row] = true
    }
  }

  has_lookalike
}

// Keeps just what a reader would notice. It's better to drop too much, since that only makes a
// label longer than it had to be.
fn outline(name: Str) -> Text {
  var kept = ""
  for char in unicode.name_key(unicode.nfkd(name)).chars {
    if is_noticed(char) { kept.push_char(char) }
  }

  kept
}

fn is_noticed(char: Char) -> Bool {
  // The short names of the categories of letters, marks, numbers and symbols start with these.
  unicode.category(char).label[0] is 'L' | 'M' | 'N' | 'S'
    and not unicode.is_default_ignorable(char)
    and char != '\u{fffd}'  // A character that's unsafe to print is shown as this one.
}
