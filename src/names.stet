// The sizes' names, as they're read from the sizes file and the contracts file.
import unicode
import ./sheet { Invalid }

pub type Name = Text where not it.is_empty(), "can't be blank"

// Cleans the name in a row, and adds it to those `seen` in its file. A name that's then blank is
// refused with the message `if_blank`, and one that was seen before is refused too.
pub fn read_unique(typed: Str, edit seen: Set<Text>, if_blank: Str) -> Name {
  name = as_printed(typed)
  if name.is_empty() { fail Invalid { message: if_blank } }
  if seen.has(name) { fail Invalid { message: "size {name} is listed twice" } }
  seen.add(name)
  name
}

// The report's columns are two spaces apart, so a name with a wider gap could pass for a name and a
// mark. And names that differ only in what isn't printed would look like one size.
fn as_printed(typed: Str) -> Text {
  words = unicode.split_where(typed, c => c.is_space() or c.is_unsafe_to_print())
  unicode.nfc(words.map(word => visible(word)).filter(word => not word.is_empty()).join(" "))
}

fn visible(word: Str) -> Text {
  unicode.split_where(word, c => unicode.is_default_ignorable(c)).join("")
}
