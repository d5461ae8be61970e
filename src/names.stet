// Makes a name fit to show, and to compare. That's done as it's read, so it also covers names that
// were saved long ago, which nobody can change.
import unicode
import ../share/visibility { is_invisible, is_visible }

// Everyone whom ADMIN_EMAIL adds has this name, and nobody else may take it.
pub const admin = "Admin"

// Leaves out whatever would hide the name's start, or rearrange the sentence that it's in.
pub fn readable(typed: Str) -> Text {
  var safe = ""
  for c in typed.chars {
    if c.is_space() or not c.is_unsafe_to_print() { safe.push_char(c) }
  }

  // Some scripts and emoji need invisible characters inside a word or at its end.
  words = unicode.words(safe).map(word => Text(unicode.split_prefix_where(word, is_invisible).1))
  name = words.filter(word => not word.is_empty()).join(" ")
  if name.is_empty() { "Unnamed" } else { name }
}

// Two names count as the same if they have the same key.
pub fn key(typed: Str) -> Text {
  var visible = ""
  for c in readable(typed).chars {
    if is_visible(c) { visible.push_char(c) }
  }

  unicode.name_key(visible)
}
