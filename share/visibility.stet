// Which characters count as drawing nothing. That really depends on the font, so this is a fixed
// rule that leaves some out.
import unicode

pub fn is_invisible(c: Char) -> Bool {
  unicode.is_default_ignorable(c) or unicode.category(c) is :control | :format or is_filler(c)
}

// Unicode calls these symbols or marks, but they draw nothing by themselves.
table is_filler(c: Char) -> Bool {
  '\u{2800}'  => true  // a blank Braille cell
  '\u{2d7f}'  => true  // the Tifinagh consonant joiner
  '\u{fffc}'  => true  // the object replacement character
  '\u{16fe4}' => true  // the Khitan filler
  '\u{1d159}' => true  // a null notehead
  else        => false
}

pub fn is_visible(c: Char) -> Bool { not c.is_space() and not is_invisible(c) }

// Returns false if the text is nothing but spaces and invisible characters.
pub fn has_visible(text: Str) -> Bool {
  for c in text.chars {
    if is_visible(c) { return true }
  }

  false
}
