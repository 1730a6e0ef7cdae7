// What people type for others to read.
import unicode

const braille_blank = '\u{2800}'  // Unicode counts this as a symbol.

// Text that isn't blank can still show as nothing, as a soft hyphen does.
pub fn is_readable(text: Str) -> Bool {
  for character in text.chars {
    is_hidden =
      character is ' ' or character == braille_blank or unicode.is_default_ignorable(character)
    if unicode.is_printable(character) and not is_hidden { return true }
  }

  false
}
