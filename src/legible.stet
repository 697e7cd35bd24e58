// Which characters someone could see on a screen.
import calls
import unicode

// Unicode counts these as ordinary characters, but they're drawn as nothing: the blank Braille
// cell, the object placeholder, two Egyptian blanks, the Khitan filler and the null notehead.
const blanks: [Char] = ['\u{2800}', '\u{fffc}', '\u{13441}', '\u{13442}', '\u{16fe4}', '\u{1d159}']

pub fn shows(char: Char) -> Bool {
  char != ' '
    and unicode.is_printable(char)
    and not unicode.is_default_ignorable(char)
    and not blanks.has(char)
}

pub fn shows_something(text: Str) -> Bool {
  for char in text.chars {
    if shows(char) { return true }
  }

  false
}

// Call this on any new text that mustn't be blank. `field` is where the form shows the refusal.
pub fn check_shows(text: Str, field: Str? = none) {
  if not shows_something(text) {
    fail calls.invalid("That looks blank. Enter something that can be read.", field: field)
  }
}
