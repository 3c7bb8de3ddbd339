// What a layout may be called, and how its name is read and written.
import unicode
import ./symbols

pub type Name = Text where is_name(it)

fn is_name(text: Str) -> Bool {
  not text.is_empty()
    and text.chars.all(char => unicode.is_letter(char) or char is '0'..='9' | '-' | '_')
}

// These fillers are the only letters that can't be seen. A name may have them as their codes.
const unseen_letters = ['\u{115f}', '\u{1160}', '\u{3164}', '\u{ffa0}']

pub fn spell_name(name: Name) -> Text { name.chars.map(symbols.spell_char).join("") }

// Reads those codes, and joins any letter that was written as a base and a combining accent. A
// valid name isn't composed, since that replaces a few letters, and a decompiled layout keeps its
// name.
pub fn read_name(word: Str) -> Text {
  if is_name(word) { return word }

  var name: Text = word
  for letter in unseen_letters { name = name.replace(symbols.spell_char(letter), "{letter}") }
  if is_name(name) { name } else { unicode.nfc(name) }
}
