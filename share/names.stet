// When two measurements' names count as the same.
import unicode

// Two names are the same if their keys are. That ignores capitals, how long a run of white space
// is, and characters that show nothing. Letters that only look alike still differ.
pub fn name_key(name: Str) -> Text {
  var shown = ""
  for letter in name.chars {
    if letter.is_space() or letter == braille_blank {
      shown.push(' ')
    } else if not shows_nothing(letter) {
      shown.push_char(letter)
    }
  }

  unicode.name_key(unicode.words(shown).join(" "))
}

// Unicode calls this a symbol, but it's drawn as a space.
const braille_blank: Char = '\u{2800}'

// Browsers also draw nothing for the signs of annotations and embedded objects.
fn shows_nothing(letter: Char) -> Bool {
  unicode.is_default_ignorable(letter)
    or unicode.category(letter) is :control
    or letter is '\u{fff9}'..='\u{fffc}'
}
