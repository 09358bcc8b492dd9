// How much room a syllable's letters need. Nothing is measured, and devices have different fonts,
// so these widths are generous ones for bold letters.
import unicode
import ./phrase { Pulse, spelling_of }

// In ems, so multiply by a font's size.
pub fn width_of(pulse: read Pulse) -> F64 {
  var hundredths = 0
  for letter in spelling_of(pulse).chars { hundredths += hundredths_for(letter) }
  F64(hundredths) / 100.0
}

fn hundredths_for(letter: Char) -> Int {
  match letter {
    'i' | 'j' | 'l' | ',' => 32
    'f' | 'r' | 't' => 45
    'm' | 'w' => 100
    'a'..='z' | '0'..='9' => 66
    'M' | 'W' | '@' | '%' => 115
    '!'..='~' => 85
    else => match unicode.category(letter) {
      :nonspacing_mark | :format => 30
      :lowercase_letter => 110

      // Some letters and vowel signs of Tamil and Malayalam are this wide.
      else => 140
    }
  }
}
