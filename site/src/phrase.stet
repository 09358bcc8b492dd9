// A phrase is a row of pulses, each a spoken syllable or a pause. It has no speed of its own.
import json { Json }
import unicode

pub const max_pulses = 32
pub const max_letters = 10

pub type Syllable = Text
  where 1 <= it.char_count() <= max_letters and not it.has(' ') and not it.has(',')

// A pause is none.
pub type Pulse = Syllable?

pub data Phrase { pulses: List<Pulse> } where 1 <= pulses.size <= max_pulses

pub Phrase is Json

// A clip of silence. It's the only phrase that isn't typed.
pub const rest = Phrase { pulses: [none] }

pub type Misspelling = no_syllables | too_many_pulses(Int) | long_syllable(Text)

// Reads the usual notation, in which a comma is a pause of one pulse and a semicolon is two.
// Teachers also write a dot for a pause, and hyphens between syllables.
pub fn parse(text: Str) -> Phrase {
  claim if succeeds {
    any pulse in result.pulses { pulse is not none }
  }

  // No pulse is counted that the teacher can't see.
  claim if succeeds {
    every pulse in result.pulses {
      if pulse is some(syllable) { can_be_seen(syllable) }
    }
  }

  // Nor is one that she can't say.
  claim if succeeds {
    every pulse in result.pulses {
      if pulse is some(syllable) { syllable.chars.any(letter => unicode.is_letter(letter)) }
    }
  }

  // Every word and pause that she can see is a pulse, in its place, and there are no others.
  claim if succeeds {
    result.pulses.map(pulse => pulse else ",")
      == spaced_out(text).word_list().filter(word => can_be_seen(word))
  }

  phrase_of(spaced_out(text).words().list().filter(word => can_be_seen(word)))
}

fn phrase_of(words: [Str]) -> Phrase {
  var pulses = List<Pulse>()
  for word in words {
    if word == "," {
      pulses.push(none)
    } else {
      pulses.push(Syllable.of(word) else fail Misspelling.long_syllable(word))
    }
  }

  if pulses.all(pulse => pulse is none) { fail Misspelling.no_syllables }
  if pulses.size > max_pulses { fail Misspelling.too_many_pulses(pulses.size) }
  Phrase { pulses }
}

// Pasted text can have marks that show nothing, such as a zero-width space.
fn can_be_seen(word: Str) -> Bool {
  word.chars.any(
    letter => unicode.is_printable(letter) and not unicode.is_default_ignorable(letter)
  )
}

// Leaves only syllables and commas, with plain spaces between them.
fn spaced_out(text: Str) -> Text {
  var spaced = ""
  for letter in text.chars {
    match letter {
      ',' | '.' => spaced.add(" , ")
      ';' => spaced.add(" , , ")
      '…' => spaced.add(" , , , ")
      '-' | '–' | '|' => spaced.add(" ")
      else => if unicode.trim("{letter}").is_empty() {
        spaced.add(" ")
      } else {
        spaced.push_char(letter)
      }
    }
  }

  spaced
}

pub fn Misspelling.advice(self) -> Text {
  match self {
    :no_syllables => "Write at least one syllable, such as “ta”."
    :too_many_pulses(count) => "That is {count} pulses, and a phrase can have {max_pulses}."
    :long_syllable(word) => "“{word}” is too long for one syllable. Put spaces between syllables."
  }
}

// For phrases that are written in the source, where a mistake is a bug.
pub fn written(text: Str) -> Phrase {
  parse(text) catch _ { panic("a built-in phrase is misspelled") }
}

pub fn Phrase.size(self) -> Int { @pulses.size }

pub fn Phrase.text(self) -> Text { @pulses.map(pulse => pulse else ",").join(" ") }

// Whether typing this phrase out would give it back. One that came from outside may not.
// A syllable that can't be seen passes, since earlier versions of the page put those in links.
pub fn Phrase.can_be_typed(self) -> Bool {
  claim if result {
    any pulse in @pulses { pulse is not none }
  }

  typed = phrase_of(spaced_out(@text()).words().list()) catch _ { return false }
  typed == self
}
