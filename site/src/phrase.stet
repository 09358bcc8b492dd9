// A phrase is a row of pulses, each a spoken syllable or a pause. It has no speed of its own.
import json { Json }
import unicode

pub const max_pulses = 32
pub const max_letters = 10

pub type Syllable = Text
  where 1 <= it.char_count() <= max_letters and not it.has(' ') and not it.has(',')

// A pause is none.
pub type Pulse = Syllable?

// How a pulse is written, wherever it's shown.
pub fn spelling_of(pulse: read Pulse) -> Str { pulse else "," }

pub data Phrase { pulses: List<Pulse> } where 1 <= pulses.size <= max_pulses

pub Phrase is Json

// What a silent clip says, which the Clips tab calls "Rest". It's the only phrase that isn't typed.
pub const one_pause = Phrase { pulses: [none] }

pub type Misspelling = no_syllables | too_many_pulses(Int) | long_syllable(Text) | no_letter(Text)

// Reads the usual notation, in which a comma is a pause of one pulse and a semicolon is two.
// Teachers also write a dot for a pause, and dashes or bar lines between syllables. Any other mark
// that stands alone may or may not mean a pause, so it's refused.
pub fn parse(text: Str) -> Phrase {
  claim if succeeds {
    any pulse in result.pulses { pulse is not none }
  }

  // No pulse is counted that the teacher can't see.
  claim if succeeds {
    every pulse in result.pulses {
      if pulse is some(syllable) { can_be_seen(syllable) }
    }
  }

  // Nor is one that she can't say.
  claim if succeeds {
    every pulse in result.pulses {
      if pulse is some(syllable) { syllable.chars.any(letter => unicode.is_letter(letter)) }
    }
  }

  // Every word and pause that she can see is a pulse, in its place, and there are no others.
  claim if succeeds { result.pulses.map(pulse => pulse else ",") == words_in(text) }

  // Words with letters in them are refused only if there are too many, or one is too long.
  spec typed = words_in(text)
  claim succeeds
    == (typed.size <= max_pulses
      and typed.any(word => word != ",")
      and typed.all(word => word == "," or (has_letter(word) and Syllable.of(word) is not none)))

  words = words_in(text)
  if words.first_where(word => word != "," and not has_letter(word)) is some(word) {
    fail Misspelling.no_letter(word)
  }

  var pulses = List<Pulse>()
  for at, word in words {
    invariant pulses.size == at
    invariant every done in 0..at { (pulses[done] else ",") == words[done] }

    if word == "," {
      pulses.push(none)
    } else {
      pulses.push(Syllable.of(word) else fail Misspelling.long_syllable(word))
    }
  }

  if pulses.all(pulse => pulse is none) { fail Misspelling.no_syllables }
  if pulses.size > max_pulses { fail Misspelling.too_many_pulses(pulses.size) }
  Phrase { pulses }
}

fn words_in(text: Str) -> List<Text> {
  spaced_out(text).words().list().filter(word => can_be_seen(word)).map(word => Text(word))
}

// Pasted text can have marks that show nothing, such as a zero-width space. A few are even letters.
fn shows(character: Char) -> Bool {
  unicode.category(character) is not (:control | :format)
    and not unicode.is_default_ignorable(character)
}

fn can_be_seen(word: Str) -> Bool { word.chars.any(character => shows(character)) }

fn has_letter(word: Str) -> Bool {
  word.chars.any(character => unicode.is_letter(character) and shows(character))
}

// Unicode classes the minus sign as a symbol, but it looks just like the rest.
fn is_dash(character: Char) -> Bool {
  unicode.category(character) == :dash_punctuation or character == '\u{2212}'
}

// Leaves only words and commas, with plain spaces between them.
fn spaced_out(text: Str) -> Text {
  var spaced = ""
  for letter in text.chars {
    match letter {
      ',' | '，' | '.' | '．' => spaced.add(" , ")
      ';' | '；' => spaced.add(" , , ")
      '…' => spaced.add(" , , , ")
      '|' | '｜' | '।' | '॥' => spaced.add(" ")
      else => if is_dash(letter) or unicode.trim("{letter}").is_empty() {
        spaced.add(" ")
      } else {
        spaced.push_char(letter)
      }
    }
  }

  spaced
}

pub fn Misspelling.advice(self) -> Text {
  match self {
    :no_syllables => "Write at least one syllable, such as “ta”."
    :too_many_pulses(count) => "That is {count} pulses, and a phrase can have {max_pulses}."
    :long_syllable(word) => "“{word}” is too long for one syllable. Put spaces between syllables."
    :no_letter(word) => "“{word}” has no letter in it. Write a comma for a pause, or leave it out."
  }
}

// For phrases that are written in the source, where a mistake is a bug.
pub fn written(text: Str) -> Phrase {
  parse(text) catch _ { panic("a built-in phrase is misspelled") }
}

pub fn Phrase.size(self) -> Int { @pulses.size }

pub fn Phrase.text(self) -> Text { @pulses.map(pulse => spelling_of(pulse)).join(" ") }

// Whether typing has ever given this phrase, in any version of the page. One that came from outside
// may not pass.
pub fn Phrase.can_be_linked(self) -> Bool {
  claim if result {
    any pulse in @pulses { pulse is not none }
  }

  @pulses.any(pulse => pulse is not none)
    and not @pulses.any(pulse => pulse is some(syllable) and syllable.chars.any(was_always_a_break))
}

// Students have links with syllables such as "॥" and "ta—ta", so this list mustn't grow when
// `spaced_out` learns another mark.
fn was_always_a_break(character: Char) -> Bool {
  character.is_space() or character is '\u{feff}' | ',' | '.' | ';' | '…' | '-' | '–' | '|'
}
