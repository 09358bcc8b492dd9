import json
import ./beats { fraction_text, ticks_per_beat }
import ./phrase { written }

const three = written("ta ki ta")
const four = written("ta ka di mi")
const five = written("ta di gi na tom")

expect are_even(five, five, five)
expect are_even(three, four, five) and are_even(five, four, three)
expect not are_even(three, five, four) and not are_even(three, four, four)
expect not are_even(four, written("ta ka ju nu"), four)

test "a growing ending in fives lands half a beat after the tenth beat has gone" {
  ending = Ending { trio: Trio { first: three, second: four, third: five }, gap: 2, nadai: :five }
  passages = ending.passages(10 * ticks_per_beat + 1260)
  expect ending.formula() == "3 (2) 4 (2) 5" and ending.shape() == :growing

  // Sixteen pulses are 3 1/5 beats, and 10 1/2 less that is 7 3/10.
  expect passages.map(passage => fraction_text(passage.start))
    == ["7 3/10", "7 9/10", "8 3/10", "9 1/10", "9 1/2"]
  notes = passages.flat_map(passage => passage.notes())
  expect notes.map(note => note.syllable else ",").join(" ")
    == "ta ki ta , , ta ka di mi , , ta di gi na tom"
  expect fraction_text(notes[15].start) == "10 3/10" and fraction_text(notes[15].end) == "10 1/2"
}

const fives = Trio { first: five, second: five, third: five }
const rising = Trio { first: three, second: four, third: five }

test "a formula gives each statement's repeats, and its shape goes by their whole lengths" {
  endings = Pattern.all.map(pattern => Ending { trio: fives, gap: 3, nadai: :four, pattern })
  expect endings.map(ending => (ending.formula(), ending.size(), ending.shape())) == [
    ("5 (3) 5 (3) 5", 21, :same),
    ("5×2 (3) 5×2 (3) 5×2", 36, :same),
    ("5×3 (3) 5×3 (3) 5×3", 51, :same),
    ("5×4 (3) 5×4 (3) 5×4", 66, :same),
    ("5 (3) 5×2 (3) 5×3", 36, :growing),
    ("5×2 (3) 5×3 (3) 5×4", 51, :growing),
    ("5×3 (3) 5×2 (3) 5", 36, :shrinking),
    ("5×4 (3) 5×3 (3) 5×2", 51, :shrinking),
  ]
  expect Ending { trio: rising, gap: 0, nadai: :four, pattern: :twice }.formula()
    == "3×2 + 4×2 + 5×2"
}

test "repeats follow one another with no gap, and are counted" {
  ending = Ending { trio: fives, gap: 2, nadai: :four, pattern: :one_two_three }
  passages = ending.passages(34 * 630)
  expect passages.map(passage => passage.start / 630) == [0, 5, 7, 12, 17, 19, 24, 29]
  expect passages.map(passage => passage.saying.map(it => "{it.number}/{it.out_of}") else "-")
    == ["-", "-", "1/2", "2/2", "-", "1/3", "2/3", "3/3"]
}

test "three different phrases can't be read with times that step" {
  saved = json.encode(Ending { trio: rising, gap: 0, nadai: :four, pattern: :twice })
  expect json.try_decode<Ending>(saved.replace("twice", "thrice"))?.pattern == :thrice
  expect json.try_decode<Ending>(saved.replace("twice", "one_two_three")) is none
}

test "a gap says its whole phrase, pauses and all, and is then silent" {
  silent = Ending { trio: fives, gap: 6, nadai: :four }
  struck = Ending { ..silent, gap_phrase: written("tam , ta") }
  expect silent.gap_words() is none and struck.gap_words() == "tam , ta , , ,"
  expect Ending { ..struck, gap: 3 }.gap_words() == "tam , ta"
  expect struck.formula() == "5 (6) 5 (6) 5"
  expect struck.passages(0).filter(passage => passage.role == :gap).map(passage => passage.pulses)
    == List.filled(2, written("tam , ta , , ,").pulses)
}

test "a phrase that's in both the statements and the gaps is reworded wherever it can be" {
  ending = Ending { trio: rising, gap: 4, nadai: :four, gap_phrase: three }
  other = written("na na na")
  expect ending.reworded(three, other).trio.first == other
  expect ending.reworded(three, other).gap_phrase == other

  // Either way a phrase is lost, and rewording it back restores the ending.
  uneven = ending.reworded(three, written("na"))
  expect uneven.trio == rising and uneven.reworded(written("na"), three) == ending
  same = Ending { ..ending, trio: Trio { first: three, second: three, third: three } }
  expect same.reworded(three, five).gap_phrase == three
  expect same.reworded(three, five).reworded(five, three) == same
}
