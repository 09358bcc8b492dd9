import ./beats { fraction_text, ticks_per_beat }
import ./phrase { written }

const three = written("ta ki ta")
const four = written("ta ka di mi")
const five = written("ta di gi na tom")

expect are_even(five, five, five)
expect are_even(three, four, five) and are_even(five, four, three)
expect not are_even(three, five, four) and not are_even(three, four, four)
expect not are_even(four, written("ta ka ju nu"), four)

test "a growing ending in fives lands half a beat after the tenth beat has gone" {
  ending = Ending { trio: Trio { first: three, second: four, third: five }, gap: 2, nadai: :five }
  passages = ending.passages(10 * ticks_per_beat + 1260)
  expect ending.formula() == "3 (2) 4 (2) 5" and ending.trio.shape() == :growing

  // Sixteen pulses are 3 1/5 beats, and 10 1/2 less that is 7 3/10.
  expect passages.map(passage => fraction_text(passage.start))
    == ["7 3/10", "7 9/10", "8 3/10", "9 1/10", "9 1/2"]
  notes = passages.flat_map(passage => passage.notes())
  expect notes.map(note => note.syllable else ",").join(" ")
    == "ta ki ta , , ta ka di mi , , ta di gi na tom"
  expect fraction_text(notes[15].start) == "10 3/10" and fraction_text(notes[15].end) == "10 1/2"
}
