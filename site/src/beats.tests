expect length_text(0) == "0 beats"
expect length_text(ticks_per_beat) == "1 beat"
expect length_text(2 * Nadai.four.pulse) == "1/2 beat"
expect length_text(19 * Nadai.four.pulse) == "4 3/4 beats"

test "pulses of different subdivisions add up exactly" {
  expect fraction_text(Nadai.three.pulse + Nadai.five.pulse + Nadai.seven.pulse) == "71/105"
  expect fraction_text(Nadai.eight.pulse + Nadai.nine.pulse) == "17/72"
}

test "a position counts its cycle and its beat from 1" {
  expect position_text(0, 8) == "cycle 1, beat 1"
  expect position_text(8 * ticks_per_beat - Nadai.seven.pulse, 8) == "cycle 1, beat 8 + 6/7"
  expect position_text(8 * ticks_per_beat, 8) == "cycle 2, beat 1"
  expect position_text(8 * ticks_per_beat + Nadai.two.pulse, 3) == "cycle 3, beat 3 + 1/2"
}

test "a fraction is in its lowest terms" {
  for ticks in 0..ticks_per_beat {
    Mixed { over, under, .. } = mixed(ticks)
    expect every factor in 2..=7 { over % factor != 0 or under % factor != 0 }
  }
}

// Reads "3", "1/2" or "4 3/4" as ticks, which it must be exactly.
fn ticks_in(text: Str) -> Int {
  text.words().list().sum(word => {
    (over, under) = word.cut('/')
    ticks = (over.to_int() else panic("not a number")) * 2520
    parts = (under else "1").to_int() else panic("not a number")
    if ticks % parts != 0 { panic("not a whole number of ticks") }
    ticks / parts
  })
}

test "every fraction of a beat reads back exactly, as a length and as a position" {
  for past in 0..2520 {
    for beats in [0, 1, 255] {
      expect ticks_in(fraction_text(beats * 2520 + past)) == beats * 2520 + past
    }

    (on_beat, fraction) = position_text(2520 + past, 8).cut('+')
    expect on_beat.trim() == "cycle 1, beat 2" and ticks_in(fraction else "0") == past
  }
}

test "every beat of every tala has its own name" {
  for size in 2..=32 {
    var at = 0
    for cycle in 1..=8 {
      for beat in 1..=size {
        expect position_text(at, size) == "cycle {cycle}, beat {beat}"
        at += 2520
      }
    }
  }
}
