expect length_text(0) == "0 beats"
expect length_text(ticks_per_beat) == "1 beat"
expect length_text(2 * Nadai.four.pulse) == "1/2 beat"
expect length_text(19 * Nadai.four.pulse) == "4 3/4 beats"

test "pulses of different subdivisions add up exactly" {
  expect fraction_text(Nadai.three.pulse + Nadai.five.pulse + Nadai.seven.pulse) == "71/105"
  expect fraction_text(Nadai.eight.pulse + Nadai.nine.pulse) == "17/72"
}

test "a position counts its cycle and its beat from 1" {
  expect position_text(0, 8) == "cycle 1, beat 1"
  expect position_text(8 * ticks_per_beat - Nadai.seven.pulse, 8) == "cycle 1, beat 8 + 6/7"
  expect position_text(8 * ticks_per_beat, 8) == "cycle 2, beat 1"
  expect position_text(8 * ticks_per_beat + Nadai.two.pulse, 3) == "cycle 3, beat 3 + 1/2"
}

test "a fraction is in its lowest terms" {
  for ticks in 0..ticks_per_beat {
    Mixed { over, under, .. } = mixed(ticks)
    expect every factor in 2..=7 { over % factor != 0 or under % factor != 0 }
  }
}
