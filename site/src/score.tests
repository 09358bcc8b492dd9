import ./beats { Nadai, fraction_text }
import ./examples { Example }
import ./fitting { Search, offers }
import ./lesson { Cycle, Landing }
import ./phrase { written }
import ./samples { Said, Sketch, counted_out, hands_of, largest }
import ./tala { Preset }

test "each example's ending follows straight on from its clips" {
  lesson = each(Example.adi, :rupaka, :chapu, :struck).lesson()
  expect standing_in(lesson) is :lands(offer) and offer.start == room_in(lesson).from
}

test "the score says which syllable and which hand go with a moment" {
  score = score_of(Example.adi.lesson())
  expect fraction_text(score.landing) == "16 1/2" and fraction_text(score.end) == "24"

  // Four beats of chatusra come first, so the fifth beat is in tisra.
  expect score.note_at(4 * 2520 + 839)?.syllable == "ta"
  expect score.note_at(4 * 2520 + 840)?.syllable == "ki"
  expect score.hand_at(4 * 2520 + 840) == :clap and score.hand_at(9 * 2520) == :little
  expect score.note_at(score.landing - 1)?.syllable == "tom"
  expect score.note_at(score.landing) is none
}

test "an ending that loses its room or a phrase is left out whole" {
  var crowded = Example.adi.lesson()
  crowded.add_clip(written("ta"), :seven)
  expect standing_in(crowded) == :too_long(360)
  expect score_of(crowded).notes.all(note => note.role is :clip(_))

  var unticked = Example.adi.lesson()
  unticked.set_closing(written("ta , di , gi na tom"), false)
  expect standing_in(unticked) == :phrase_gone
}

test "the position that's named never goes backward in a rest" {
  var lesson = Example.adi.lesson()
  lesson.choose(none)
  score = score_of(lesson)

  // The clips end at 9 3/4 beats, and the landing is at 16 1/2.
  named = [38, 39, 41, 65, 67].map(quarters => score.landmark_at(quarters * 630 + 1))
  expect named.map(fraction_text) == ["9 1/2", "9 3/4", "10", "16", "16 1/2"]
}

type Few = Int where 1 <= it <= 9

test "any offer, once it's chosen, is heard whole and ends on the landing" (
  preset: Preset,
  cycle: Cycle,
  beat: Few,
  between: Nadai,
  clips: [(Few, Nadai); 3],
  nadai: Nadai,
  pick: u16,
) {
  var lesson = Example.adi.lesson()
  for id in 0..5 { lesson.remove_clip(id) }
  for (repeats, speed) in clips { lesson.add_clip(written("ta"), speed, repeats) }
  lesson.set_tala(preset.tala())
  lesson.set_landing(Landing { cycle, beat, offset: between.pulse })
  found = offers(lesson.closing_phrases(), Search { room: room_in(lesson), nadai, longest_gap: 3 })
  if found.is_empty() { return }
  ending = found[pick % found.size].ending
  lesson.choose(ending)

  notes = score_of(lesson).notes
  spoken = notes.filter(note => note.role is :statement(_)).map(note => note.syllable)
  expect spoken == ending.trio.first.pulses + ending.trio.second.pulses + ending.trio.third.pulses
  expect every i in 1..notes.size { notes[i - 1].end <= notes[i].start }
  beats = cycle * preset.tala().size + min(beat, preset.tala().size - 1)
  expect notes.last()?.end == beats * 2520 + 2520 / between.per_beat
}

fn expect_as_counted_out(lesson: Lesson) {
  score = score_of(lesson)
  said = counted_out(lesson)
  expect score.notes.map(note => Said { start: note.start, end: note.end, syllable: note.syllable })
    == said
  for pulse in said {
    for at in [pulse.start, pulse.end - 1] { expect score.note_at(at)?.start == pulse.start }
  }

  hands = hands_of(lesson)
  expect score.end == hands.size * 2520
  for beat, hand in hands {
    expect score.hand_at(beat * 2520) == hand and score.hand_at(beat * 2520 + 2519) == hand
  }
}

test "a score is its lesson, counted out pulse by pulse" (sketch: Sketch) {
  expect_as_counted_out(sketch.lesson())
}

test "the largest lesson's score is as counted out, with an ending in any subdivision" {
  for nadai in Nadai.all {
    expect standing_in(largest(nadai)) is :lands(_)
    expect_as_counted_out(largest(nadai))
  }
}
