import ./ending { Trio }
import ./phrase { written }
import ./tala { Preset }

const three = written("ta ki ta")
const four = written("ta ka di mi")
const five = written("ta di gi na tom")

fn with_three_phrases() -> Lesson {
  var lesson = Lesson(Preset.adi.tala())
  for phrase in [three, four, five] {
    lesson.add_phrase(phrase)
    lesson.add_clip(phrase, :four)
  }

  lesson
}

test "a shorter tala pulls the landing back to its last beat" {
  var lesson = Lesson(Preset.adi.tala())
  lesson.set_landing(Landing { cycle: 2, beat: 6, offset: 630 })
  lesson.set_tala(Preset.rupaka.tala())
  expect lesson.landing == Landing { cycle: 2, beat: 2, offset: 630 }
}

test "a phrase can't be there twice, and the lists have limits" {
  var lesson = with_three_phrases()
  expect lesson.add_phrase(four) fails :phrase_exists
  expect lesson.reword(three, four) fails :phrase_exists
  for count in 4..=max_phrases { lesson.add_phrase(written("na ".repeat(count))) }
  expect lesson.add_phrase(written("tom")) fails :phrases_full
  for _ in 4..=max_clips { lesson.add_clip(three, :four) }
  expect lesson.add_clip(three, :four) fails :clips_full
  lesson.remove_clip(7)
  lesson.add_clip(three, :four)
  expect lesson.clips.size == max_clips
}

test "rewording a phrase reaches its clips, and the ending while that stays even" {
  var lesson = with_three_phrases()
  lesson.choose(Ending {
    trio: Trio { first: three, second: four, third: five },
    gap: 1,
    nadai: :four,
  })

  other_four = written("ta ka ju nu")
  lesson.reword(four, other_four)
  expect lesson.clips.map(clip => clip.phrase) == [three, other_four, five]
  expect lesson.ending?.trio.second == other_four

  lesson.reword(other_four, written("ta ka"))
  expect lesson.ending?.trio.second == other_four
  expect not lesson.closing_phrases().has(other_four)
}

test "a clip moves to the place that's asked for" {
  var lesson = with_three_phrases()
  lesson.move_clip(0, 2)
  expect lesson.clips.map(clip => clip.id) == [1, 2, 0]
  lesson.move_clip(2, 0)
  expect lesson.clips.map(clip => clip.id) == [2, 1, 0]
}

test "a saved lesson reads back, unless it has been made unsound" {
  lesson = with_three_phrases()
  saved = json.encode(lesson)
  expect json.try_decode<Lesson>(saved) == lesson
  for (sound, unsound) in [
    (`"beat":0`, `"beat":8`),
    (`"id":1`, `"id":0`),
    (`"offset":0`, `"offset":1`),
  ] {
    expect saved.contains(sound)
    expect json.try_decode<Lesson>(saved.replace(sound, unsound)) is none
  }
}
