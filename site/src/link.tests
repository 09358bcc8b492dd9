import ./ending { Ending }
import ./examples { Example }
import ./phrase { Phrase, written }

test "a lesson comes through a link unchanged, in any script" {
  var lesson = each(Example.adi, :rupaka, :chapu, :blank).lesson()
  lesson.add_phrase(written("த தி , கி ண தோம்"))
  expect lesson_in(fragment_for(lesson)) == lesson
}

test "a link can't bring in an uneven ending, or a syllable that's really two" {
  sound = json.encode(Example.adi.lesson())
  (before, after) = each((`"third":{"pulses":[`, `"third":{"pulses":["ta",`), (`"ki"`, `"ki ta"`))
  expect sound.contains(before)
  expect lesson_in(prefix + codec.base64_url(sound.replace(before, after))) is none
}

type Place = entry | clip | ending

fn lesson_with(phrase: Phrase, place: Place) -> Lesson {
  var lesson = Example.adi.lesson()
  match place {
    :entry => lesson.add_phrase(phrase)
    :clip => lesson.add_clip(phrase, :four)
    :ending => {
      trio = Trio { first: phrase, second: phrase, third: phrase }
      lesson.choose(Ending { trio, gap: 0, nadai: :four })
    }
  }

  lesson
}

test "a link can't bring in a syllable that typing would have split or trimmed" {
  place = each(Place.entry, :clip, :ending)
  for syllable in ["ta;ka", "ta.ka", "ta-ka", "ta–ka", "ta|ka", "ta…", "ta\tka", "\u{a0}", ";"] {
    odd = Phrase { pulses: ["ta", syllable] }
    expect lesson_in(fragment_for(lesson_with(odd, place))) is none
  }

  sound = lesson_with(Phrase { pulses: [none, "ta", none] }, place)
  expect lesson_in(fragment_for(sound)) == sound
}

test "a link can't bring in a phrase of pauses alone, except for a clip's rest" {
  place = each(Place.entry, :clip, :ending)
  expect lesson_in(fragment_for(lesson_with(Phrase { pulses: [none, none] }, place))) is none
  resting = lesson_with(Phrase { pulses: [none] }, place)
  expect lesson_in(fragment_for(resting)) == if place == :clip { resting } else { none }
}

test "each of an ending's three phrases is checked" {
  var phrases = ["ta", "ta ka", "ta ki ta"].map(written)
  phrases[each(0..3)].pulses[0] = "ta;ka"
  trio = Trio { first: phrases[0], second: phrases[1], third: phrases[2] }
  var lesson = Example.adi.lesson()
  lesson.choose(Ending { trio, gap: 0, nadai: :four })
  expect lesson_in(fragment_for(lesson)) is none
}
