import ./examples { Example }
import ./phrase { written }

test "a lesson comes through a link unchanged, in any script" {
  var lesson = each(Example.adi, :rupaka, :chapu, :blank).lesson()
  lesson.add_phrase(written("த தி , கி ண தோம்"))
  expect lesson_in(fragment_for(lesson)) == lesson
}

test "a link can't bring in an uneven ending, or a syllable that's really two" {
  sound = json.encode(Example.adi.lesson())
  (before, after) = each((`"third":{"pulses":[`, `"third":{"pulses":["ta",`), (`"ki"`, `"ki ta"`))
  expect sound.contains(before)
  expect lesson_in(prefix + codec.base64_url(sound.replace(before, after))) is none
}
