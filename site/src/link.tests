import ./examples { Example }
import ./phrase { Phrase, parse, written }
import ./samples { Place, Sketch, largest, lesson_with, struck_lesson }

test "a lesson comes through a link unchanged, in any script" {
  var lesson = each(Example.adi, :rupaka, :chapu, :struck, :blank).lesson()
  lesson.add_phrase(written("த தி , கி ண தோம்"))
  expect lesson_in(fragment_for(lesson)) == lesson
}

test "a link takes any lesson that the teacher could have entered" (sketch: Sketch, typed: Text) {
  var lesson = sketch.lesson()
  lesson.add_clip(one_pause, sketch.nadai)
  lesson.reword(written("ta"), parse(typed) catch _ { written("tom") }) catch _ {}
  expect lesson_in(fragment_for(lesson)) == lesson
}

expect lesson_in(fragment_for(largest(:five))) == largest(:five)

test "a link that has already been sent still opens" {
  sent = [
    "lesson=eyJ0YWxhIjpbImNsYXAiLCJ3YXZlIl0sImxhbmRpbmciOnsiY3ljbGUiOjEsImJlYXQiOjAsIm9mZnNld",
    "CI6MH0sImVudHJpZXMiOlt7InBocmFzZSI6eyJwdWxzZXMiOlsi4K6k4K-L4K6u4K-NIixudWxsXX0sImlzX2Nsb",
    "3NpbmciOnRydWV9XSwiY2xpcHMiOlt7ImlkIjowLCJwaHJhc2UiOnsicHVsc2VzIjpbbnVsbF19LCJuYWRhaSI6I",
    "nNldmVuIiwicmVwZWF0cyI6M31dLCJlbmRpbmciOnsidHJpbyI6eyJmaXJzdCI6eyJwdWxzZXMiOlsi4K6k4K-L4",
    "K6u4K-NIixudWxsXX0sInNlY29uZCI6eyJwdWxzZXMiOlsi4K6k4K-L4K6u4K-NIixudWxsXX0sInRoaXJkIjp7I",
    "nB1bHNlcyI6WyLgrqTgr4vgrq7gr40iLG51bGxdfX0sImdhcCI6MSwibmFkYWkiOiJuaW5lIn19",
  ].join("")
  lesson = lesson_in(sent) else panic("the link was refused")
  expect lesson.tala == [:clap, :wave] and lesson.closing_phrases() == [written("தோம் ,")]
  expect lesson.clips.map(clip => (clip.phrase, clip.nadai, clip.repeats))
    == [(one_pause, :seven, 3)]
  expect lesson.ending?.formula() == "2 (1) 2 (1) 2" and lesson.ending?.nadai == :nine
}

test "a link still opens with a syllable that can't be seen, which typing used to give" {
  sent = lesson_with(Phrase { pulses: ["ta", "\u{200b}"] }, each(Place.entry, :clip, :ending, :gap))
  expect lesson_in(fragment_for(sent)) == sent
}

test "a link still opens with any character that typing has ever left in a syllable" (drawn: Char) {
  for character in "—।॥(_3\u{2010}\u{2011}\u{2212}\u{ff0d}，．；｜{drawn}".chars {
    if character.is_space() or ",.;…-–|\u{feff}".contains("{character}") { continue }
    for syllable in ["{character}", "ta{character}ka"] {
      for place in Place.all {
        sent = lesson_with(Phrase { pulses: [syllable] }, place)
        expect lesson_in(fragment_for(sent)) == sent
      }
    }
  }
}

test "a link can't bring in an uneven ending, or a syllable that's really two" {
  sound = json.encode(Example.adi.lesson())
  (before, after) = each((`"third":{"pulses":[`, `"third":{"pulses":["ta",`), (`"ki"`, `"ki ta"`))
  expect sound.contains(before)
  expect lesson_in(prefix + codec.base64_url(sound.replace(before, after))) is none
}

test "a link can't bring in a syllable that typing has always split or trimmed" {
  place = each(Place.entry, :clip, :ending, :gap)
  for syllable in ["ta;ka", "ta.ka", "ta-ka", "ta–ka", "ta|ka", "ta…", "ta\tka", "\u{a0}", ";"] {
    odd = Phrase { pulses: ["ta", syllable] }
    expect lesson_in(fragment_for(lesson_with(odd, place))) is none
  }

  sound = lesson_with(Phrase { pulses: [none, "ta", none] }, place)
  expect lesson_in(fragment_for(sound)) == sound
}

test "a link can't bring in a phrase of pauses alone, except for a clip's rest" {
  place = each(Place.entry, :clip, :ending, :gap)
  expect lesson_in(fragment_for(lesson_with(Phrase { pulses: [none, none] }, place))) is none
  resting = lesson_with(Phrase { pulses: [none] }, place)
  expect lesson_in(fragment_for(resting)) == if place == :clip { resting } else { none }
}

test "each of an ending's three phrases is checked" {
  var phrases = ["ta", "ta ka", "ta ki ta"].map(written)
  phrases[each(0..3)].pulses[0] = "ta;ka"
  trio = Trio { first: phrases[0], second: phrases[1], third: phrases[2] }
  var lesson = Example.adi.lesson()
  lesson.choose(Ending { trio, gap: 0, nadai: :four })
  expect lesson_in(fragment_for(lesson)) is none
}
