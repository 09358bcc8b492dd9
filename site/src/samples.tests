// Lessons that go where the examples don't, to every subdivision and to each of the limits, and a
// plain model of what they should sound like.
import ./beats { Nadai }
import ./ending { Ending, Gap, Times, Trio }
import ./examples { Example }
import ./fitting { Search, offers }
import ./lesson { ClipRepeats, Cycle, Landing, Lesson, Offset }
import ./phrase { Phrase, Pulse, written }
import ./score { room_in }
import ./tala { Hand, Preset, Tala }

const wordings: List<Text> = [
  "ta",
  "din ,",
  ", na tom",
  "ta ka di mi",
  "ta di gi na tom",
  "ki ta ; ".repeat(8),
]

pub type Wording = Int where 0 <= it < wordings.size
pub type Clips = List<(Wording, Nadai, ClipRepeats)> where it.size <= 5

// What a generated lesson is made from. A Lesson that was generated whole would seldom land.
pub data Sketch {
  tala: Tala,
  cycle: Cycle,
  beat: u8,
  between: Nadai,
  pulses_past: u8,
  clips: Clips,
  nadai: Nadai,
  longest_gap: Gap,
  most_times: Times,
  gap_wording: Wording?,
  pick: u16,
}

pub fn Sketch.lesson(self) -> Lesson {
  offset = @pulses_past % @between.per_beat * @between.pulse
  landing = Landing { cycle: @cycle, beat: @beat % @tala.size, offset }
  var lesson = arranged(@tala, landing, @clips)
  gap_phrase = @gap_wording.map(wording => written(wordings[wording]))
  search = Search { room: room_in(lesson), nadai: @nadai, longest_gap: @longest_gap, gap_phrase }
  found = offers(lesson.closing_phrases(), search, @most_times)
  if not found.is_empty() { lesson.choose(found[@pick % found.size].ending) }
  lesson
}

// Eight cycles of 32 beats, whose counts repeat no sooner, with the landing on the last pulse of
// all. Its 40 clips take every subdivision and number of repeats, and its ending is the longest.
pub fn largest(nadai: Nadai) -> Lesson {
  tala = List.filled_by(32, beat => Hand.all[(beat + beat / 8) % 8])
  landing = Landing { cycle: 7, beat: 31, offset: 8 * Nadai.nine.pulse }
  var clips = List<(Wording, Nadai, ClipRepeats)>()
  for at in 0..40 { clips.push((at % 5, Nadai.all[7 - at % 8], 16 - at % 16)) }
  var lesson = arranged(tala, landing, clips)
  search = Search { room: room_in(lesson), nadai, longest_gap: 12 }
  lesson.choose(offers(lesson.closing_phrases(), search)[0].ending)
  lesson
}

fn arranged(tala: Tala, landing: Landing, clips: [(Wording, Nadai, ClipRepeats)]) -> Lesson {
  var lesson = Lesson(tala)
  lesson.set_landing(landing)
  for words in wordings { lesson.add_phrase(written(words)) }
  for (wording, nadai, repeats) in clips {
    lesson.add_clip(written(wordings[wording]), nadai, repeats)
  }

  lesson
}

// "ta di gi na tom" is ticked and "tam" isn't. It lands this many ticks into the second cycle.
pub fn small_lesson(offset: Offset) -> Lesson {
  var lesson = Lesson(Preset.adi.tala())
  lesson.set_landing(Landing { cycle: 1, beat: 0, offset })
  lesson.add_phrase(written("ta di gi na tom"))
  lesson.add_phrase(written("tam"), is_closing: false)
  lesson
}

// The small lesson, with "5 (2) 5×2 (2) 5×3" and "tam" in its gaps.
pub fn struck_lesson() -> Lesson {
  var lesson = small_lesson(1260)
  five = written("ta di gi na tom")
  trio = Trio { first: five, second: five, third: five }
  lesson.choose(Ending {
    trio,
    gap: 2,
    nadai: :four,
    pattern: :one_two_three,
    gap_phrase: written("tam"),
  })

  lesson
}

// The 20 longest phrases that make so many trios, with room for any ending.
pub fn most_phrases() -> Lesson {
  var lesson = Lesson(List.filled(32, Hand.clap))
  lesson.set_landing(Landing { cycle: 7, beat: 31, offset: 0 })
  for at in 0..20 {
    lesson.add_phrase(written("ta ".repeat(29 + at / 7) + "tom{at}"))
  }

  lesson
}

// The same, with its longest ending, and a phrase of 12 pulses in the gaps.
pub fn longest_ending() -> Lesson {
  var lesson = most_phrases()
  gap_phrase = written("tharikitaa ".repeat(12))
  lesson.reword(lesson.entries[0].phrase, gap_phrase)
  search = Search { room: room_in(lesson), nadai: :four, longest_gap: 12, gap_phrase }
  lesson.choose(offers(lesson.closing_phrases(), search, 4)[0].ending)
  lesson
}

pub type Place = entry | clip | ending | gap

// The first example, with one more phrase in it.
pub fn lesson_with(phrase: Phrase, place: Place) -> Lesson {
  var lesson = Example.adi.lesson()
  match place {
    :entry => lesson.add_phrase(phrase)
    :clip => lesson.add_clip(phrase, :four)
    :ending => {
      trio = Trio { first: phrase, second: phrase, third: phrase }
      lesson.choose(Ending { trio, gap: 0, nadai: :four })
    }
    :gap => lesson.choose(lesson.ending.map(ending => Ending { ..ending, gap_phrase: phrase }))
  }

  lesson
}

// A syllable or a pause, from its first tick to the one after its last.
pub data Said { start: Int, end: Int, syllable: Pulse }

// A slow model, which counts a lesson out pulse by pulse as a student would. It takes for granted
// that a chosen ending fits, and it must never call the code that lays out a score.
pub fn counted_out(lesson: Lesson) -> List<Said> {
  var said = List<Said>()
  var now = 0
  for clip in lesson.clips {
    for _ in 0..clip.repeats { say(clip.phrase.pulses, clip.nadai, edit now, edit said) }
  }

  Landing { cycle, beat, offset } = lesson.landing
  if lesson.ending is some(ending) {
    var gap = List<Pulse>()
    if ending.gap_phrase is some(phrase) { gap.extend(phrase.pulses) }
    while gap.size < ending.gap { gap.push(none) }
    var pulses = List<Pulse>()
    for _ in 0..ending.pattern.first { pulses.extend(ending.trio.first.pulses) }
    pulses.extend(gap)
    for _ in 0..ending.pattern.second { pulses.extend(ending.trio.second.pulses) }
    pulses.extend(gap)
    for _ in 0..ending.pattern.third { pulses.extend(ending.trio.third.pulses) }
    now = (cycle * lesson.tala.size + beat) * 2520
      + offset
      - pulses.size * 2520 / ending.nadai.per_beat
    say(pulses, ending.nadai, edit now, edit said)
  }

  said.filter(pulse => pulse.start < (cycle + 1) * lesson.tala.size * 2520)
}

// Where each repeat begins, in the statements that have more than one. It's counted from the end.
pub fn repeats_begun(lesson: Lesson) -> List<Int> {
  Ending { trio, gap, nadai, pattern, .. } = lesson.ending else return []
  Landing { cycle, beat, offset } = lesson.landing
  var now = (cycle * lesson.tala.size + beat) * 2520 + offset, starts = List<Int>()
  for (phrase, times) in [
    (trio.third, pattern.third),
    (trio.second, pattern.second),
    (trio.first, pattern.first),
  ] {
    for _ in 0..times {
      now -= phrase.pulses.size * 2520 / nadai.per_beat
      if times > 1 { starts.push(now) }
    }

    now -= gap * 2520 / nadai.per_beat
  }

  starts.reversed()
}

fn say(pulses: [Pulse], nadai: Nadai, edit now: Int, edit said: List<Said>) {
  for syllable in pulses {
    said.push(Said { start: now, end: now + 2520 / nadai.per_beat, syllable })
    now += 2520 / nadai.per_beat
  }
}

// The hand for each beat of the lesson, from the first to the last.
pub fn hands_of(lesson: Lesson) -> List<Hand> {
  var hands = List<Hand>()
  for _ in 0..=lesson.landing.cycle { hands.extend(lesson.tala) }
  hands
}
