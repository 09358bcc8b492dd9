import ./ending { Ending, Trio }
import ./lesson { ClipRepeats, Landing }
import ./phrase { written }
import ./samples { Sketch, counted_out, small_lesson }
import ./score { score_of }
import ./tala { Hand }

const five = written("ta di gi na tom")
const tam = written("tam")

// Its ending is 15 pulses at 4 to a beat, after this many pulses of rest.
fn with_rest_of(pulses: Int) -> Lesson {
  var lesson = small_lesson(0)
  lesson.set_tala(List.filled(32, Hand.clap))
  at = pulses + 15
  lesson.set_landing(Landing { cycle: at / 128, beat: at / 4 % 32, offset: at % 4 * 630 })
  trio = Trio { first: five, second: five, third: five }
  lesson.choose(Ending { trio, gap: 0, nadai: :four })
  lesson
}

fn repeats_to_fill(pulses: Int) -> List<ClipRepeats> {
  var lesson = with_rest_of(pulses)
  fill_rest(edit lesson, tam).map(clip => clip.repeats)
}

test "every clip but the last has 16 repeats, and there may be 40 of them" {
  expect repeats_to_fill(0) fails :no_rest
  expect repeats_to_fill(1) == [1]
  expect repeats_to_fill(16) == [16]
  expect repeats_to_fill(17) == [16, 1]
  expect repeats_to_fill(32) == [16, 16]
  expect repeats_to_fill(640) == List.filled(40, ClipRepeats(16))
  expect repeats_to_fill(641) fails :too_many_clips(41)
}

test "a phrase is never cut, and has to be one of hers" {
  pulses = each(1, 4, 6, 11)
  var lesson = with_rest_of(pulses)
  expect fill_rest(edit lesson, five) fails Obstacle.cuts_phrase(_)
  expect fill_rest(edit lesson, written("na")) fails :phrase_gone
  expect lesson == with_rest_of(pulses)
}

test "not even one pulse fills a rest that begins between the ending's pulses" {
  var lesson = with_rest_of(8)
  lesson.add_clip(tam, :three)
  expect fill_rest(edit lesson, tam) fails :between_pulses(Rest { length: 4200, nadai: :four })
}

test "the new clips go last, though they take the ids of removed ones" {
  var lesson = with_rest_of(20)
  for _ in 0..3 { lesson.add_clip(tam, :four) }
  lesson.remove_clip(1)
  _ = fill_rest(edit lesson, tam)
  expect lesson.clips.map(clip => (clip.id, clip.repeats)) == [(0, 1), (2, 1), (1, 16), (3, 2)]
}

// A slow model, which says the phrase until the ending has begun. It gives each clip's repeats, or
// none if the rest can't be filled. It must never call the code that fills.
fn counted_fill(lesson: Lesson, phrase: Phrase) -> List<Int>? {
  ending = try lesson.ending
  said = counted_out(lesson)
  first = said.size - ending.size()
  var now = if first == 0 { 0 } else { said[first - 1].end }
  var repeats = List<Int>()
  while now < said[first].start {
    for _ in phrase.pulses { now += 2520 / ending.nadai.per_beat }
    if repeats.is_empty() or repeats.last() == 16 { repeats.push(0) }
    repeats[repeats.size - 1] += 1
  }

  if now > said[first].start or repeats.is_empty() { return none }
  if lesson.clips.size + repeats.size > 40 { none } else { repeats }
}

test "a fill agrees with counting by hand, and leaves no silence" (sketch: Sketch) {
  // Few rests would be whole pulses, if the subdivisions were always mixed.
  clips = sketch.clips.map(((wording, _, repeats)) => (wording, sketch.nadai, repeats))
  before = each(sketch, Sketch { ..sketch, between: sketch.nadai, clips }).lesson()
  for entry in before.entries {
    var lesson = copy before
    expected = counted_fill(before, entry.phrase)
    added = fill_rest(edit lesson, entry.phrase) catch _ {
      expect expected is none and lesson == before
      continue
    }

    expect expected == added.map(clip => Int(clip.repeats))
    expect lesson.clips == before.clips + added
    score = score_of(lesson)
    expect score.notes[0].start == 0 and score.notes.last()?.end == score.landing
    for at in 1..score.notes.size { expect score.notes[at].start == score.notes[at - 1].end }
  }
}
