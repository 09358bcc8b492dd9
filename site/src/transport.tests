import ./cues { cues_of }
import ./examples { Example }
import ./lesson { Landing }
import ./samples { Sketch, counted_out }
import ./score { score_of }

test "a loop carries its overshoot into the next time round" {
  var transport = Transport(9000)
  section = Section { from: 5040, to: 10_080, is_looping: true }
  expect transport.advance(1000.0, section) == 10_000
  expect transport.advance(100.0, section) == 5060
  expect transport.advance(6000.0, Section { ..section, is_looping: false }) is none
}

test "the run-up is the cycle that has a beat before the ending" {
  var lesson = Example.adi.lesson()
  expect run_up(score_of(lesson)) == 8 * 2520

  // The ending is 6 3/4 beats long, so it now begins a quarter of a beat into the third cycle.
  lesson.set_landing(Landing { cycle: 2, beat: 7, offset: 0 })
  expect run_up(score_of(lesson)) == 8 * 2520
  expect run_up(score_of(Example.blank.lesson())) == 0
}

type Frame = Int where 1 <= it <= 900

test "however the frames fall, each cue is sent once a loop, in time to be heard" (
  frames: [Frame; 7],
) {
  cues = [0, 5040, 5041, 7000, 10_079].map(at => Cue { at, sound: :melody(at) })
  section = Section { from: 5040, to: 10_080, is_looping: true }
  var transport = Transport(5041), elapsed = 0, frame = 0, heard = List<(Int, Sound)>()
  while elapsed < 11_000 {
    for due in transport.take_due(cues, 900.0, section) {
      expect due.delay >= 0.0
      heard.push((elapsed + due.delay.to_int_clamped(0, 9999), due.sound))
    }

    _ = transport.advance(F64(frames[frame % 7]), section)
    elapsed += frames[frame % 7]
    frame += 1
  }

  expect heard.filter(((time, _)) => time < 11_000).sorted_by(((time, _)) => time) == [
    (0, :melody(5041)), (1959, :melody(7000)), (5038, :melody(10_079)), (5039, :melody(5040)),
    (5040, :melody(5041)), (6999, :melody(7000)), (10_078, :melody(10_079)),
    (10_079, :melody(5040)), (10_080, :melody(5041)),
  ]
}

// A frame never moves the clock further than the lookahead, which is this at the fastest tempo.
const lookahead = 1680

type LongFrame = Int where 600 <= it <= lookahead

test "any lesson's syllables are each struck on time, played once or looped, whole or from the run-up" (
  sketch: Sketch,
  frames: [LongFrame; 3],
  is_looping: Bool,
  is_ending_only: Bool,
) {
  lesson = sketch.lesson()
  score = score_of(lesson)
  cues = cues_of(score)
  from = if is_ending_only { run_up(score) } else { 0 }
  section = Section { from, to: score.end, is_looping }
  length = score.end - from
  var transport = Transport(from), elapsed = 0, frame = 0, struck = List<Int>()
  while elapsed < 2 * length {
    for due in transport.take_due(cues, F64(lookahead), section) {
      expect due.delay >= 0.0
      if due.sound is :drum(_) { struck.push(elapsed + due.delay.to_int_clamped(0, 9999)) }
    }

    elapsed += frames[frame % 3]
    reached = transport.advance(F64(frames[frame % 3]), section)
    expect reached == if is_looping or elapsed < length { from + elapsed % length } else { none }
    if reached is none { break }
    frame += 1
  }

  once = counted_out(lesson)
    .filter(pulse => pulse.syllable is not none and pulse.start >= from)
    .map(pulse => pulse.start - from)
  expected = if is_looping { once + once.map(time => time + length) } else { once }
  expect struck.filter(time => time < 2 * length).sorted() == expected
}

test "the run-up is the last start of a cycle that leaves a beat before the ending" (
  sketch: Sketch,
) {
  lesson = sketch.lesson()
  score = score_of(lesson)
  start = score.landing - (lesson.ending?.length() else 0)
  cycle_starts = List.filled_by(8, cycle => cycle * lesson.tala.size * 2520)
  expect run_up(score) == (cycle_starts.last_where(at => at + 2520 <= start) else 0)
}
