import ./examples { Example }
import ./lesson { Landing }
import ./score { score_of }

test "a loop carries its overshoot into the next time round" {
  var transport = Transport(9000)
  section = Section { from: 5040, to: 10_080, is_looping: true }
  expect transport.advance(1000.0, section) == 10_000
  expect transport.advance(100.0, section) == 5060
  expect transport.advance(6000.0, Section { ..section, is_looping: false }) is none
}

test "the run-up is the cycle that has a beat before the ending" {
  var lesson = Example.adi.lesson()
  expect run_up(score_of(lesson)) == 8 * 2520

  // The ending is 6 3/4 beats long, so it now begins a quarter of a beat into the third cycle.
  lesson.set_landing(Landing { cycle: 2, beat: 7, offset: 0 })
  expect run_up(score_of(lesson)) == 8 * 2520
  expect run_up(score_of(Example.blank.lesson())) == 0
}

type Frame = Int where 1 <= it <= 900

test "however the frames fall, each cue is sent once a loop, in time to be heard" (
  frames: [Frame; 7],
) {
  cues = [0, 5040, 5041, 7000, 10_079].map(at => Cue { at, sound: :melody(at) })
  section = Section { from: 5040, to: 10_080, is_looping: true }
  var transport = Transport(5041), elapsed = 0, frame = 0, heard = List<(Int, Sound)>()
  while elapsed < 11_000 {
    for due in transport.take_due(cues, 900.0, section) {
      expect due.delay >= 0.0
      heard.push((elapsed + due.delay.to_int_clamped(0, 9999), due.sound))
    }

    _ = transport.advance(F64(frames[frame % 7]), section)
    elapsed += frames[frame % 7]
    frame += 1
  }

  expect heard.filter(((time, _)) => time < 11_000).sorted_by(((time, _)) => time) == [
    (0, :melody(5041)), (1959, :melody(7000)), (5038, :melody(10_079)), (5039, :melody(5040)),
    (5040, :melody(5041)), (6999, :melody(7000)), (10_078, :melody(10_079)),
    (10_079, :melody(5040)), (10_080, :melody(5041)),
  ]
}
