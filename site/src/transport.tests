import ./examples { Example }
import ./lesson { Landing }
import ./score { score_of }

test "a loop carries its overshoot into the next time round" {
  var transport = Transport(9000)
  section = Section { from: 5040, to: 10_080, is_looping: true }
  expect transport.advance(1000.0, section) == 10_000
  expect transport.advance(100.0, section) == 5060
  expect transport.advance(6000.0, Section { ..section, is_looping: false }) is none
}

test "the run-up is the cycle that has a beat before the ending" {
  var lesson = Example.adi.lesson()
  expect run_up(score_of(lesson)) == 8 * 2520

  // The ending is 6 3/4 beats long, so it now begins a quarter of a beat into the third cycle.
  lesson.set_landing(Landing { cycle: 2, beat: 7, offset: 0 })
  expect run_up(score_of(lesson)) == 8 * 2520
  expect run_up(score_of(Example.blank.lesson())) == 0
}
