import ./examples { Example }
import ./lesson { Lesson }
import ./phrase { written }
import ./score { score_of }

expect [320, 599, 600, 860, 999, 1000, 1300, 1400].map(line_width_in)
  == [270, 549, 500, 760, 760, 460, 760, 760]

test "a cycle breaks evenly, and sooner when its pulses are dense" {
  score = score_of(Example.adi.lesson())
  expect [1100, 1000, 500, 300, 0].map(width => beats_per_line(score, width)) == [4, 4, 3, 2, 1]
  expect beats_per_line(score_of(Example.blank.lesson()), 620) == 8
}

test "longer spellings get shorter lines" {
  var lesson = Example.adi.lesson()
  expect beats_per_line(score_of(lesson), 600) == 4
  lesson.reword(written("ta di gi na tom"), written("tha dhi gi na thom"))
  expect beats_per_line(score_of(lesson), 600) == 3
}

test "a line has fewer beats than the window would take only if paper needs that" {
  var lesson = Lesson(Example.adi.lesson().tala)
  lesson.add_clip(written("tom"), :seven, 16)
  expect beats_per_line(score_of(lesson), 760) == 4

  // It has as many letters, but they're wider.
  lesson.add_clip(written("mum"), :seven)
  expect beats_per_line(score_of(lesson), 760) == 3
}
