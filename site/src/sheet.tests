import ./examples { Example }
import ./phrase { written }
import ./lesson { Lesson }
import ./samples { Said, Sketch, counted_out, largest, repeats_begun }
import ./score { score_of }
import ./spacing { beats_per_line }

test "a short last line doesn't borrow beats from the next cycle" {
  lines = lines_of(score_of(Example.chapu.lesson()), 4)
  expect lines.map(line => (line.start / 2520, line.end / 2520))
    == [(0, 4), (4, 7), (7, 11), (11, 14)]
}

test "however the lines break, each note is written once and drawn for its whole length" {
  var lesson = Example.adi.lesson()
  lesson.remove_clip(4)
  lesson.add_clip(written("na"), :seven)
  lesson.move_clip(4, 0)
  score = score_of(lesson)
  lines = lines_of(score, each(1..9))
  tiles = lines.flat_map(line => line.tiles)
  expect tiles.any(tile => tile.is_continued)
  expect tiles.filter(tile => not tile.is_continued).map(tile => tile.note) == score.notes
  expect tiles.filter(tile => not tile.is_continued).sum(tile => tile.span.to - tile.span.from)
    == score.notes.sum(note => note.end - note.start)

  // Without what hangs over the ends of the lines, each moment of a note is drawn just once.
  expect lines.sum(
    line => line.tiles.sum(tile => min(tile.span.to, line.end - line.start) - tile.span.from)
  ) == score.notes.sum(note => note.end - note.start)
}

fn expect_written_out(lesson: Lesson, width: Int) {
  score = score_of(lesson)
  var written_out = List<Said>(), reached = 0, marks = List<Int>()
  for line in lines_of(score, beats_per_line(score, width)) {
    for tile in line.tiles {
      if tile.is_continued { continue }
      start = line.start + tile.span.from
      written_out.push(Said { start, end: tile.note.end, syllable: tile.note.syllable })
    }

    // Each moment is under one bracket, and it's the song's just from the landing on.
    for band in line.bands {
      expect line.start + band.span.from == reached
      expect (band.stretch == :song) == (reached >= score.landing)
      if band.stretch != :song {
        expect band.stretch
          == (score.note_at(reached).map(note => Stretch.passage(note.role)) else :rest)
      }

      if band.opens_repeat { marks.push(reached) }
      reached = line.start + band.span.to
    }

    expect reached == line.end
  }

  expect written_out == counted_out(lesson)
  expect marks == repeats_begun(lesson)
}

type Width = Int where -50 <= it <= 760

test "any lesson is written out whole, with a bracket under each part" (
  sketch: Sketch,
  width: Width,
) {
  expect_written_out(sketch.lesson(), width)
}

test "the largest lesson is written out whole, with a bracket under each part" {
  expect_written_out(largest(:nine), each(290, 760))
}
