// Breaks a score into lines, as music is printed. A cycle always begins a new line.
import ./beats { length_text, ticks_per_beat }
import ./passage { Note, Passage, Role }
import ./score { Score }

// A stretch of a line, in ticks from the line's start.
pub data Span { from: Int, to: Int }

// A note that's split by a line break has a whole tile for its syllable, which hangs over the end
// of the line. The part that's after the break has a blank one on the next line too.
pub data Tile { span: Span, note: Note, is_continued: Bool }

pub type Stretch = passage(Role) | rest | song

// A labeled bracket under the tiles. A repeat's is marked only on the line where it begins.
pub data Band { span: Span, stretch: Stretch, caption: Text, opens_repeat: Bool = false }

pub data Line { key start: Int, end: Int, tiles: List<Tile>, bands: List<Band> }

// The line has a tile for each note that sounds during it, in order, and for nothing else.
spec fn draws(line: Line, notes: [Note]) -> Bool {
  line.tiles.map(tile => tile.note)
      == notes.filter(note => note.start < line.end and line.start < note.end)
    and every tile in line.tiles {
      line.start + tile.span.from == max(tile.note.start, line.start)
        and line.start + tile.span.to == tile.note.end
        and tile.is_continued == (tile.note.start < line.start)
    }
}

// The line has this note's syllable written on it, just where the note begins, and with the whole
// of its pulse to be written in.
spec fn spells(line: Line, note: Note) -> Bool {
  any tile in line.tiles {
    tile.note == note
      and not tile.is_continued
      and line.start + tile.span.from == note.start
      and line.start + tile.span.to == note.end
  }
}

pub fn lines_of(score: Score, beats_per_line: Int) -> List<Line> {
  require beats_per_line >= 1

  // The lines run from the first beat to the last, and each is some whole beats of one cycle.
  claim result.size > 0 and result[0].start == 0 and result[result.size - 1].end == score.end
  claim every i in 1..result.size { result[i].start == result[i - 1].end }
  claim every line in result {
    line.start % ticks_per_beat == 0
      and line.start < line.end <= line.start + beats_per_line * ticks_per_beat
      and line.end <= (line.start / score.cycle_length() + 1) * score.cycle_length()
  }

  claim every line in result { draws(line, score.notes) }

  // No syllable vanishes, wherever the lines break.
  claim every note in score.notes {
    any line in result { spells(line, note) }
  }

  bands = bands_of(score)
  var lines = List<Line>(), start = 0
  while start < score.end {
    invariant every note in score.notes {
      if note.start < start {
        any line in lines { spells(line, note) }
      }
    }

    cycle_end = (start / score.cycle_length() + 1) * score.cycle_length()
    line = Span { from: start, to: min(start + beats_per_line * ticks_per_beat, cycle_end) }
    lines.push(Line {
      start,
      end: line.to,
      tiles: score.notes.filter_map(note => tile_on(line, note)),
      bands: bands.filter_map(band => band_on(line, band)),
    })

    start = line.to
  }

  lines
}

// How many ticks the sheet's width has to stand for, so that nothing runs off its edge.
pub fn ticks_across(lines: [Line]) -> Int {
  require lines.size > 0
  claim every line in lines {
    line.end - line.start <= result and every tile in line.tiles { tile.span.to <= result }
  }

  // It leaves no more of a margin than that takes.
  claim any line in lines {
    line.end - line.start == result or any tile in line.tiles { tile.span.to == result }
  }

  lines.map(line => line.reach()).max() else panic("there is a line")
}

fn Line.reach(self) -> Int {
  max(@end - @start, @tiles.map(tile => tile.span.to).max() else @end - @start)
}

// The part of the other span that's on this line, if any is.
fn Span.part_of(self, other: Span) -> Span? {
  (from, to) = (max(@from, other.from), min(@to, other.to))
  if from < to { Span { from: from - @from, to: to - @from } } else { none }
}

fn tile_on(line: Span, note: Note) -> Tile? {
  part = try line.part_of(Span { from: note.start, to: note.end })
  Tile {
    span: Span { ..part, to: note.end - line.from },
    note,
    is_continued: note.start < line.from,
  }
}

fn band_on(line: Span, band: Band) -> Band? {
  span = try line.part_of(band.span)
  Band { ..band, span, opens_repeat: band.opens_repeat and band.span.from >= line.from }
}

// The bands of the whole score, as if it were one long line.
fn bands_of(score: Score) -> List<Band> {
  var bands = List<Band>(), reached = 0
  for passage in score.passages {
    bands.push(rest_between(reached, passage.start))
    reached = passage.end()
    span = Span { from: passage.start, to: min(reached, score.landing) }
    bands.push(Band {
      span,
      stretch: :passage(passage.role),
      caption: caption_of(passage),
      opens_repeat: passage.saying is not none,
    })
  }

  bands.push(rest_between(reached, score.landing))
  song = Span { from: score.landing, to: score.end }
  bands.push(Band { span: song, stretch: :song, caption: "the song returns" })
  bands
}

// It's empty, and so on no line, unless time passes between the two.
fn rest_between(from: Int, to: Int) -> Band {
  caption = "rest {length_text(max(0, to - from))}"
  Band { span: Span { from, to }, stretch: :rest, caption }
}

fn caption_of(passage: Passage) -> Text {
  match passage.role {
    :clip(_) => passage.nadai.label
    :statement(number) => {
      caption = "{["1st", "2nd", "3rd"][number - 1]} · {passage.pulses.size}"
      if passage.saying is some(saying) { "{caption} · {saying.text()}" } else { caption }
    }
    :gap => "({passage.pulses.size})"
  }
}
