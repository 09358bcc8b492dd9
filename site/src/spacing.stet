// Decides how many beats go on a line. Widths are in pixels, and none is measured.
//
// The screen and the paper share their lines, and each limits them in its own way. A screen's tile
// can shrink or wrap a crowded syllable, so an average letter at the usual size is a good enough
// guide there. On paper a syllable has to stay whole and readable, so each of its letters is given
// its own width, at the smallest size.
import ./beats { ticks_per_beat }
import ./lettering
import ./passage { Passage }
import ./score { Score }

// These follow app.css and timeline.css, with a little to spare. `beside_lines` is the part of the
// window that the lines don't get. On a phone that's only padding. A wider window also has the
// cycle's number beside each line, and the widest has the desk's column too.
pub table Layout | least_window: Int | beside_lines: Int {
  phone          | 0                 | 50
  one_column     | 600               | 100
  two_columns    | 1000              | 540
}

pub fn layout_in(window_width: Int) -> Layout {
  Layout.all.last_where(layout => layout.least_window <= window_width) else :phone
}

// A window that has more room than this draws the same lines larger.
const widest_line = 760

pub fn line_width_in(window_width: Int) -> Int {
  min(window_width - layout_in(window_width).beside_lines, widest_line)
}

// What A4 leaves for a line, inside margins of half an inch.
const paper_line_width = 600.0

// As many beats as can be read in this width and on paper, evened out so that Adi breaks as 4
// and 4.
pub fn beats_per_line(score: Score, line_width: Int) -> Int {
  claim 1 <= result <= score.tala.size

  most = max(1, min(beats_on_screen(score, line_width), beats_on_paper(score)))
  score.tala.size.ceil_div(score.tala.size.ceil_div(most))
}

const average_letter_width = 8
const hand_count_width = 76

fn beats_on_screen(score: Score, line_width: Int) -> Int {
  widest = score.passages.map(beat_width_on_screen).max() else 0
  line_width / max(hand_count_width, widest)
}

// The width that a beat needs for this passage's longest syllable to fit in a pulse.
fn beat_width_on_screen(passage: Passage) -> Int {
  letters = passage.pulses.map(pulse => pulse?.char_count() else 1).max() else 0
  passage.nadai.per_beat * (max(letters, 2) * average_letter_width + 2)
}

// The smallest letters that can be read, which timeline.css has as 0.55rem.
const smallest_font = 8.8

fn beats_on_paper(score: Score) -> Int {
  widest = score.passages.map(beat_width_on_paper).max() else return score.tala.size

  // A tile may hang over the end of a line, and the paper has to hold that too.
  overhang = score.notes.map(note => note.end - (note.start / ticks_per_beat + 1) * ticks_per_beat)
  hanging = F64(max(0, overhang.max() else 0)) / F64(ticks_per_beat)
  (paper_line_width / widest - hanging).floor().to_int_clamped(0, score.tala.size)
}

// A tile has a border of one pixel.
fn beat_width_on_paper(passage: Passage) -> F64 {
  ems = passage.pulses.map(pulse => lettering.width_of(pulse)).max() else 0.0
  F64(passage.nadai.per_beat) * (ems * smallest_font + 1.0)
}
