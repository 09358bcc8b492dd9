// The clock of a performance. It follows real time in floats, but only to find which exact
// positions have been reached, so no rounding can move a note.
import ./beats { ticks_per_beat }
import ./cues { Cue, Sound }
import ./score { Score }

pub const min_tempo = 30
pub const max_tempo = 200

// In beats a minute.
pub type Tempo = Int where min_tempo <= it <= max_tempo

pub fn ticks_per_ms(tempo: Tempo) -> F64 { F64(tempo * ticks_per_beat) / 60_000.0 }

// The part of the score that's played. It's made of whole cycles, so a loop keeps the tala going.
pub data Section { from: Int, to: Int, is_looping: Bool }

// Where to begin in order to hear at least one beat before the ending, if there is one.
pub fn run_up(score: Score) -> Int {
  start = score.passages.first_where(passage => passage.role == :statement(1))?.start
  before = max(0, (start else score.landing) - ticks_per_beat)
  before - before % score.cycle_length()
}

// Every cue before `sent` has been handed out. In a loop, that can be past the section's end.
pub type Transport { clock: F64, sent: Int }

pub fn Transport.new(from: Int) -> Transport { Transport { clock: F64(from), sent: from } }

// A sound, and how many ticks from now it should be heard.
pub data Due { sound: Sound, delay: F64 }

// Hands out each cue once, a little ahead of its time, so that the speaker can place it exactly.
pub fn Transport.take_due(edit self, cues: [Cue], ahead: F64, section: Section) -> List<Due> {
  length = section.to - section.from
  limit = if section.is_looping { section.to + length } else { section.to }
  horizon = max(@sent, (@clock + ahead).ceil().to_int_clamped(0, limit))
  var due = List<Due>()
  for cue in cues {
    next_time = if cue.at < @sent and cue.at >= section.from { cue.at + length } else { cue.at }
    if @sent <= next_time < horizon {
      due.push(Due { sound: cue.sound, delay: F64(next_time) - @clock })
    }
  }

  @sent = horizon
  due
}

// Returns the position that has been reached, or none once the section is over.
pub fn Transport.advance(edit self, ticks: F64, section: Section) -> Int? {
  @clock += ticks
  if @clock >= F64(section.to) {
    if not section.is_looping { return none }
    @clock -= F64(section.to - section.from)
    @sent -= section.to - section.from
  }

  @clock.to_int_clamped(0, section.to - 1)
}

// The positions that the arrow keys stop at: each pulse, each beat and the landing.
pub fn stops(score: Score) -> List<Int> {
  claim every note in score.notes { result.has(note.start) }
  claim every beat in 0..score.end / ticks_per_beat { result.has(beat * ticks_per_beat) }
  claim result.has(score.landing)
  claim every stop in result { 0 <= stop < score.end }
  claim every i in 1..result.size { result[i - 1] <= result[i] }

  beats = List.filled_by(score.end / ticks_per_beat, beat => beat * ticks_per_beat)
  (score.notes.map(note => note.start) + beats + [score.landing]).sorted()
}
