// A passage is one saying of a phrase, or a gap, that has been given a speed and a place in time.
import ./beats { Nadai, ticks_per_beat }
import ./phrase { Pulse }

// The three statements of an ending are numbered from 1.
pub type Role = clip(id: Int) | statement(number: Int) | gap

// Which saying of its phrase a statement has reached, counted from 1.
pub data Saying { number: Int, out_of: Int }

pub fn Saying.text(self) -> Text { "{@number} of {@out_of}" }

// Only a statement that says its phrase more than once has its sayings numbered.
pub data Passage {
  role: Role,
  start: Int,
  nadai: Nadai,
  pulses: List<Pulse>,
  saying: Saying? = none,
}

pub fn Passage.end(self) -> Int { @start + @pulses.size * @nadai.pulse }

// One pulse of a passage, which is what's drawn and played.
pub data Note { role: Role, start: Int, end: Int, syllable: Pulse }

// Each note takes some time, and is over before any later one begins. So none is there twice.
pub spec fn are_in_order(notes: [Note]) -> Bool {
  every later, note in notes {
    note.start < note.end and every earlier in 0..later { notes[earlier].end <= note.start }
  }
}

// Each passage is over before any later one begins.
pub spec fn take_turns(passages: [Passage]) -> Bool {
  every later, passage in passages {
    every earlier in 0..later { passages[earlier].end() <= passage.start }
  }
}

pub fn Passage.notes(self) -> List<Note> {
  // Every pulse is kept, in its order, and lasts exactly its share of a beat.
  claim result.size == @pulses.size
  claim every i, note in result {
    note.syllable == @pulses[i]
      and note.role == @role
      and (note.end - note.start) * @nadai.per_beat == ticks_per_beat
  }

  // The notes fill the passage from end to end.
  claim every note in result { @start <= note.start < note.end <= @end() }
  claim every i in 1..result.size { result[i].start == result[i - 1].end }
  claim are_in_order(result)
  claim if result.size > 0 {
    result[0].start == @start and result[result.size - 1].end == @end()
  }

  List.filled_by(@pulses.size, i => {
    start = @start + i * @nadai.pulse
    Note { role: @role, start, end: start + @nadai.pulse, syllable: @pulses[i] }
  })
}
