// Puts a lesson's clips and its ending on one line of time, for the page to draw and play.
import ./beats { ticks_per_beat }
import ./fitting { Offer, Room }
import ./lesson { Clip, Lesson }
import ./passage { Note, Passage }
import ./tala { Hand, Tala }

// What has become of the chosen ending. The lesson may have changed since it was chosen.
pub type Standing = unchosen | lands(Offer) | too_long(by: Int) | phrase_gone

// It runs to the end of the cycle in which the song returns.
pub data Score { tala: Tala, landing: Int, end: Int, passages: List<Passage>, notes: List<Note> }

pub fn room_in(lesson: Lesson) -> Room {
  // Counted off in beats and cycles, the landing is the very point that she chose.
  claim result.landing % ticks_per_beat == lesson.landing.offset
  claim result.landing / ticks_per_beat % lesson.tala.size == lesson.landing.beat
  claim result.landing / ticks_per_beat / lesson.tala.size == lesson.landing.cycle

  // The room begins where the last clip's last repeat ends.
  claim result.from == lesson.clips.sum(clip => clip.length())

  beat = lesson.landing.cycle * lesson.tala.size + lesson.landing.beat
  Room {
    from: lesson.clips.sum(clip => clip.length()),
    landing: beat * ticks_per_beat + lesson.landing.offset,
  }
}

pub fn standing_in(lesson: Lesson) -> Standing {
  // An ending is kept just as long as it's made of closing phrases and has room.
  claim (result is :lands(_))
    == (lesson.ending is some(ending)
      and ending.trio.is_from(lesson.closing_phrases())
      and ending.length() <= room_in(lesson).length())
  claim if result is :lands(offer) {
    lesson.ending == offer.ending and offer.start + offer.ending.length() == room_in(lesson).landing
  }

  ending = lesson.ending else return :unchosen
  if not ending.trio.is_from(lesson.closing_phrases()) { return :phrase_gone }
  room = room_in(lesson)
  start = room.landing - ending.length()
  if start < room.from { :too_long(room.from - start) } else { :lands(Offer { ending, start }) }
}

spec fn repeats_in(clips: [Clip]) -> Int { clips.sum(clip => clip.repeats) }

spec fn is_saying(passage: Passage, clip: Clip) -> Bool {
  passage.role == :clip(clip.id)
    and passage.nadai == clip.nadai
    and passage.pulses == clip.phrase.pulses
}

// The clips follow one another from the first beat, with a passage for each repeat.
fn clip_passages(clips: [Clip]) -> List<Passage> {
  // Every repeat of every clip is there whole, in the teacher's order, and nothing else is.
  claim result.size == repeats_in(clips)
  claim every at, clip in clips {
    every done in 0..clip.repeats { is_saying(result[repeats_in(clips[..at]) + done], clip) }
  }

  // They run end to end, from the first beat to the start of the room.
  claim every i in 1..result.size { result[i].start == result[i - 1].end() }
  claim if result.size > 0 {
    result[0].start == 0 and result[result.size - 1].end() == clips.sum(clip => clip.length())
  }

  claim every passage in result { passage.role is :clip(_) }
  claim every passage in result { passage.end() <= clips.sum(clip => clip.length()) }

  var passages = List<Passage>(), start = 0
  for at, clip in clips {
    invariant start == clips[..at].sum(earlier => earlier.length())
    invariant start == if passages.size == 0 { 0 } else { passages[passages.size - 1].end() }
    invariant if passages.size > 0 { passages[0].start == 0 }

    spec clip_start = start
    for done in 0..clip.repeats {
      invariant start == clip_start + done * clip.phrase.size() * clip.nadai.pulse
      invariant start == if passages.size == 0 { 0 } else { passages[passages.size - 1].end() }
      invariant if passages.size > 0 { passages[0].start == 0 }
      invariant every passage in passages { passage.end() <= start }

      passage = Passage {
        role: :clip(clip.id),
        start,
        nadai: clip.nadai,
        pulses: clip.phrase.pulses,
      }

      start = passage.end()
      passages.push(passage)
    }
  }

  passages
}

fn passages_in(lesson: Lesson) -> List<Passage> {
  // The ending is there whole, on the landing point, and every clip is over before it begins.
  claim if standing_in(lesson) is :lands(offer) {
    result == clip_passages(lesson.clips) + offer.ending.passages(room_in(lesson).landing)
      and every passage in clip_passages(lesson.clips) { passage.end() <= offer.start }
  }

  // Otherwise no part of it is, so nobody hears an ending that has been cut to fit.
  claim if standing_in(lesson) is not :lands(_) {
    every passage in result { passage.role is :clip(_) }
  }

  var passages = clip_passages(lesson.clips)
  if standing_in(lesson) is :lands(offer) {
    passages.append(offer.ending.passages(room_in(lesson).landing))
  }

  passages
}

fn notes_before(end: Int, passages: [Passage]) -> List<Note> {
  claim every passage in passages {
    every note in passage.notes() {
      if note.start < end { result.has(note) }
    }
  }

  passages.flat_map(passage => passage.notes()).filter(note => note.start < end)
}

// Clips that overrun the landing's whole cycle are cut off there. An ending never is.
pub fn score_of(lesson: Lesson) -> Score {
  claim result.landing == room_in(lesson).landing and result.landing < result.end
  claim if standing_in(lesson) is :lands(offer) {
    every passage in offer.ending.passages(result.landing) {
      every note in passage.notes() { result.notes.has(note) }
    }
  }

  landing = room_in(lesson).landing
  end = (lesson.landing.cycle + 1) * lesson.tala.size * ticks_per_beat
  passages = passages_in(lesson)

  Score { tala: lesson.tala, landing, end, passages, notes: notes_before(end, passages) }
}

pub fn Score.cycle_length(self) -> Int { @tala.size * ticks_per_beat }

pub fn Score.hand_at(self, at: Int) -> Hand { @tala[at / ticks_per_beat % @tala.size] }

pub fn Score.note_at(self, at: Int) -> Note? {
  note = try @notes.get(@notes.partition_point(note => note.end <= at))
  if note.start <= at { note } else { none }
}

// The exact position to name while the playhead is here. That's the start of the pulse that's
// sounding, or in a silence, the last beat, landing or end of a pulse that was passed.
pub fn Score.landmark_at(self, at: Int) -> Int {
  if @note_at(at) is some(note) { return note.start }
  last_end = @notes.last_where(note => note.end <= at)?.end else 0
  max(at - at % ticks_per_beat, max(last_end, if @landing <= at { @landing } else { 0 }))
}

pub fn Score.passage_at(self, at: Int) -> Passage? {
  @passages.first_where(passage => passage.start <= at < passage.end())
}
