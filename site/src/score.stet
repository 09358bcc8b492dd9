// Puts a lesson's clips and its ending on one line of time, for the page to draw and play.
import ./beats { ticks_per_beat }
import ./ending { Ending }
import ./fitting { Offer, Room }
import ./lesson { Clip, Lesson }
import ./passage { Note, Passage, are_in_order, take_turns }
import ./tala { Hand, Tala }

// What has become of the chosen ending. The lesson may have changed since it was chosen.
pub type Standing = unchosen | lands(Offer) | too_long(by: Int) | phrase_gone

// It runs to the end of the cycle in which the song returns.
pub type Score {
  pub readonly tala: Tala,
  pub readonly landing: Int,
  pub readonly end: Int,
  pub readonly passages: List<Passage>,
  pub readonly notes: List<Note>,
}
  claim 0 <= @landing < @end
  claim @end % (@tala.size * ticks_per_beat) == 0
  // Only one thing is said at a time, and nothing before the first beat or after the last.
  claim take_turns(@passages) and are_in_order(@notes)
  claim every note in @notes { 0 <= note.start < @end }

pub fn room_in(lesson: Lesson) -> Room {
  // Counted off in beats and cycles, the landing is the very point that she chose.
  claim result.landing % ticks_per_beat == lesson.landing.offset
  claim result.landing / ticks_per_beat % lesson.tala.size == lesson.landing.beat
  claim result.landing / ticks_per_beat / lesson.tala.size == lesson.landing.cycle

  // The room begins where the last clip's last repeat ends.
  claim result.from == lesson.clips.sum(clip => clip.length())

  beat = lesson.landing.cycle * lesson.tala.size + lesson.landing.beat
  Room {
    from: lesson.clips.sum(clip => clip.length()),
    landing: beat * ticks_per_beat + lesson.landing.offset,
  }
}

// The statements say closing phrases, and the gaps say nothing or any phrase of hers.
spec fn has_its_phrases(ending: Ending, lesson: Lesson) -> Bool {
  ending.trio.is_from(lesson.closing_phrases())
    and if ending.gap_phrase is some(phrase) {
      any entry in lesson.entries { entry.phrase == phrase }
    }
}

pub fn standing_in(lesson: Lesson) -> Standing {
  // An ending is kept just as long as it has its phrases and has room.
  claim (result is :lands(_))
    == (lesson.ending is some(ending)
      and has_its_phrases(ending, lesson)
      and ending.length() <= room_in(lesson).length())
  claim if result is :lands(offer) {
    lesson.ending == offer.ending and offer.start + offer.ending.length() == room_in(lesson).landing
  }

  // Otherwise she's told the right reason, and exactly how much room is missing.
  claim (result is :unchosen) == (lesson.ending is none)
  claim if lesson.ending is some(ending) {
    (result is :phrase_gone) == not has_its_phrases(ending, lesson)
      and if result is :too_long(by) { room_in(lesson).length() + by == ending.length() }
  }

  ending = lesson.ending else return :unchosen
  if not ending.trio.is_from(lesson.closing_phrases()) { return :phrase_gone }
  if not lesson.allows_in_gaps(ending.gap_phrase) { return :phrase_gone }
  room = room_in(lesson)
  start = room.landing - ending.length()
  if start < room.from { :too_long(room.from - start) } else { :lands(Offer { ending, start }) }
}

spec fn repeats_in(clips: [Clip]) -> Int { clips.sum(clip => clip.repeats) }

spec fn is_saying(passage: Passage, clip: Clip) -> Bool {
  passage.role == :clip(clip.id)
    and passage.nadai == clip.nadai
    and passage.pulses == clip.phrase.pulses
}

// The clips follow one another from the first beat, with a passage for each repeat.
fn clip_passages(clips: [Clip]) -> List<Passage> {
  // Every repeat of every clip is there whole, in the teacher's order, and nothing else is.
  claim result.size == repeats_in(clips)
  claim every at, clip in clips {
    every done in 0..clip.repeats { is_saying(result[repeats_in(clips[..at]) + done], clip) }
  }

  // They run end to end, from the first beat to the start of the room.
  claim every i in 1..result.size { result[i].start == result[i - 1].end() }
  claim if result.size > 0 {
    result[0].start == 0 and result[result.size - 1].end() == clips.sum(clip => clip.length())
  }

  claim every passage in result { passage.role is :clip(_) }
  claim every passage in result {
    0 <= passage.start and passage.end() <= clips.sum(clip => clip.length())
  }

  claim take_turns(result)

  var passages = List<Passage>(), start = 0
  for at, clip in clips {
    invariant start == clips[..at].sum(earlier => earlier.length())
    invariant start == if passages.size == 0 { 0 } else { passages[passages.size - 1].end() }
    invariant if passages.size > 0 { passages[0].start == 0 }

    spec clip_start = start
    for done in 0..clip.repeats {
      invariant start == clip_start + done * clip.phrase.size() * clip.nadai.pulse
      invariant every passage in passages { passage.end() <= start }

      passage = Passage {
        role: :clip(clip.id),
        start,
        nadai: clip.nadai,
        pulses: clip.phrase.pulses,
      }

      start = passage.end()
      passages.push(passage)
    }
  }

  passages
}

fn passages_in(lesson: Lesson) -> List<Passage> {
  // The ending is there whole, on the landing point, and every clip is over before it begins.
  claim if standing_in(lesson) is :lands(offer) {
    result == clip_passages(lesson.clips) + offer.ending.passages(room_in(lesson).landing)
      and every passage in clip_passages(lesson.clips) { passage.end() <= offer.start }
  }

  // Otherwise no part of it is, so nobody hears an ending that has been cut to fit.
  claim if standing_in(lesson) is not :lands(_) {
    result == clip_passages(lesson.clips) and every passage in result { passage.role is :clip(_) }
  }

  claim take_turns(result) and every passage in result { passage.start >= 0 }

  var passages = clip_passages(lesson.clips)
  if standing_in(lesson) is :lands(offer) {
    passages.append(offer.ending.passages(room_in(lesson).landing))
  }

  passages
}

fn notes_before(end: Int, passages: [Passage]) -> List<Note> {
  proved require take_turns(passages)

  // No note is missing, none is added, and none is repeated or out of its turn.
  claim every passage in passages {
    every note in passage.notes() {
      if note.start < end { result.has(note) }
    }
  }

  claim every note in result {
    note.start < end and any passage in passages { passage.notes().has(note) }
  }

  claim are_in_order(result)

  var notes = List<Note>()
  for at, passage in passages {
    invariant are_in_order(notes)
    invariant every note in notes {
      every later in at..passages.size { note.end <= passages[later].start }
    }

    notes.append(passage.notes())
  }

  notes.filter(note => note.start < end)
}

// Clips that overrun the landing's whole cycle are cut off there. An ending never is.
pub fn score_of(lesson: Lesson) -> Score {
  claim result.landing == room_in(lesson).landing and result.landing < result.end
  claim result.tala == lesson.tala
    and result.end - result.landing <= lesson.tala.size * ticks_per_beat
  claim result.passages == passages_in(lesson)

  // Its notes are just those of its passages that begin before its end.
  claim every passage in result.passages {
    every note in passage.notes() {
      if note.start < result.end { result.notes.has(note) }
    }
  }

  claim every note in result.notes {
    any passage in result.passages { passage.notes().has(note) }
  }

  claim if standing_in(lesson) is :lands(offer) {
    every passage in offer.ending.passages(result.landing) {
      every note in passage.notes() { result.notes.has(note) }
    }
  }

  landing = room_in(lesson).landing
  end = (lesson.landing.cycle + 1) * lesson.tala.size * ticks_per_beat
  passages = passages_in(lesson)

  Score { tala: lesson.tala, landing, end, passages, notes: notes_before(end, passages) }
}

pub fn Score.cycle_length(self) -> Int { @tala.size * ticks_per_beat }

pub fn Score.hand_at(self, at: Int) -> Hand {
  require at >= 0

  // All through a beat, in any cycle, it's the hand that the teacher entered for that beat.
  spec into_cycle = at % (@tala.size * ticks_per_beat)
  claim every beat, hand in @tala {
    if beat * ticks_per_beat <= into_cycle < (beat + 1) * ticks_per_beat { result == hand }
  }

  @tala[at / ticks_per_beat % @tala.size]
}

pub fn Score.note_at(self, at: Int) -> Note? {
  // It's the note that's sounding, and it's none only in a silence.
  claim every note in @notes {
    if note.start <= at < note.end { result == note }
  }

  claim if result is some(note) { @notes.has(note) and note.start <= at < note.end }

  note = try @notes.get(@notes.partition_point(note => note.end <= at))
  if note.start <= at { note } else { none }
}

// The exact position to name while the playhead is here. That's the start of the pulse that's
// sounding, or in a silence, the last beat, landing or end of a pulse that was passed.
pub fn Score.landmark_at(self, at: Int) -> Int {
  require at >= 0
  claim 0 <= result <= at
  claim every note in @notes {
    if note.start <= at < note.end { result == note.start }
  }

  // In a silence, it never names a moment in an earlier note or beat, or from before the landing.
  claim if @note_at(at) is none {
    result / ticks_per_beat == at / ticks_per_beat
      and (result >= @landing) == (at >= @landing)
      and every note in @notes { note.end <= result or note.start > at }
  }

  if @note_at(at) is some(note) { return note.start }
  last_end = @notes.last_where(note => note.end <= at)?.end else 0
  max(at - at % ticks_per_beat, max(last_end, if @landing <= at { @landing } else { 0 }))
}

pub fn Score.passage_at(self, at: Int) -> Passage? {
  claim every passage in @passages {
    if passage.start <= at < passage.end() { result == passage }
  }

  claim if result is some(passage) {
    @passages.has(passage) and passage.start <= at < passage.end()
  }

  @passages.first_where(passage => passage.start <= at < passage.end())
}
