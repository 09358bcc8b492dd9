// A lesson is everything that the teacher enters. Only the methods here can change one, and they
// keep it sound. So does reading one from storage or from a link.
import json { Json }
import ./beats { Nadai, ticks_per_beat }
import ./ending { Ending, max_gap }
import ./phrase { Phrase }
import ./tala { Tala }

pub const max_cycles = 8
pub const max_phrases = 20
pub const max_clips = 40
pub const max_clip_repeats = 16

pub type Cycle = Int where 0 <= it < max_cycles
pub type ClipId = Int where 0 <= it < max_clips

// How many times a clip says its phrase. For a statement, that's `ending.Times`.
pub type ClipRepeats = Int where 1 <= it <= max_clip_repeats

// A landing may fall on any pulse of any subdivision.
pub type Offset = Int
  where 0 <= it < ticks_per_beat and Nadai.all.any(nadai => it % nadai.pulse == 0)

// Where the song returns. The cycle and the beat count from 0.
pub data Landing { cycle: Cycle, beat: Size, offset: Offset }

// An ending's statements are made only of the phrases that are marked as closing ones.
pub data Entry { phrase: Phrase, is_closing: Bool }

pub data Clip { key id: ClipId, phrase: Phrase, nadai: Nadai, repeats: ClipRepeats }

pub fn Clip.length(self) -> Int {
  claim result * @nadai.per_beat == @repeats * @phrase.pulses.size * ticks_per_beat

  @repeats * @phrase.size() * @nadai.pulse
}

pub type Refusal = phrase_exists | phrases_full | clips_full

pub fn Refusal.advice(self) -> Text {
  match self {
    :phrase_exists => "You already have that phrase."
    :phrases_full => "A lesson can have {max_phrases} phrases. Remove one first."
    :clips_full => "A lesson can have {max_clips} clips. Remove one, or repeat one more often."
  }
}

pub type Lesson {
  pub readonly tala: Tala,
  pub readonly landing: Landing,
  pub readonly entries: List<Entry>,
  pub readonly clips: List<Clip>,
  pub readonly ending: Ending?,
}
  claim @landing.beat < @tala.size
  claim @entries.size <= max_phrases
  // allow(slow-guard): the claim above keeps this list short.
  claim every later in 0..@entries.size {
    every earlier in 0..later { @entries[earlier].phrase != @entries[later].phrase }
  }
  // allow(slow-guard): there are few ids, so a long list soon repeats one.
  claim every later in 0..@clips.size {
    every earlier in 0..later { @clips[earlier].id != @clips[later].id }
  }

pub Lesson is Json

// An empty lesson, whose song returns at the start of the second cycle.
pub fn Lesson.new(take tala: Tala) -> Lesson {
  landing = Landing { cycle: 1, beat: 0, offset: 0 }
  Lesson { tala, landing, entries: [], clips: [], ending: none }
}

pub fn Lesson.closing_phrases(self) -> List<Phrase> {
  claim every phrase in result { @entries.has(Entry { phrase, is_closing: true }) }
  claim every entry in @entries {
    if entry.is_closing { result.has(entry.phrase) }
  }

  claim result.all_distinct(phrase => phrase)

  @entries.filter(entry => entry.is_closing).map(entry => entry.phrase)
}

// The phrases that a gap may say, whether or not they're closing ones.
pub fn Lesson.gap_phrases(self) -> List<Phrase> {
  claim every phrase in result {
    phrase.pulses.size <= 12 and any entry in @entries { entry.phrase == phrase }
  }

  claim every entry in @entries {
    if entry.phrase.pulses.size <= 12 { result.has(entry.phrase) }
  }

  @entries.map(entry => entry.phrase).filter(phrase => phrase.size() <= max_gap)
}

// Whether a gap may say this. Silence is always allowed.
pub fn Lesson.allows_in_gaps(self, gap_phrase: read Phrase?) -> Bool {
  if gap_phrase is some(phrase) { @gap_phrases().has(phrase) } else { true }
}

// If the landing's beat is gone from the cycle, it moves to the last one.
pub fn Lesson.set_tala(edit self, take tala: Tala) {
  claim self == Lesson { ..old self, tala: old tala, landing: @landing }
  claim @landing == Landing { ..old @landing, beat: @landing.beat }
  claim @landing.beat
    == if old @landing.beat < @tala.size { old @landing.beat } else { @tala.size - 1 }

  @landing.beat = min(@landing.beat, tala.size - 1)
  @tala = tala
}

pub fn Lesson.set_landing(edit self, landing: Landing) {
  claim self == Lesson { ..old self, landing: @landing }
  claim @landing
    == if landing.beat < @tala.size { landing } else { Landing { ..landing, beat: @tala.size - 1 } }

  @landing = Landing { ..landing, beat: min(landing.beat, @tala.size - 1) }
}

pub fn Lesson.choose(edit self, take ending: Ending?) {
  claim self == Lesson { ..old self, ending: old ending }

  @ending = ending
}

pub fn Lesson.add_phrase(edit self, take phrase: Phrase, is_closing: Bool = true) {
  claim succeeds
    == (old @entries.size < max_phrases
      and every entry in old @entries { entry.phrase != old phrase })
  claim self == Lesson { ..old self, entries: @entries }
  claim @entries
    == if fails { old @entries } else { old @entries + [Entry { phrase: old phrase, is_closing }] }

  if @entries.any(entry => entry.phrase == phrase) { fail Refusal.phrase_exists }
  if @entries.size == max_phrases { fail Refusal.phrases_full }
  @entries.push(Entry { phrase, is_closing })
}

// The clips that say the phrase keep it.
pub fn Lesson.remove_phrase(edit self, phrase: Phrase) {
  claim self == Lesson { ..old self, entries: @entries }
  claim @entries == (old @entries).filter(entry => entry.phrase != phrase)

  if @entries.find_where(entry => entry.phrase == phrase) is some(at) { _ = @entries.remove(at) }
}

pub fn Lesson.set_closing(edit self, phrase: Phrase, is_closing: Bool) {
  claim self == Lesson { ..old self, entries: @entries }
  claim @entries == (old @entries).map(entry => if entry.phrase == phrase {
    Entry { phrase, is_closing }
  } else {
    entry
  })

  at = @entries.find_where(entry => entry.phrase == phrase) else return
  @entries[at].is_closing = is_closing
}

spec fn swapped(phrase: Phrase, before: Phrase, after: Phrase) -> Phrase {
  if phrase == before { after } else { phrase }
}

// The clips that say the phrase follow it, and so does the ending as far as it can.
pub fn Lesson.reword(edit self, before: Phrase, after: Phrase) {
  spec is_hers = any entry in old @entries { entry.phrase == before }
  claim fails == (before != after and any entry in old @entries { entry.phrase == after })
  claim if fails or not is_hers { self == old self }
  claim @tala == old @tala and @landing == old @landing
  claim if succeeds and is_hers {
    @entries == (old @entries).map(entry => Entry {
      ..entry,
      phrase: swapped(entry.phrase, before, after),
    })
  }

  claim if succeeds and is_hers {
    @clips == (old @clips).map(clip => Clip { ..clip, phrase: swapped(clip.phrase, before, after) })
  }

  claim if succeeds and is_hers {
    @ending == (old @ending).map(ending => ending.reworded(before, after))
  }

  if before == after { return }
  if @entries.any(entry => entry.phrase == after) { fail Refusal.phrase_exists }
  at = @entries.find_where(entry => entry.phrase == before) else return
  @entries[at].phrase = after
  @clips =
    @clips.map(clip => if clip.phrase == before { Clip { ..clip, phrase: after } } else { clip })
  @ending = @ending.map(ending => ending.reworded(before, after))
}

pub fn Lesson.add_clip(edit self, take phrase: Phrase, nadai: Nadai, repeats: ClipRepeats = 1) {
  claim self == Lesson { ..old self, clips: @clips }
  claim succeeds == (old @clips.size < max_clips)
  claim if fails {
    @clips == old @clips and every id in 0..max_clips {
      any clip in @clips { clip.id == id }
    }
  }

  claim if succeeds {
    @clips.last() is some(last)
      and @clips == old @clips + [Clip { id: last.id, phrase: old phrase, nadai, repeats }]
  }

  proof pigeonhole_in_range(@clips, clip => Int(clip.id), 0, max_clips)
  for id in 0..max_clips {
    if @clips.all(clip => clip.id != id) { return @clips.push(Clip { id, phrase, nadai, repeats }) }
  }

  // Every id is taken, so there are at least as many clips as ids.
  proof pigeonhole(range_list(0, max_clips), id => id, @clips.map(clip => Int(clip.id)))
  fail Refusal.clips_full
}

pub fn Lesson.adjust_clip(edit self, id: ClipId, nadai: Nadai, repeats: ClipRepeats) {
  claim self == Lesson { ..old self, clips: @clips }
  claim @clips
    == (old @clips).map(clip => if clip.id == id { Clip { ..clip, nadai, repeats } } else { clip })

  at = @clips.find_where(clip => clip.id == id) else return
  @clips[at].nadai = nadai
  @clips[at].repeats = repeats
}

pub fn Lesson.remove_clip(edit self, id: ClipId) {
  claim self == Lesson { ..old self, clips: @clips }
  claim @clips == (old @clips).filter(clip => clip.id != id)

  if @clips.find_where(clip => clip.id == id) is some(at) { _ = @clips.remove(at) }
}

pub fn Lesson.move_clip(edit self, id: ClipId, to: Size) {
  claim self == Lesson { ..old self, clips: @clips }

  // No clip is lost or changed, and the others keep their order.
  claim is_permutation(@clips, old @clips)
  claim @clips.filter(clip => clip.id != id) == (old @clips).filter(clip => clip.id != id)
  claim every at, clip in @clips {
    if clip.id == id { at == min(to, @clips.size - 1) }
  }

  from = @clips.find_where(clip => clip.id == id) else return
  clip = @clips.remove(from)
  prove @clips.filter(other => other.id != id) == (old @clips).filter(other => other.id != id)
  @clips.insert(min(to, @clips.size), clip)
}
