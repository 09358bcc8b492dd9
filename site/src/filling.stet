// Fills the rest between the clips and the ending with one phrase, said over and over.
import ./beats { Nadai, length_text }
import ./lesson { Clip, Lesson, max_clips, max_repeats }
import ./phrase { Phrase }
import ./score { room_in, standing_in }

// The silence before the ending, in ticks, and the ending's subdivision.
pub data Rest { length: Int, nadai: Nadai }

pub fn rest_in(lesson: Lesson) -> Rest? {
  // There's one just while the ending lands, and begins later than the clips end.
  claim (result is not none)
    == (standing_in(lesson) is :lands(offer) and offer.start > room_in(lesson).from)
  claim if result is some(rest) {
    lesson.ending is some(ending)
      and rest.nadai == ending.nadai
      and room_in(lesson).from + rest.length + ending.length() == room_in(lesson).landing
  }

  :lands(offer) = standing_in(lesson) else return none
  length = offer.start - room_in(lesson).from
  if length == 0 { none } else { Rest { length, nadai: offer.ending.nadai } }
}

// The first two are met only if another tab has changed the lesson, unseen by this one.
pub type Obstacle =
  | no_rest
  | phrase_gone
  | between_pulses(Rest)
  | cuts_phrase(pulses: Int)
  | too_many_clips(total: Int)

// Returns the clips that were added.
pub fn fill_rest(edit lesson: Lesson, phrase: Phrase) -> List<Clip> {
  rest = rest_in(lesson) else fail Obstacle.no_rest
  if not lesson.entries.any(entry => entry.phrase == phrase) { fail Obstacle.phrase_gone }
  if rest.length % rest.nadai.pulse != 0 { fail Obstacle.between_pulses(rest) }
  pulses = rest.length / rest.nadai.pulse
  if pulses % phrase.size() != 0 { fail Obstacle.cuts_phrase(pulses) }
  times = pulses / phrase.size()
  (had, needed) = (lesson.clips.size, times.ceil_div(max_repeats))
  if had + needed > max_clips { fail Obstacle.too_many_clips(had + needed) }

  for done in 0..needed {
    lesson.add_clip(phrase, rest.nadai, min(max_repeats, times - done * max_repeats)) catch _ {
      panic("there was a place for every clip")
    }
  }

  lesson.clips[had..].list()
}

pub fn Obstacle.advice(self, phrase: Phrase) -> Text {
  match self {
    :no_rest => "The lesson has changed, and has no rest to fill now."
    :phrase_gone => "“{phrase.text()}” is no longer one of your phrases."
    :between_pulses(rest) => {
      problem = "isn't a whole number of pulses at {rest.nadai.per_beat} to a beat"
      "The rest of {length_text(rest.length)} {problem}, so no phrase can fill it. Change the clips, the landing or the ending's subdivision."
    }
    :cuts_phrase(pulses) => "The rest is {pulses.with_noun("pulse", "pulses")}, and “{phrase.text()}” has {phrase.size()}, so it would be cut short. Pick a phrase that goes evenly into {pulses}."
    :too_many_clips(total) => "A lesson can have {max_clips} clips, and this would make {total}. Pick a longer phrase, or land earlier."
  }
}
