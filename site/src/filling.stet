// Fills the rest between the clips and the ending with one phrase, said over and over.
import ./beats { Nadai, length_text }
import ./lesson { Clip, Lesson, max_clip_repeats, max_clips }
import ./phrase { Phrase }
import ./score { room_in, standing_in }

// The silence before the ending, in ticks, and the ending's subdivision.
pub data Rest { length: Int, nadai: Nadai }

pub fn rest_in(lesson: Lesson) -> Rest? {
  // There's one just while the ending lands, and begins later than the clips end.
  claim (result is not none)
    == (standing_in(lesson) is :lands(offer) and offer.start > room_in(lesson).from)
  claim if result is some(rest) {
    lesson.ending is some(ending)
      and rest.nadai == ending.nadai
      and room_in(lesson).from + rest.length + ending.length() == room_in(lesson).landing
  }

  :lands(offer) = standing_in(lesson) else return none
  length = offer.start - room_in(lesson).from
  if length == 0 { none } else { Rest { length, nadai: offer.ending.nadai } }
}

// The first two are met only if another tab has changed the lesson, unseen by this one.
pub type Obstacle =
  | no_rest
  | phrase_gone
  | between_pulses(Rest)
  | cuts_phrase(pulses: Int)
  | too_many_clips(total: Int)

spec fn length_of(clips: [Clip]) -> Int { clips.sum(clip => clip.length()) }

// The phrase is hers, and whole repeats of it fill the rest in the clips that are left.
spec fn can_fill(lesson: Lesson, phrase: Phrase) -> Bool {
  (any entry in lesson.entries { entry.phrase == phrase })
    and rest_in(lesson) is some(rest)
    and rest.length % (phrase.pulses.size * rest.nadai.pulse) == 0
    and rest.length / (phrase.pulses.size * rest.nadai.pulse) <= 16 * (40 - lesson.clips.size)
}

// Returns the clips that were added.
pub fn fill_rest(edit lesson: Lesson, phrase: Phrase) -> List<Clip> {
  claim succeeds == can_fill(old lesson, phrase)
  claim if fails { lesson == old lesson }

  // Nothing that she had is changed, and the ending begins and lands just where it did.
  claim lesson.tala == (old lesson).tala and lesson.entries == (old lesson).entries
  claim lesson.landing == (old lesson).landing and lesson.ending == (old lesson).ending
  claim if succeeds { lesson.clips == (old lesson).clips + result }
  claim standing_in(lesson) == standing_in(old lesson)

  // The clips now run right up to the ending's first pulse, and no further.
  claim if succeeds {
    standing_in(old lesson) is :lands(offer) and offer.start == length_of(lesson.clips)
  }

  // They say the whole phrase at the ending's speed, and only the last has fewer than 16 repeats.
  claim if succeeds {
    every at, clip in result {
      clip.phrase == phrase
        and lesson.ending?.nadai == clip.nadai
        and (clip.repeats == 16 or at == result.size - 1)
    }
  }

  rest = rest_in(lesson) else fail Obstacle.no_rest
  if not lesson.entries.any(entry => entry.phrase == phrase) { fail Obstacle.phrase_gone }
  if rest.length % rest.nadai.pulse != 0 { fail Obstacle.between_pulses(rest) }
  pulses = rest.length / rest.nadai.pulse
  if pulses % phrase.size() != 0 { fail Obstacle.cuts_phrase(pulses) }
  times = pulses / phrase.size()
  had = lesson.clips.size
  total = had + times.ceil_div(max_clip_repeats)
  if total > max_clips { fail Obstacle.too_many_clips(total) }
  add_repeats(edit lesson, phrase, rest.nadai, times)
  lesson.clips[had..].list()
}

fn add_repeats(edit lesson: Lesson, phrase: Phrase, nadai: Nadai, times: Int) {
  proved require 0 < times <= max_clip_repeats * (max_clips - lesson.clips.size)
  claim length_of(lesson.clips)
    == length_of((old lesson).clips) + times * phrase.size() * nadai.pulse

  spec had = (old lesson).clips.size
  claim lesson.tala == (old lesson).tala and lesson.entries == (old lesson).entries
  claim lesson.landing == (old lesson).landing and lesson.ending == (old lesson).ending
  claim lesson.clips.size > had and lesson.clips[..had] == (old lesson).clips
  claim every at in had..lesson.clips.size {
    clip = lesson.clips[at]
    clip.phrase == phrase
      and clip.nadai == nadai
      and (clip.repeats == 16 or at == lesson.clips.size - 1)
  }

  var left = times
  while left > 0 {
    invariant left == max(0, times - max_clip_repeats * (lesson.clips.size - had))
    invariant length_of(lesson.clips)
      == length_of((old lesson).clips) + (times - left) * phrase.size() * nadai.pulse
    invariant every at in had..lesson.clips.size {
      clip = lesson.clips[at]
      clip.phrase == phrase
        and clip.nadai == nadai
        and (clip.repeats == 16 or (left == 0 and at == lesson.clips.size - 1))
    }

    repeats = min(max_clip_repeats, left)
    spec earlier = lesson.clips
    lesson.add_clip(phrase, nadai, repeats) catch _ {
      // This is never reached, so a fill can't stop halfway.
      prove false
      panic("there was a place for every clip")
    }

    // The clips have grown by the new one's length.
    prove lesson.clips[earlier.size].length() == repeats * phrase.size() * nadai.pulse
    left -= repeats
  }
}

pub fn Obstacle.advice(self, phrase: Phrase) -> Text {
  match self {
    :no_rest => "The lesson has changed, and has no rest to fill now."
    :phrase_gone => "“{phrase.text()}” is no longer one of your phrases."
    :between_pulses(rest) => {
      problem = "isn't a whole number of pulses at {rest.nadai.per_beat} to a beat"
      "The rest of {length_text(rest.length)} {problem}, so no phrase can fill it. Change the clips, the landing or the ending's subdivision."
    }
    :cuts_phrase(pulses) => "The rest is {pulses.with_noun("pulse", "pulses")}, and “{phrase.text()}” has {phrase.size()}, so it would be cut short. Pick a phrase that goes evenly into {pulses}."
    :too_many_clips(total) => "A lesson can have {max_clips} clips, and this would make {total}. Pick a longer phrase, or land earlier."
  }
}
