// What is heard at each position of a score.
import ./beats { Nadai, ticks_per_beat }
import ./score { Score }
import ./tala { Hand }

// The kinds of stroke that the drum can make.
pub type Stroke = bass | ringing | rim | slap | tap

// A melody note is so many semitones above the drum's pitch.
pub type Sound = drum(Stroke) | hand(Hand) | bell | melody(semitones: Int)

pub data Cue { at: Int, sound: Sound }

// A line in the raga Mohanam, in half beats, which stands in for the song.
const song: List<Int> = [4, 4, 7, 7, 9, 7, 12, 12, 9, 7, 4, 2, 4, 2, 0, 0]

// Schools spell their syllables differently, so this goes by how one begins and ends.
pub fn stroke_for(syllable: Str) -> Stroke {
  plain = syllable.lower_ascii().replace("h", "")
  if plain is "tom" | "dom" | "tum" | "dum" | "gum" or plain.starts_with("தோ") { return :bass }
  if plain is "din" | "dim" | "deem" | "tam" | "taam" | "jam" | "di" { return :ringing }
  if plain.starts_with("n") or plain.starts_with("l") { return :rim }
  if plain.starts_with("t") or plain.starts_with("d") { :slap } else { :tap }
}

pub fn cues_of(score: Score) -> List<Cue> {
  claim is_permutation(result, drum_cues(score) + hand_cues(score) + song_cues(score))

  // No syllable vanishes on its way to the drum, and no cue is beyond the playhead's reach.
  claim every note in score.notes {
    if note.syllable is some(syllable) {
      result.has(Cue { at: note.start, sound: :drum(stroke_for(syllable)) })
    }
  }

  claim every cue in result { 0 <= cue.at < score.end }

  (drum_cues(score) + hand_cues(score) + song_cues(score)).sorted_by(cue => cue.at)
}

fn drum_cues(score: Score) -> List<Cue> {
  // The drum strikes once as each syllable begins, and at no other time.
  claim result.map(cue => cue.at)
    == score.notes.filter(note => note.syllable is not none).map(note => note.start)
  claim every cue in result { cue.sound is :drum(_) }

  score.notes.filter_map(note => Cue {
    at: note.start,
    sound: :drum(stroke_for(try note.syllable)),
  })
}

fn hand_cues(score: Score) -> List<Cue> {
  // Each beat has the sound of its own hand count, once, unless the hand is still.
  claim every beat in 0..score.end / ticks_per_beat {
    hand = score.hand_at(beat * ticks_per_beat)
    if hand != :still {
      result.has(Cue { at: beat * ticks_per_beat, sound: :hand(hand) })
    }
  }

  claim every cue in result {
    0 <= cue.at < score.end
      and cue.at % ticks_per_beat == 0
      and cue.sound == :hand(score.hand_at(cue.at))
      and cue.sound != :hand(:still)
  }

  claim every i in 1..result.size { result[i - 1].at < result[i].at }

  var cues = List<Cue>()
  for beat in 0..score.end / ticks_per_beat {
    at = beat * ticks_per_beat
    if score.hand_at(at) != :still { cues.push(Cue { at, sound: :hand(score.hand_at(at)) }) }
  }

  cues
}

fn song_cues(score: Score) -> List<Cue> {
  // The bell rings once, on the landing, and the song never comes in before it.
  claim result.size > 0 and result[0] == Cue { at: score.landing, sound: :bell }
  claim every cue in result[1..] {
    cue.sound is :melody(_) and score.landing <= cue.at < score.end
  }

  var cues: List<Cue> = [Cue { at: score.landing, sound: :bell }]
  for step in 0..(score.end - score.landing).ceil_div(Nadai.two.pulse) {
    at = score.landing + step * Nadai.two.pulse
    cues.push(Cue { at, sound: :melody(song[step % song.size]) })
  }

  cues
}

expect ["Thom", "dhin", "nam", "tha", "ki"].map(stroke_for) == [:bass, :ringing, :rim, :slap, :tap]
