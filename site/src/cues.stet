// What is heard at each position of a score.
import ./beats { Nadai, ticks_per_beat }
import ./score { Score }
import ./tala { Hand }

// The kinds of stroke that the drum can make.
pub type Stroke = bass | ringing | rim | slap | tap

// A melody note is so many semitones above the drum's pitch.
pub type Sound = drum(Stroke) | hand(Hand) | bell | melody(semitones: Int)

pub data Cue { at: Int, sound: Sound }

// A line in the raga Mohanam, in half beats, which stands in for the song.
const song: List<Int> = [4, 4, 7, 7, 9, 7, 12, 12, 9, 7, 4, 2, 4, 2, 0, 0]

// Schools spell their syllables differently, so this goes by how one begins and ends.
pub fn stroke_for(syllable: Str) -> Stroke {
  plain = syllable.lower_ascii().replace("h", "")
  if plain is "tom" | "dom" | "tum" | "dum" | "gum" or plain.starts_with("தோ") { return :bass }
  if plain is "din" | "dim" | "deem" | "tam" | "taam" | "jam" | "di" { return :ringing }
  if plain.starts_with("n") or plain.starts_with("l") { return :rim }
  if plain.starts_with("t") or plain.starts_with("d") { :slap } else { :tap }
}

pub fn cues_of(score: Score) -> List<Cue> {
  var cues = score.notes.filter_map(note => Cue {
    at: note.start,
    sound: :drum(stroke_for(try note.syllable)),
  })

  for at in 0..score.end by ticks_per_beat {
    if score.hand_at(at) != :still { cues.push(Cue { at, sound: :hand(score.hand_at(at)) }) }
  }

  cues.push(Cue { at: score.landing, sound: :bell })
  for step in 0..(score.end - score.landing).ceil_div(Nadai.two.pulse) {
    at = score.landing + step * Nadai.two.pulse
    cues.push(Cue { at, sound: :melody(song[step % song.size]) })
  }

  cues.sorted_by(cue => cue.at)
}

expect ["Thom", "dhin", "nam", "tha", "ki"].map(stroke_for) == [:bass, :ringing, :rim, :slap, :tap]
