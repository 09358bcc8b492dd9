// A tala is a repeating cycle of beats, each of which is counted with a movement of the hand.
import json { Json }

pub const min_beats = 2
pub const max_beats = 32

pub table Hand | label: Str      | short: Str {
  clap         | "Clap"          | "clap"
  wave         | "Wave"          | "wave"
  little       | "Little finger" | "little"
  ring         | "Ring finger"   | "ring"
  middle       | "Middle finger" | "middle"
  index        | "Index finger"  | "index"
  thumb        | "Thumb"         | "thumb"
  still        | "Hand still"    | "still"
}

pub Hand is Json

pub type Tala = List<Hand> where min_beats <= it.size <= max_beats

pub table Preset | label: Str {
  adi            | "Adi"
  rupaka         | "Rupaka"
  misra_chapu    | "Misra chapu"
  khanda_chapu   | "Khanda chapu"
  eka            | "Chatusra eka"
  triputa        | "Tisra triputa"
  jhampa         | "Misra jhampa"
  ata            | "Khanda ata"
}

const drutam: List<Hand> = [:clap, :wave]

// A clap and then finger counts, which go round again after the thumb.
fn laghu(beats: Int) -> List<Hand> {
  fingers = [Hand.little, :ring, :middle, :index, :thumb]
  List.filled_by(beats, beat => if beat == 0 { Hand.clap } else { fingers[(beat - 1) % 5] })
}

pub fn Preset.tala(self) -> Tala {
  match self {
    :adi => laghu(4) + drutam + drutam
    :rupaka => [:clap, :clap, :wave]
    :misra_chapu => [:wave, :wave, :still, :clap, :still, :clap, :still]
    :khanda_chapu => [:clap, :still, :clap, :clap, :still]
    :eka => laghu(4)
    :triputa => laghu(3) + drutam + drutam
    :jhampa => laghu(7) + [Hand.clap] + drutam
    :ata => laghu(5) + laghu(5) + drutam + drutam
  }
}

pub fn preset_of(tala: [Hand]) -> Preset? {
  Preset.all.first_where(preset => preset.tala() == tala)
}

pub fn name_of(tala: [Hand]) -> Text { "{preset_of(tala)?.label else "Your own"} tala" }

expect Preset.adi.tala() == [:clap, :little, :ring, :middle, :clap, :wave, :clap, :wave]
expect laghu(7) == [:clap, :little, :ring, :middle, :index, :thumb, :little]
expect Preset.all.map(preset => preset.tala().size) == [8, 3, 7, 5, 4, 7, 10, 14]
expect name_of([:clap, :clap, :wave]) == "Rupaka tala"
expect name_of([:clap, :wave, :wave]) == "Your own tala"
