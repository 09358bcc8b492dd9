// Time is counted in whole ticks, never in floats. A beat has 2520 of them, which every number from
// 1 to 9 divides, so a pulse of any subdivision is exact and so is any sum of pulses.
import json { Json }

pub const ticks_per_beat = 2520

// A nadai is a subdivision of the beat into equal pulses.
pub table Nadai | per_beat: Int | pulse: Int | label: Str {
  two           | 2             | 1260       | "slow chatusra"
  three         | 3             | 840        | "tisra"
  four          | 4             | 630        | "chatusra"
  five          | 5             | 504        | "khanda"
  six           | 6             | 420        | "fast tisra"
  seven         | 7             | 360        | "misra"
  eight         | 8             | 315        | "fast chatusra"
  nine          | 9             | 280        | "sankirna"
}

pub Nadai is Json

// The pulses of every subdivision fill a beat with nothing left over.
claim every nadai: Nadai { nadai.per_beat * nadai.pulse == ticks_per_beat }

pub fn Nadai.title(self) -> Text { "{@per_beat} to a beat ({@label})" }

// A number of beats, as it's written for people.
pub data Mixed { whole: Int, over: Int, under: Int }

pub fn mixed(ticks: Int) -> Mixed {
  require ticks >= 0
  claim 0 <= result.over < result.under

  // The fraction is the same length as the ticks, with no rounding.
  claim (result.whole * result.under + result.over) * ticks_per_beat == ticks * result.under

  part = ticks % ticks_per_beat
  common = part.gcd(ticks_per_beat)
  Mixed { whole: ticks / ticks_per_beat, over: part / common, under: ticks_per_beat / common }
}

// Writes ticks as a number of beats, such as "3", "1/2" or "4 3/4".
pub fn fraction_text(ticks: Int) -> Text {
  Mixed { whole, over, under } = mixed(ticks)
  if over == 0 { return "{whole}" }
  if whole == 0 { "{over}/{under}" } else { "{whole} {over}/{under}" }
}

pub fn length_text(ticks: Int) -> Text {
  unit = if 0 < ticks <= ticks_per_beat { "beat" } else { "beats" }
  "{fraction_text(ticks)} {unit}"
}

// Which beat of its cycle a moment is in, counted from 1.
pub fn beat_number(at: Int, beats_per_cycle: Int) -> Int {
  at / ticks_per_beat % beats_per_cycle + 1
}

// Names a moment as a musician would, counting cycles and beats from 1.
pub fn position_text(at: Int, beats_per_cycle: Int) -> Text {
  cycle = at / ticks_per_beat / beats_per_cycle + 1
  past = at % ticks_per_beat
  on_beat = "cycle {cycle}, beat {beat_number(at, beats_per_cycle)}"
  if past == 0 { on_beat } else { "{on_beat} + {fraction_text(past)}" }
}
