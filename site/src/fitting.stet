// Finds the endings that can be made from the teacher's phrases in the room that she has left.
import ./beats { Nadai, ticks_per_beat }
import ./ending { Ending, Gap, Trio, are_even }
import ./phrase { Phrase }

// The time between the end of the clips and the landing point. It's negative if they overrun.
pub data Room { from: Int, landing: Int }

pub fn Room.length(self) -> Int { @landing - @from }

pub data Offer { ending: Ending, start: Int }

// Every way to choose three statements.
pub fn trios(phrases: [Phrase]) -> List<Trio> {
  claim every trio in result { trio.is_from(phrases) }
  claim every first in phrases {
    every second in phrases {
      every third in phrases {
        if are_even(first, second, third) { result.has(Trio { first, second, third }) }
      }
    }
  }

  claim if phrases.all_distinct(phrase => phrase) { result.all_distinct(trio => trio) }

  var found = List<Trio>()
  for i, first in phrases {
    invariant every trio in found { comes_before(trio, phrases, i, 0, 0) }

    for j, second in phrases {
      invariant every trio in found { comes_before(trio, phrases, i, j, 0) }

      for k, third in phrases {
        invariant every trio in found { comes_before(trio, phrases, i, j, k) }

        if are_even(first, second, third) { found.push(Trio { first, second, third }) }
      }
    }
  }

  found
}

// Whether `trios` reaches this one before it reaches the phrases at i, j and k.
spec fn comes_before(trio: Trio, phrases: [Phrase], i: Size, j: Size, k: Size) -> Bool {
  (any at in 0..i { phrases.get(at) == trio.first })
    or (phrases.get(i) == trio.first and any at in 0..j { phrases.get(at) == trio.second })
    or (phrases.get(i) == trio.first
      and phrases.get(j) == trio.second
      and any at in 0..k { phrases.get(at) == trio.third })
}

// Each trio with each gap.
fn endings(choices: [Trio], nadai: Nadai, longest_gap: Gap) -> List<Ending> {
  claim every ending in result {
    choices.has(ending.trio) and ending.nadai == nadai and ending.gap <= longest_gap
  }

  claim every trio in choices {
    every gap in 0..=longest_gap { result.has(Ending { trio, gap, nadai }) }
  }

  claim if choices.all_distinct(trio => trio) { result.all_distinct(ending => ending) }

  var found = List<Ending>()
  for at, trio in choices {
    invariant every ending in found { choices[..at].has(ending.trio) }

    for gap in 0..=longest_gap { found.push(Ending { trio, gap, nadai }) }
  }

  found
}

// The endings that fit, beginning with those that leave the least rest after the clips.
pub fn offers(phrases: [Phrase], nadai: Nadai, longest_gap: Gap, room: Room) -> List<Offer> {
  // Counted forward from its start, pulse by pulse, each offer arrives exactly at the landing
  // point.
  claim every offer in result {
    Ending { trio, gap, .. } = offer.ending
    pulses = trio.first.size() + gap + trio.second.size() + gap + trio.third.size()
    (room.landing - offer.start) * nadai.per_beat == pulses * ticks_per_beat
  }

  // It's made of her phrases, it's what was asked for, and it doesn't talk over the clips.
  claim every offer in result { offer.ending.trio.is_from(phrases) }
  claim every offer in result {
    offer.ending.nadai == nadai and offer.ending.gap <= longest_gap
  }

  claim every offer in result { offer.start >= room.from }

  // Nothing that fits is left out, since `trios` and `endings` leave nothing out either.
  claim every ending in endings(trios(phrases), nadai, longest_gap) {
    start = room.landing - ending.length()
    if start >= room.from { result.has(Offer { ending, start }) }
  }

  // No ending is offered twice, as long as no phrase is given twice. A lesson's never are.
  claim if phrases.all_distinct(phrase => phrase) { result.all_distinct(offer => offer.ending) }

  claim every i in 1..result.size { result[i - 1].start <= result[i].start }

  var found = endings(trios(phrases), nadai, longest_gap)
    .filter(ending => ending.length() <= room.length())
    .map(ending => Offer { ending, start: room.landing - ending.length() })
  found.sort_by(offer => (offer.start, Int(offer.ending.shape()), offer.ending.gap))
  found
}

// How many of these trios can fill the room exactly, so that the ending follows on from the clips.
pub fn count_seamless(choices: [Trio], nadai: Nadai, longest_gap: Gap, room: Room) -> Int {
  claim result == choices.count(trio => any gap in 0..=longest_gap {
    (trio.size(:once) + 2 * gap) * nadai.pulse == room.length()
  })

  if room.length() % nadai.pulse != 0 { return 0 }
  choices.count(trio => {
    for_gaps = room.length() / nadai.pulse - trio.size(:once)
    0 <= for_gaps <= 2 * longest_gap and for_gaps % 2 == 0
  })
}
