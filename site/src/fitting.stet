// Finds the endings that can be made from the teacher's phrases in the room that she has left.
import ./beats { Nadai, ticks_per_beat }
import ./ending { Ending, Gap, Pattern, Times, Trio, are_even, shortest_gap }
import ./phrase { Phrase }

// The time between the end of the clips and the landing point. It's negative if they overrun.
pub data Room { from: Int, landing: Int }

pub fn Room.length(self) -> Int { @landing - @from }

// Where the endings have to fit, at what speed, and what their gaps may be.
pub data Search { room: Room, nadai: Nadai, longest_gap: Gap, gap_phrase: Phrase? = none }

pub data Offer { ending: Ending, start: Int }

// Every way to choose the phrases of three statements.
pub fn trios(phrases: [Phrase]) -> List<Trio> {
  claim every trio in result { trio.is_from(phrases) }
  claim every first in phrases {
    every second in phrases {
      every third in phrases {
        if are_even(first, second, third) { result.has(Trio { first, second, third }) }
      }
    }
  }

  claim if phrases.all_distinct(phrase => phrase) { result.all_distinct(trio => trio) }

  var found = List<Trio>()
  for i, first in phrases {
    invariant every trio in found { comes_before(trio, phrases, i, 0, 0) }

    for j, second in phrases {
      invariant every trio in found { comes_before(trio, phrases, i, j, 0) }

      for k, third in phrases {
        invariant every trio in found { comes_before(trio, phrases, i, j, k) }

        if are_even(first, second, third) { found.push(Trio { first, second, third }) }
      }
    }
  }

  found
}

// Whether `trios` reaches this one before it reaches the phrases at i, j and k.
spec fn comes_before(trio: Trio, phrases: [Phrase], i: Size, j: Size, k: Size) -> Bool {
  (any at in 0..i { phrases.get(at) == trio.first })
    or (phrases.get(i) == trio.first and any at in 0..j { phrases.get(at) == trio.second })
    or (phrases.get(i) == trio.first
      and phrases.get(j) == trio.second
      and any at in 0..k { phrases.get(at) == trio.third })
}

// An ending without its gaps or its speed.
pub data Statements { trio: Trio, pattern: Pattern } where pattern.suits(trio)

// Each trio with each way to repeat it.
pub fn statements(all_trios: [Trio], most_times: Times) -> List<Statements> {
  claim every it in result {
    all_trios.has(it.trio)
      and it.pattern.first <= most_times
      and it.pattern.second <= most_times
      and it.pattern.third <= most_times
  }

  claim every trio in all_trios {
    every pattern: Pattern {
      if pattern.suits(trio) and pattern.most() <= most_times {
        result.has(Statements { trio, pattern })
      }
    }
  }

  claim if all_trios.all_distinct(trio => trio) { result.all_distinct(it => it) }

  var found = List<Statements>()
  for at, trio in all_trios {
    invariant every it in found { all_trios[..at].has(it.trio) }

    for pattern in Pattern.all {
      if pattern.most() <= most_times and pattern.suits(trio) {
        found.push(Statements { trio, pattern })
      }
    }
  }

  found
}

// Each of the candidates with each gap that can hold the gap's phrase.
fn endings(candidates: [Statements], search: Search) -> List<Ending> {
  claim every ending in result {
    candidates.has(Statements { trio: ending.trio, pattern: ending.pattern })
      and ending.nadai == search.nadai
      and ending.gap <= search.longest_gap
      and ending.gap_phrase == search.gap_phrase
  }

  claim every it in candidates {
    Search { nadai, longest_gap, gap_phrase, .. } = search
    every gap in shortest_gap(gap_phrase)..=longest_gap {
      result.has(Ending { trio: it.trio, gap, nadai, pattern: it.pattern, gap_phrase })
    }
  }

  claim if candidates.all_distinct(it => it) { result.all_distinct(ending => ending) }

  Search { nadai, longest_gap, gap_phrase, .. } = search
  var found = List<Ending>()
  for at, candidate in candidates {
    invariant every ending in found {
      candidates[..at].has(Statements { trio: ending.trio, pattern: ending.pattern })
    }

    Statements { trio, pattern } = candidate
    for gap in shortest_gap(gap_phrase)..=longest_gap {
      found.push(Ending { trio, gap, nadai, pattern, gap_phrase })
    }
  }

  found
}

// The endings that fit, beginning with those that leave the least rest after the clips.
pub fn offers(phrases: [Phrase], search: Search, most_times: Times = 1) -> List<Offer> {
  // Counted forward from its start, pulse by pulse, each offer arrives exactly at the landing
  // point.
  claim every offer in result {
    Ending { trio, gap, pattern, .. } = offer.ending
    pulses = pattern.first * trio.first.size()
      + gap
      + pattern.second * trio.second.size()
      + gap
      + pattern.third * trio.third.size()
    (search.room.landing - offer.start) * search.nadai.per_beat == pulses * ticks_per_beat
  }

  // It's made of her phrases, it's what was asked for, and it doesn't talk over the clips.
  claim every offer in result { offer.ending.trio.is_from(phrases) }
  claim every offer in result {
    offer.ending.nadai == search.nadai
      and offer.ending.gap <= search.longest_gap
      and offer.ending.pattern.most() <= most_times
      and offer.ending.gap_phrase == search.gap_phrase
  }

  claim every offer in result { offer.start >= search.room.from }

  // Nothing that fits is left out, since `trios`, `statements` and `endings` leave nothing out.
  claim every ending in endings(statements(trios(phrases), most_times), search) {
    start = search.room.landing - ending.length()
    if start >= search.room.from { result.has(Offer { ending, start }) }
  }

  // No ending is offered twice, as long as no phrase is given twice. A lesson's never are.
  claim if phrases.all_distinct(phrase => phrase) { result.all_distinct(offer => offer.ending) }

  // The least rest comes first, and then the fewest repeats.
  claim every i in 1..result.size { result[i - 1].start <= result[i].start }
  claim every i in 1..result.size {
    if result[i - 1].start == result[i].start {
      (a, b) = (result[i - 1].ending.pattern, result[i].ending.pattern)
      a.first + a.second + a.third <= b.first + b.second + b.third
    }
  }

  room = search.room
  var found = endings(statements(trios(phrases), most_times), search)
    .filter(ending => ending.length() <= room.length())
    .map(ending => Offer { ending, start: room.landing - ending.length() })
  found.sort_by(
    offer => (
      offer.start,
      offer.ending.pattern.total(),
      Int(offer.ending.shape()),
      offer.ending.gap,
    )
  )
  found
}

// Whether one of the gaps makes these fill the room exactly, and so follow on from the clips.
fn Statements.is_seamless(self, search: Search) -> Bool {
  claim result == any gap in shortest_gap(search.gap_phrase)..=search.longest_gap {
    (@trio.size(@pattern) + 2 * gap) * search.nadai.pulse == search.room.length()
  }

  Search { room, nadai, longest_gap, gap_phrase } = search
  if room.length() % nadai.pulse != 0 { return false }
  for_gaps = room.length() / nadai.pulse - @trio.size(@pattern)
  2 * shortest_gap(gap_phrase) <= for_gaps <= 2 * longest_gap and for_gaps % 2 == 0
}

// How many of these can fill the room exactly.
pub fn count_seamless(candidates: [Statements], search: Search) -> Int {
  claim result
    == candidates.count(it => any gap in shortest_gap(search.gap_phrase)..=search.longest_gap {
      (it.trio.size(it.pattern) + 2 * gap) * search.nadai.pulse == search.room.length()
    })

  candidates.count(it => it.is_seamless(search))
}

// The lowest limit on repeats under which one of these fills the room.
pub fn least_seamless_times(candidates: [Statements], search: Search) -> Times? {
  claim every it in candidates {
    if it.is_seamless(search) { result is some(times) and times <= it.pattern.most() }
  }

  claim if result is some(times) {
    any it in candidates { it.is_seamless(search) and it.pattern.most() == times }
  }

  candidates.filter(it => it.is_seamless(search)).map(it => it.pattern.most()).min()
}
