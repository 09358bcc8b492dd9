import ./phrase { written }

const phrases: List<Phrase> = [
  written("ta ki ta"),
  written("ta di gi na tom"),
  written("ta , di , gi na tom"),
]

fn formulas(found: [Offer]) -> List<Text> { found.map(offer => offer.ending.formula()) }

test "seventeen pulses take these endings, the fullest first" {
  room = Room { from: 1260, landing: 1260 + 17 * Nadai.four.pulse }
  search = Search { room, nadai: :four, longest_gap: 2 }
  expect formulas(offers(phrases, search)) == [
    "5 (1) 5 (1) 5", "3 (1) 5 (1) 7", "7 (1) 5 (1) 3",
    "5 + 5 + 5", "3 + 5 + 7", "7 + 5 + 3",
    "3 (2) 3 (2) 3", "3 (1) 3 (1) 3", "3 + 3 + 3",
  ]
  expect count_seamless(statements(trios(phrases), 1), search) == 3
}

fn between(from: Int, landing: Int, nadai: Nadai) -> Search {
  Search { room: Room { from, landing }, nadai, longest_gap: 12 }
}

test "a room that is one tick too short gets no offer, and no shortened phrase" {
  expect formulas(offers(phrases, between(0, 9 * 360, :seven))) == ["3 + 3 + 3"]
  expect offers(phrases, between(1, 9 * 360, :seven)).is_empty()
}

expect offers([], between(0, 99_999, :four)).is_empty()
expect offers(phrases, between(99_999, 0, :four)).is_empty()

test "two phrases of one length are never mixed as if they were the same" {
  twins: List<Phrase> = [written("ta ka di mi"), written("ta ka ju nu")]
  expect trios(twins).map(trio => trio.shape(:once)) == [:same, :same]
}

test "the count of seamless endings agrees with the offers" {
  most: Times = each(1, 2, 3, 4)
  said: Phrase? = each(none, written("tam ,"))
  for nadai in Nadai.all {
    for quarters in -4..60 {
      room = Room { from: 2520, landing: 2520 + quarters * 630 }
      search = Search { room, nadai, longest_gap: 5, gap_phrase: said }
      seamless = offers(phrases, search, most).count(offer => offer.start == room.from)
      expect count_seamless(statements(trios(phrases), most), search) == seamless
    }
  }
}

// An ending as the model sees it: the places of its phrases in her list, their times and the gap.
data Plain { places: List<Int>, times: List<Int>, gap: Int }

// A slow model of the list, in a room of so many pulses. It must never call the code that it
// checks.
fn listed_plainly(
  sizes: [Int],
  most: Int,
  struck: Int,
  longest_gap: Int,
  pulses: Int,
) -> List<Plain> {
  var found = List<((Int, Int, Int, Int, List<Int>), Plain)>()
  for i, a in sizes {
    for j, b in sizes {
      for k, c in sizes {
        is_one_phrase = i == j and j == k
        if not is_one_phrase and (a == b or b - a != c - b) { continue }
        var ways: List<List<Int>> = [[1, 1, 1], [2, 2, 2], [3, 3, 3], [4, 4, 4]]
        if is_one_phrase { ways += [[1, 2, 3], [2, 3, 4], [3, 2, 1], [4, 3, 2]] }
        for times in ways.filter(way => way.all(count => count <= most)) {
          (first, second, third) = (a * times[0], b * times[1], c * times[2])
          shape = if first == third { 0 } else if first < third { 1 } else { 2 }
          for gap in 0..=longest_gap {
            rest = pulses - (first + gap + second + gap + third)
            places: List<Int> = [i, j, k]
            if rest >= 0 and gap >= struck {
              found.push(((rest, times.sum(), shape, gap, places), Plain { places, times, gap }))
            }
          }
        }
      }
    }
  }

  found.sorted_by(((rank, _)) => rank).map(((_, plain)) => plain)
}

type Sizes = List<Times> where it.size <= 6
type Pulses = Int where -2 <= it <= 80

test "the offers, their order and the repeats that would fill the room are as in the model" (
  drawn: Sizes,
  most: Times,
  struck: Gap,
  longest_gap: Gap,
  nadai: Nadai,
  pulses: Pulses,
) {
  sizes = drawn.map(size => Int(size))
  hers = List.filled_by(sizes.size, at => written("ta{at} ".repeat(sizes[at])))
  said: Phrase? = if struck == 0 { none } else { written("tam ".repeat(struck)) }
  room = Room { from: 7, landing: 7 + pulses * nadai.pulse }
  search = Search { room, nadai, longest_gap, gap_phrase: said }
  listed = offers(hers, search, most).map(offer => {
    Ending { trio, gap, pattern, .. } = offer.ending
    places = [trio.first, trio.second, trio.third].map(
      phrase => Int(hers.find(phrase) else panic("it's hers"))
    )
    Plain { places, times: [pattern.first, pattern.second, pattern.third], gap }
  })

  expect listed == listed_plainly(sizes, most, struck, longest_gap, pulses)

  // An ending fills the room if it doesn't fit in one that's a pulse shorter.
  least = [1, 2, 3, 4].first_where(
    limit => listed_plainly(sizes, limit, struck, longest_gap, pulses).size
      > listed_plainly(sizes, limit, struck, longest_gap, pulses - 1).size
  )
  expect least_seamless_times(statements(trios(hers), 4), search).map(it => Int(it)) == least
}
