import ./phrase { written }

const phrases: List<Phrase> = [
  written("ta ki ta"),
  written("ta di gi na tom"),
  written("ta , di , gi na tom"),
]

fn formulas(found: [Offer]) -> List<Text> { found.map(offer => offer.ending.formula()) }

test "seventeen pulses take these endings, the fullest first" {
  room = Room { from: 1260, landing: 1260 + 17 * Nadai.four.pulse }
  expect formulas(offers(phrases, :four, 2, room)) == [
    "5 (1) 5 (1) 5", "3 (1) 5 (1) 7", "7 (1) 5 (1) 3",
    "5 + 5 + 5", "3 + 5 + 7", "7 + 5 + 3",
    "3 (2) 3 (2) 3", "3 (1) 3 (1) 3", "3 + 3 + 3",
  ]
  expect count_seamless(trios(phrases), :four, 2, room) == 3
}

test "a room that is one tick too short gets no offer, and no shortened phrase" {
  expect formulas(offers(phrases, :seven, 12, Room { from: 0, landing: 9 * 360 })) == ["3 + 3 + 3"]
  expect offers(phrases, :seven, 12, Room { from: 1, landing: 9 * 360 }).is_empty()
}

expect offers([], :four, 12, Room { from: 0, landing: 99_999 }).is_empty()
expect offers(phrases, :four, 12, Room { from: 99_999, landing: 0 }).is_empty()

test "two phrases of one length are never mixed as if they were the same" {
  twins: List<Phrase> = [written("ta ka di mi"), written("ta ka ju nu")]
  expect trios(twins).map(trio => trio.shape(:once)) == [:same, :same]
}

test "the count of seamless endings agrees with the offers" {
  for nadai in Nadai.all {
    for quarters in -4..60 {
      room = Room { from: 2520, landing: 2520 + quarters * 630 }
      seamless = offers(phrases, nadai, 5, room).count(offer => offer.start == room.from)
      expect count_seamless(trios(phrases), nadai, 5, room) == seamless
    }
  }
}
