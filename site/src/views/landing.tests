import test_tabs { css, open_tab }
import ../helpers { spoken, verdict }

test "the ending follows the landing, even to a seventh of a beat" with test_tabs {
  tab = open_tab("/")
  expect verdict(tab) == [
    "5 (3) 7 (3) 9 = 27 pulses",
    "At 4 to a beat, that is 6 3/4 beats. Start at cycle 2, beat 2 + 3/4 to land on cycle 3, beat 1 + 1/2.",
  ]
  tab.type("Beat", "3 · ring")
  tab.type("Past the beat", "+ 2/7")

  // 18 2/7 less 6 3/4 is 11 15/28, and the clips end at 9 3/4.
  expect verdict(tab)[1]
    .ends_with("Start at cycle 2, beat 4 + 15/28 to land on cycle 3, beat 3 + 2/7.")
  expect tab.texts(css(".band[data-tone=rest]")) == ["rest 1 11/14 beats"]
}

test "an ending without room is left out whole, and comes back with the room" with test_tabs {
  tab = open_tab("/")
  tab.type("Past the beat", "+ 1/3")
  expect verdict(tab)[1].starts_with("It needs 1/6 beat more room.")
  expect spoken(tab, "statement") == ""
  tab.type("Cycle", "4")
  expect spoken(tab, "statement-1") == "ta di gi na tom"
}

test "clips that overrun the landing are marked" with test_tabs {
  tab = open_tab("/")
  tab.type("Cycle", "2")
  expect verdict(tab)[1] == "They go 1 1/4 beats too far. Shorten them, or land later."
  expect tab.texts(css(".tile.overrun")) == ["ju", "nu", "ta", "ki", "ta"]
}
