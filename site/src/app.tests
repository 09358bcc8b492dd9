import test_tabs { css, open_tab, wait }
import ./helpers { add_phrase, chapu, open_example, spoken, toast_texts, verdict }

with test_tabs

test "a teacher builds a lesson from nothing" {
  tab = open_example(:blank)
  tab.click("Tala")
  tab.click("Khanda chapu")
  tab.click("Phrases")
  for words in ["ta ka", "ta ki ta", "ta ka di mi"] { add_phrase(tab, words) }

  tab.click("Clips")
  tab.click("Add ta ka di mi")
  tab.click("Ending")
  tab.type("Past the beat", "+ 1/3")
  tab.click("3 to a beat (tisra)")
  expect tab.texts(css(".formula"))[..3] == ["3 (2) 3 (2) 3", "2 (2) 3 (2) 4", "4 (2) 3 (2) 2"]
  tab.click(css(".formula", text: "4 (2) 3 (2) 2"))
  expect spoken(tab, "statement") == "ta ka di mi ta ki ta ta ka"
  expect verdict(tab)[1]
    .ends_with("4 1/3 beats. Start at cycle 1, beat 2 to land on cycle 2, beat 1 + 1/3.")
}

test "the worked example in README.md runs as shown" {
  tab = open_example(:blank)
  for target in ["Tala", "Misra chapu", "Phrases"] { tab.click(target) }
  for words in ["ta di gi na tom", "ta ka"] { add_phrase(tab, words) }
  for target in ["Use ta ka in endings", "Ending"] { tab.click(target) }
  tab.type("Cycle", "3")
  tab.type("Past the beat", "+ 1/2")
  tab.click("2 to a beat (slow chatusra)")
  expect tab.is_visible("7 endings fit in 14 1/2 beats, after a rest.")
  tab.click(css(".formula", text: "5 (3) 5 (3) 5"))
  expect verdict(tab)[1]
    == "At 2 to a beat, that is 10 1/2 beats. Start at cycle 1, beat 5 to land on cycle 3, beat 1 + 1/2."
  tab.click("Clips")
  tab.type("Phrase to fill with", "ta ka")
  tab.click("Fill the rest")
  expect toast_texts(tab) == ["Added 1 clip of “ta ka” at 2 to a beat, × 4."]
}

test "shortening the lesson under the playhead ends the music and nothing else" {
  tab = open_tab("/")
  tab.set_frame_rate(5)
  tab.click(css(".tile[data-tone=statement-3]", text: "tom"))
  tab.click("Play")
  tab.type("Cycle", "1")
  wait(1s)
  expect tab.is_visible("Play") and tab.browser_messages().is_empty()
}

test "every tab fits a phone" {
  tab = open_tab("/")
  tab.resize(340, 700)
  for part in ["Tala", "Phrases", "Clips", "Ending"] {
    tab.click(part)
    expect not tab.overflows_horizontally(css("html"))
  }
}

test "nothing that's clicked or typed breaks the page" {
  set_time_limit(120s)
  tab = open_tab("/")
  tab.set_frame_rate(2)
  tab.run_random_steps(120)
}
