import test_tabs { css, open_tab, wait }
import ./helpers { chapu, spoken, verdict }

with test_tabs

test "a teacher builds a lesson from nothing" {
  tab = open_tab("/")
  tab.click("Lessons")
  tab.click("An empty lesson")
  tab.click("Tala")
  tab.click("Khanda chapu")
  tab.click("Phrases")
  for words in ["ta ka", "ta ki ta", "ta ka di mi"] {
    tab.type("New phrase", words)
    tab.click("Add phrase")
  }

  tab.click("Clips")
  tab.click("Add ta ka di mi")
  tab.click("Ending")
  tab.type("Past the beat", "+ 1/3")
  tab.click("3 to a beat (tisra)")
  expect tab.texts(css(".formula"))[..3] == ["3 (2) 3 (2) 3", "2 (2) 3 (2) 4", "4 (2) 3 (2) 2"]
  tab.click(css(".formula", text: "4 (2) 3 (2) 2"))
  expect spoken(tab, "statement") == "ta ka di mi ta ki ta ta ka"
  expect verdict(tab)[1]
    .ends_with("4 1/3 beats. Start at cycle 1, beat 2 to land on cycle 2, beat 1 + 1/3.")
}

test "shortening the lesson under the playhead ends the music and nothing else" {
  tab = open_tab("/")
  tab.set_frame_rate(5)
  tab.click(css(".tile[data-tone=statement-3]", text: "tom"))
  tab.click("Play")
  tab.type("Cycle", "1")
  wait(1s)
  expect tab.is_visible("Play") and tab.browser_messages().is_empty()
}

test "every tab fits a phone" {
  tab = open_tab("/")
  tab.resize(340, 700)
  for part in ["Tala", "Phrases", "Clips", "Ending"] {
    tab.click(part)
    expect not tab.overflows_horizontally(css("html"))
  }
}

test "nothing that's clicked or typed breaks the page" {
  set_time_limit(120s)
  tab = open_tab("/")
  tab.set_frame_rate(2)
  tab.run_random_steps(120)
}
