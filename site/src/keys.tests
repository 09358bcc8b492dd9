import test_tabs { css, open_tab }
import ./helpers { Silent, adi, on_stage, verdict }
import ./speaker { Speaker }

with test_tabs, Speaker = Silent {}

test "the arrows step by pulses, and stop at the landing" {
  tab = open_tab("/")
  tab.press("left")
  expect on_stage(tab)[2] == "cycle 1, beat 1"
  tab.click(css(".tile[data-tone=statement-3]", text: "tom"))
  tab.press("right")
  expect tab.texts(css(".words, .position")) == ["The song returns", "cycle 3, beat 1 + 1/2"]
  tab.press("right")
  expect on_stage(tab)[2] == "cycle 3, beat 2"
  for _ in 0..4 { tab.press("left") }
  expect on_stage(tab) == ["8 · wave", "na", "cycle 2, beat 8 + 3/4"]
  tab.press("0")
  tab.press("space")
  expect tab.is_visible("Pause") and on_stage(tab)[2] == "cycle 1, beat 1"
}

test "a control that has the focus keeps its own keys" {
  tab = open_tab("/")
  tab.press_in("Loop", "space")
  expect tab.attribute("Loop", "aria-pressed") == "true" and tab.is_visible("Play")
  tab.press_in("Tempo", "right")
  expect tab.is_visible("73 bpm")
  tab.press_in("Ending", "right")
  expect tab.is_visible("Adi tala, 8 beats")
  tab.click("Phrases")
  tab.press_in("New phrase", "space")
  expect tab.is_visible("Play") and on_stage(tab)[2] == "cycle 1, beat 1"
}

test "the help lists the keys, and Undo has one" {
  tab = open_tab("/")
  tab.click("How it works")
  expect tab.has_text(css("dialog"), "Forward one pulse")
  tab.click("Close")
  tab.click(css(".formula", text: "9 + 9 + 9"))
  tab.press("ctrl+z")
  expect verdict(tab)[0] == adi
}
