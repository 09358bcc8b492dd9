import test_tabs { css, open_tab }
import ../helpers { on_stage, verdict }

with test_tabs

test "the hand counts that she enters are the ones on the timeline and the stage" {
  tab = open_tab("/")
  tab.click("Tala")
  tab.click("Rupaka")
  tab.click("Add a beat")
  tab.type("Hand for beat 1", "Thumb")
  expect tab.is_visible("Your own tala, 4 beats")
  expect tab.texts(css(".count span"))[..5] == ["thumb", "clap", "wave", "clap", "thumb"]
  expect on_stage(tab)[0] == "1 · thumb"
}

test "a longer cycle moves the landing later, and the ending with it" {
  tab = open_tab("/")
  tab.click("Tala")
  tab.click("Misra jhampa")
  expect verdict(tab)[1]
    .ends_with("Start at cycle 2, beat 4 + 3/4 to land on cycle 3, beat 1 + 1/2.")
}

test "removing the landing's beat moves the landing, and two beats always remain" {
  tab = open_tab("/")
  tab.type("Cycle", "8")
  tab.type("Beat", "8 · wave")
  tab.click("Tala")
  tab.click("Remove the last beat")
  expect verdict(tab)[1].ends_with("land on cycle 8, beat 7 + 1/2.")
  for _ in 0..5 { tab.click("Remove the last beat") }
  expect tab.is_disabled("Remove the last beat") and tab.is_visible("Your own tala, 2 beats")
}
