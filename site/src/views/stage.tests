import test_tabs { BrowserTab, css, open_tab, wait }
import ../helpers { Silent, on_stage, open_lesson }
import ../samples { counted_out, hands_of, largest, small_lesson }
import ../speaker { Speaker }

with test_tabs, Speaker = Silent {}

// At this tempo a beat takes a second.
fn open_at_sixty() -> BrowserTab {
  tab = open_tab("/")
  tab.set_frame_rate(20)
  tab.type("Tempo", "60")
  tab
}

test "the playhead shows each syllable beside its hand count, up to the landing" {
  tab = open_at_sixty()
  expect on_stage(tab) == ["1 · clap", "ta", "cycle 1, beat 1"]
  tab.click("Play")
  wait(5.6s)
  expect on_stage(tab) == ["6 · wave", "ki", "cycle 1, beat 6 + 1/3"]
  expect tab.texts(css(".doing, .words")) == ["Clip · 3 to a beat (tisra)", "ta ki ta"]
  expect tab.texts(css(".tile.now, .words .now")) == ["ki", "ki"]
  wait(10.85s)
  expect on_stage(tab) == ["1 · clap", "tom", "cycle 3, beat 1 + 1/4"]
  expect tab.is_visible("Ending, 3 of 3 · 4 to a beat (chatusra)")
  wait(0.3s)
  expect tab.texts(css(".words, .position")) == ["The song returns", "cycle 3, beat 1 + 1/2"]
  wait(8s)
  expect tab.is_visible("Play") and on_stage(tab)[2] == "cycle 1, beat 1"
}

test "a pause keeps the place, and a hidden tab pauses" {
  tab = open_at_sixty()
  tab.click("Play")
  wait(2.2s)
  tab.click("Pause")
  wait(5s)
  expect on_stage(tab)[2] == "cycle 1, beat 3"
  tab.click("Play")
  wait(1s)
  tab.hide()
  tab.show()
  wait(5s)
  expect tab.is_visible("Play") and on_stage(tab)[2] == "cycle 1, beat 4"
}

test "the ending alone loops from the cycle that leads into it" {
  tab = open_at_sixty()
  tab.click("Ending only")
  tab.click("Loop")
  expect on_stage(tab)[2] == "cycle 2, beat 1"
  tab.click("Play")
  wait(17.2s)
  expect tab.is_visible("Pause") and on_stage(tab)[2] == "cycle 2, beat 2"
}

test "a click on a syllable moves the playhead, even while it's playing" {
  tab = open_at_sixty()
  tab.click("Play")
  wait(1s)
  tab.click(css(".tile[data-tone=statement-2]", text: "tom"))
  wait(0.15s)
  expect on_stage(tab) == ["6 · wave", "tom", "cycle 2, beat 6 + 1/4"]
}

test "the stage has the right hand count and syllable on every beat of the longest tala" {
  set_time_limit(120s)
  lesson = largest(:seven)
  (hands, said) = (hands_of(lesson), counted_out(lesson))
  tab = open_lesson(lesson)

  // The last cycle has the end of the clips and the whole ending.
  last_cycle = "#line-{224 * 2520}"
  for beat in 224..256 {
    number = beat - 223
    tab.click(css("{last_cycle} .count b, {last_cycle} ~ .line .count b", text: "{number}"))
    syllable = said.first_where(pulse => pulse.start <= beat * 2520 < pulse.end)?.syllable else ","
    expect on_stage(tab)[..2] == ["{number} · {hands[beat].short}", syllable]
  }
}

test "Play starts over if the lesson has been shortened to before the playhead" {
  tab = open_at_sixty()
  tab.click(css(".tile[data-tone=statement-3]", text: "tom"))
  tab.type("Cycle", "2")
  tab.click("Play")
  wait(1.2s)
  expect tab.is_visible("Pause") and on_stage(tab)[2] == "cycle 1, beat 2"
}

const first_cycle = ".line:not(#line-{8 * 2520}, #line-{8 * 2520} ~ *)"

test "the playhead shows one repeat's words, and says which it is" {
  tab = open_lesson(small_lesson(0))
  tab.type("Repeats", "Up to 3")
  tab.click(css(".formula", text: "5 (1) 5×2 (1) 5×3"))
  for (beat, doing) in [
    ("1", "Ending, 1 of 3"),
    ("3", "Ending, 2 of 3, repeat 1 of 2"),
    ("4", "Ending, 2 of 3, repeat 2 of 2"),
    ("8", "Ending, 3 of 3, repeat 3 of 3"),
  ] {
    tab.click(css("{first_cycle} .count b", text: beat))
    expect tab.texts(css(".doing, .words"))
      == ["{doing} · 4 to a beat (chatusra)", "ta di gi na tom"]
  }
}
