import test_tabs { BrowserTab, css, open_tab }
import ../helpers { adi, on_stage, spoken, verdict }

with test_tabs

fn open_clips() -> BrowserTab {
  tab = open_tab("/")
  tab.click("Clips")
  tab
}

test "clips in different subdivisions add up exactly" {
  tab = open_clips()
  expect tab.texts(css(".length")) == ["4 beats", "2 beats", "1 beat", "2 beats", "3/4 beat"]
  tab.type("Subdivision of clip 3", "7 to a beat (misra)")
  tab.type("Repeats of clip 2", "× 1")
  expect tab.texts(css(".length"))[1..3] == ["1 beat", "5/7 beat"]
  expect tab.is_visible("The clips last 8 13/28 beats and leave 8 1/28 beats. Drag to reorder.")
  expect tab.texts(css(".band[data-tone=rest]")).first() == "rest 1 2/7 beats"
}

test "a clip that's added crowds the ending out, until one is removed" {
  tab = open_clips()
  tab.click("Add Rest")
  expect verdict(tab)[1].starts_with("It needs 1/4 beat more room.")
  tab.click("Remove clip 5")
  expect verdict(tab)[0] == adi
  expect spoken(tab, "clip").ends_with("ta ka ju nu ,")
}

test "dragging a clip changes the order on the timeline, as one step for Undo" {
  tab = open_clips()
  tab.drag(css(".clip b", text: "ta di gi na tom"), css(".clip b", text: "ta , din , din , na ,"))
  expect spoken(tab, "clip").starts_with("ta di gi na tom ta , din")
  tab.click("Undo")
  expect spoken(tab, "clip").starts_with("ta , din") and tab.is_disabled("Undo")
}

test "the page says when it has no place for another clip" {
  tab = open_clips()
  for _ in 0..36 { tab.click("Add ta ki ta") }
  expect tab.count(css(".clip")) == 40
  expect tab.has_text(css(".toast"), "A lesson can have 40 clips.")
}

test "a clip can be moved with the keys, without starting the music" {
  tab = open_clips()
  tab.focus(css("#clips li:first-of-type > button"))
  for key in ["space", "down", "space"] { tab.press(key) }
  expect spoken(tab, "clip").starts_with("ta ki ta ta ki ta ta , din") and tab.is_visible("Play")
}

test "a clip's every repeat is on the timeline, and the next clip follows the last" {
  tab = open_clips()
  tab.type("Subdivision of clip 3", "9 to a beat (sankirna)")
  tab.type("Repeats of clip 3", "× 16")
  expect tab.texts(css(".length"))[2] == "8 8/9 beats"
  expect spoken(tab, "clip-2") == "ta di gi na tom ".repeat(16).trim()
  tab.click(css(".tile[data-tone=clip-0]", text: "di"))

  // Six beats come before the repeats, and "di" is half a beat into the clip after them.
  expect on_stage(tab) == ["8 · wave", "di", "cycle 2, beat 8 + 7/18"]
}

test "a new clip takes the subdivision of the last one" {
  tab = open_clips()
  tab.type("Subdivision of clip 5", "9 to a beat (sankirna)")
  tab.click("Add ta ka di mi")
  expect tab.texts(css(".length")).last() == "4/9 beat"
}
