import test_tabs { BrowserTab, css, open_tab, role, wait }
import ../beats { Nadai }
import ../examples { Example }
import ../helpers { open_example, open_lesson, spoken, verdict }
import ../lesson { Lesson }
import ../phrase { one_pause, written }
import ../samples { counted_out, hands_of, largest, small_lesson }
import ../tala { Preset }

with test_tabs

test "the first lesson is written out under its hand counts" {
  tab = open_tab("/")
  expect tab.texts(css(".line h2")) == ["Cycle 1", "Cycle 2", "Cycle 3"]
  expect tab.texts(css(".count span"))[8..16]
    == ["clap", "little", "ring", "middle", "clap", "wave", "clap", "wave"]
  expect spoken(tab, "clip-1") == "ta ki ta ta ki ta ta ki ta"
  expect spoken(tab, "statement-1") == "ta di gi na tom"
  expect spoken(tab, "statement-2") == "ta , di , gi na tom"
  expect spoken(tab, "statement-3") == "ta , di , gi , na , tom"
  expect spoken(tab, "gap") == ", , , , , ,"
}

test "the last syllable is drawn right up to the lamp, halfway through its beat" {
  tab = open_tab("/")
  lamp = tab.bounding_box(role(:img, "Landing at cycle 3, beat 1 + 1/2"))
  last = tab.bounding_boxes(css(".tile")).last() else panic("there are tiles")
  beat = tab.bounding_boxes(css(".count"))[16]
  expect (last.x + last.width - lamp.x).abs() < 2.0
  expect (beat.x + beat.width / 2.0 - lamp.x).abs() < 2.0
  expect (last.width - beat.width / 4.0).abs() < 1.0
}

test "the lines get shorter on a phone" {
  tab = open_tab("/")
  tab.resize(1280, 800)
  expect tab.count(css(".line")) == 6
  tab.resize(390, 800)
  wait(100ms)
  expect tab.count(css(".line")) == 12
  expect not tab.overflows_horizontally(css("html"))
}

test "the first line has these beats, on each side of each change of layout" {
  (example, beats) = each(
    (Example.adi, [2, 2, 4, 3, 4, 3, 4]),
    (Example.chapu, [3, 4, 7, 4, 7, 4, 7]),
    (Example.blank, [3, 4, 4, 4, 8, 4, 8]),
  )
  tab = open_example(example)
  for at, width in [320, 430, 599, 600, 999, 1000, 1400] {
    tab.resize(width, 800)
    wait(100ms)
    expect tab.count(css("#line-0 .count")) == beats[at]
  }
}

test "the brackets give the lengths of the phrases and the gaps" {
  tab = open_tab("/")
  expect tab.texts(css(".band:not([data-tone^=clip], [data-tone=song])"))
    == ["1st · 5", "(3)", "2nd · 7", "2nd · 7", "(3)", "3rd · 9", "3rd · 9"]
}

test "the playhead stands at the start of the syllable that was clicked" {
  tab = open_tab("/")
  tab.click(css(".tile[data-tone=clip-2]", text: "na"))
  expect (tab.bounding_box(css(".playhead")).x - tab.bounding_box(css(".tile.now")).x).abs() < 2.0
}

test "a phone follows the playhead, until someone scrolls away" {
  tab = open_tab("/")
  tab.resize(390, 700)
  tab.set_frame_rate(4)
  tab.type("Tempo", "120")
  tab.click("Ending only")
  tab.click("Play")
  wait(2.2s)
  expect 220.0 < tab.bounding_box(css(".playhead")).y < 650.0
  tab.fire_event(css(".sheet"), "wheel")
  wait(4s)
  expect tab.bounding_box(css(".playhead")).y > 700.0
}

test "the largest lesson has each syllable drawn under its own beat and hand count" {
  set_time_limit(120s)
  lesson = largest(:nine)
  tab = open_lesson(lesson)
  hands = hands_of(lesson)
  expect tab.texts(css(".line h2")) == List.filled_by(8, cycle => "Cycle {cycle + 1}")
  expect verdict(tab)[1].ends_with("to land on cycle 8, beat 32 + 8/9.")
  expect tab.texts(css(".count span")) == hands.map(hand => copy hand.short)
  expect tab.texts(css(".count b")) == List.filled_by(256, beat => "{beat % 32 + 1}")

  said = counted_out(lesson)
  expect tab.texts(css(".tile:not(:empty)")) == said.map(pulse => copy (pulse.syllable else ","))

  beats = tab.bounding_boxes(css(".count"))
  tiles = tab.bounding_boxes(css(".tile:not(:empty)"))
  expect tiles.size == said.size
  for i, pulse in said {
    beat = beats[pulse.start / 2520]
    expect (beat.x + beat.width * F64(pulse.start % 2520) / 2520.0 - tiles[i].x).abs() < 2.0
    expect beat.y < tiles[i].y < beat.y + 2.0 * beat.height
  }

  lamp = tab.bounding_box(role(:img, "Landing at cycle 8, beat 32 + 8/9"))
  expect (beats[255].x + beats[255].width * 8.0 / 9.0 - lamp.x).abs() < 2.0
}

test "a syllable that begins just before a line breaks can be read" {
  tab = open_tab("/")
  tab.type("Beat", "3 · ring")
  tab.type("Past the beat", "+ 2/9")
  expect not tab.overflows_horizontally(css(".tile"))
}

test "long syllables at nine to a beat can be read on a phone" {
  var lesson = Lesson(Preset.adi.tala())
  lesson.add_clip(written("thaam dheem tharikita"), :nine, 3)
  tab = open_lesson(lesson)
  tab.resize(360, 800)
  wait(100ms)
  expect not tab.overflows_horizontally(css(".tile"))
}

test "at any subdivision, spelling and width, each syllable is inside its tile and on the sheet" {
  set_time_limit(120s)
  words = each("ta ki nam", "thom dheem gum", "tadiginato mmmmmmmmmm ta", "த ணி தோம்")

  // The pause sets every later pulse off the beat, so each line breaks in the middle of one.
  var lesson = Lesson(Preset.adi.tala())
  lesson.add_clip(one_pause, :nine)
  for nadai in Nadai.all { lesson.add_clip(written(words), nadai, nadai.per_beat / 2) }
  tab = open_lesson(lesson)
  for (width, is_printing) in [
    (340, false), (700, false), (1000, false), (1600, false), (794, true),
  ] {
    tab.resize(width, 900)
    tab.set_printing(is_printing)
    wait(100ms)
    expect not tab.overflows_horizontally(css(".tile"))
    sheet = tab.bounding_box(css(".timeline"))
    tiles = tab.bounding_boxes(css(".tile"))
    expect tiles.all(tile => tile.x + tile.width <= sheet.x + sheet.width)
    for i in 1..tiles.size {
      (before, tile) = (tiles[i - 1], tiles[i])
      expect tile.y > before.y or tile.x > before.x + before.width - 1.0
    }
  }
}

fn playing_in(width: Int) -> BrowserTab {
  tab = open_tab("/")
  tab.resize(width, 600)
  tab.set_frame_rate(5)
  tab.type("Cycle", "8")
  tab.type("Tempo", "200")
  tab.click("Play")
  wait(0.5s)
  tab
}

test "someone who tabs down to the endings isn't dragged back to the playhead" {
  tab = playing_in(800)
  tab.focus("Next page")
  wait(5s)
  expect 0.0 < tab.bounding_box("Next page").y < 600.0
}

// Whether the playhead is in the window on two lines that are too far apart to be there together.
fn still_follows(tab: BrowserTab) -> Bool {
  wait(6s)
  was_in_view = 0.0 < tab.bounding_box(css(".playhead")).y < 600.0
  wait(12s)
  was_in_view and 0.0 < tab.bounding_box(css(".playhead")).y < 600.0
}

test "each key that scrolls the timeline stops the following" {
  set_time_limit(120s)
  tab = playing_in(each(800, 1280))
  tab.press(each("up", "down", "pageup", "pagedown", "home", "end"))
  expect not still_follows(tab)
}

test "using the desk stops the following just when it scrolls with the timeline" {
  set_time_limit(120s)
  width = each(999, 1000)
  tab = playing_in(width)
  match each("focus", "key", "wheel", "touchmove") {
    "focus" => tab.focus("Same")
    "key" => tab.press_in("Same", "pagedown")
    event => tab.fire_event(css("aside"), event)
  }

  expect still_follows(tab) == (width >= 1000)
}

test "the player's own controls don't stop the following" {
  tab = playing_in(800)
  tab.press("tab")
  tab.press_in("Tempo", "up")
  expect still_follows(tab)
}

test "each repeat is marked once, at its first syllable, on the screen and on paper" {
  tab = open_lesson(small_lesson(0))
  tab.type("Repeats", "Up to 3")
  tab.click(css(".formula", text: "5 (1) 5×2 (1) 5×3"))
  tab.set_printing(each(false, true))
  expect tab.texts(css(".opens-repeat")) == [
    "2nd · 5 · 1 of 2", "2nd · 5 · 2 of 2", "3rd · 5 · 1 of 3", "3rd · 5 · 2 of 3",
    "3rd · 5 · 3 of 3",
  ]
  tiles = tab.bounding_boxes(css(".tile"))
  marks = tab.bounding_boxes(css(".opens-repeat"))
  for i, pulse in [6, 11, 17, 22, 27] {
    expect (marks[i].x - tiles[pulse].x).abs() < 1.0 and (marks[i].y - tiles[pulse].y).abs() < 1.0
  }
}
