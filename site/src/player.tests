import json
import test_tabs { BrowserTab, becomes_true, css, open_tab, wait }
import ./beats { Nadai }
import ./examples { Example }
import ./helpers { Silent, chapu, on_stage, open_lesson, store_save }
import ./lesson { Landing, Lesson }
import ./phrase { written }
import ./samples { counted_out, hands_of, largest, struck_lesson }
import ./tala { Preset }

// The times of the sounds that were sent, in milliseconds after the first.
fn times_of(is_wanted: fn(Sound) -> Bool) -> List<Text> {
  sent = Speaker.play.calls.map(call => (call.args.sound, call.args.time))
  sent.filter(((sound, _)) => is_wanted(sound)).map(((_, time)) => (time - sent[0].1).to_fixed(0))
}

test "the drum, the hands and the bell are heard on time" with test_tabs, Speaker = Silent {} {
  tab = open_tab("/")
  tab.set_frame_rate(7)
  tab.type("Tempo", "60")
  tab.click("Play")
  wait(30s)
  drum = times_of(sound => sound is :drum(_))
  expect drum.size == 8 + 6 + 5 + 8 + 3 + 3 * 5
  expect drum[7..16] == ["3500", "4000", "4333", "4667", "5000", "5333", "5667", "6000", "6200"]
  expect drum.last() == "16250" and times_of(sound => sound == :bell) == ["16500"]
  expect times_of(sound => sound == :hand(:wave))[..3] == ["5000", "7000", "13000"]
}

test "a student can silence the drum, and say the syllables herself"
    with test_tabs, Speaker = Silent {} {
  tab = open_tab("/")
  tab.set_frame_rate(7)
  tab.click("Hear the drum")
  tab.click("Play")
  wait(30s)
  expect times_of(sound => sound is :drum(_)).is_empty()
  expect times_of(sound => sound is :hand(_)).size == 24
}

test "a student can silence the hands, and keep the tala herself"
    with test_tabs, Speaker = Silent {} {
  tab = open_tab("/")
  tab.set_frame_rate(7)
  tab.click("Hear the hand counts")
  tab.click("Play")
  wait(30s)
  expect times_of(sound => sound is :hand(_)).is_empty()
  expect times_of(sound => sound is :drum(_)).size == 45
    and times_of(sound => sound == :bell).size == 1
}

test "every pulse of every subdivision is struck" with test_tabs, Speaker = Silent {} {
  var lesson = Lesson(Preset.adi.tala()), expected = List<Text>()
  for beat, nadai in Nadai.all {
    lesson.add_clip(written("ta"), nadai, nadai.per_beat)
    for pulse in 0..nadai.per_beat {
      expected.push((1000.0 * (F64(beat) + F64(pulse) / F64(nadai.per_beat))).to_fixed(0))
    }
  }

  tab = open_lesson(lesson)
  tab.set_frame_rate(7)
  tab.type("Tempo", "60")
  tab.click("Play")
  wait(9s)
  expect times_of(sound => sound is :drum(_)) == expected
}

test "the largest lesson is heard whole and on time" with test_tabs, Speaker = Silent {} {
  set_time_limit(120s)
  lesson = largest(:seven)
  tab = open_lesson(lesson)
  tab.set_frame_rate(5)
  tab.type("Tempo", "200")
  tab.click("Play")
  wait(80s)

  // A beat takes 300 ms, and the first sound is on the first beat.
  sent = Speaker.play.calls.map(call => (call.args.sound, call.args.time))
  heard =
    sent.map(((sound, time)) => (sound, ((time - sent[0].1) * 2520.0 / 300.0).round().to_int()))
  expect heard.filter(((sound, _)) => sound is :drum(_)).map(((_, at)) => at)
    == counted_out(lesson)
      .filter(pulse => pulse.syllable is not none)
      .map(pulse => some(pulse.start))
  expect heard.filter(((sound, _)) => sound == :bell) == [(:bell, 256 * 2520 - 280)]

  var counts = List<(Sound, Int?)>()
  for beat, hand in hands_of(lesson) {
    if hand != :still { counts.push((:hand(hand), beat * 2520)) }
  }

  expect heard.filter(((sound, _)) => sound is :hand(_)) == counts
}

test "the browser's own audio takes every kind of sound without complaint" with test_tabs {
  tab = open_tab("/")
  tab.set_frame_rate(5)
  tab.type("Tempo", "200")
  tab.click("Play")
  wait(5.5s)
  tab.click("Pause")
  expect tab.is_visible("The song returns") and tab.browser_messages().is_empty()
}

// This has the real speaker, since a page that's unloading can't call a test's fake.
test "the settings outlast a reload in the middle of playing" with test_tabs {
  tab = open_tab("/")
  tab.type("Tempo", "60")
  tab.click("Loop")
  tab.click("Play")
  tab.reload()
  expect tab.is_visible("60 bpm") and tab.attribute("Loop", "aria-pressed") == "true"
}

test "a pause silences what had been sent ahead" with test_tabs, Speaker = Silent {} {
  tab = open_tab("/")
  tab.click("Play")
  wait(0.5s)
  (hushes, sounds) = (Speaker.hush.calls.size, Speaker.play.calls.size)
  tab.click("Pause")
  wait(2s)
  expect Speaker.hush.calls.size == hushes + 1 and Speaker.play.calls.size == sounds
}

test "wherever the playhead has been left, Play is heard" with test_tabs, Speaker = Silent {} {
  set_time_limit(120s)
  tab = open_tab("/")
  tab.set_frame_rate(7)
  if each(false, true) { tab.click("Ending only") }
  tab.click(css(".tile[data-tone={each("clip-2", "statement-3")}]", text: "tom"))
  match each("earlier", "later", "shorter") {
    "earlier" => tab.type("Cycle", "1")
    "later" => tab.type("Cycle", "8")
    else => for target in ["Tala", "Rupaka"] { tab.click(target) }
  }

  if each(false, true) { tab.press_in("Play", "right") }
  tab.click("Play")
  wait(0.5s)
  expect tab.is_visible("Pause") and Speaker.play.calls.size > 0
}

test "the drum strikes every repeat, and what the gaps say" with test_tabs, Speaker = Silent {} {
  tab = open_lesson(struck_lesson())
  tab.set_frame_rate(7)
  tab.type("Tempo", "60")
  tab.click("Play")
  wait(20s)

  // A pulse takes 250 ms. Of the 34, only the second of each gap is silent.
  drum = times_of(sound => sound is :drum(_))
  expect drum.size == 32 and drum.last() == "8250"
  expect drum[5..7] == ["1250", "1750"] and drum[16..18] == ["4250", "4750"]
}

fn position_in(tab: BrowserTab) -> Text { on_stage(tab)[2] }

// At this tempo a beat takes two seconds, so the playhead is still in its first pulse.
fn plays_from(tab: BrowserTab) -> Text {
  tab.type("Tempo", "30")
  tab.click("Play")
  wait(0.2s)
  expect tab.is_visible("Pause")
  position_in(tab)
}

fn play_to_the_end(tab: BrowserTab) {
  tab.type("Tempo", "200")
  tab.set_frame_rate(5)
  expect becomes_true(20s, () => tab.is_visible("Play"))
  tab.set_frame_rate(20)
}

test "Ending only starts before an ending that's chosen after it was turned on"
    with test_tabs, Speaker = Silent {} {
  set_time_limit(120s)
  tab = open_tab("/")
  tab.type("Cycle", "4")
  tab.click("Ending only")
  expect position_in(tab) == "cycle 3, beat 1"
  tab.click("2 to a beat (slow chatusra)")
  tab.click(css(".formula", text: "9 (1) 9 (1) 9"))
  expect position_in(tab) == "cycle 2, beat 1" and plays_from(tab) == "cycle 2, beat 1"
  for target in ["Pause", "Back to the start", "Undo"] { tab.click(target) }
  expect position_in(tab) == "cycle 3, beat 1"
  tab.click("Play")
  play_to_the_end(tab)
  tab.type("Cycle", "3")
  expect plays_from(tab) == "cycle 2, beat 1"
  for target in ["Pause", "Back to the start"] { tab.click(target) }
  for _ in 0..9 { tab.press_in("Play", "right") }
  expect plays_from(tab) == "cycle 2, beat 3 + 1/4"
}

// Each kind of change that can move the ending, in turn, with the cycle that then leads into it.
// They begin on the Adi example with its landing in cycle 4, and never cut the lesson any shorter.
table Move      | run_up: Int {
  land_later    | 5
  undo          | 3
  redo          | 5
  choose_longer | 3
  remove_phrase | 5
  other_tab     | 4
  shorter_tala  | 3
}

fn make(tab: BrowserTab, move: Move) {
  match move {
    :land_later => tab.type("Cycle", "6")
    :undo => tab.click("Undo")
    :redo => tab.click("Redo")
    :choose_longer => {
      tab.click("2 to a beat (slow chatusra)")
      tab.click(css(".formula", text: "9 (6) 9 (6) 9"))
    }
    :remove_phrase => for target in ["Phrases", "Remove ta , di , gi , na , tom"] {
      tab.click(target)
    }
    :other_tab => {
      var lesson = Example.adi.lesson()
      lesson.set_landing(Landing { ..lesson.landing, cycle: 4 })
      store_save(tab, json.encode(lesson), is_heard: true)
      wait(0.1s)
    }
    :shorter_tala => for target in ["Tala", "Khanda chapu"] { tab.click(target) }
  }
}

fn open_at_run_up() -> BrowserTab {
  tab = open_tab("/")
  tab.set_frame_rate(20)
  tab.type("Cycle", "4")
  tab.click("Ending only")
  tab
}

test "however the playhead came to Ending only's start, it follows that through every change"
    with test_tabs, Speaker = Silent {} {
  set_time_limit(120s)
  tab = open_at_run_up()
  way = each("turned on", "button", "key", "arrow", "played")
  if way != "turned on" { tab.press_in("Play", "right") }
  match way {
    "button" => tab.click("Back to the start")
    "key" => tab.press("0")
    "arrow" => tab.press("left")
    "played" => {
      tab.click("Play")
      play_to_the_end(tab)
    }
    else => {}
  }

  for move in Move.all {
    make(tab, move)
    expect position_in(tab) == "cycle {move.run_up}, beat 1"
  }

  expect plays_from(tab) == "cycle 3, beat 1"
}

test "left anywhere else, or once Ending only is off, it stays where it is"
    with test_tabs, Speaker = Silent {} {
  set_time_limit(120s)
  tab = open_at_run_up()
  match each("paused", "stepped", "clicked", "turned off", "off elsewhere", "back while off") {
    "paused" => {
      tab.click("Play")
      wait(1s)
      tab.click("Pause")
    }
    "stepped" => tab.press_in("Play", "left")
    "clicked" => tab.click(css(".tile[data-tone=statement-1]", text: "tom"))
    "turned off" => tab.click("Ending only")
    "off elsewhere" => {
      tab.store(:local, "settings", json.encode(Settings {}))
      wait(0.1s)
    }
    else => for target in ["Ending only", "Back to the start"] { tab.click(target) }
  }

  // The playhead names the pulse that it's in, so this asks only for the beat.
  beat = position_in(tab).cut_text(" +").0
  for move in Move.all.filter(move => move != :shorter_tala) {
    make(tab, move)
    expect position_in(tab).cut_text(" +").0 == beat
  }
}
