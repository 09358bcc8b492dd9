import json
import test_tabs { BrowserTab, css, open_tab, wait }
import ../ending { Ending, Trio }
import ../examples { Example }
import ../helpers {
  Silent, adi, on_stage, open_lesson, send_to_student, spoken, store_save, stored_save, struck,
  toast_texts, verdict,
}
import ../lesson { Landing }
import ../phrase { written }
import ../samples { longest_ending, most_phrases }
import ../speaker { Speaker }

with test_tabs

const walk = "ta , din , din , na ,"

// Turns the list's pages until the ending is there, chooses it, and goes to the Clips tab.
fn choose(tab: BrowserTab, formula: Str) {
  tab.click("Same")
  while not tab.texts(css(".formula")).has(formula) { tab.click("Next page") }
  tab.click(css(".formula", text: formula))
  for target in ["All", "Clips"] { tab.click(target) }
}

// The first example, with only its first few clips.
fn open_with_clips(kept: Int) -> BrowserTab {
  tab = open_tab("/")
  tab.click("Clips")
  for _ in kept..5 { tab.click("Remove clip {kept + 1}") }
  tab.click("Ending")
  tab
}

fn land_on(tab: BrowserTab, cycle: Str) {
  tab.type("Cycle", cycle)
  tab.type("Past the beat", "on the beat")
}

fn fill_with(tab: BrowserTab, words: Str) {
  tab.type("Phrase to fill with", words)
  tab.click("Fill the rest")
}

// The length that the page offers to fill.
fn offered(tab: BrowserTab) -> Text? {
  if not tab.is_visible("Fill the rest") { return none }
  Text(try tab.texts(css(".fill b"))[0].strip_suffix(" of rest"))
}

// Each clip's words, subdivision and repeats.
fn clips(tab: BrowserTab) -> List<Text> {
  names = tab.texts(css(".clip b"))
  List.filled_by(names.size, at => {
    nadai = tab.value("Subdivision of clip {at + 1}")
    "{names[at]}: {nadai} × {tab.value("Repeats of clip {at + 1}")}"
  })
}

fn strokes_played(tab: BrowserTab) -> Int {
  tab.set_frame_rate(5)
  tab.click("Play")
  wait(30s)
  Speaker.play.calls.count(call => call.args.sound is :drum(_))
}

test "a fill is a clip of its own, leaves the ending where it was, and can be undone" {
  tab = open_tab("/")
  choose(tab, "5 (3) 5 (3) 5")
  (had, ending) = (clips(tab), verdict(tab))
  expect offered(tab) == "1 1/2 beats"
  fill_with(tab, "ta ki ta")
  expect clips(tab) == had + ["ta ki ta: four × 2"] and had[4] == "ta ki ta: four × 1"
  expect toast_texts(tab) == ["Added 1 clip of “ta ki ta” at 4 to a beat, × 2."]
  expect verdict(tab) == ending and ending[1].contains("Start at cycle 2, beat 4 + 1/4 to")
  tab.click("Ending")
  expect tab.is_visible("61 endings fit in 5 1/4 beats, 11 with no rest.")
  tab.click("Undo")
  expect tab.is_visible("125 endings fit in 6 3/4 beats, 11 with no rest.")
  tab.click("Clips")
  expect clips(tab) == had and verdict(tab) == ending and ending[0] == "5 (3) 5 (3) 5 = 21 pulses"
}

test "an unticked phrase keeps time, and doesn't follow the landing" with Speaker = Silent {} {
  set_time_limit(120s)
  tab = open_with_clips(0)
  choose(tab, "6 (4) 6 (4) 6")
  expect offered(tab) == "10 beats"
  fill_with(tab, walk)
  expect clips(tab) == ["{walk}: four × 5"] and offered(tab) is none
  for _ in 0..32 { tab.press("right") }
  expect on_stage(tab) == ["1 · clap", "ta", "cycle 2, beat 1"]
  tab.press("0")
  expect strokes_played(tab) == 35
  tab.click("Ending")
  tab.type("Cycle", "4")
  tab.click("Clips")
  expect clips(tab) == ["{walk}: four × 5"] and offered(tab) == "8 beats"
}

test "a fill goes at the ending's subdivision, and not the list's or the last clip's" {
  tab = open_with_clips(1)
  land_on(tab, "3")
  tab.click("3 to a beat (tisra)")
  choose(tab, "5 (3) 5 (3) 5")
  for target in ["Ending", "4 to a beat (chatusra)", "Clips"] { tab.click(target) }
  expect tab.texts(css(".fill p")) == ["5 beats of rest before the ending, at 3 to a beat."]
  fill_with(tab, "ta ki ta")
  expect clips(tab) == ["{walk}: four × 2", "ta ki ta: three × 5"]
  expect verdict(tab)[1].contains("Start at cycle 2, beat 2 to")
}

fn open_long_rest() -> BrowserTab {
  tab = open_with_clips(0)
  land_on(tab, "8")
  choose(tab, "6 (3) 6 (3) 6")
  tab
}

test "two clips are one step for Undo and Redo, and are saved and sent" {
  set_time_limit(120s)
  tab = open_long_rest()
  expect offered(tab) == "50 beats"
  fill_with(tab, walk)
  both: List<Text> = ["{walk}: four × 16", "{walk}: four × 9"]
  expect clips(tab) == both
  expect toast_texts(tab) == ["Added 2 clips of “{walk}” at 4 to a beat, × 16 and then × 9."]
  tab.click("Undo")
  expect clips(tab).is_empty() and offered(tab) == "50 beats"
  tab.click("Redo")
  expect clips(tab) == both
  student = send_to_student(tab)
  tab.reload()
  for opened in [tab, student] {
    opened.click("Clips")
    expect clips(opened) == both
  }
}

test "a fill's clips can be edited like any others" {
  tab = open_long_rest()
  fill_with(tab, "ta ka di mi")
  expect toast_texts(tab)
    == ["Added 4 clips of “ta ka di mi” at 4 to a beat, 3 of them × 16 and the last × 2."]
  tab.type("Repeats of clip 2", "× 15")
  tab.click("Remove clip 3")
  expect clips(tab) == [16, 15, 2].map(repeats => "ta ka di mi: four × {repeats}")
  expect offered(tab) == "17 beats"
}

test "an ending with repeats and struck gaps is left whole" with Speaker = Silent {} {
  set_time_limit(120s)
  tab = open_lesson(Example.struck.lesson())
  tab.type("Cycle", "3")
  tab.click("Clips")
  expect offered(tab) == "8 beats"
  fill_with(tab, "tam")
  expect clips(tab) == ["tam: four × 16", "tam: four × 16"]
  expect toast_texts(tab) == ["Added 2 clips of “tam” at 4 to a beat, each × 16."]
  expect verdict(tab)[0] == struck
  expect verdict(tab)[1].contains("Start at cycle 2, beat 1 to")
  expect strokes_played(tab) == 64
}

test "a fill may add the fortieth clip, and adds none if it needs more" {
  set_time_limit(120s)
  tab = open_long_rest()
  for _ in 0..39 { tab.click("Add ta ka di mi") }
  had = clips(tab)
  fill_with(tab, "ta ka di mi")
  expect clips(tab) == had + ["ta ka di mi: four × 11"]
  for target in ["Undo", "Ending"] { tab.click(target) }
  tab.type("Beat", "8 · wave")
  tab.click("Clips")
  expect offered(tab) == "18 beats"
  fill_with(tab, "ta ka di mi")
  expect toast_texts(tab).has(
    "A lesson can have 40 clips, and this would make 41. Pick a longer phrase, or land earlier."
  )
  expect clips(tab) == had
}

// The landing is 2,296 pulses in, at 9 to a beat. The ending takes 376, which leaves 640 threes.
test "one fill can add all 40 clips to the longest lesson, and each pulse is on the timeline" {
  set_time_limit(120s)
  var lesson = most_phrases()
  lesson.reword(lesson.entries[0].phrase, written("ta ki ta"))
  long = lesson.entries[1].phrase
  trio = Trio { first: long, second: long, third: long }
  lesson.choose(Ending { trio, gap: 8, nadai: :nine, pattern: :four_times })
  lesson.set_landing(Landing { cycle: 7, beat: 31, offset: 280 })
  tab = open_lesson(lesson)
  tab.click("Clips")
  expect offered(tab) == "213 1/3 beats"
  fill_with(tab, "ta ki ta")
  expect toast_texts(tab) == ["Added 40 clips of “ta ki ta” at 9 to a beat, each × 16."]
  expect spoken(tab, "clip") == "ta ki ta ".repeat(640).trim() and offered(tab) is none
  tab.click("Undo")
  expect clips(tab).is_empty()
}

test "it's offered only while the ending lands and has a rest before it" {
  tab = open_tab("/")
  tab.click("Clips")
  expect offered(tab) is none
  tab.click("Ending")
  choose(tab, "8 (1) 8 (1) 8")
  expect offered(tab) == "1/4 beat"
  (part, target, heading) = each(
    ("Ending", css(".offer[aria-pressed=true]"), "No ending yet"),
    ("Phrases", "Remove ta di , gi , na , tom", "Your ending has lost a phrase"),
    ("Clips", "Add ta ka di mi", "Your ending no longer fits"),
  )
  for step in ["Ending", "Same", part, target] { tab.click(step) }
  tab.click("Clips")
  expect verdict(tab)[0] == heading and offered(tab) is none
}

test "the choice is of her phrases, and one that would be cut changes nothing, not even Redo" {
  tab = open_tab("/")
  choose(tab, "5 (3) 5 (3) 5")
  expect tab.texts(css(".fill option"))
    == Example.adi.lesson().entries.map(entry => entry.phrase.text())
  for target in ["Remove clip 1", "Undo"] { tab.click(target) }
  saved = stored_save(tab)
  fill_with(tab, "ta ka di mi")
  expect toast_texts(tab) == [
    "The rest is 6 pulses, and “ta ka di mi” has 4, so it would be cut short. Pick a phrase that goes evenly into 6.",
  ]
  expect stored_save(tab) == saved and tab.is_enabled("Redo")
  tab.click("Undo")
  expect verdict(tab)[0] == adi
}

test "the page says when no phrase could fill the rest" {
  tab = open_tab("/")
  tab.click("5 to a beat (khanda)")
  choose(tab, "9 (3) 9 (3) 9")
  expect offered(tab) == "3/20 beat"
  fill_with(tab, "ta ki ta")
  expect toast_texts(tab)[0]
    .starts_with("The rest of 3/20 beat isn't a whole number of pulses at 5 to a beat")
  expect clips(tab).size == 5
}

type Missed = filled | phrase_removed | clip_removed

test "a tab that missed another's save fills the rest that's there now, or says why not" {
  tab = open_tab("/")
  for target in ["Clips", "Remove clip 5"] { tab.click(target) }
  var newer = Example.adi.lesson()
  missed = each(Missed.filled, :phrase_removed, :clip_removed)
  if missed != :filled { newer.remove_clip(4) }
  if missed == :phrase_removed { newer.remove_phrase(written("ta ki ta")) }
  if missed == :clip_removed { newer.adjust_clip(1, :four, 1) }
  if missed == :clip_removed { newer.remove_clip(2) }
  store_save(tab, json.encode(newer))
  fill_with(tab, "ta ki ta")
  (words, added) = match missed {
    :filled => ("The lesson has changed, and has no rest to fill now.", 0)
    :phrase_removed => ("“ta ki ta” is no longer one of your phrases.", 0)
    :clip_removed => ("Added 1 clip of “ta ki ta” at 4 to a beat, × 4.", 1)
  }

  expect toast_texts(tab) == [words] and clips(tab).size == newer.clips.size + added
}

test "a double click fills once, and its second click removes nothing" {
  tab = open_tab("/")
  tab.resize(1280, 800)
  for target in ["Clips", "Remove clip 3"] { tab.click(target) }
  tab.type("Phrase to fill with", "ta ka di mi")
  button = tab.bounding_box("Fill the rest")
  tab.double_click("Fill the rest")
  expect clips(tab).size == 5 and offered(tab) is none
  expect tab.bounding_box("Remove clip 1").y > button.y + button.height
}

test "a fill by the keys leaves the focus in the tab, and doesn't start the music" {
  tab = open_tab("/")
  choose(tab, "5 (3) 5 (3) 5")
  tab.press_in("Fill the rest", "space")
  expect clips(tab).size == 6 and tab.is_visible("Play")
  expect tab.is_focused(css("[role=tabpanel]"))
}

test "the help explains it" {
  tab = open_tab("/")
  tab.click("How it works")
  expect tab.texts(css("dt")).has("Fill the rest")
  expect tab.has_text(css("dialog"), "Keeps time until the ending begins.")
}

test "the offer and what it says fit a phone, with the longest phrase" {
  set_time_limit(120s)
  longest = written("tharikitaa ".repeat(32))
  var lesson = longest_ending()
  lesson.reword(lesson.entries[1].phrase, longest)
  lesson.set_landing(Landing { cycle: 7, beat: 30, offset: 0 })
  tab = open_lesson(lesson)
  tab.resize(340, 700)
  tab.click("Clips")
  expect offered(tab) == "152 beats"
  fill_with(tab, longest.text())
  wait(1s)
  expect toast_texts(tab)[0].ends_with("× 16 and then × 3.")
  toast = tab.bounding_box(css(".toast"))
  expect toast.x >= 0.0 and toast.x + toast.width <= 340.0 and toast.y >= 0.0
  tab.click("Undo")
  for part in ["html", ".fill", ".toast"] { expect not tab.overflows_horizontally(css(part)) }
}
