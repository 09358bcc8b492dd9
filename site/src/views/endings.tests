import test_tabs { BrowserTab, css, open_tab, wait }
import ../examples { Example }
import ../helpers {
  add_phrase, adi, on_stage, open_example, open_lesson, reword, send_to_student, spoken, struck,
  verdict,
}
import ../phrase { written }
import ../samples { counted_out, longest_ending, most_phrases, small_lesson, struck_lesson }

with test_tabs

// The first lesson leaves 6 3/4 beats, which is 27 pulses of chatusra, for phrases of 3 to 9
// pulses.
test "the endings that need no rest come first" {
  tab = open_tab("/")
  tab.click("Same")
  expect tab.texts(css(".formula"))[..5]
    == ["9 + 9 + 9", "7 (3) 7 (3) 7", "5 (6) 5 (6) 5", "8 (1) 8 (1) 8", "6 (4) 6 (4) 6"]
  expect tab.texts(css(".offer .rest"))[2..4] == ["no rest", "rest 1/4 beat"]
  expect tab.texts(css(".offer .start"))[2..4]
    == ["from cycle 2, beat 2 + 3/4", "from cycle 2, beat 3"]

  // Phrases of 3, 4 and 5 take all seven gaps, and 6, 7, 8 and 9 take five, four, two and one.
  expect tab.is_visible("33 endings fit in 6 3/4 beats, 3 with no rest.")
  expect tab.texts(css(".nadais .seamless")) == ["4"]
}

test "a shrinking ending goes on the timeline, and comes off when it's chosen again" {
  tab = open_tab("/")
  tab.click("Shrinking")
  tab.click(css(".formula", text: "8 (3) 7 (3) 6"))
  expect spoken(tab, "statement") == "ta di , gi , na , tom ta , di , gi na tom ta di , gi na tom"
  expect tab.texts(css(".offer[aria-pressed=true] .formula")) == ["8 (3) 7 (3) 6"]
  tab.click(css(".formula", text: "8 (3) 7 (3) 6"))
  expect verdict(tab)[0] == "No ending yet" and spoken(tab, "statement") == ""
}

test "an ending in another subdivision waits for an exact rest" {
  tab = open_tab("/")
  tab.click("5 to a beat (khanda)")
  tab.click(css(".formula", text: "9 (3) 9 (3) 9"))
  expect verdict(tab)[1].contains("6 3/5 beats. Start at cycle 2, beat 2 + 9/10 to land")
  expect tab.texts(css(".band[data-tone=rest]")) == ["rest 3/20 beat"]
  tab.click("Undo")
  expect tab.is_visible("Pulses to a beat: chatusra")
}

test "the list goes back to its first page when the choices change" {
  tab = open_tab("/")
  tab.click("Same")
  tab.click("Next page")

  // Seven endings have 25 pulses or more, and of the three with 24, the one with no gaps is eighth.
  expect tab.texts(css(".formula"))[..2] == ["6 (3) 6 (3) 6", "4 (6) 4 (6) 4"]
  tab.type("Longest gap", "No gaps")
  expect tab.texts(css(".formula")) == [9, 8, 7, 6, 5, 4, 3].map(size => "{size} + {size} + {size}")
}

test "each choice, and a change of the room, takes the list back to its first page" {
  set_time_limit(120s)
  tab = open_tab("/")
  tab.click("Next page")
  expect tab.is_enabled("Previous page")
  match each("speed", "shape", "gap", "repeats", "words", "room") {
    "speed" => tab.click("5 to a beat (khanda)")
    "shape" => tab.click("Growing")
    "gap" => tab.type("Longest gap", "Gaps to 7")
    "repeats" => tab.type("Repeats", "Up to 2")
    "words" => tab.type("Gaps say", "ta ki ta")
    else => tab.type("Cycle", "4")
  }

  expect tab.is_disabled("Previous page")
}

test "when nothing fits, the page says why" {
  tab = open_tab("/")
  tab.type("Cycle", "2")
  expect tab.has_text(css(".empty"), "There's no room before the landing.")
  tab.type("Beat", "4 · middle")
  expect tab.has_text(css(".empty"), "Nothing fits whole in 1 3/4 beats.")
  tab.click("6 to a beat (fast tisra)")
  expect tab.texts(css(".formula")) == ["3 + 3 + 3"]
}

test "an offer's bar is drawn to the scale of the room" {
  tab = open_tab("/")
  bar = tab.bounding_box(css(".offer[aria-pressed=true] .bar"))
  parts = tab.bounding_boxes(css(".offer[aria-pressed=true] .bar i"))
  expect parts.map(part => (27.0 * part.width / bar.width).to_fixed(1))
    == ["5.0", "3.0", "7.0", "3.0", "9.0"]
}

// The formulas on every page of the list.
fn all_listed(tab: BrowserTab) -> List<Text> {
  var listed = tab.texts(css(".formula"))
  while tab.count("Next page") > 0 and tab.is_enabled("Next page") {
    tab.click("Next page")
    listed.append(tab.texts(css(".formula")))
  }

  listed
}

// By trying each length and gap in the first lesson, whose gaps go up to 6.
fn formulas_that_fit(per_beat: Int, steps: [Int]) -> List<Text> {
  var formulas = List<Text>()
  for middle in 3..=9 {
    for step in steps {
      if middle - step.abs() < 3 or middle + step.abs() > 9 { continue }
      for gap in 0..=6 {
        if 4 * (3 * middle + 2 * gap) > 27 * per_beat { continue }
        between = if gap == 0 { " + " } else { " ({gap}) " }
        formulas.push("{middle - step}{between}{middle}{between}{middle + step}")
      }
    }
  }

  formulas
}

test "in each subdivision and shape, the pages list every ending that fits, once" {
  set_time_limit(120s)
  tab = open_tab("/")
  speed = Nadai.all[each(0..Nadai.all.size)]
  tab.click(speed.title())
  for (button, from, to) in [
    ("Same", 0, 0), ("Growing", 1, 3), ("Shrinking", -3, -1), ("All", -3, 3),
  ] {
    tab.click(button)
    expected = formulas_that_fit(speed.per_beat, List.filled_by(to - from + 1, i => from + i))
    expect all_listed(tab).sorted() == expected.sorted()
    expect tab.texts(css(".summary"))[0].starts_with("{expected.size} ending")
  }
}

// The cycle has 7 beats, the clips end at 7 2/3, and the song returns at 34 2/3.
test "in each subdivision, the ending that's chosen is the one that its card describes" {
  set_time_limit(120s)
  tab = open_lesson(Example.chapu.lesson())
  tab.type("Cycle", "5")
  tab.type("Longest gap", "Gaps to 12")
  tab.click("Growing")
  trio = ["ta , di , gi na tom", "ta di , gi , na , tom", "ta , di , gi , na , tom"]
  for (speed, start, rest) in [
    (Nadai.two, "cycle 2, beat 4 + 2/3", "3"),
    (:three, "cycle 3, beat 5 + 2/3", "11"),
    (:four, "cycle 4, beat 2 + 2/3", "15"),
    (:five, "cycle 4, beat 5 + 1/15", "17 2/5"),
    (:six, "cycle 4, beat 6 + 2/3", "19"),
    (:seven, "cycle 4, beat 7 + 17/21", "20 1/7"),
    (:eight, "cycle 5, beat 1 + 2/3", "21"),
    (:nine, "cycle 5, beat 2 + 1/3", "21 2/3"),
  ] {
    tab.click(speed.title())
    tab.click(css(".formula", text: "7 (12) 8 (12) 9"))
    expect tab.texts(css(".offer[aria-pressed=true] .start")) == ["from {start}"]
    expect tab.texts(css(".offer[aria-pressed=true] .rest")) == ["rest {rest} beats"]
    expect tab.texts(css(".offer[aria-pressed=true] .phrases")) == [trio.join(" → ")]
    expect verdict(tab)[0] == "7 (12) 8 (12) 9 = 48 pulses"
    expect verdict(tab)[1].ends_with("Start at {start} to land on cycle 5, beat 7 + 2/3.")
    expect spoken(tab, "statement") == trio.join(" ")
    tab.click(css(".tile[data-tone=statement-1]:not(:empty)", text: "ta"))
    expect on_stage(tab)[2] == start
  }
}

fn notes(tab: BrowserTab) -> List<Text> { tab.texts(css(".summary, .empty, .hint")) }

test "repeats fill a room that one phrase can't, and the page names how many" {
  tab = open_lesson(small_lesson(0))
  expect notes(tab) == ["7 endings fit in 8 beats, after a rest.", "2 repeats would fill the room."]
  tab.type("Repeats", "Up to 3")
  expect notes(tab) == ["13 endings fit in 8 beats, 3 with no rest."]
  expect tab.texts(css(".formula"))[..3]
    == ["5×2 (1) 5×2 (1) 5×2", "5 (1) 5×2 (1) 5×3", "5×3 (1) 5×2 (1) 5"]
  expect tab.texts(css(".offer .phrases"))[1]
    == "ta di gi na tom → ta di gi na tom ×2 → ta di gi na tom ×3"
  expect tab.texts(css(".nadais .seamless")) == ["4", "5"]
  tab.type("Repeats", "Up to 4")
  expect tab.texts(css(".nadais .seamless")) == ["4", "5", "8", "9"]

  tab.type("Repeats", "1")
  tab.click("Growing")
  expect tab.count(css(".formula")) == 0 and notes(tab)[0] == "3 repeats would fill the room."
  tab.type("Repeats", "Up to 3")
  expect tab.texts(css(".formula")) == ["5 (1) 5×2 (1) 5×3", "5 + 5×2 + 5×3"]
}

fn words_of_offer(tab: BrowserTab, formula: Str) -> Text {
  at = tab.texts(css(".formula")).find(formula) else panic("{formula} isn't listed")
  tab.texts(css(".offer .phrases"))[at]
}

test "a phrase that's said once in every statement is written once, and not as a repeat" {
  tab = open_tab("/")
  expect words_of_offer(tab, "9 + 9 + 9") == "Each statement: ta , di , gi , na , tom"
  expect words_of_offer(tab, "5 (3) 7 (3) 9")
    == "ta di gi na tom → ta , di , gi na tom → ta , di , gi , na , tom"

  repeated = open_lesson(small_lesson(1260))
  repeated.type("Repeats", "Up to 2")
  expect words_of_offer(repeated, "5 (3) 5 (3) 5") == "Each statement: ta di gi na tom"
  expect words_of_offer(repeated, "5×2 (2) 5×2 (2) 5×2")
    == "ta di gi na tom ×2 → ta di gi na tom ×2 → ta di gi na tom ×2"
}

test "a phrase that sounds like two of another makes its own ending, which comes first" {
  var lesson = small_lesson(0)
  lesson.add_phrase(written("ta di gi na tom ta di gi na tom"))
  tab = open_lesson(lesson)
  tab.type("Repeats", "Up to 2")
  expect tab.texts(css(".formula"))[..2] == ["10 (1) 10 (1) 10", "5×2 (1) 5×2 (1) 5×2"]
}

test "the first lesson's phrases fill two cycles with repeats" {
  tab = open_tab("/")
  expect notes(tab) == ["125 endings fit in 6 3/4 beats, 11 with no rest."]
  tab.click("Clips")
  for _ in 0..5 { tab.click("Remove clip 1") }
  tab.click("Ending")
  tab.type("Past the beat", "on the beat")
  tab.type("Repeats", "Up to 3")
  expect notes(tab) == ["555 endings fit in 16 beats, 10 with no rest."]
  formulas = tab.texts(css(".formula"))
  expect formulas[..3] == ["9×2 (5) 9×2 (5) 9×2", "9 (5) 9×2 (5) 9×3", "9×3 (5) 9×2 (5) 9"]
  expect formulas[6] == "5×3 (5) 6×3 (5) 7×3"
  expect verdict(tab)[0] == adi

  tab.click("Next page")
  tab.type("Repeats", "Up to 2")
  expect tab.texts(css(".formula"))[0] == "9×2 (5) 9×2 (5) 9×2"
}

test "the most phrases can have the most repeats and the longest gaps" {
  set_time_limit(120s)
  tab = open_lesson(most_phrases())
  tab.type("Longest gap", "Gaps to 12")
  expect notes(tab) == ["7,904 endings fit in 255 beats, after a rest."]
  tab.type("Repeats", "Up to 4")
  expect notes(tab) == ["32,656 endings fit in 255 beats, after a rest."]
  tab.click(css("#offers li:first-child .offer"))
  expect verdict(tab)[0] == "32×4 (12) 32×4 (12) 32×4 = 408 pulses"
  expect verdict(tab)[1].contains("Start at cycle 5, beat 26 to land")
}

fn chosen_in_list(tab: BrowserTab) -> List<Text> {
  tab.texts(css(".offer[aria-pressed=true] :is(.formula, .gaps)"))
}

fn expect_struck(tab: BrowserTab) {
  expect verdict(tab)[0] == struck and verdict(tab)[2] == "Each gap is “tam ,”."
  expect chosen_in_list(tab) == ["5 (2) 5×2 (2) 5×3", "Each gap: tam ,"]
}

test "an ending with struck gaps is chosen, shown, saved and sent" {
  set_time_limit(120s)
  tab = open_lesson(small_lesson(1260))
  expect tab.value("Repeats") == "1" and tab.value("Gaps say") == ""
  tab.type("Repeats", "Up to 3")
  tab.type("Gaps say", "tam")
  expect notes(tab) == ["12 endings fit in 8 1/2 beats, 3 with no rest."]
  tab.click(css("#offers li:nth-child(2) .offer"))
  expect_struck(tab)
  expect verdict(tab)[1].contains("Start at cycle 1, beat 1 to")
    and spoken(tab, "gap") == "tam , tam ,"
  for (tile, shown) in [
    (6, ["2 · little", "tam", "cycle 1, beat 2 + 1/4"]),
    (18, ["5 · clap", "tam", "cycle 1, beat 5 + 1/4"]),
    (25, ["7 · clap", "ta", "cycle 1, beat 7"]),
  ] {
    tab.press("0")
    for _ in 1..tile { tab.press("right") }
    expect on_stage(tab) == shown.map(part => Text(part))
  }

  expect tab.texts(css(".doing")) == ["Ending, 3 of 3, repeat 2 of 3 · 4 to a beat (chatusra)"]
  expect_struck(send_to_student(tab))
  tab.reload()
  expect_struck(tab)
  tab.set_printing(true)
  expect tab.is_visible("Each gap is “tam ,”.")
}

test "no gap is offered that's shorter than its phrase" {
  var lesson = struck_lesson()
  lesson.add_phrase(written("tam , ta"), is_closing: false)
  tab = open_lesson(lesson)
  tab.type("Gaps say", "tam , ta")
  expect notes(tab) == ["4 endings fit in 8 1/2 beats, after a rest."]
  expect tab.texts(css(".formula")) == [6, 5, 4, 3].map(gap => "5 ({gap}) 5 ({gap}) 5")
  expect tab.texts(css(".gaps"))[0] == "Each gap: tam , ta , , ,"
  expect tab.texts(css(".nadais .seamless")) == ["6"]
  tab.type("Longest gap", "Gaps to 2")
  expect notes(tab) == ["“tam , ta” needs a gap of 3. Allow longer gaps, or change what they say."]
  expect tab.count(css(".formula")) == 0 and tab.count(css(".nadais .seamless")) == 0
  expect verdict(tab)[0] == struck and spoken(tab, "gap") == "tam , tam ,"
}

test "the gaps may say any phrase of up to 12 pulses, ticked or not" {
  var lesson = small_lesson(0)
  for size in [12, 13] { lesson.add_phrase(written("na ".repeat(size))) }
  tab = open_lesson(lesson)
  expect tab.texts(css(".wording label:last-child option"))
    == ["Nothing", "ta di gi na tom", "tam", "na ".repeat(12).trim()]
}

test "the choice follows its phrase or goes back to silence, and Undo takes it to the ending" {
  set_time_limit(120s)
  (wording, choice) =
    each(("ta tam", "ta tam"), ("ta ki tam", "ta ki tam"), ("na ".repeat(13), ""), ("", ""))
  is_chosen = each(true, false)
  tab = open_lesson(struck_lesson())
  if not is_chosen { tab.click(css(".offer[aria-pressed=true]")) }
  tab.click("Phrases")
  if wording.is_empty() { tab.click("Remove tam") } else { reword(tab, "tam", wording) }
  tab.click("Ending")
  expect tab.value("Gaps say") == choice
  expect (tab.count(css(".gaps")) == 0) == choice.is_empty() and tab.count(css(".offer")) > 0
  tab.click("Undo")
  if is_chosen { expect_struck(tab) } else { expect tab.value("Gaps say") == "" }
}

test "Undo and Redo keep repeats and gaps, and take the choices to them" {
  tab = open_lesson(struck_lesson())
  tab.type("Repeats", "1")
  tab.type("Gaps say", "Nothing")
  expect verdict(tab)[0] == struck and chosen_in_list(tab).is_empty()
  tab.click(css(".formula", text: "5 (2) 5 (2) 5"))
  tab.click("Undo")
  expect_struck(tab)
  tab.click("Redo")

  // The repeats aren't lowered again, so longer endings are listed before this one.
  tab.click("Next page")
  expect chosen_in_list(tab) == ["5 (2) 5 (2) 5"] and spoken(tab, "gap") == ", , , ,"
}

// Pulses to a beat, the shape, the longest gap, Repeats and Gaps say.
fn picked(tab: BrowserTab) -> List<Text> {
  fields: List<Text> = ["Longest gap", "Repeats", "Gaps say"]
  tab.texts(css(":is(.nadais, .filters) [aria-pressed=true]"))
    + fields.map(field => tab.value(field))
}

test "a shape that lists nothing stays picked, and is listed once a phrase allows it" {
  tab = open_example(:blank)
  tab.click("Phrases")
  for words in ["ta ki ta", "ta ka di mi"] { add_phrase(tab, words) }
  for target in ["Ending", "Growing"] { tab.click(target) }
  expect tab.count(css(".formula")) == 0
  expect notes(tab) == [
    "3 repeats would fill the room.",
    "No three of your closing phrases step evenly in length, as 5, 7 and 9 do.",
  ]
  tab.click("Phrases")
  add_phrase(tab, "ta di gi na tom")
  tab.click("Ending")
  expect picked(tab)[1] == "Growing" and tab.texts(css(".formula"))[0] == "3 (6) 4 (6) 5"
  expect notes(tab) == ["7 endings fit in 8 beats, after a rest.", "2 repeats would fill the room."]
}

test "the shape goes back to All if it would hide the ending, and the longest gap is only raised" {
  tab = open_tab("/")
  tab.click("Same")
  tab.type("Longest gap", "Gaps to 12")
  tab.click(css(".formula", text: "3 (9) 3 (9) 3"))
  expect picked(tab) == ["4", "Same", "12", "1", ""]
  tab.click("Undo")
  expect picked(tab) == ["4", "All", "12", "1", ""]
  tab.click("Redo")
  tab.reload()
  expect picked(tab) == ["4", "All", "9", "1", ""]
  expect notes(tab) == ["131 endings fit in 6 3/4 beats, 12 with no rest."]
}

test "a look at the other tabs keeps the five choices but not the list's page, and a reload keeps neither" {
  tab = open_tab("/")
  for target in ["6 to a beat (fast tisra)", "Shrinking"] { tab.click(target) }
  tab.type("Longest gap", "Gaps to 4")
  tab.type("Repeats", "Up to 2")
  tab.type("Gaps say", "ta ki ta")
  first_page = tab.texts(css(".formula"))
  expect notes(tab)[0].starts_with("24 endings") and first_page[0] == "6×2 (4) 5×2 (4) 4×2"
  tab.click("Next page")
  expect tab.texts(css(".formula"))[0] == "8 (4) 7 (4) 6"
  for target in ["Tala", "Phrases", "Clips", "Ending"] { tab.click(target) }
  expect picked(tab) == ["6", "Shrinking", "4", "2", "ta ki ta"]
  expect tab.texts(css(".formula")) == first_page
  tab.reload()
  expect picked(tab) == ["4", "All", "6", "1", ""]
}

test "an ending that has lost its gap's phrase is still lost after a reload or a link" {
  var lesson = struck_lesson()
  lesson.remove_phrase(written("tam"))
  tab = open_lesson(lesson)
  if each(true, false) { tab.reload() }
  expect verdict(tab)[0] == "Your ending has lost a phrase" and tab.count(css(".gaps")) == 0
  expect notes(tab) == ["16 endings fit in 8 1/2 beats, 3 with no rest."]
}

test "the menu has a lesson with repeats and struck gaps, and the help explains both" {
  expect Example.struck.lesson() == struck_lesson()
  tab = open_example(:struck)
  expect_struck(tab)
  tab.click("How it works")
  expect tab.has_text(css("dialog"), "said once, twice and three times")
  expect tab.has_text(css("dialog"), "“tam” in a gap of 3 is “tam , ,”")
}

test "with every choice at its most, the ending is written out whole and the page fits a phone" {
  set_time_limit(120s)
  lesson = longest_ending()
  tab = open_lesson(lesson)
  tab.resize(340, 700)
  wait(100ms)
  expect verdict(tab)[0] == "32×4 (12) 32×4 (12) 32×4 = 408 pulses"
  expect tab.texts(css(".tile:not(:empty)"))
    == counted_out(lesson).map(pulse => copy (pulse.syllable else ","))
  expect tab.count(css(".opens-repeat")) == 12
  for part in ["html", ".verdict", ".wording", ".offer"] {
    expect not tab.overflows_horizontally(css(part))
  }

  tab.click("How it works")
  expect not tab.overflows_horizontally(css("dialog"))
}
