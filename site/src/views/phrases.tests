import test_tabs { BrowserTab, css, open_tab, role }
import ../helpers { add_phrase, open_example, open_lesson, reword, spoken, struck, verdict }
import ../samples { struck_lesson }

with test_tabs

fn open_phrases() -> BrowserTab {
  tab = open_tab("/")
  tab.click("Phrases")
  tab
}

test "a new phrase is counted as it's typed, and is then offered in endings" {
  tab = open_phrases()
  tab.type("New phrase", "ta-ka;di gi na tom,")
  expect tab.texts(css(".preview")) == ["ta ka , , di gi na tom , = 9 pulses"]
  tab.press_in("New phrase", "enter")
  expect tab.value("New phrase") == ""
  expect tab.texts(css("li label b")).join(" ") == "3 4 5 6 7 8 9 8 8 9"
  tab.click("Ending")
  expect tab.texts(css(".offer .phrases"))[1] == "Each statement: ta ka , , di gi na tom ,"
}

test "a mistake is explained, and what was typed is kept" {
  tab = open_phrases()
  tab.click("Add phrase")
  expect tab.has_text(role(:alert), "Write at least one syllable")
  tab.type("New phrase", "ta  ki ta")
  expect not tab.has_text(css("form"), "Write at least one syllable")
  tab.click("Add phrase")
  expect tab.has_text(role(:alert), "You already have that phrase.")
  expect tab.value("New phrase") == "ta  ki ta" and tab.is_disabled("Undo")
}

fn expect_refused(tab: BrowserTab, typed: Str, advice: Str) {
  add_phrase(tab, typed)
  expect tab.texts(css("form [role=alert]")) == [Text(advice)] and tab.value("New phrase") == typed
}

test "a phrase that's past a limit is refused with that limit, and stays in the field" {
  tab = open_phrases()
  expect_refused(
    tab,
    "ta tadiginatom",
    "“tadiginatom” is too long for one syllable. Put spaces between syllables.",
  )
  expect_refused(tab, "ta ".repeat(31) + ";", "That is 33 pulses, and a phrase can have 32.")
  for count in 1..=11 { add_phrase(tab, "na ".repeat(count)) }
  expect_refused(tab, "dhim", "A lesson can have 20 phrases. Remove one first.")
}

test "a bar line that's pasted with a phrase takes no time in its endings" {
  tab = open_example(:blank)
  tab.click("Phrases")
  tab.type("New phrase", "ta di gi na tom ॥")
  expect tab.texts(css(".preview")) == ["ta di gi na tom = 5 pulses"]
  tab.click("Add phrase")
  tab.click("Ending")
  expect tab.has_text(css("#offers li:first-child"), "from cycle 1, beat 2 + 1/4")
  expect tab.texts(css(".formula"))[0] == "5 (6) 5 (6) 5"
  tab.click("Phrases")
  add_phrase(tab, "ta di gi na tom ||")
  expect tab.has_text(role(:alert), "You already have that phrase.")
}

test "a pasted hyphen that looks like a plain one gives the same ending" {
  tab = open_example(:blank)
  tab.click("Phrases")
  tab.type("New phrase", "ta\u{2011}ka di mi")
  expect tab.texts(css(".preview")) == ["ta ka di mi = 4 pulses"]
  tab.click("Add phrase")
  tab.click("Ending")
  expect tab.texts(css(".formula"))[0] == "4 (6) 4 (6) 4"
  tab.click(css("#offers li:first-child .formula"))
  expect verdict(tab)[1].contains("Start at cycle 1, beat 3 to land")
  tab.click("Phrases")
  add_phrase(tab, "ta-ka di mi")
  expect tab.has_text(role(:alert), "You already have that phrase.")
}

test "a dash or a bar line parts two syllables, and isn't a pause" {
  tab = open_phrases()
  for (typed, preview) in [
    ("ta ki ta — ta ka", "ta ki ta ta ka = 5 pulses"),
    ("ta ki ta—ta ka", "ta ki ta ta ka = 5 pulses"),
    ("ta ki ta । ta ka", "ta ki ta ta ka = 5 pulses"),
    ("ta ki ta - ta ka", "ta ki ta ta ka = 5 pulses"),
    ("தோம்॥ , ta", "தோம் , ta = 3 pulses"),
    ("tam - - ta ka", "tam ta ka = 3 pulses"),
    ("(ta ki ta) ta ka", "(ta ki ta) ta ka = 5 pulses"),
    ("takadimi", "takadimi = 1 pulse"),
  ] {
    tab.type("New phrase", typed)
    expect tab.texts(css(".preview")) == [preview]
  }

  add_phrase(tab, "॥")
  expect tab.has_text(role(:alert), "Write at least one syllable")
}

test "a word with no letter is refused by name, and is neither counted nor lost" {
  (field, typed, word) = each(
    ("New phrase", "( ta ki ta ) ta ka", "("),
    ("New phrase", "tam _ _ ta", "_"),
    ("Reword the phrase", "ta ki ta 3", "3"),
  )
  tab = open_phrases()
  tab.click("Reword ta ki ta")
  tab.type("Reword the phrase", "")
  tab.type(field, typed)
  expect tab.count(css(".preview")) == 0
  tab.press_in(field, "enter")
  expect tab.texts(css("form [role=alert]"))
    == ["“{word}” has no letter in it. Write a comma for a pause, or leave it out."]
  expect tab.value(field) == typed and tab.count(css(".preview")) == 0 and tab.is_disabled("Undo")
}

test "rewording reaches the clips and the ending" {
  tab = open_phrases()
  reword(tab, "ta di gi na tom", "tha dhi ki Na thom")
  expect spoken(tab, "clip-2") == "tha dhi ki Na thom"
  expect spoken(tab, "statement-1") == "tha dhi ki Na thom"
}

test "a rewording that's abandoned changes nothing" {
  tab = open_phrases()
  tab.click("Reword ta ki ta")
  tab.type("Reword the phrase", "na")
  tab.press_in("Reword the phrase", "escape")
  tab.click("Reword ta ki ta")
  expect tab.value("Reword the phrase") == "ta ki ta" and tab.is_disabled("Undo")
}

test "a phrase that's unticked or removed is in no ending" {
  tab = open_phrases()
  tab.click(each("Use ta di gi na tom in endings", "Remove ta di gi na tom"))
  expect verdict(tab)[0] == "Your ending has lost a phrase" and spoken(tab, "statement") == ""
  expect spoken(tab, "clip-2") == "ta di gi na tom"
  tab.click("Ending")
  expect tab.texts(css(".formula"))[..3] == ["9 + 9 + 9", "7 (3) 7 (3) 7", "6 (3) 7 (3) 8"]
  tab.click("Undo")
  expect spoken(tab, "statement-1") == "ta di gi na tom"
}

test "a phrase that's half typed is still there after a look at the endings" {
  tab = open_phrases()
  tab.type("New phrase", "ta ka ta ri ki")
  tab.click("Ending")
  tab.click("Phrases")
  expect tab.value("New phrase") == "ta ka ta ri ki"
}

fn leave_and_return(tab: BrowserTab, way: Str) {
  if way == "reload" { tab.reload() } else { tab.click(way) }
  tab.click("Phrases")
}

test "what's typed in any form stays there until it's saved or canceled" {
  set_time_limit(120s)
  way = each("Tala", "Clips", "Ending", "reload")
  tab = open_phrases()
  tab.type("New phrase", "na na")
  tab.click("Reword ta ki ta")
  tab.type("Reword the phrase", "ta ki na")
  leave_and_return(tab, way)
  expect tab.value("New phrase") == "na na" and tab.value("Reword the phrase") == "ta ki na"

  // A form that comes back doesn't take the focus from someone who's going through the tabs.
  expect tab.is_focused("Phrases")

  // Undo brings back the first wording, whose form was finished with either way.
  tab.click(each("Save", "Cancel"))
  tab.press("ctrl+z")
  tab.click("Add phrase")
  leave_and_return(tab, way)
  expect tab.value("New phrase") == "" and tab.count("Reword the phrase") == 0
  tab.click("Reword ta ki ta")
  expect tab.is_focused("Reword the phrase") and tab.value("Reword the phrase") == "ta ki ta"
}

test "a phrase can be typed and added while storage is full" {
  tab = open_phrases()
  tab.set_storage_full(true)
  tab.type("New phrase", "na na")
  expect tab.texts(css(".preview")) == ["na na = 2 pulses"]
  tab.click("Add phrase")
  expect tab.value("New phrase") == "" and tab.is_visible("Reword na na")
}

test "the help says how dashes and run-together syllables are counted" {
  tab = open_tab("/")
  tab.click("How it works")
  expect tab.has_text(css("dialog"), "A dash is never a pause")
  expect tab.has_text(css("dialog"), "“takadimi” is one pulse")
}

test "the advice about a long row of marks fits a phone" {
  tab = open_phrases()
  tab.resize(340, 700)
  add_phrase(tab, "tam {"_".repeat(120)}")
  expect tab.has_text(css("form [role=alert]"), "has no letter")
  expect not tab.overflows_horizontally(css("form [role=alert]"))
  expect not tab.overflows_horizontally(css("html"))
}

fn open_struck() -> BrowserTab {
  tab = open_lesson(struck_lesson())
  tab.click("Phrases")
  tab
}

test "rewording the gap's phrase changes both gaps, and keeps their length" {
  tab = open_struck()
  reword(tab, "tam", "ta tam")
  expect spoken(tab, "gap") == "ta tam ta tam"
  expect verdict(tab)[0] == struck and verdict(tab)[1].contains("Start at cycle 1, beat 1 to")
  expect verdict(tab)[2] == "Each gap is “ta tam”."
}

test "the ending is lost while its gap's phrase is too long or gone" {
  tab = open_struck()
  (loss, remedy) = each(("reword", "undo"), ("remove", "undo"), ("remove", "add"))
  if loss == "reword" { reword(tab, "tam", "ta ki tam") } else { tab.click("Remove tam") }
  expect verdict(tab)[0] == "Your ending has lost a phrase" and tab.count(css(".tile")) == 0
  if remedy == "undo" { tab.click("Undo") } else { add_phrase(tab, "tam") }

  expect verdict(tab)[0] == struck and spoken(tab, "gap") == "tam , tam ,"
}

test "rewording a statement's phrase changes every repeat" {
  tab = open_struck()
  reword(tab, "ta di gi na tom", "ta ka di mi")
  expect verdict(tab)[0] == "4 (2) 4×2 (2) 4×3 = 28 pulses"
  expect verdict(tab)[1].contains("Start at cycle 1, beat 2 + 1/2 to")
  expect spoken(tab, "statement") == "ta ka di mi ".repeat(6).trim()
  tab.click("Undo")
  reword(tab, "ta di gi na tom", "ta di , gi na tom")
  expect verdict(tab)[1].starts_with("It needs 1 1/2 beats more room.")
    and tab.count(css(".tile")) == 0
}
