import json
import test_tabs { BrowserTab, TabStorageArea, css, open_tab, wait }
import ./cues { Sound }
import ./examples { Example }
import ./lesson { Lesson }
import ./link
import ./speaker { Speaker }

pub data Silent {}

pub Silent is Speaker {
  fn wake(self) {}
  fn play(self, _sound: Sound, _time: F64) {}
  fn hush(self) {}
}

// The verdict's heading for each example.
pub const adi = "5 (3) 7 (3) 9 = 27 pulses"
pub const rupaka = "5 (2) 5 (2) 5 = 19 pulses"
pub const chapu = "7 + 6 + 5 = 18 pulses"
pub const struck = "5 (2) 5×2 (2) 5×3 = 34 pulses"

pub fn link_to(example: Example) -> Text { "/#{link.fragment_for(example.lesson())}" }

// What comes after a link's "#".
pub fn fragment_of(whole_link: Str) -> Text { whole_link.cut('#').1 else panic("it has no #") }

pub fn copy_link(tab: BrowserTab) -> Text {
  tab.click("Copy link")
  tab.copied() else panic("nothing was copied")
}

// Opens this tab's lesson in another browser, by Copy link.
pub fn send_to_student(tab: BrowserTab) -> BrowserTab {
  open_tab("/#{fragment_of(copy_link(tab))}", browser: "phone")
}

// Opens the page as a student would, from the teacher's link.
pub fn open_lesson(lesson: Lesson) -> BrowserTab {
  tab = open_tab("/#{link.fragment_for(lesson)}")
  wait(100ms)
  tab
}

// Opens the page in a new browser, and picks this from the Lessons menu.
pub fn open_example(example: Example) -> BrowserTab {
  tab = open_tab("/")
  for target in ["Lessons", example.label] { tab.click(target) }
  tab
}

// What may be found where a lesson is saved.
pub type Save = absent | sound | cut_short | emptied | breaks_a_rule

pub fn save_text(save: Save, example: Example) -> Text? {
  whole = json.encode(example.lesson())
  match save {
    :absent => none
    :sound => whole
    :cut_short => whole.first_bytes(whole.size - 1)
    :emptied => ""
    :breaks_a_rule => whole.replace(`"beat":`, `"beat":9`)
  }
}

// Saves this text as the lesson, as another tab would. Earlier versions of the page used `:local`.
pub fn store_save(
  tab: BrowserTab,
  text: Str?,
  area: TabStorageArea = :unsent,
  is_heard: Bool = false,
) {
  tab.store(area, "lesson", text, is_heard: is_heard)
}

pub fn stored_save(tab: BrowserTab, area: TabStorageArea = :unsent) -> Text? {
  tab.stored(area, "lesson")
}

// This and `reword` need the Phrases tab to be open.
pub fn add_phrase(tab: BrowserTab, words: Str) {
  tab.type("New phrase", words)
  tab.click("Add phrase")
}

pub fn reword(tab: BrowserTab, before: Str, after: Str) {
  tab.click("Reword {before}")
  tab.type("Reword the phrase", after)
  tab.click("Save")
}

pub const lost_notice = "Your saved lesson couldn't be read, so this is another lesson. A link to yours would bring it back."

pub const link_notice =
  "Your saved lesson couldn't be read. The link's lesson was opened in its place."

// What each toast says, without the × that dismisses it.
pub fn toast_texts(tab: BrowserTab, after: Duration = 0s) -> List<Text> {
  wait(after)
  tab.texts(css(".toast")).map(text => Text((text.strip_suffix("×") else text).trim()))
}

// The syllables and pauses on the timeline that have this tone, such as "statement-1" or "clip".
pub fn spoken(tab: BrowserTab, tone: Str) -> Text {
  tab.texts(css(".tile[data-tone^='{tone}']")).filter(text => not text.is_empty()).join(" ")
}

// The hand count, the syllable and the position that the stage shows.
pub fn on_stage(tab: BrowserTab) -> List<Text> {
  tab.texts(css(".hand-count, .syllable, .position"))
}

// The heading and the sentence that say what has become of the ending.
pub fn verdict(tab: BrowserTab) -> List<Text> { tab.texts(css(".verdict h2, .verdict p")) }
