import test_tabs { BrowserTab, css, open_tab, wait }
import ./cues { Sound }
import ./lesson { Lesson }
import ./link
import ./speaker { Speaker }

pub data Silent {}

pub Silent is Speaker {
  fn wake(self) {}
  fn play(self, _sound: Sound, _time: F64) {}
  fn hush(self) {}
}

// Opens the page as a student would, from the teacher's link.
pub fn open_lesson(lesson: Lesson) -> BrowserTab {
  tab = open_tab("/#{link.fragment_for(lesson)}")
  wait(100ms)
  tab
}

// The syllables and pauses on the timeline that have this tone, such as "statement-1" or "clip".
pub fn spoken(tab: BrowserTab, tone: Str) -> Text {
  tab.texts(css(".tile[data-tone^='{tone}']")).filter(text => not text.is_empty()).join(" ")
}

// The hand count, the syllable and the position that the stage shows.
pub fn on_stage(tab: BrowserTab) -> List<Text> {
  tab.texts(css(".hand-count, .syllable, .position"))
}

// The heading and the sentence that say what has become of the ending.
pub fn verdict(tab: BrowserTab) -> List<Text> { tab.texts(css(".verdict h2, .verdict p")) }
