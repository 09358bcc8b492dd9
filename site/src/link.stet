// A lesson as the end of a link, after the "#", which a browser never sends to a server.
import codec
import json
import ./ending { Trio }
import ./lesson { Lesson }
import ./phrase { rest }

const prefix = "lesson="

pub fn fragment_for(lesson: Lesson) -> Text { prefix + codec.base64_url(json.encode(lesson)) }

pub fn is_lesson(fragment: Str) -> Bool { fragment.starts_with(prefix) }

// Returns none if the link was cut short, or holds a lesson that breaks a rule.
pub fn lesson_in(fragment: Str) -> Lesson? {
  // It brings in no phrase that the teacher couldn't have entered herself.
  claim if result is some(lesson) {
    every entry in lesson.entries { entry.phrase.can_be_typed() }
      and every clip in lesson.clips { clip.phrase == rest or clip.phrase.can_be_typed() }
      and if lesson.ending is some(ending) {
        Trio { first, second, third } = ending.trio
        first.can_be_typed() and second.can_be_typed() and third.can_be_typed()
      }
  }

  // So no ending from a link is all silence.
  claim if result is some(lesson) {
    every entry in lesson.entries {
      any pulse in entry.phrase.pulses { pulse is not none }
    }
  }

  bytes = try codec.from_base64_exact(try fragment.strip_prefix(prefix), codec.base64_url_safe)
  lesson = try json.try_decode<Lesson>(try bytes.utf8())
  if has_typed_phrases(lesson) { lesson } else { none }
}

// This isn't a rule of Lesson itself. A browser may have saved such a phrase from an earlier link,
// and a saved lesson that broke a rule would be lost whole.
fn has_typed_phrases(lesson: Lesson) -> Bool {
  if lesson.ending?.trio is some(trio) {
    if not [trio.first, trio.second, trio.third].all(phrase => phrase.can_be_typed()) {
      return false
    }
  }

  lesson.entries.all(entry => entry.phrase.can_be_typed())
    and lesson.clips.all(clip => clip.phrase == rest or clip.phrase.can_be_typed())
}
