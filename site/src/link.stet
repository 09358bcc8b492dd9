// A lesson as the end of a link, after the "#", which a browser never sends to a server.
import codec
import json
import ./ending { Ending, Trio }
import ./lesson { Lesson }
import ./phrase { Phrase, one_pause }

const prefix = "lesson="

pub fn fragment_for(lesson: Lesson) -> Text { prefix + codec.base64_url(json.encode(lesson)) }

pub fn is_lesson(fragment: Str) -> Bool { fragment.starts_with(prefix) }

// Returns none if the link was cut short, or holds a lesson that breaks a rule.
pub fn lesson_in(fragment: Str) -> Lesson? {
  // It brings in no phrase that the teacher couldn't have entered herself, then or now. So by
  // the claim of `can_be_linked`, only a silent clip can be pauses alone.
  claim if result is some(lesson) {
    every entry in lesson.entries { entry.phrase.can_be_linked() }
      and every clip in lesson.clips { clip.phrase == one_pause or clip.phrase.can_be_linked() }
      and if lesson.ending is some(ending) {
        Trio { first, second, third } = ending.trio
        first.can_be_linked()
          and second.can_be_linked()
          and third.can_be_linked()
          and if ending.gap_phrase is some(phrase) { phrase.can_be_linked() }
      }
  }

  bytes = try codec.from_base64_exact(try fragment.strip_prefix(prefix), codec.base64_url_safe)
  lesson = try json.try_decode<Lesson>(try bytes.utf8())
  if odd_phrase_in(lesson) is none { lesson } else { none }
}

// A phrase for which a link to this lesson would be refused. This isn't a rule of Lesson itself. A
// browser may have saved such a phrase from an earlier link, and a saved lesson that broke a rule
// would be lost whole.
pub fn odd_phrase_in(lesson: Lesson) -> Phrase? {
  if lesson.entries.first_where(entry => not entry.phrase.can_be_linked()) is some(entry) {
    return entry.phrase
  }

  for clip in lesson.clips {
    if clip.phrase != one_pause and not clip.phrase.can_be_linked() { return clip.phrase }
  }

  Ending { trio, gap_phrase, .. } = try lesson.ending
  if gap_phrase is some(phrase) and not phrase.can_be_linked() { return phrase }
  [trio.first, trio.second, trio.third].first_where(phrase => not phrase.can_be_linked())
}
