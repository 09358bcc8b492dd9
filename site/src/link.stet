// A lesson as the end of a link, after the "#", which a browser never sends to a server.
import codec
import json
import ./lesson { Lesson }

const prefix = "lesson="

pub fn fragment_for(lesson: Lesson) -> Text { prefix + codec.base64_url(json.encode(lesson)) }

pub fn is_lesson(fragment: Str) -> Bool { fragment.starts_with(prefix) }

// Returns none if the link was cut short, or holds a lesson that breaks a rule.
pub fn lesson_in(fragment: Str) -> Lesson? {
  bytes = try codec.from_base64_exact(try fragment.strip_prefix(prefix), codec.base64_url_safe)
  json.try_decode<Lesson>(try bytes.utf8())
}
