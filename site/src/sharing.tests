import codec
import json
import test_tabs { BrowserTab, css, open_blank_tab, open_tab, wait }
import ./helpers {
  adi, copy_link, fragment_of, link_to, open_example, open_lesson, rupaka, send_to_student, spoken,
  store_save, struck, verdict,
}
import ./phrase { Phrase, Pulse, written }
import ./samples { Place, largest, lesson_with, struck_lesson }

with test_tabs

test "a student opens the teacher's link, and her own changes outlast a reload" {
  teacher = open_tab("/")
  teacher.type("Past the beat", "+ 4/5")
  student = send_to_student(teacher)
  expect (teacher.copied() else "").starts_with("http")
  expect verdict(student)[1].ends_with("to land on cycle 3, beat 1 + 4/5.")
  student.type("Cycle", "4")
  student.reload()
  expect verdict(student)[1].ends_with("to land on cycle 4, beat 1 + 4/5.")
  expect student.count(css("dialog")) == 0
}

test "a link asks before it replaces someone's own work" {
  tab = open_tab("/")
  tab.type("Cycle", "4")
  tab.visit(link_to(:rupaka))
  tab.click("Cancel")
  expect verdict(tab)[1].ends_with("cycle 4, beat 1 + 1/2.")
  second = open_tab(link_to(:rupaka))
  second.click("Replace")
  expect verdict(second)[0] == rupaka
  second.click("Undo")
  expect verdict(second)[1].ends_with("cycle 4, beat 1 + 1/2.")
}

test "a link that was cut short changes nothing" {
  tab = open_tab(link_to(:rupaka).first_bytes(200))
  wait(1s)
  expect tab.has_text(css(".toast"), "That link is damaged") and tab.is_disabled("Undo")
}

test "a link with a phrase that can't be typed changes nothing" {
  var lesson = Example.rupaka.lesson()
  lesson.add_phrase(each(Phrase { pulses: [none, none] }, Phrase { pulses: ["ta;ka"] }))
  tab = open_tab("/#{link.fragment_for(lesson)}")
  wait(1s)
  expect tab.has_text(css(".toast"), "That link is damaged") and tab.is_disabled("Undo")
}

test "the menu opens the examples, and an empty lesson says what to do" {
  tab = open_tab("/")
  tab.click("Lessons")
  tab.click("Rupaka: three fives, on the clap")
  expect verdict(tab)[0] == rupaka
  tab.click("Lessons")
  tab.click("An empty lesson")
  for (part, hint) in [
    ("Ending", "Add or tick one"), ("Phrases", "No phrases"), ("Clips", "No clips"),
  ] {
    tab.click(part)
    expect tab.has_text(css(".empty"), hint)
  }
}

test "no link is copied for a saved lesson that no link can open, until its phrase is mended" {
  var earlier = Example.rupaka.lesson()
  earlier.add_phrase(Phrase { pulses: ["ta;ka"] })
  tab = open_blank_tab()
  store_save(tab, json.encode(earlier), area: :local, is_heard: true)
  tab.visit("/")
  tab.click("Copy link")
  expect tab.copied() is none and tab.has_text(css(".toast"), "“ta;ka”")
  for target in ["Phrases", "Reword ta;ka", "Save", "Copy link"] { tab.click(target) }
  expect tab.copied() is not none
}

const wordings: List<List<Pulse>> = [["tom", none], [none], [none, none], ["ta", "ka-di"]]

test "whatever has been saved, Copy link gives a link that opens as that lesson, or says why not" {
  set_time_limit(120s)
  phrase = Phrase { pulses: wordings[each(0..wordings.size)] }
  lesson = lesson_with(phrase, each(Place.entry, :clip, :ending, :gap))
  tab = open_blank_tab()
  store_save(tab, json.encode(lesson), area: :local, is_heard: true)
  tab.visit("/")
  tab.click("Copy link")
  if tab.copied() is some(copied) {
    expect link.lesson_in(fragment_of(copied)) == lesson
  } else {
    expect link.lesson_in(link.fragment_for(lesson)) is none
    expect tab.has_text(css(".toast"), "“{phrase.text()}”")
  }
}

// The page made this link and this save when it still took any mark for a syllable.
const marked_link = [
  "lesson=eyJ0YWxhIjpbImNsYXAiLCJsaXR0bGUiLCJyaW5nIiwibWlkZGxlIiwiY2xhcCIsIndhdmUiLCJjbGFwIiwid",
  "2F2ZSJdLCJsYW5kaW5nIjp7ImN5Y2xlIjoxLCJiZWF0IjowLCJvZmZzZXQiOjB9LCJlbnRyaWVzIjpbeyJwaHJhc2UiO",
  "nsicHVsc2VzIjpbInRhIiwiZGkiLCJnaSIsIm5hIiwidG9tIiwi4KWlIl19LCJpc19jbG9zaW5nIjp0cnVlfSx7InBoc",
  "mFzZSI6eyJwdWxzZXMiOlsidGEiLCJraSIsInRh4oCUdGEiLCIoIiwia2EiXX0sImlzX2Nsb3NpbmciOnRydWV9XSwiY",
  "2xpcHMiOltdLCJlbmRpbmciOnsidHJpbyI6eyJmaXJzdCI6eyJwdWxzZXMiOlsidGEiLCJkaSIsImdpIiwibmEiLCJ0b",
  "20iLCLgpaUiXX0sInNlY29uZCI6eyJwdWxzZXMiOlsidGEiLCJkaSIsImdpIiwibmEiLCJ0b20iLCLgpaUiXX0sInRoa",
  "XJkIjp7InB1bHNlcyI6WyJ0YSIsImRpIiwiZ2kiLCJuYSIsInRvbSIsIuClpSJdfX0sImdhcCI6NiwibmFkYWkiOiJmb",
  "3VyIn19",
].join("")

const marked_save = [
  `{"tala":["clap","little","ring","middle","clap","wave","clap","wave"],`,
  `"landing":{"cycle":1,"beat":0,"offset":0},`,
  `"entries":[{"phrase":{"pulses":["ta","di","gi","na","tom","॥"]},"is_closing":true},`,
  `{"phrase":{"pulses":["ta","ki","ta—ta","(","ka"]},"is_closing":true}],"clips":[],`,
  `"ending":{"trio":{"first":{"pulses":["ta","di","gi","na","tom","॥"]},`,
  `"second":{"pulses":["ta","di","gi","na","tom","॥"]},`,
  `"third":{"pulses":["ta","di","gi","na","tom","॥"]}},"gap":6,"nadai":"four"}}`,
].join("")

// The page made these when it still left the hyphen U+2011 in a syllable.
const hyphened_link = [
  "lesson=eyJ0YWxhIjpbImNsYXAiLCJsaXR0bGUiLCJyaW5nIiwibWlkZGxlIiwiY2xhcCIsIndhdmUiLCJjbGFwIiwid",
  "2F2ZSJdLCJsYW5kaW5nIjp7ImN5Y2xlIjoxLCJiZWF0IjowLCJvZmZzZXQiOjB9LCJlbnRyaWVzIjpbeyJwaHJhc2UiO",
  "nsicHVsc2VzIjpbInRh4oCRa2EiLCJkaSIsIm1pIl19LCJpc19jbG9zaW5nIjp0cnVlfV0sImNsaXBzIjpbXSwiZW5ka",
  "W5nIjp7InRyaW8iOnsiZmlyc3QiOnsicHVsc2VzIjpbInRh4oCRa2EiLCJkaSIsIm1pIl19LCJzZWNvbmQiOnsicHVsc",
  "2VzIjpbInRh4oCRa2EiLCJkaSIsIm1pIl19LCJ0aGlyZCI6eyJwdWxzZXMiOlsidGHigJFrYSIsImRpIiwibWkiXX19L",
  "CJnYXAiOjYsIm5hZGFpIjoiZm91ciJ9fQ",
].join("")

const hyphened_save = [
  `{"tala":["clap","little","ring","middle","clap","wave","clap","wave"],`,
  `"landing":{"cycle":1,"beat":0,"offset":0},`,
  `"entries":[{"phrase":{"pulses":["ta‑ka","di","mi"]},"is_closing":true}],"clips":[],`,
  `"ending":{"trio":{"first":{"pulses":["ta‑ka","di","mi"]},`,
  `"second":{"pulses":["ta‑ka","di","mi"]},`,
  `"third":{"pulses":["ta‑ka","di","mi"]}},"gap":6,"nadai":"four"}}`,
].join("")

// A lesson whose phrases would be counted differently if they were typed today.
data Earlier {
  fragment: Text,
  save: Text,
  phrases: List<Text>,
  sizes: List<Text>,
  heading: Text,
  heading_once_reworded: Text,
}

const marked = Earlier {
  fragment: marked_link,
  save: marked_save,
  phrases: ["ta di gi na tom ॥", "ta ki ta—ta ( ka"],
  sizes: ["6", "5"],
  heading: "6 (6) 6 (6) 6 = 30 pulses",
  heading_once_reworded: "5 (6) 5 (6) 5 = 27 pulses",
}

const hyphened = Earlier {
  fragment: hyphened_link,
  save: hyphened_save,
  phrases: ["ta\u{2011}ka di mi"],
  sizes: ["3"],
  heading: "3 (6) 3 (6) 3 = 21 pulses",
  heading_once_reworded: "4 (6) 4 (6) 4 = 24 pulses",
}

test "a link or a save with marks in its syllables opens and is sent as it was, until reworded" {
  earlier = each(marked, hyphened)
  source = each("link", "save")
  tab = open_tab(if source == "link" { "/#{earlier.fragment}" } else { "/" })
  if source == "save" {
    store_save(tab, earlier.save)
    tab.reload()
  }

  tab.click("Phrases")
  expect tab.texts(css("li label b")) == earlier.sizes
  expect tab.texts(css("li label span")) == earlier.phrases
  expect verdict(tab)[0] == earlier.heading
  expect fragment_of(copy_link(tab)) == earlier.fragment

  // Saving the same words reads them by today's rules.
  for target in ["Reword {earlier.phrases[0]}", "Save"] { tab.click(target) }
  expect verdict(tab)[0] == earlier.heading_once_reworded
}

data NoClipboard {}

NoClipboard is Copier {
  fn write(self, _text: Str) -> Copier.write { :refused }
}

const link_field = "Link to this lesson"

test "a browser that won't copy shows the link, which opens in another"
    with Copier = NoClipboard {} {
  tab = open_tab("/")
  tab.click("Copy link")
  expect tab.has_text(css("dialog"), "by hand") and not tab.has_text(css("body"), "copied")
  shown = tab.value(link_field)
  expect shown == "https://page.test{link_to(:adi)}"

  // An empty lesson comes first, since a new browser would show this example anyway.
  student = open_tab(link_to(:blank), browser: "phone")
  student.visit("/#{fragment_of(shown)}")
  expect verdict(student)[0] == adi
}

test "any lesson's link is shown whole and selected, and fits a phone"
    with Copier = NoClipboard {} {
  set_time_limit(120s)
  lesson =
    [Example.blank.lesson(), lesson_with(written("த தி , தோம்"), :clip), largest(:five)][each(0..3)]
  tab = open_lesson(lesson)
  tab.resize(340, 600)
  tab.click("Copy link")
  box = tab.bounding_box(css("dialog"))
  expect box.x >= 0.0
    and box.x + box.width <= 340.0
    and not tab.overflows_horizontally(css("dialog"))
  close = tab.bounding_box("Close")
  expect box.y >= 0.0 and close.y + close.height <= min(box.y + box.height, 600.0)
  shown = tab.value(link_field)
  expect link.lesson_in(fragment_of(shown)) == lesson

  // `tab.copied()` doesn't see what the keyboard copies, so this pastes it.
  tab.press("ctrl+c")
  for target in ["Close", "Phrases"] { tab.click(target) }
  tab.press_in("New phrase", "ctrl+v")
  expect tab.value("New phrase") == shown
}

test "the link stays until it's closed, and the next one is up to date"
    with Copier = NoClipboard {} {
  tab = open_tab("/")
  tab.click("Copy link")
  wait(10m)
  tab.point_at(css("dialog"), -20.0, -20.0)
  tab.pointer_down()
  tab.pointer_up()
  expect tab.is_visible(link_field)
  if each(true, false) { tab.click("Close") } else { tab.press("escape") }
  expect tab.count(link_field) == 0
  for target in ["Lessons", "An empty lesson", "Copy link"] { tab.click(target) }
  expect tab.value(link_field).ends_with(link_to(:blank)) and tab.is_focused(link_field)
}

test "a link that was copied isn't shown" {
  tab = open_tab("/")
  tab.click("Copy link")
  expect tab.has_text(css(".toast"), "Link copied.") and tab.count(css("dialog")) == 0
}

fn link_with(text: Str) -> Text { "/#lesson={codec.base64_url(text)}" }

test "a link whose repeats or gaps break the rules is refused, and changes nothing" {
  set_time_limit(120s)
  sound = json.encode(struck_lesson())
  expect verdict(open_tab(link_with(sound), browser: "phone"))[0] == struck

  // A link holds the name of a pattern, so other repeats are tried both by name and as numbers.
  (repeats, gap) = (`"one_two_three"`, `"gap_phrase":{"pulses":["tam"`)
  (before, after) = each(
    (repeats, `"one_two_four"`),
    (repeats, `[1,2,4]`),
    (repeats, `"five_times"`),
    (repeats, `[5,5,5]`),
    (gap, `"gap_phrase":{"pulses":["tam",null,"ta"`),
    (gap, `"gap_phrase":{"pulses":["ta;ka"`),
  )
  expect sound.contains(before)
  tab = open_tab(link_with(sound.replace(before, after)))
  wait(1s)
  expect tab.has_text(css(".toast"), "That link is damaged") and tab.is_disabled("Undo")
  expect verdict(tab)[0] == adi
}

// Students have this link, so the names in it can't follow a name that's changed in the code.
const struck_link = [
  "lesson=eyJ0YWxhIjpbImNsYXAiLCJsaXR0bGUiLCJyaW5nIiwibWlkZGxlIiwiY2xhcCIsIndhdmUiLCJjbGFwIiwid",
  "2F2ZSJdLCJsYW5kaW5nIjp7ImN5Y2xlIjoxLCJiZWF0IjowLCJvZmZzZXQiOjEyNjB9LCJlbnRyaWVzIjpbeyJwaHJhc",
  "2UiOnsicHVsc2VzIjpbInRhIiwiZGkiLCJnaSIsIm5hIiwidG9tIl19LCJpc19jbG9zaW5nIjp0cnVlfSx7InBocmFzZ",
  "SI6eyJwdWxzZXMiOlsidGFtIl19LCJpc19jbG9zaW5nIjpmYWxzZX1dLCJjbGlwcyI6W10sImVuZGluZyI6eyJ0cmlvI",
  "jp7ImZpcnN0Ijp7InB1bHNlcyI6WyJ0YSIsImRpIiwiZ2kiLCJuYSIsInRvbSJdfSwic2Vjb25kIjp7InB1bHNlcyI6W",
  "yJ0YSIsImRpIiwiZ2kiLCJuYSIsInRvbSJdfSwidGhpcmQiOnsicHVsc2VzIjpbInRhIiwiZGkiLCJnaSIsIm5hIiwid",
  "G9tIl19fSwiZ2FwIjoyLCJuYWRhaSI6ImZvdXIiLCJyZXBlYXRzIjoib25lX3R3b190aHJlZSIsImdhcF9waHJhc2UiO",
  "nsicHVsc2VzIjpbInRhbSJdfX19",
].join("")

test "the example with repeats and struck gaps gives the link that it always has, which opens" {
  expect fragment_of(copy_link(open_example(:struck))) == struck_link and struck_link.size == 671
  student = open_tab("/#{struck_link}", browser: "phone")
  expect verdict(student)[0] == struck and spoken(student, "gap") == "tam , tam ,"
}

// The page saved this for the Adi example before it had repeats. Its link held the same text.
const plain_save = [
  `{"tala":["clap","little","ring","middle","clap","wave","clap","wave"],"landing":{"cycle":2,`,
  `"beat":0,"offset":1260},"entries":[{"phrase":{"pulses":["ta","ki","ta"]},"is_closing":true},`,
  `{"phrase":{"pulses":["ta","ka","di","mi"]},"is_closing":true},{"phrase":{"pulses":["ta","di",`,
  `"gi","na","tom"]},"is_closing":true},{"phrase":{"pulses":["ta","di",null,"gi","na","tom"]},`,
  `"is_closing":true},{"phrase":{"pulses":["ta",null,"di",null,"gi","na","tom"]},`,
  `"is_closing":true},{"phrase":{"pulses":["ta","di",null,"gi",null,"na",null,"tom"]},`,
  `"is_closing":true},{"phrase":{"pulses":["ta",null,"di",null,"gi",null,"na",null,"tom"]},`,
  `"is_closing":true},{"phrase":{"pulses":["ta",null,"din",null,"din",null,"na",null]},`,
  `"is_closing":false},{"phrase":{"pulses":["ta","ka","di","mi","ta","ka","ju","nu"]},`,
  `"is_closing":false}],"clips":[{"id":0,"phrase":{"pulses":["ta",null,"din",null,"din",null,`,
  `"na",null]},"nadai":"four","repeats":2},{"id":1,"phrase":{"pulses":["ta","ki","ta"]},`,
  `"nadai":"three","repeats":2},{"id":2,"phrase":{"pulses":["ta","di","gi","na","tom"]},`,
  `"nadai":"five","repeats":1},{"id":3,"phrase":{"pulses":["ta","ka","di","mi","ta","ka","ju",`,
  `"nu"]},"nadai":"four","repeats":1},{"id":4,"phrase":{"pulses":["ta","ki","ta"]},`,
  `"nadai":"four","repeats":1}],"ending":{"trio":{"first":{"pulses":["ta","di","gi","na","tom"]},`,
  `"second":{"pulses":["ta",null,"di",null,"gi","na","tom"]},"third":{"pulses":["ta",null,"di",`,
  `null,"gi",null,"na",null,"tom"]}},"gap":3,"nadai":"four"}}`,
].join("")

test "a link or a save from before there were repeats has the same ending, with silent gaps" {
  // Another lesson comes first, since a new browser would show this example anyway.
  tab = open_lesson(Example.rupaka.lesson())
  if each("link", "save") == "link" {
    tab.visit(link_with(plain_save))
  } else {
    store_save(tab, plain_save)
    tab.reload()
  }

  expect verdict(tab)[0] == adi and verdict(tab).size == 2
  expect spoken(tab, "gap") == ", , , , , ,"
}
