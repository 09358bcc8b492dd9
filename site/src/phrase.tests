expect parse("ta ki ta").pulses == ["ta", "ki", "ta"]
expect parse("ta,di;tom").pulses == ["ta", none, "di", none, none, "tom"]
expect parse("  ta-ka | di.mi ").text() == "ta ka di , mi"
expect parse("ta\u{a0}ka\tdin…").text() == "ta ka din , , ,"
expect parse("த தி கி ண தோம்").size() == 5
expect parse("ta，ka").text() == "ta , ka" and parse("ta．ka").text() == "ta , ka"
expect parse("ta；ka").text() == "ta , , ka"
expect parse("ta-di-gi-na-tom".replace("-", "\u{2011}")).size() == 5
expect parse("ta di gi na tom x3").size() == 6
expect parse("ta di gi na tom ×3") fails :no_letter("×3")

test "a pasted dash or a wide bar parts two syllables, with or without spaces" {
  for mark in "\u{2010}\u{2012}\u{2015}\u{2212}\u{ff0d}｜".chars {
    expect parse("ta{mark}ka").text() == "ta ka" and parse("ta {mark} ka").text() == "ta ka"
  }
}

expect parse("") fails :no_syllables
expect parse(" , ; ") fails :no_syllables
expect parse("ta tadiginatom") fails :long_syllable("tadiginatom")
expect parse("ta ".repeat(32)).size() == 32
expect parse("ta ".repeat(31) + ";") fails :too_many_pulses(33)

test "whatever is typed reads back the same once it has been tidied" (text: Text) {
  phrase = parse(text) catch _ { return }
  expect parse(phrase.text()) == phrase
}

// Unicode 17's dash punctuation, and then the minus sign.
const dashes = [
  "-\u{58a}\u{5be}\u{1400}\u{1806}\u{2010}\u{2011}\u{2012}\u{2013}\u{2014}\u{2015}\u{2e17}",
  "\u{2e1a}\u{2e3a}\u{2e3b}\u{2e40}\u{2e5d}\u{301c}\u{3030}\u{30a0}\u{fe31}\u{fe32}\u{fe58}",
  "\u{fe63}\u{ff0d}\u{10d6e}\u{10ead}\u{2212}",
].join("")

test "every character there is parts two syllables, is a pause, or stays in its word" {
  set_time_limit(120s)
  for code in 0..=0x10ffff {
    mark = Char.of(code) else continue
    meant = match mark {
      ',' | '，' | '.' | '．' => "ta , ka"
      ';' | '；' => "ta , , ka"
      '…' => "ta , , , ka"
      '|' | '｜' | '।' | '॥' | '\u{feff}' => "ta ka"
      else => if mark.is_space() or dashes.contains("{mark}") { "ta ka" } else { "ta{mark}ka" }
    }

    expect parse("ta{mark}ka").text() == meant
  }
}

// Each way to write a pulse, and each way to keep two syllables apart.
table Mark         | text: Str                         | pulses: Str {
  ta               | " ta"                             | "ta"
  hyphened         | "-ka"                             | "ka"
  dashed           | "–Thom"                           | "Thom"
  barred           | "|தோம்"                            | "தோம்"
  long_dashed      | "—ta"                             | "ta"
  after_danda      | "।धा"                             | "धा"
  after_two_dandas | " ॥ ತ"                            | "ತ"
  bracketed        | " (ta)"                           | "(ta)"
  numbered         | " 2ta"                            | "2ta"
  tabbed           | "\tdin"                           | "din"
  on_a_new_line    | "\nna"                            | "na"
  after_no_break   | "\u{a0}gi"                        | "gi"
  longest          | " tadiginato"                     | "tadiginato"
  joined           | " ന്\u{200d}"                      | "ന്\u{200d}"
  after_zero_width | " \u{200b} ki"                    | "ki"
  after_unseen     | " \u{feff}\u{200e}\u{ad}\u{1} mi" | "mi"
  comma            | ","                               | ","
  dot              | "."                               | ","
  semicolon        | ";"                               | ", ,"
  ellipsis         | "…"                               | ", , ,"
}

test "every syllable and pause that's typed is kept, in its order" (marks: List<Mark>) {
  typed = marks.map(mark => mark.text).join("")
  meant = marks.map(mark => mark.pulses).join(" ")
  words = meant.words().list()
  if words.all(word => word == ",") {
    expect parse(typed) fails :no_syllables
  } else if words.size > 32 {
    expect parse(typed) fails :too_many_pulses(words.size)
  } else {
    expect parse(typed).text() == meant and parse(typed).size() == words.size
    expect parse(typed).can_be_linked()
  }
}

// A number in two scripts, a vowel sign, a symbol, a font's own glyph, a mark beside a letter that
// shows nothing, and one that's longer than any syllable.
const letterless: List<Text> = [
  "(",
  "_",
  "3",
  "௩",
  "\u{bbe}",
  "×3",
  "+",
  "🥁",
  "\u{f0b7}",
  "*\u{3164}",
  "___________",
]

test "the first word with no letter is named, whatever is around it" (
  before: List<Mark>,
  after: Text,
) {
  for word in letterless {
    typed = "{before.map(mark => mark.text).join("")} {word} {after}"
    advice = parse(typed).text() catch mistake { mistake.advice() }
    expect advice.starts_with("“{word}” has no letter")
  }
}

test "a mark that can't be seen isn't a syllable" {
  expect parse("ta ki ta ,\u{200e}").text() == "ta ki ta ,"
  expect parse("\u{200b}") fails :no_syllables
}
