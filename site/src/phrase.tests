expect parse("ta ki ta").pulses == ["ta", "ki", "ta"]
expect parse("ta,di;tom").pulses == ["ta", none, "di", none, none, "tom"]
expect parse("  ta-ka | di.mi ").text() == "ta ka di , mi"
expect parse("ta\u{a0}ka\tdin…").text() == "ta ka din , , ,"
expect parse("த தி கி ண தோம்").size() == 5

expect parse("") fails :no_syllables
expect parse(" , ; ") fails :no_syllables
expect parse("ta tadiginatom") fails :long_syllable("tadiginatom")
expect parse("ta ".repeat(32)).size() == 32
expect parse("ta ".repeat(31) + ";") fails :too_many_pulses(33)

test "whatever is typed reads back the same once it has been tidied" (text: Text) {
  phrase = parse(text) catch _ { return }
  expect parse(phrase.text()) == phrase
}
