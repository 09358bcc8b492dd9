// Lessons to start from. The first one is what a new visitor sees.
import ./beats { Nadai }
import ./ending { Ending, Gap, Trio }
import ./lesson { ClipRepeats, Landing, Lesson }
import ./phrase { written }
import ./tala { Preset }

pub table Example | label: Str {
  adi             | "Adi: growing, half a beat after the clap"
  rupaka          | "Rupaka: three fives, on the clap"
  chapu           | "Misra chapu: shrinking, just before the cycle"
  struck          | "Adi: once, twice, three times, with struck gaps"
  blank           | "An empty lesson"
}

const three = "ta ki ta"
const four = "ta ka di mi"
const five = "ta di gi na tom"
const six = "ta di , gi na tom"
const seven = "ta , di , gi na tom"
const eight = "ta di , gi , na , tom"
const nine = "ta , di , gi , na , tom"
const walk = "ta , din , din , na ,"
const run = "ta ka di mi ta ka ju nu"

pub fn Example.lesson(self) -> Lesson {
  build(self) catch _ { panic("an example breaks a lesson's limits") }
}

fn build(example: Example) -> Lesson {
  match example {
    :adi => arranged(
      :adi,
      Landing { cycle: 2, beat: 0, offset: Nadai.two.pulse },
      [(walk, :four, 2), (three, :three, 2), (five, :five, 1), (run, :four, 1), (three, :four, 1)],
      mora(five, seven, nine, 3, :four),
    )
    :rupaka => arranged(
      :rupaka,
      Landing { cycle: 3, beat: 0, offset: 0 },
      [(walk, :four, 1), (three, :four, 3)],
      mora(five, five, five, 2, :four),
    )
    :chapu => arranged(
      :misra_chapu,
      Landing { cycle: 1, beat: 6, offset: 2 * Nadai.three.pulse },
      [(three, :two, 1), (four, :two, 1), (three, :two, 1), (four, :three, 2)],
      mora(seven, six, five, 0, :three),
    )
    :struck => struck_gaps()
    :blank => Lesson(Preset.adi.tala())
  }
}

fn struck_gaps() -> Lesson {
  tam = written("tam")
  var lesson = Lesson(Preset.adi.tala())
  lesson.set_landing(Landing { cycle: 1, beat: 0, offset: Nadai.two.pulse })
  lesson.add_phrase(written(five))
  lesson.add_phrase(tam, is_closing: false)
  lesson.choose(Ending {
    ..mora(five, five, five, 2, :four),
    pattern: :one_two_three,
    gap_phrase: tam,
  })

  lesson
}

fn mora(first: Str, second: Str, third: Str, gap: Gap, nadai: Nadai) -> Ending {
  trio = Trio { first: written(first), second: written(second), third: written(third) }
  Ending { trio, gap, nadai }
}

fn arranged(
  preset: Preset,
  landing: Landing,
  clips: [(Str, Nadai, ClipRepeats)],
  ending: Ending,
) -> Lesson {
  var lesson = Lesson(preset.tala())
  lesson.set_landing(landing)
  for text in [three, four, five, six, seven, eight, nine] { lesson.add_phrase(written(text)) }
  for text in [walk, run] { lesson.add_phrase(written(text), is_closing: false) }
  for (text, nadai, repeats) in clips { lesson.add_clip(written(text), nadai, repeats) }
  lesson.choose(ending)
  lesson
}
