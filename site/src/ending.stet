// An ending, or mora, is three statements with two equal gaps between them. It has no start of its
// own: it's always laid out backward from the landing point, so it can't miss.
import json { Json }
import ./beats { Nadai }
import ./passage { Passage, Role, Saying, take_turns }
import ./phrase { Phrase, Pulse }

pub const max_gap = 12
pub const max_times = 4

pub type Gap = Int where 0 <= it <= max_gap

// How many times a statement says its phrase.
pub type Times = Int where 1 <= it <= max_times

pub table Shape | label: Str {
  same          | "Same"
  growing       | "Growing"
  shrinking     | "Shrinking"
}

// Either one phrase three times, or three whose lengths step up or down by the same amount.
pub fn are_even(first: Phrase, second: Phrase, third: Phrase) -> Bool {
  claim result
    == ((first == second and second == third)
      or (first.size() != third.size() and first.size() + third.size() == 2 * second.size()))

  step = second.size() - first.size()
  if step == 0 { first == second and second == third } else { third.size() - second.size() == step }
}

pub data Trio { first: Phrase, second: Phrase, third: Phrase } where are_even(first, second, third)

pub fn Trio.is_from(self, phrases: [Phrase]) -> Bool {
  claim result == (phrases.has(@first) and phrases.has(@second) and phrases.has(@third))

  [@first, @second, @third].all(phrase => phrases.has(phrase))
}

// Returns none if the new wording would make the lengths uneven.
pub fn Trio.reworded(self, before: Phrase, after: Phrase) -> Trio? {
  spec now = [@first, @second, @third].map(phrase => if phrase == before { after } else { phrase })
  claim (result is not none) == are_even(now[0], now[1], now[2])
  claim if result is some(trio) { [trio.first, trio.second, trio.third] == now }

  first = if @first == before { after } else { @first }
  second = if @second == before { after } else { @second }
  third = if @third == before { after } else { @third }
  if are_even(first, second, third) { Trio { first, second, third } } else { none }
}

// The times for each of the three statements. Saves and links hold these names.
pub table Pattern | first: Times | second: Times | third: Times {
  once            | 1            | 1             | 1
  twice           | 2            | 2             | 2
  thrice          | 3            | 3             | 3
  four_times      | 4            | 4             | 4
  one_two_three   | 1            | 2             | 3
  two_three_four  | 2            | 3             | 4
  three_two_one   | 3            | 2             | 1
  four_three_two  | 4            | 3             | 2
}

// The patterns are just those whose times stay the same, or step up or down by one.
claim every first in 1..=4 {
  every second in 1..=4 {
    every third in 1..=4 {
      Pattern.all.count(it => it.first == first and it.second == second and it.third == third)
        == if second - first == third - second and -1 <= second - first <= 1 { 1 } else { 0 }
    }
  }
}

pub fn Pattern.most(self) -> Times {
  claim every limit in 1..=4 {
    (result <= limit) == (@first <= limit and @second <= limit and @third <= limit)
  }

  max(@first, max(@second, @third))
}

pub fn Pattern.total(self) -> Int { @first + @second + @third }

// Only one phrase can be said more or fewer times as the ending goes on.
pub fn Pattern.suits(self, trio: Trio) -> Bool {
  claim result
    == ((@first == @second and @second == @third)
      or (trio.first == trio.second and trio.second == trio.third))

  @first == @second or trio.first.size() == trio.second.size()
}

// The pulses in all three statements.
pub fn Trio.size(self, pattern: Pattern) -> Int {
  pattern.first * @first.size() + pattern.second * @second.size() + pattern.third * @third.size()
}

pub fn Trio.shape(self, pattern: Pattern) -> Shape {
  proved require pattern.suits(self)

  // It goes by the statements' whole lengths.
  spec a = pattern.first * @first.pulses.size
  spec b = pattern.second * @second.pulses.size
  spec c = pattern.third * @third.pulses.size
  claim (result == :same) == (@first == @second and @second == @third and a == b and b == c)
  claim (result == :growing) == (a < b < c)
  claim (result == :shrinking) == (a > b > c)

  step = pattern.second * @second.size() - pattern.first * @first.size()
  if step > 0 { return :growing }
  if step < 0 { :shrinking } else { :same }
}

// A gap has to hold the whole of its phrase, which is none for a silent one.
pub fn shortest_gap(gap_phrase: read Phrase?) -> Int {
  claim result == if gap_phrase is some(phrase) { phrase.pulses.size } else { 0 }

  gap_phrase?.size() else 0
}

pub data Ending {
  trio: Trio,
  gap: Gap,
  nadai: Nadai,
  pattern: Pattern = :once,
  gap_phrase: Phrase? = none,
} where pattern.suits(trio) and shortest_gap(gap_phrase) <= gap

// An ending with no repeats and silent gaps is written just as it was before there were others.
// Saves and links have their own name for the pattern.
pub Ending is Json {
  omits_defaults = true
  pattern as "repeats"
}

// The statements keep their old words if the new would be uneven, and the gaps keep theirs if the
// new wouldn't fit. The ending has then lost a phrase, and isn't cut or stretched.
pub fn Ending.reworded(self, before: Phrase, after: Phrase) -> Ending {
  claim result.gap == @gap and result.nadai == @nadai and result.pattern == @pattern
  claim result.trio == (@trio.reworded(before, after) else @trio)
  claim if @gap_phrase == before and after.pulses.size <= @gap {
    result.gap_phrase == after
  } else {
    result.gap_phrase == @gap_phrase
  }

  Ending {
    ..self,
    trio: @trio.reworded(before, after) else @trio,
    gap_phrase: if @gap_phrase == before and after.size() <= @gap { after } else { @gap_phrase },
  }
}

pub fn Ending.size(self) -> Int { @trio.size(@pattern) + 2 * @gap }

pub fn Ending.length(self) -> Int { @size() * @nadai.pulse }

pub fn Ending.shape(self) -> Shape { @trio.shape(@pattern) }

// Each statement's phrase, and how many times it's said.
pub fn Ending.phrases_and_times(self) -> List<(Phrase, Times)> {
  [(@trio.first, @pattern.first), (@trio.second, @pattern.second), (@trio.third, @pattern.third)]
}

// The lengths in pulses, with the gaps in brackets, as in "5 (2) 5×2 (2) 5×3".
pub fn Ending.formula(self) -> Text {
  @phrases_and_times()
    .map(((phrase, times)) => if times == 1 {
      "{phrase.size()}"
    } else {
      "{phrase.size()}×{times}"
    })
    .join(if @gap == 0 { " + " } else { " ({@gap}) " })
}

fn Ending.gap_pulses(self) -> List<Pulse> {
  List.filled_by(@gap, at => if @gap_phrase is some(phrase) and at < phrase.size() {
    phrase.pulses[at]
  } else {
    none
  })
}

// What each gap says, as in "tam , ,". It's none if they're silent.
pub fn Ending.gap_words(self) -> Text? {
  if @gap_phrase is none { return none }
  Phrase { pulses: @gap_pulses() }.text()
}

// These passages are a statement, which says the whole phrase this many times and counts them.
spec fn are_statement(passages: [Passage], number: Int, phrase: Phrase, times: Int) -> Bool {
  passages.size == times and every done, passage in passages {
    passage.role == :statement(number)
      and passage.pulses == phrase.pulses
      and if passage.saying is some(saying) {
        times > 1 and saying.number == done + 1 and saying.out_of == times
      } else {
        times == 1
      }
  }
}

// There's a passage for each repeat and for each gap.
pub fn Ending.passages(self, landing: Int) -> List<Passage> {
  claim result.size == @pattern.total() + 2

  // It runs without a break, at one speed, and its last pulse ends exactly on the landing point.
  claim result[0].start == landing - @length()
  claim every i in 1..result.size { result[i].start == result[i - 1].end() }
  claim every passage in result { passage.nadai == @nadai }
  claim result[result.size - 1].end() == landing

  // Nothing is said over anything else, before the start, or over the song.
  claim take_turns(result)
  claim every passage in result {
    landing - @length() <= passage.start and passage.end() <= landing
  }

  // Every repeat is there whole.
  spec early = @pattern.first
  spec late = early + 1 + @pattern.second
  claim are_statement(result[..early], 1, @trio.first, @pattern.first)
  claim are_statement(result[early + 1..late], 2, @trio.second, @pattern.second)
  claim are_statement(result[late + 1..], 3, @trio.third, @pattern.third)

  // The gaps are equal. Each has the whole of its phrase, if there is one, and then only silence.
  claim result[early].role == :gap and result[late].role == :gap
  claim result[early].pulses == result[late].pulses and result[early].pulses.size == @gap
  claim if @gap_phrase is some(phrase) {
    result[early].pulses[..phrase.pulses.size] == phrase.pulses
      and every pulse in result[early].pulses[phrase.pulses.size..] { pulse is none }
  } else {
    every pulse in result[early].pulses { pulse is none }
  }

  gap = @gap_pulses()
  third = statement_up_to(landing, 3, @nadai, @trio.third, @pattern.third)
  second_gap = passage_up_to(third[0].start, :gap, @nadai, gap)
  second = statement_up_to(second_gap.start, 2, @nadai, @trio.second, @pattern.second)
  first_gap = passage_up_to(second[0].start, :gap, @nadai, gap)
  first = statement_up_to(first_gap.start, 1, @nadai, @trio.first, @pattern.first)
  first + [first_gap] + second + [second_gap] + third
}

fn statement_up_to(
  end: Int,
  number: Int,
  nadai: Nadai,
  phrase: Phrase,
  times: Times,
) -> List<Passage> {
  List.filled_by(times, done => Passage {
    role: :statement(number),
    start: end - (times - done) * phrase.size() * nadai.pulse,
    nadai,
    pulses: phrase.pulses,
    saying: if times == 1 { none } else { Saying { number: done + 1, out_of: times } },
  })
}

fn passage_up_to(end: Int, role: Role, nadai: Nadai, pulses: [Pulse]) -> Passage {
  Passage { role, start: end - pulses.size * nadai.pulse, nadai, pulses }
}
