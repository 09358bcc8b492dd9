// An ending, or mora, is three statements with two equal gaps between them. It has no start of its
// own: it's always laid out backward from the landing point, so it can't miss.
import json { Json }
import ./beats { Nadai }
import ./passage { Passage, Role }
import ./phrase { Phrase, Pulse }

pub const max_gap = 12

pub type Gap = Int where 0 <= it <= max_gap

pub table Shape | label: Str {
  same          | "Same"
  growing       | "Growing"
  shrinking     | "Shrinking"
}

// Either one phrase three times, or three whose lengths step up or down by the same amount.
pub fn are_even(first: Phrase, second: Phrase, third: Phrase) -> Bool {
  claim result
    == ((first == second and second == third)
      or (first.size() != third.size() and first.size() + third.size() == 2 * second.size()))

  step = second.size() - first.size()
  if step == 0 { first == second and second == third } else { third.size() - second.size() == step }
}

pub data Trio { first: Phrase, second: Phrase, third: Phrase } where are_even(first, second, third)

pub fn Trio.size(self) -> Int { @first.size() + @second.size() + @third.size() }

pub fn Trio.shape(self) -> Shape {
  claim (result == :same) == (@first == @second and @second == @third)
  claim (result == :growing) == (@first.pulses.size < @second.pulses.size < @third.pulses.size)
  claim (result == :shrinking) == (@first.pulses.size > @second.pulses.size > @third.pulses.size)

  if @first.size() < @second.size() { return :growing }
  if @first.size() > @second.size() { :shrinking } else { :same }
}

pub fn Trio.is_from(self, phrases: [Phrase]) -> Bool {
  claim result == (phrases.has(@first) and phrases.has(@second) and phrases.has(@third))

  [@first, @second, @third].all(phrase => phrases.has(phrase))
}

// Returns none if the new wording would make the lengths uneven.
pub fn Trio.reworded(self, before: Phrase, after: Phrase) -> Trio? {
  spec now = [@first, @second, @third].map(phrase => if phrase == before { after } else { phrase })
  claim (result is not none) == are_even(now[0], now[1], now[2])
  claim if result is some(trio) { [trio.first, trio.second, trio.third] == now }

  first = if @first == before { after } else { @first }
  second = if @second == before { after } else { @second }
  third = if @third == before { after } else { @third }
  if are_even(first, second, third) { Trio { first, second, third } } else { none }
}

pub data Ending { trio: Trio, gap: Gap, nadai: Nadai }

pub Ending is Json

pub fn Ending.size(self) -> Int { @trio.size() + 2 * @gap }

pub fn Ending.length(self) -> Int { @size() * @nadai.pulse }

// The lengths in pulses, with the gaps in brackets, as in "5 (2) 5 (2) 5".
pub fn Ending.formula(self) -> Text {
  between = if @gap == 0 { " + " } else { " ({@gap}) " }
  [@trio.first, @trio.second, @trio.third].map(phrase => "{phrase.size()}").join(between)
}

pub fn Ending.passages(self, landing: Int) -> List<Passage> {
  claim result.size == 5

  // It runs without a break, at one speed, and its last pulse ends exactly on the landing point.
  claim result[0].start == landing - @length()
  claim every i in 1..5 { result[i].start == result[i - 1].end() }
  claim every passage in result { passage.nadai == @nadai }
  claim result[4].end() == landing

  claim result.map(passage => passage.role)
    == [:statement(1), :gap, :statement(2), :gap, :statement(3)]

  // Each phrase is there whole, and the gaps are equal and silent.
  claim result[0].pulses == @trio.first.pulses
  claim result[2].pulses == @trio.second.pulses
  claim result[4].pulses == @trio.third.pulses
  claim result[1].pulses == result[3].pulses and result[1].pulses.size == @gap
  claim every pulse in result[1].pulses { pulse is none }

  silence = List<Pulse>.filled(@gap, none)
  third = ending_at(landing, :statement(3), @nadai, @trio.third.pulses)
  second_gap = ending_at(third.start, :gap, @nadai, silence)
  second = ending_at(second_gap.start, :statement(2), @nadai, @trio.second.pulses)
  first_gap = ending_at(second.start, :gap, @nadai, silence)
  first = ending_at(first_gap.start, :statement(1), @nadai, @trio.first.pulses)
  [first, first_gap, second, second_gap, third]
}

fn ending_at(end: Int, role: Role, nadai: Nadai, pulses: [Pulse]) -> Passage {
  Passage { role, start: end - pulses.size * nadai.pulse, nadai, pulses }
}
