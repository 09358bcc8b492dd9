// The choices in the Ending tab, which narrow down the list of endings. They aren't part of the
// lesson, so they aren't saved, and changing one never changes the chosen ending.
import ./beats { Nadai }
import ./ending { Gap, Shape, Times }
import ./fitting { Room, Search }
import ./phrase { Phrase }
import ./studio

// A shape of none lists them all.
pub data Choices {
  nadai: Nadai = :four,
  shape: Shape? = none,
  longest_gap: Gap = 6,
  most_times: Times = 1,
  gap_phrase: Phrase? = none,
}

pub fn Choices.search_in(self, room: Room) -> Search {
  Search { room, nadai: @nadai, longest_gap: @longest_gap, gap_phrase: @gap_phrase }
}

pub var picked = Choices {}

pub fn change(make_change: fn(edit Choices)) { make_change(edit @picked) }

live has_gap_phrase = studio.lesson.allows_in_gaps(studio.lesson.ending?.gap_phrase)

// After an Undo, or when another lesson is opened, the list goes to where its ending is. An ending
// doesn't change when its gap's phrase goes or comes back, so that has to be watched too.
task follow_ending {
  restart on studio.lesson.ending, @has_gap_phrase

  ending = studio.lesson.ending else return
  @picked = Choices {
    nadai: ending.nadai,
    shape: if @picked.shape == ending.shape() { @picked.shape } else { none },
    longest_gap: max(@picked.longest_gap, ending.gap),
    most_times: max(@picked.most_times, ending.pattern.most()),
    gap_phrase: if @has_gap_phrase { ending.gap_phrase } else { @picked.gap_phrase },
  }
}

task forget_lost_gap_phrase {
  restart on studio.lesson.entries, @picked.gap_phrase

  if not studio.lesson.allows_in_gaps(@picked.gap_phrase) { @picked.gap_phrase = none }
}

// A phrase is known by its words, so the choice has to be told of new ones.
pub fn follow_rewording(before: Phrase, after: Phrase) {
  if @picked.gap_phrase == before { @picked.gap_phrase = after }
}
