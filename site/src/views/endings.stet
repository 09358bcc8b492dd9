// The endings on offer, and the choices that narrow them down.
import extra/data_table/pagination { Pagination }
import ../beats { Nadai, length_text }
import ../ending { Gap, Shape, Times, max_gap, max_times, shortest_gap }
import ../fitting { Offer, Search, count_seamless, offers, statements, times_to_fill, trios }
import ../phrase { Phrase }
import ../studio
import ./landing { LandingFields }
import ./offer_card { OfferCard }

const page_size = 8

var nadai = Nadai.four
var shape: Shape? = none
var longest_gap: Gap = 6
var most_times: Times = 1
var gap_phrase: Phrase? = none

live has_gap_phrase = studio.lesson.allows_in_gaps(studio.lesson.ending?.gap_phrase)

// After an Undo, or when another lesson is opened, the list goes to where its ending is. An ending
// doesn't change when its gap's phrase goes or comes back, so that has to be watched too.
task follow_chosen {
  restart on studio.lesson.ending, @has_gap_phrase

  ending = studio.lesson.ending else return
  @nadai = ending.nadai
  @longest_gap = max(@longest_gap, ending.gap)
  @most_times = max(@most_times, ending.repeats.most())
  if @shape != ending.shape() { @shape = none }
  if @has_gap_phrase { @gap_phrase = ending.gap_phrase }
}

task forget_lost_gap_phrase {
  restart on studio.lesson.entries, @gap_phrase

  if not studio.lesson.allows_in_gaps(@gap_phrase) { @gap_phrase = none }
}

// A phrase is known by its words, so the choice has to be told of new ones.
pub fn follow_rewording(before: Phrase, after: Phrase) {
  if @gap_phrase == before { @gap_phrase = after }
}

live phrases = studio.lesson.closing_phrases()

live candidates_at_most =
  statements(trios(@phrases), max_times).filter(it => is_wanted(it.trio.shape(it.repeats)))

live candidates = @candidates_at_most.filter(it => it.repeats.most() <= @most_times)

live search = Search {
  room: studio.room,
  nadai: @nadai,
  longest_gap: @longest_gap,
  gap_phrase: @gap_phrase,
}

live found = offers(@phrases, @search, @most_times).filter(offer => is_wanted(offer.ending.shape()))

fn is_wanted(candidate: Shape) -> Bool { @shape is none or @shape == candidate }

fn seamless_in(speed: Nadai) -> Int {
  count_seamless(@candidates, Search { ..@search, nadai: speed })
}

fn gap_choice() -> Text { @gap_phrase?.text() else "" }

pub view EndingsPanel() {
  <LandingFields/>
  <NadaiPicker/>
  <Filters/>
  <Wording/>
  if @found.is_empty() {
    <RepeatsHint/>
    <p class="empty">{why_none()}</p>
  } else {
    <p class="summary">{summary()}</p>
    <RepeatsHint/>
    <OfferList
      key={
        "{@nadai.name} {@shape?.name else ""} {@longest_gap} {@most_times} {gap_choice()} {studio.room.length()}"
      }
      found={@found}
    />
  }
}

fn summary() -> Text {
  fit =
    "{@found.size.with_noun("ending fits", "endings fit")} in {length_text(studio.room.length())}"
  seamless = seamless_in(@nadai)
  if seamless == 0 { "{fit}, after a rest." } else { "{fit}, {seamless} with no rest." }
}

fn why_none() -> Text {
  if @phrases.is_empty() {
    return "Endings are made from your closing phrases. Add or tick one under Phrases."
  }

  if studio.room.length() <= 0 {
    return "There's no room before the landing. Land later, or shorten the clips."
  }

  if shortest_gap(@gap_phrase) > @longest_gap {
    return "“{gap_choice()}” needs a gap of {shortest_gap(@gap_phrase)}. Allow longer gaps, or change what they say."
  }

  if @candidates.is_empty() {
    return "No three of your closing phrases step evenly in length, as 5, 7 and 9 do."
  }

  "Nothing fits whole in {length_text(studio.room.length())}. Try more pulses to a beat, a shorter phrase or a later landing."
}

view RepeatsHint() {
  live needed = times_to_fill(@candidates_at_most, @search)

  if @needed is some(times) and times > @most_times {
    <p class="hint">"{times} repeats would fill the room."</p>
  }
}

view NadaiPicker() {
  <div class="nadais" role="group" aria-labelledby="nadai-title">
    <p id="nadai-title">
      <b>"Pulses to a beat: {@nadai.label}"</b>
      <small><i></i>"has a fit with no rest"</small>
    </p>
    for choice in Nadai.all {
      <button
        aria-label={choice.title()}
        aria-pressed={choice == @nadai}
        class.seamless={seamless_in(choice) > 0}
        on.click={@nadai = choice}
      >
        "{choice.per_beat}"
      </button>
    }
  </div>
}

view Filters() {
  <div class="filters">
    <div class="segmented" role="group" aria-label="Shape">
      <button aria-pressed={@shape is none} on.click={@shape = none}>"All"</button>
      for choice in Shape.all {
        <button aria-pressed={@shape == choice} on.click={@shape = choice}>{choice.label}</button>
      }
    </div>
    <select
      aria-label="Longest gap"
      value={Int(@longest_gap)}
      on.change={@longest_gap = Gap.of(value) else return}
    >
      for gap in 0..=max_gap {
        <option value="{gap}">
          if gap == 0 { "No gaps" } else { "Gaps to {gap}" }
        </option>
      }
    </select>
  </div>
}

view Wording() {
  live sayable = studio.lesson.gap_phrases()

  <div class="wording">
    <label>
      "Repeats"
      <select value={Int(@most_times)} on.change={@most_times = Times.of(value) else return}>
        for times in 1..=max_times {
          <option value="{times}">
            if times == 1 { "1" } else { "Up to {times}" }
          </option>
        }
      </select>
    </label>
    <label>
      "Gaps say"
      <select
        value={gap_choice()}
        on.change={@gap_phrase = @sayable.first_where(phrase => phrase.text() == value)}
      >
        <option value="">"Nothing"</option>
        for phrase in @sayable key phrase.text() {
          <option value={phrase.text()}>{phrase.text()}</option>
        }
      </select>
    </label>
  </div>
}

view OfferList(found: [Offer]) {
  var asked_for = 1

  live page_count = found.size.ceil_div(page_size)
  live page = min(@asked_for, @page_count)
  live shown = found[max(0, @page - 1) * page_size..min(@page * page_size, found.size)].list()

  // The bars share a scale, which shows the whole room unless that would make them tiny.
  live scale = min(studio.room.length(), 2 * (found.first()?.ending.length() else 0))

  <ul id="offers" aria-label="Endings that fit">
    for i, offer in @shown key i { <li><OfferCard offer={offer} scale={@scale}/></li> }
  </ul>
  if @page_count > 1 {
    <Pagination
      page={@page}
      page_count={@page_count}
      label="Pages of endings"
      on.change={
        @asked_for = value
        Window.scroll_to("offers")
      }
    />
  }
}
