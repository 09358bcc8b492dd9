// The endings on offer, and the controls for the choices that narrow them down.
import extra/data_table/pagination { Pagination }
import ../beats { Nadai, length_text }
import ../choices
import ../ending { Gap, Shape, Times, max_gap, max_times, shortest_gap }
import ../fitting { Offer, Search, count_seamless, least_seamless_times, offers, statements, trios }
import ../phrase { Phrase }
import ../studio
import ./landing { LandingFields }
import ./offer_card { OfferCard }

const page_size = 8

// The lists below take a while to make, so each reads only the choices that it depends on.
live shape = choices.picked.shape
live most_times = choices.picked.most_times
live search = choices.picked.search_in(studio.room)

live phrases = studio.lesson.closing_phrases()

live candidates_at_most =
  statements(trios(@phrases), max_times).filter(it => is_wanted(it.trio.shape(it.pattern)))

live candidates = @candidates_at_most.filter(it => it.pattern.most() <= @most_times)

live found = offers(@phrases, @search, @most_times).filter(offer => is_wanted(offer.ending.shape()))

fn is_wanted(its_shape: Shape) -> Bool { @shape is none or @shape == its_shape }

fn seamless_in(speed: Nadai) -> Int {
  count_seamless(@candidates, Search { ..@search, nadai: speed })
}

fn gap_choice() -> Text { choices.picked.gap_phrase?.text() else "" }

pub view EndingsPanel() {
  <LandingFields/>
  <NadaiPicker/>
  <Filters/>
  <Wording/>
  if @found.is_empty() {
    <RepeatsHint/>
    <p class="empty">{why_none()}</p>
  } else {
    <p class="summary">{summary()}</p>
    <RepeatsHint/>

    // A new key takes the list back to its first page.
    <OfferList key={(choices.picked, studio.room.length())} found={@found}/>
  }
}

fn summary() -> Text {
  fit =
    "{@found.size.with_noun("ending fits", "endings fit")} in {length_text(studio.room.length())}"
  seamless = seamless_in(choices.picked.nadai)
  if seamless == 0 { "{fit}, after a rest." } else { "{fit}, {seamless} with no rest." }
}

fn why_none() -> Text {
  if @phrases.is_empty() {
    return "Endings are made from your closing phrases. Add or tick one under Phrases."
  }

  if studio.room.length() <= 0 {
    return "There's no room before the landing. Land later, or shorten the clips."
  }

  if shortest_gap(choices.picked.gap_phrase) > choices.picked.longest_gap {
    return "“{gap_choice()}” needs a gap of {shortest_gap(choices.picked.gap_phrase)}. Allow longer gaps, or change what they say."
  }

  if @candidates.is_empty() {
    return "No three of your closing phrases step evenly in length, as 5, 7 and 9 do."
  }

  "Nothing fits whole in {length_text(studio.room.length())}. Try more pulses to a beat, a shorter phrase or a later landing."
}

view RepeatsHint() {
  live needed = least_seamless_times(@candidates_at_most, @search)

  if @needed is some(times) and times > @most_times {
    <p class="hint">"{times} repeats would fill the room."</p>
  }
}

view NadaiPicker() {
  <div class="nadais" role="group" aria-labelledby="nadai-title">
    <p id="nadai-title">
      <b>"Pulses to a beat: {choices.picked.nadai.label}"</b>
      <small><i></i>"has a fit with no rest"</small>
    </p>
    for choice in Nadai.all {
      <button
        aria-label={choice.title()}
        aria-pressed={choice == choices.picked.nadai}
        class.seamless={seamless_in(choice) > 0}
        on.click={choices.change(it => it.nadai = choice)}
      >
        "{choice.per_beat}"
      </button>
    }
  </div>
}

view Filters() {
  <div class="filters">
    <div class="segmented" role="group" aria-label="Shape">
      <button aria-pressed={@shape is none} on.click={choices.change(it => it.shape = none)}>
        "All"
      </button>
      for choice in Shape.all {
        <button aria-pressed={@shape == choice} on.click={choices.change(it => it.shape = choice)}>
          {choice.label}
        </button>
      }
    </div>
    <select
      aria-label="Longest gap"
      value={Int(choices.picked.longest_gap)}
      on.change={choices.change(it => it.longest_gap = Gap.of(value) else return)}
    >
      for gap in 0..=max_gap {
        <option value="{gap}">
          if gap == 0 { "No gaps" } else { "Gaps to {gap}" }
        </option>
      }
    </select>
  </div>
}

view Wording() {
  live sayable = studio.lesson.gap_phrases()

  fn pick_gap_phrase(words: Str) {
    gap_phrase: read Phrase? = @sayable.first_where(phrase => phrase.text() == words)
    choices.change(it => it.gap_phrase = copy gap_phrase)
  }

  <div class="wording">
    <label>
      "Repeats"
      <select
        value={Int(@most_times)}
        on.change={choices.change(it => it.most_times = Times.of(value) else return)}
      >
        for times in 1..=max_times {
          <option value="{times}">
            if times == 1 { "1" } else { "Up to {times}" }
          </option>
        }
      </select>
    </label>
    <label>
      "Gaps say"
      <select value={gap_choice()} on.change={pick_gap_phrase(value)}>
        <option value="">"Nothing"</option>
        for phrase in @sayable key phrase.text() {
          <option value={phrase.text()}>{phrase.text()}</option>
        }
      </select>
    </label>
  </div>
}

view OfferList(found: [Offer]) {
  var asked_for = 1

  live page_count = found.size.ceil_div(page_size)
  live page = min(@asked_for, @page_count)
  live shown = found[max(0, @page - 1) * page_size..min(@page * page_size, found.size)].list()

  // The bars share a scale, which shows the whole room unless that would make them tiny.
  live scale = min(studio.room.length(), 2 * (found.first()?.ending.length() else 0))

  <ul id="offers" aria-label="Endings that fit">
    for i, offer in @shown key i { <li><OfferCard offer={offer} scale={@scale}/></li> }
  </ul>
  if @page_count > 1 {
    <Pagination
      page={@page}
      page_count={@page_count}
      label="Pages of endings"
      on.change={
        @asked_for = value
        Window.scroll_to("offers")
      }
    />
  }
}
