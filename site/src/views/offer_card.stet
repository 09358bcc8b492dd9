// One ending on offer, drawn to scale against the landing point at its right.
import ../beats { length_text, position_text }
import ../ending { Ending }
import ../fitting { Offer }
import ../studio
import ./symbols { Lamp, tone_of }

// Choosing the chosen ending takes it off again.
fn toggle(ending: Ending) {
  studio.change(lesson => lesson.choose(if lesson.ending == ending { none } else { ending }))
}

fn words_of(ending: Ending) -> Text {
  if ending.shape() == :same and ending.pattern == :once {
    return "Each statement: {ending.trio.first.text()}"
  }

  ending.phrases_and_times()
    .map(((phrase, times)) => if times == 1 { phrase.text() } else { "{phrase.text()} ×{times}" })
    .join("  →  ")
}

// `scale` is the number of ticks that the full width stands for.
pub view OfferCard(offer: Offer, scale: Int) {
  live ending = offer.ending
  live rest = offer.start - studio.room.from

  <button
    class="plain offer"
    aria-pressed={studio.lesson.ending == @ending}
    on.click={toggle(@ending)}
  >
    <span class="heading">
      <b class="formula">{@ending.formula()}</b>
      <span class="start">"from {position_text(offer.start, studio.lesson.tala.size)}"</span>
      <span class="rest" class.seamless={@rest == 0}>
        if @rest == 0 { "no rest" } else { "rest {length_text(@rest)}" }
      </span>
    </span>
    <span class="bar">
      for i, passage in @ending.passages(studio.room.landing) key i {
        <i
          data-tone={tone_of(passage.role)}
          style.width="{100.0 * F64(passage.end() - passage.start) / F64(scale)}%"
          style.background-size="{100.0 / F64(max(1, passage.pulses.size))}% 100%"
        ></i>
      }
      <Lamp/>
    </span>
    <span class="phrases">{words_of(@ending)}</span>
    if @ending.gap_words() is some(words) { <span class="gaps">"Each gap: {words}"</span> }
  </button>
}
