// Offers to keep time with one phrase from the end of the clips until the ending begins.
import widgets/toasts
import ../beats { length_text }
import ../filling { fill_rest, rest_in }
import ../lesson { Clip }
import ../phrase { Phrase }
import ../studio

fn fill(phrase: Phrase) {
  var added = List<Clip>()
  studio.change(lesson => { added = fill_rest(edit lesson, phrase) }) catch obstacle {
    return toasts.show(obstacle.advice(phrase), kind: :warning, duration: 10s)
  }

  toasts.show(report(added), kind: :success, duration: 10s)
}

fn report(added: [Clip]) -> Text {
  (first, last) = (added[0], added[added.size - 1])
  repeats = if added.size == 1 {
    "× {last.repeats}"
  } else if last.repeats == first.repeats {
    "each × {last.repeats}"
  } else if added.size == 2 {
    "× {first.repeats} and then × {last.repeats}"
  } else {
    "{added.size - 1} of them × {first.repeats} and the last × {last.repeats}"
  }

  clips = "{added.size.with_noun("clip", "clips")} of “{last.phrase.text()}”"
  "Added {clips} at {last.nadai.per_beat} to a beat, {repeats}."
}

pub view FillOffer() {
  var picked = ""

  live phrases = studio.lesson.entries.map(entry => entry.phrase)

  rest = rest_in(studio.lesson) else return
  phrase = @phrases.first_where(it => it.text() == @picked) else @phrases.first() else return

  <form class="fill" on.submit={fill(phrase)}>
    <select aria-label="Phrase to fill with" value={phrase.text()} on.change={@picked = value}>
      for choice in @phrases key choice.text() {
        <option value={choice.text()}>{choice.text()}</option>
      }
    </select>
    <button aria-describedby="rest-to-fill">"Fill the rest"</button>
    // This sentence goes under the button to keep the button high. A fill takes the form away and
    // the clips move up, so a double click on a lower button could remove the first clip.
    <p id="rest-to-fill">
      <b>"{length_text(rest.length)} of rest"</b>
      " before the ending, at {rest.nadai.per_beat} to a beat."
    </p>
  </form>
}
