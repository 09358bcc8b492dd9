// The clips that lead up to the ending, in the order that they're played.
import icons { Icon }
import extra/sortable { Sortable }
import widgets/toasts
import ../beats { Nadai, length_text }
import ../lesson { Clip, ClipRepeats, max_clip_repeats }
import ../phrase { Phrase, one_pause }
import ../studio
import ./fill { FillOffer }
import ./symbols { tone_of }

fn name_of(phrase: Phrase) -> Text {
  if phrase == one_pause { "Rest" } else { phrase.text() }
}

// A new clip carries on at the speed of the one before it.
fn add(phrase: Phrase) {
  nadai = studio.lesson.clips.last()?.nadai else :four
  studio.change(lesson => lesson.add_clip(phrase, nadai)) catch refusal {
    toasts.show(refusal.advice(), kind: :warning)
  }
}

pub view ClipsPanel() {
  live clips = studio.lesson.clips

  <div class="palette" role="group" aria-label="Add a clip">
    <p class="muted">"Add a clip from your phrases:"</p>
    for i, phrase in studio.lesson.entries.map(entry => entry.phrase) + [one_pause] key i {
      <button class="small" aria-label="Add {name_of(phrase)}" on.click={add(phrase)}>
        {name_of(phrase)}
      </button>
    }
  </div>
  <FillOffer/>
  if @clips.is_empty() {
    <p class="empty">
      "No clips yet. Whatever you add here is played from the first beat, before the ending."
    </p>
  } else {
    <p class="total">
      "The clips last {length_text(studio.room.from)}"
      if studio.room.length() >= 0 { " and leave {length_text(studio.room.length())}" }
      ". Drag to reorder."
    </p>
    <div id="clips">
      <Sortable
        items={@clips}
        id={clip => clip.id}
        name={clip => name_of(clip.phrase)}
        label="Clips"
        on.move={studio.change(lesson => lesson.move_clip(value.id, value.to.index))}
      >
        view row(clip) { <ClipRow clip={clip}/> }
      </Sortable>
    </div>
  }
}

view ClipRow(clip: Clip) {
  live number = (studio.lesson.clips.find_where(other => other.id == clip.id) else 0) + 1

  fn adjust(nadai: Nadai, repeats: ClipRepeats) {
    studio.change(lesson => lesson.adjust_clip(clip.id, nadai, repeats))
  }

  <div class="clip" data-tone={tone_of(:clip(clip.id))}>
    <b>{name_of(clip.phrase)}</b>
    <small class="length">{length_text(clip.length())}</small>
    <div class="fields">
      <select
        aria-label="Subdivision of clip {@number}"
        value={clip.nadai}
        on.change={adjust(value, clip.repeats)}
      >
        for nadai in Nadai.all { <option value={nadai.name}>{nadai.title()}</option> }
      </select>
      <select
        aria-label="Repeats of clip {@number}"
        value={Int(clip.repeats)}
        on.change={adjust(clip.nadai, ClipRepeats.of(value) else return)}
      >
        for repeats in 1..=max_clip_repeats { <option value="{repeats}">"× {repeats}"</option> }
      </select>
      <button
        class="ghost icon"
        aria-label="Remove clip {@number}"
        data-tip="Remove"
        on.click={studio.change(lesson => lesson.remove_clip(clip.id))}
      >
        <Icon name={icons.trash_2}/>
      </button>
    </div>
  </div>
}
