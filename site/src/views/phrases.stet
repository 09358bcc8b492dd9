// The teacher's phrases, which clips and endings are made from.
import icons { Icon }
import widgets/toasts
import ../choices
import ../lesson { Entry, Refusal }
import ../phrase { Misspelling, Phrase, parse, spelling_of }
import ../studio
import ../typing

pub view PhrasesPanel() {
  <PhraseForm label="New phrase" before={none}/>
  if studio.lesson.entries.is_empty() {
    <p class="empty">"No phrases yet. Write one above, such as “ta di gi na tom”."</p>
  } else {
    <p class="muted">
      "An ending's statements say only the ticked phrases, and always say them whole."
    </p>
    <ul tabindex="-1" aria-label="Phrases">
      for entry in studio.lesson.entries key entry.phrase.text() { <PhraseRow entry={entry}/> }
    </ul>
  }
}

view PhraseRow(entry: Entry) {
  // A form that was left open comes back without taking the focus.
  var was_clicked = false

  live words = entry.phrase.text()

  fn reword() {
    @was_clicked = true
    typing.keep(entry.phrase, @words)
  }

  fn remove() {
    toasts.show("Removed “{@words}”. Undo brings it back.")
    studio.change(lesson => lesson.remove_phrase(entry.phrase))
  }

  <li>
    if typing.text_in(entry.phrase) is not none {
      <PhraseForm label="Reword the phrase" before={copy entry.phrase} takes_focus={@was_clicked}/>
    } else {
      <label>
        <input
          type="checkbox"
          aria-label="Use {@words} in endings"
          checked={entry.is_closing}
          on.change={studio.change(lesson => lesson.set_closing(entry.phrase, checked))}
        />
        <b>"{entry.phrase.size()}"</b>
        <span>{@words}</span>
      </label>
      <button class="ghost icon" aria-label="Reword {@words}" data-tip="Reword" on.click={reword()}>
        <Icon name={icons.pencil}/>
      </button>
      <button class="ghost icon" aria-label="Remove {@words}" data-tip="Remove" on.click={remove()}>
        <Icon name={icons.trash_2}/>
      </button>
    }
  </li>
}

// Adds a phrase, or rewords the one in `before`.
view PhraseForm(label: Str, before: Phrase?, takes_focus: Bool = false) {
  var problem: Text? = none

  live typed = typing.text_in(before) else ""
  live preview: Phrase? = parse(@typed) catch _ { none }

  fn save() {
    after = parse(@typed)
    studio.change(lesson => if before is some(phrase) {
      lesson.reword(phrase, after)
    } else {
      lesson.add_phrase(after)
    })

    if before is some(phrase) { choices.follow_rewording(phrase, after) }
    typing.discard(before)
  }

  fn submit() {
    save() catch e {
      @problem = match e {
        Misspelling(mistake) => mistake.advice()
        Refusal(refusal) => refusal.advice()
      }
    }
  }

  <form on.submit={submit()} on.keydown.escape={if before is not none { typing.discard(before) }}>
    <input
      aria-label={label}
      aria-invalid={@problem is not none}
      placeholder="ta ka ta di , gi na tom"
      autocapitalize="none"
      autocomplete="off"
      spellcheck="false"
      autofocus={takes_focus}
      value={@typed}
      on.input={
        typing.keep(before, value)
        @problem = none
      }
    />
    <button class="primary">
      if before is none { "Add phrase" } else { "Save" }
    </button>
    if before is not none {
      <button type="button" on.click={typing.discard(before)}>"Cancel"</button>
    }
    if @problem is some(advice) {
      <p class="danger" role="alert">{advice}</p>
    } else if @preview is some(phrase) {
      <p class="preview">
        for i, pulse in phrase.pulses key i { <i>"{spelling_of(pulse)} "</i> }
        "= {phrase.size().with_noun("pulse", "pulses")}"
      </p>
    } else {
      <p class="muted">"Put spaces between syllables. A comma is a pause of one pulse."</p>
    }
  </form>
}
