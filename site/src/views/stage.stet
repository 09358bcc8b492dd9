// What's being counted and spoken at the playhead, and the controls that move it.
import icons { Icon }
import ../beats { beat_number, position_text }
import ../lettering
import ../passage { Passage }
import ../phrase { spelling_of }
import ../player { Settings }
import ../studio
import ../transport { Tempo, max_tempo, min_tempo }
import ./symbols { HandSign, Lamp, tone_of }
import ./wheel { Wheel }

pub view Stage() {
  <section class="stage dark" class.landed={player.has_landed} aria-label="Playhead">
    <div class="dial"><Wheel/><HandCount/></div>
    <Speech/>
    <Controls/>
  </section>
}

view HandCount() {
  live hand = studio.score.hand_at(player.beat_start)

  <div class="hand-count" key={player.beat_start}>
    <HandSign hand={@hand}/>
    <p>"{beat_number(player.beat_start, studio.score.tala.size)} · {@hand.short}"</p>
  </div>
}

view Speech() {
  live moment = studio.score.landmark_at(player.playhead)
  live passage = studio.score.passage_at(@moment)

  <div class="speech" data-tone={@passage.map(passage => tone_of(passage.role)) else "song"}>
    <p class="syllable" key={@moment} style.--ems="{lettering.width_of(player.note?.syllable)}">
      if player.has_landed and player.note is none {
        <Lamp/>
      } else {
        {spelling_of(player.note?.syllable)}
      }
    </p>
    <div class="context">
      if @passage is some(passage) {
        <p class="doing">{describe(passage)}</p>
        <p class="words">
          for i, note in passage.notes() key i {
            <span
              class="word"
              class.now={note.start == @moment}
              style.--ems="{lettering.width_of(note.syllable)}"
            >
              {spelling_of(note.syllable)}
            </span>
            " "
          }
        </p>
      } else {
        <p class="doing">"Keep counting"</p>
        <p class="words">
          <span class="now">
            if player.has_landed { "The song returns" } else { "Rest" }
          </span>
        </p>
      }
      <p class="position">{position_text(@moment, studio.score.tala.size)}</p>
    </div>
  </div>
}

fn describe(passage: Passage) -> Text {
  part = match passage.role {
    :clip(_) => "Clip"
    :statement(number) => "Ending, {number} of 3"
    :gap => "Gap"
  }

  repeat = passage.saying.map(it => ", repeat {it.text()}") else ""
  "{part}{repeat} · {passage.nadai.title()}"
}

view Controls() {
  live settings = player.settings

  <div class="controls">
    <button class="play" on.click={player.toggle()}>
      if player.is_playing {
        <Icon name={icons.pause}/> "Pause"
      } else {
        <Icon name={icons.play}/> "Play"
      }
    </button>
    <button
      class="icon"
      aria-label="Back to the start"
      data-tip="Back to the start"
      on.click={player.rewind()}
    >
      <Icon name={icons.skip_back}/>
    </button>
    <Toggle
      label="Loop"
      is_on={@settings.is_looping}
      on.change={player.set(Settings { ..@settings, is_looping: value })}
    >
      <Icon name={icons.repeat}/>
    </Toggle>
    <Toggle
      label="Hear the drum"
      is_on={@settings.hears_drum}
      on.change={player.set(Settings { ..@settings, hears_drum: value })}
    >
      <Icon name={icons.drum}/>
    </Toggle>
    <Toggle
      label="Hear the hand counts"
      is_on={@settings.hears_hands}
      on.change={player.set(Settings { ..@settings, hears_hands: value })}
    >
      <Icon name={icons.hand}/>
    </Toggle>
    <button
      data-tip="Start from the cycle that leads into the ending"
      aria-pressed={@settings.is_ending_only}
      on.click={player.set_ending_only(not @settings.is_ending_only)}
    >
      "Ending only"
    </button>
    <label class="tempo">
      <input
        type="range"
        aria-label="Tempo"
        min={min_tempo}
        max={max_tempo}
        value={Int(@settings.tempo)}
        on.input={player.set(Settings { ..@settings, tempo: Tempo.of(value) else return })}
      />
      <span>"{@settings.tempo} bpm"</span>
    </label>
  </div>
}

view Toggle(label: Str, is_on: Bool, on.change: Bool, children: view()) {
  <button
    class="icon"
    aria-label={label}
    data-tip={label}
    aria-pressed={is_on}
    on.click={on.change(not is_on)}
  >
    children()
  </button>
}
