// Where the teacher picks a tala, or enters her own hand counts.
import icons { Icon }
import ../studio
import ../tala { Hand, Preset, Tala, max_beats, min_beats, name_of, preset_of }
import ./symbols { HandSign }

// Does nothing if the change would leave too few beats or too many. Another tab may have changed
// the hands since they were drawn.
fn change_hands(make_change: fn(edit List<Hand>)) {
  studio.change(lesson => {
    var hands: List<Hand> = copy lesson.tala
    make_change(edit hands)
    if Tala.of(hands) is some(changed) { lesson.set_tala(changed) }
  })
}

pub view TalaPanel() {
  live hands = studio.lesson.tala

  <p class="muted">
    "The tala is the cycle of beats. Start from a common one, and change any count to match your school."
  </p>
  <div class="presets" role="group" aria-label="Common talas">
    for preset in Preset.all {
      <button
        aria-pressed={preset_of(@hands) == preset}
        on.click={studio.change(lesson => lesson.set_tala(preset.tala()))}
      >
        {preset.label}
      </button>
    }
  </div>
  <div class="heading">
    <h3>"{name_of(@hands)}, {@hands.size} beats"</h3>
    <button
      class="icon"
      aria-label="Remove the last beat"
      disabled={@hands.size == min_beats}
      on.click={change_hands(all => _ = all.pop())}
    >
      <Icon name={icons.minus}/>
    </button>
    <button
      class="icon"
      aria-label="Add a beat"
      disabled={@hands.size == max_beats}
      on.click={change_hands(all => all.push(:clap))}
    >
      <Icon name={icons.plus}/>
    </button>
  </div>
  <ol>
    for beat, hand in @hands key beat {
      <li>
        <b>"{beat + 1}"</b>
        <HandSign hand={hand}/>
        <select
          aria-label="Hand for beat {beat + 1}"
          value={hand}
          on.change={change_hands(all => if beat < all.size { all[beat] = value })}
        >
          for choice in Hand.all { <option value={choice.name}>{choice.label}</option> }
        </select>
      </li>
    }
  </ol>
}
