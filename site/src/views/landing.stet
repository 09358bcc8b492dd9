// The fields that say where the song returns.
import ../beats { Nadai, fraction_text, mixed, ticks_per_beat }
import ../lesson { Cycle, Landing, Offset, max_cycles }
import ../studio

// The fractions of a beat that a landing can fall on, in groups with the commonest first.
const offset_groups: List<(Text, List<Int>)> = [
  ("Halves and quarters", offsets_over([2, 4])),
  ("Thirds and sixths", offsets_over([3, 6])),
  ("Fifths", offsets_over([5])),
  ("Sevenths", offsets_over([7])),
  ("Eighths", offsets_over([8])),
  ("Ninths", offsets_over([9])),
]

fn offsets_over(denominators: [Int]) -> List<Int> {
  List
    .filled_by(ticks_per_beat, ticks => ticks)
    .filter(ticks => denominators.has(mixed(ticks).under))
}

fn move_to(cycle: Cycle? = none, beat: Size? = none, offset: Offset? = none) {
  studio.change(lesson => lesson.set_landing(Landing {
    cycle: cycle else lesson.landing.cycle,
    beat: beat else lesson.landing.beat,
    offset: offset else lesson.landing.offset,
  }))
}

pub view LandingFields() {
  live landing = studio.lesson.landing

  <fieldset>
    <legend>"The song returns at"</legend>
    <label>
      "Cycle"
      <select value={Int(@landing.cycle)} on.change={move_to(cycle: Cycle.of(value))}>
        for cycle in 0..max_cycles { <option value="{cycle}">"{cycle + 1}"</option> }
      </select>
    </label>
    <label>
      "Beat"
      <select value={@landing.beat} on.change={move_to(beat: value)}>
        for beat, hand in studio.lesson.tala key beat {
          <option value="{beat}">"{beat + 1} · {hand.short}"</option>
        }
      </select>
    </label>
    <label>
      "Past the beat"
      <select value={Int(@landing.offset)} on.change={move_to(offset: Offset.of(value))}>
        <option value="0">"on the beat"</option>
        for (title, offsets) in offset_groups key title {
          <optgroup label={title}>
            for offset in offsets {
              <option value="{offset}">"+ {fraction_text(offset)}"</option>
            }
          </optgroup>
        }
      </select>
    </label>
  </fieldset>
}

test "every offset is listed once" {
  listed = offset_groups.flat_map(((_, offsets)) => offsets).sorted()
  expect listed == List
    .filled_by(ticks_per_beat, ticks => ticks)
    .filter(ticks => ticks > 0 and Offset.of(ticks) is not none)
}
