// The whole lesson wound round its tala, so that you can see where in the cycle each part falls.
import ../beats { ticks_per_beat }
import ../player
import ../spiral { arc, on_circle, on_spiral, thickness }
import ../studio
import ./symbols { Lamp, tone_of }

pub view Wheel() {
  live score = studio.score
  live lamp = on_spiral(@score, @score.landing)

  // These are live values so that they aren't worked out again each time the bead moves.
  live track = arc(@score, 0, @score.end)
  live song = arc(@score, @score.landing, @score.end)
  live arcs = @score.passages
    .filter(passage => passage.role != :gap and passage.start < @score.end)
    .map(
      passage => (tone_of(passage.role), arc(@score, passage.start, min(passage.end(), @score.end)))
    )

  <svg
    class="wheel"
    viewBox="-104 -104 208 208"
    role="img"
    aria-label="The lesson as a spiral, with one turn for each cycle"
  >
    for beat in 0..@score.tala.size { <Spoke beat={beat}/> }
    <g stroke-width={thickness(@score)}>
      <polyline class="track" points={@track}/>
      for i, (tone, points) in @arcs key i { <polyline data-tone={tone} points={points}/> }
    </g>
    <polyline class="song" points={@song}/>
    <circle class="niche" cx={@lamp.x} cy={@lamp.y} r="9"/>
    <Lamp x={@lamp.x - 7.0} y={@lamp.y - 7.5} width="14" height="14"/>
    <Bead/>
  </svg>
}

view Spoke(beat: Int) {
  live at = beat * ticks_per_beat
  live inner = on_circle(studio.score, @at, 44.0)
  live outer = on_circle(studio.score, @at, 86.0)
  live label = on_circle(studio.score, @at, 94.0)

  <g
    class="spoke"
    class.clap={studio.score.hand_at(@at) == :clap}
    class.now={player.beat_start % studio.score.cycle_length() == @at}
  >
    <line x1={@inner.x} y1={@inner.y} x2={@outer.x} y2={@outer.y}/>
    <circle cx={@label.x} cy={@label.y} r="8"/>
    <text x={@label.x} y={@label.y}>"{beat + 1}"</text>
  </g>
}

view Bead() {
  live point = on_spiral(studio.score, player.playhead)

  <circle class="bead" cx={@point.x} cy={@point.y} r="4.5"/>
}
