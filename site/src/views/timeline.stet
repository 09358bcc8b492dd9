// The score as lines of syllables under the hand counts.
import ../beats { beat_number, position_text, ticks_per_beat }
import ../lettering
import ../phrase { spelling_of }
import ../player
import ../sheet { Band, Line, Tile }
import ../spacing
import ../studio
import ./symbols { HandSign, Lamp, tone_of }

var window_width = Window.size().0

task follow_window {
  loop {
    await Window.wait_for(["resize"])
    @window_width = Window.size().0
  }
}

pub live is_beside_desk = spacing.layout_in(@window_width) == :two_columns

live line_width = spacing.line_width_in(@window_width)
live beats_per_line = spacing.beats_per_line(studio.score, @line_width)
live lines = sheet.lines_of(studio.score, @beats_per_line)
live ticks_across = sheet.ticks_across(@lines)

// Exact positions become floats only here, to be drawn.
fn across(ticks: Int) -> F64 { 100.0 * F64(ticks) / F64(@ticks_across) }

pub view Timeline() {
  // This is in pixels, since container units make a long lesson slow to play.
  <section class="timeline" aria-label="Timeline" style.--line-width="{@line_width}px">
    for line in @lines { <LineView line={line}/> }
  </section>
}

view LineView(line: Line) {
  live cycle_length = studio.score.cycle_length()
  live landing = studio.score.landing
  live has_playhead = line.start <= player.playhead < line.end

  task follow_playhead {
    run while @has_playhead and player.is_followed

    Window.scroll_into_view("line-{line.start}")
  }

  <div id="line-{line.start}" class="line" class.opens-cycle={line.start % @cycle_length == 0}>
    if line.start % @cycle_length == 0 {
      <h2>"Cycle " <b>"{line.start / @cycle_length + 1}"</b></h2>
    }
    <div class="staff">
      for start in line.start..line.end by ticks_per_beat {
        <Count start={start} line_start={line.start}/>
      }
      for i, band in line.bands key i { <BandView band={band}/> }
      for i, tile in line.tiles key i { <TileView tile={tile}/> }
      if @has_playhead {
        <div class="playhead" style.left="{across(player.playhead - line.start)}%"></div>
      }
      if line.start <= @landing < line.end {
        <div
          class="landing"
          role="img"
          aria-label="Landing at {position_text(@landing, studio.score.tala.size)}"
          style.left="{across(@landing - line.start)}%"
        >
          <Lamp/>
        </div>
      }
    </div>
  </div>
}

// A click on a count or a tile moves the playhead. They aren't buttons, since that would make
// hundreds of stops for the Tab key, and the arrow keys reach the same places.
view Count(start: Int, line_start: Int) {
  live hand = studio.score.hand_at(start)

  <div
    class="count"
    role="presentation"
    class.now={player.beat_start == start}
    on.click={player.jump_to(start)}
    style.left="{across(start - line_start)}%"
    style.width="{across(ticks_per_beat)}%"
  >
    <b>"{beat_number(start, studio.score.tala.size)} "</b>
    <HandSign hand={@hand}/>
    <span>{@hand.short}</span>
  </div>
}

view TileView(tile: Tile) {
  live width = across(tile.span.to - tile.span.from)

  <div
    class="tile"
    role="presentation"
    class.now={player.note?.start == tile.note.start}
    on.click={player.jump_to(tile.note.start)}
    class.pause={tile.note.syllable is none}
    class.continued={tile.is_continued}
    class.overrun={tile.note.end > studio.score.landing}
    data-tone={tone_of(tile.note.role)}
    style.left="{across(tile.span.from)}%"
    style.width="{@width}%"
    style.--share="{@width / 100.0}"
    style.--ems="{lettering.width_of(tile.note.syllable)}"
  >
    if not tile.is_continued { {spelling_of(tile.note.syllable)} }
  </div>
}

view BandView(band: Band) {
  live tone = match band.stretch {
    :passage(role) => tone_of(role)
    :rest => "rest"
    :song => "song"
  }

  <div
    class="band"
    class.opens-repeat={band.opens_repeat}
    data-tone={@tone}
    style.left="{across(band.span.from)}%"
    style.width="{across(band.span.to - band.span.from)}%"
  >
    <span>{band.caption}</span>
  </div>
}
